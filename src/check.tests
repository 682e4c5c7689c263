import ./ledger { Group }
import ./survey { Run }

fn sample() -> Survey {
  Survey {
    runs: [
      Run { name: "a", cost: 2 },
      Run { name: "b", cost: 3 },
      Run { name: "c", stay_reason: :no_cost },
      Run { name: "d", cost: 2 },
    ],
    groups: [
      Group { holders: [0, 1], bytes: 700, is_linked_elsewhere: true },
      Group { holders: [0, 2], bytes: 500 },
      Group { holders: [0, 1], bytes: 100 },
      Group { holders: [3], bytes: 10 },
      Group { holders: [0], bytes: 1 },
    ],
  }
}

fn check_runs(runs: [Size], target: Int) -> Check {
  Check.of(sample(), run_list.listing(sample(), runs), target)
}

test "a list passes if it just reaches the target, and fails if it's a byte short" {
  expect check_runs([1, 0], target: 101).passes()
  short = check_runs([1, 0], target: 102)
  expect not short.passes() and short.shortfall == 1 and short.runs == [0, 1]
}

test "a run that stays fails the list, and what it shares isn't freed" {
  check = check_runs([2, 0], target: 1)
  expect not check.passes()
    and check.bad_lines == [BadLine { text: "c", fault: :run_stays(:no_cost) }]
  expect check.runs == [0] and check.cost == 2 and check.freed == 1 and check.shortfall == 0
}

test "the runs to spare go costliest first, then in table order, and don't fail the list" {
  expect check_runs([3, 1, 0], target: 10).spare == [1, 0, 3]
  expect check_runs([3, 1, 0], target: 10).passes()
  expect check_runs([3, 1, 0], target: 11).spare == [1, 3]
  expect check_runs([3, 1, 0], target: 102).spare.is_empty()
}
