import ./survey { Run }

fn sample() -> Survey {
  Survey {
    runs: [
      Run { name: "a", cost: 2 },
      Run { name: "b", cost: 3 },
      Run { name: "c", stay_reason: :unreadable("c", :denied) },
    ],
    groups: [
      Group { holders: [0, 1], bytes: 100 },
      Group { holders: [0, 1], bytes: 700, is_linked_elsewhere: true },
      Group { holders: [0], bytes: 1 },
      Group { holders: [2], bytes: 500 },
    ],
  }
}

test "shared data only comes back with all of its holders" {
  expect freed_by(sample().groups, [0]) == 1
  expect freed_by(sample().groups, [1]) == 0
  expect Plan.of(sample(), [0, 1], target: 101) == Plan { runs: [0, 1], cost: 5, freed: 101 }
}

test "a plan that's a byte short is refused" {
  expect Plan.of(sample(), [0, 1], target: 102) is none
}

test "a plan with a run that has to stay is refused" {
  expect Plan.of(sample(), [0, 1, 2], target: 1) is none
}

test "a plan with a run to spare is refused, even if only just" {
  expect Plan.of(sample(), [0, 1], target: 1) is none
  expect Plan.of(sample(), [0, 1], target: 2) is not none
}
