import ./ledger { Group }
import ./survey { Run }

fn sample(target: Int) -> Problem {
  lots: List<Lot> = [
    Lot { holders: [0, 1], bytes: 100 },
    Lot { holders: [1], bytes: 1 },
    Lot { holders: [1, 2], bytes: 40 },
    Lot { holders: [0], bytes: 7 },
  ]

  Problem { origins: [0, 1, 2], costs: [5, 6, 7], lots, target }
}

test "a problem leaves out the runs that stay, and the space that can't come back" {
  survey = Survey {
    runs: [Run { name: "a", stay_reason: :unreadable("a", :denied) }, Run { name: "b", cost: 4 }],
    groups: [
      Group { holders: [0, 1], bytes: 100 },
      Group { holders: [1], bytes: 50, is_linked_elsewhere: true },
      Group { holders: [1], bytes: 3 },
    ],
  }

  expect Problem.of(survey, 9)
    == Problem { origins: [1], costs: [4], lots: [Lot { holders: [0], bytes: 3 }], target: 9 }
}

test "narrowing counts what's freed already, and merges what's left" {
  expect sample(90).narrow([:removed, :undecided, :spared])
    == Problem { origins: [1], costs: [6], lots: [Lot { holders: [0], bytes: 101 }], target: 83 }
}

test "trimming spares the last runs first" {
  expect sample(41).trim([0, 1, 2]) == [0, 1]
  expect sample(41).trim([2, 1, 0]) == [1, 2]
  expect sample(148).trim([2, 1, 0]) == [0, 1, 2]
  expect sample(149).trim([2, 1, 0]) is none
}
