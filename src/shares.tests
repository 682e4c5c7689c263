fn may_afford(problem: Problem, allowance: Int) -> Bool {
  choices = List.filled(problem.costs.size, Choice.undecided)
  Shares.of(problem, choices, cost_weights(problem), allowance)
    .may_be_affordable(problem, allowance)
}

fn problem_of(costs: [Size], lots: [Lot], target: Int) -> Problem {
  Problem { origins: List.filled_by(costs.size, run => run), costs, lots, target }
}

test "rounding loses no byte of a lot, and adds none" {
  bytes = each(1, 100, (1 << 56) - 1)
  problem = problem_of([1, 1, 1], [Lot { holders: [0, 1, 2], bytes }], target: bytes)
  shares = Shares.of(problem, [:undecided, :undecided, :undecided], cost_weights(problem), 3)
  expect shares.bytes.sum() == bytes
}

test "the bound is exact, even where a float couldn't tell two costs apart" {
  cost = each(5, 1 << 55)
  bytes = each(1, 1 << 55)
  lots = [Lot { holders: [0], bytes }, Lot { holders: [1], bytes }]
  problem = problem_of([cost, cost + 1], lots, target: 2 * bytes)
  expect may_afford(problem, 2 * cost + 1) and not may_afford(problem, 2 * cost)
}

test "a target that's a byte out of reach is never affordable" {
  problem = problem_of([0], [Lot { holders: [0], bytes: 1 << 55 }], target: (1 << 55) + 1)
  expect not may_afford(problem, Int.max_value())
}
