// Estimates what each run is worth removing, by dividing each lot among its undecided holders.
//
// However the lots are divided, a set of runs frees no more than its shares add up to. So buying
// shares at the lowest prices gives a cost that no real plan can beat. It also lets the search see
// the worth of a run that frees nothing by itself.
//
// Floats only choose how to divide the lots, and which price to try. The shares and the bound are
// exact, so rounding can slow the search but can't make it pass over a plan.
import ./problem { Choice, Lot, Problem, follows, has_all, space_in }
import ./run_set { RunSet }

pub data Shares {
  need: Int,            // the bytes that are still to be freed
  bytes: List<Int>,     // each run's share
  ranking: List<Size>,  // the runs that have a share, from the lowest cost for each byte
}

// A lot's undecided holders, taken together.
data Partners { cost: Int, weight: F64, last: Size }

// What it costs to free so many bytes.
data Price { cost: Size, bytes: Int } where bytes >= 0

// Divides the lots in proportion to `weights`, which have to be positive. It leaves out any lot
// whose undecided holders cost more than `allowance`.
pub fn Shares.of(problem: Problem, choices: [Choice], weights: [F64], allowance: Int) -> Shares {
  claim result.bytes.size == choices.size
  claim every run in result.ranking { run < choices.size and choices[run] is :undecided }

  // Any way to finish within the allowance takes shares that add up to the need.
  claim every runs: List<Size> {
    if is_affordable(problem, choices, allowance, runs) and problem.surplus(runs) >= 0 {
      added(result.bytes, choices, runs) >= result.need
    }
  }

  need = problem.target - problem.lots.sum(lot => {
    if lot.holders.all(run => choices[run] is :removed) { lot.bytes } else { 0 }
  })

  var bytes = List.filled(choices.size, 0)
  if need <= 0 { return Shares { need, bytes, ranking: [] } }
  for done, lot in problem.lots {
    invariant every run, share in bytes { share == 0 or choices[run] is :undecided }
    invariant every runs: List<Size> { added(bytes, choices, runs) >= 0 }
    invariant every runs: List<Size> {
      if is_affordable(problem, choices, allowance, runs) {
        added(bytes, choices, runs) >= min(
          space_in(problem.lots[..done], runs) - settled_space(problem.lots[..done], choices),
          need,
        )
      }
    }

    partners = Partners.of(problem, lot.holders, choices, weights) else continue
    prove every runs: List<Size> {
      if has_all(runs, lot.holders) { partners.cost <= added(problem.costs, choices, runs) }
    } by {
      fewer_runs_cost_less(problem.costs, choices, lot.holders, runs)
    }

    if partners.cost > allowance { continue }

    // Space beyond the target is worth nothing.
    divide(edit bytes, min(lot.bytes, need), lot.holders, partners, choices, weights)
  }

  Shares { need, ranking: rank(problem.costs, bytes), bytes }
}

fn rank(costs: [Size], shares: [Int]) -> List<Size> {
  claim every run in result { run < shares.size and shares[run] > 0 }

  var offers = List<(F64, Size)>()
  offers.reserve(shares.size)
  for run, share in shares {
    if share > 0 { offers.push((F64(costs[run]) / F64(share), run)) }
  }

  offers.sort_with((a, b) => a.0 < b.0)
  offers.map(((_, run)) => run)
}

// Returns none if one of the holders is spared, or if none is undecided.
fn Partners.of(problem: Problem, holders: RunSet, choices: [Choice], weights: [F64]) -> Partners? {
  claim if result is none {
    every runs: List<Size> {
      if follows(runs, choices) and has_all(runs, holders) { is_settled(holders, choices) }
    }
  }

  claim if result is some(partners) {
    holders.has(partners.last)
      and partners.last < choices.size
      and choices[partners.last] is :undecided
  }

  claim if result is some(partners) { partners.cost == added(problem.costs, choices, holders) }

  var cost = 0, weight = 0.0, last = -1
  for done, run in holders {
    invariant cost == added(problem.costs, choices, holders[..done])

    proof one_more_run(problem.costs, choices, holders[..done], run)
    match choices[run] {
      :spared => return none
      :removed => {}
      :undecided => {
        cost += problem.costs[run]
        weight += weights[run]
        last = run
      }
    }
  }

  Partners { cost, weight, last: try Size.of(last) }
}

// Adds `amount` to the shares of the undecided holders. The last gets what rounding leaves over.
inline fn divide(
  edit shares: [Int],
  amount: Int,
  holders: RunSet,
  partners: Partners,
  choices: [Choice],
  weights: [F64],
) {
  proved require amount >= 0 and shares.size == choices.size
  proved require holders.has(partners.last)
    and partners.last < choices.size
    and choices[partners.last] is :undecided
  claim every run, share in shares { share == (old shares)[run] or choices[run] is :undecided }
  claim every runs: List<Size> {
    added(shares, choices, runs)
      >= added(old shares, choices, runs) + if has_all(runs, holders) { amount } else { 0 }
  }

  var left = amount
  for run in holders {
    invariant 0 <= left <= amount
    invariant every runs: List<Size> {
      added(shares, choices, runs)
        >= added(old shares, choices, runs) + if has_all(runs, holders) { amount - left } else { 0 }
    }

    if run == partners.last { break }
    if choices[run] is :undecided {
      part = (F64(amount) * weights[run] / partners.weight).to_int_clamped(0, left)
      spec before = shares
      shares[run] += part
      prove every runs: List<Size> {
        added(shares, choices, runs)
          == added(before, choices, runs) + if runs.has(run) { part } else { 0 }
      } by {
        one_larger_share(before, shares, choices, runs, run)
      }

      left -= part
    }
  }

  shares[partners.last] += left
}

// Whether the rest of the target might be freed for no more than `allowance`. False is certain.
pub fn Shares.may_be_affordable(self, problem: Problem, allowance: Int) -> Bool {
  claim every choices: List<Choice> {
    every runs: List<Size> {
      if choices.size == @bytes.size
          and added(@bytes, choices, runs) >= @need
          and added(problem.costs, choices, runs) <= allowance {
        result
      }
    }
  }

  // At any one price, a plan costs at least what the need is worth, less what it saves on the runs
  // that are cheaper than that. Both sides are multiplied by `price.bytes`, to stay whole.
  price = @last_price(problem)
  var savings: i128 = 0
  for run, share in @bytes {
    invariant savings == savings_before(run, @bytes, problem.costs, price)

    savings += max(i128(price.cost) * share - i128(price.bytes) * problem.costs[run], 0)
  }

  prove every choices: List<Choice> {
    every runs: List<Size> {
      if choices.size == @bytes.size {
        price.cost * added(@bytes, choices, runs)
            - price.bytes * added(problem.costs, choices, runs)
          <= savings
      }
    }
  } by {
    savings_are_the_most(@bytes, problem.costs, price, choices, runs, @bytes.size)
  }

  i128(price.cost) * @need - savings <= i128(price.bytes) * allowance
}

// The price of the last share that's needed, which gives the best bound. It's infinite if all the
// shares together fall short.
fn Shares.last_price(self, problem: Problem) -> Price {
  var need = @need
  for run in @ranking {
    need -= @bytes[run]
    if need <= 0 {
      return Price { cost: problem.costs[run], bytes: @bytes[run] }
    }
  }

  Price { cost: 1, bytes: 0 }
}

// Weights that divide each lot by its holders' costs. A free run still needs a positive one.
pub fn cost_weights(problem: Problem) -> List<F64> { problem.costs.map(cost => F64(cost) + 0.001) }

// These runs keep to the choices, and those that were undecided cost no more than `allowance`.
spec fn is_affordable(problem: Problem, choices: [Choice], allowance: Int, runs: [Size]) -> Bool {
  follows(runs, choices) and added(problem.costs, choices, runs) <= allowance
}

// The total of `amounts` over those of `runs` that are undecided.
pub spec fn added(amounts: [Int], choices: [Choice], runs: [Size]) -> Int {
  range_list(0, choices.size).sum(run => part_of(run, amounts, choices, runs))
}

spec fn part_of(run: Int, amounts: [Int], choices: [Choice], runs: [Size]) -> Int {
  if choices.get(run) == Choice.undecided and runs.has(run) { amounts.get(run) else 0 } else { 0 }
}

spec fn is_settled(holders: [Size], choices: [Choice]) -> Bool {
  every run in holders { run < choices.size and choices[run] is :removed }
}

spec fn settled_space(lots: [Lot], choices: [Choice]) -> Int {
  lots.sum(lot => if is_settled(lot.holders, choices) { lot.bytes } else { 0 })
}

spec fn savings_before(end: Int, shares: [Int], costs: [Size], price: Price) -> Int {
  range_list(0, end).sum(run => {
    max(price.cost * (shares.get(run) else 0) - price.bytes * (costs.get(run) else 0), 0)
  })
}

proof fn one_more_run(amounts: [Int], choices: [Choice], runs: [Size], run: Size) {
  require not runs.has(run)
  claim added(amounts, choices, runs + [run])
    == added(amounts, choices, runs) + part_of(run, amounts, choices, [run])

  if run < choices.size {
    sum_differs_at(
      range_list(0, choices.size),
      run,
      at => part_of(at, amounts, choices, runs),
      at => part_of(at, amounts, choices, runs + [run]),
    )
  }
}

proof fn one_larger_share(before: [Int], after: [Int], choices: [Choice], runs: [Size], run: Size) {
  require before.size == after.size == choices.size, run < choices.size, choices[run] is :undecided
  require every other in 0..after.size { other == run or after[other] == before[other] }
  claim added(after, choices, runs)
    == added(before, choices, runs) + if runs.has(run) { after[run] - before[run] } else { 0 }

  sum_differs_at(
    range_list(0, choices.size),
    run,
    at => part_of(at, before, choices, runs),
    at => part_of(at, after, choices, runs),
  )
}

proof fn savings_are_the_most(
  shares: [Int],
  costs: [Size],
  price: Price,
  choices: [Choice],
  runs: [Size],
  end: Int,
) {
  decreases end
  claim price.cost * range_list(0, end).sum(run => part_of(run, shares, choices, runs))
      - price.bytes * range_list(0, end).sum(run => part_of(run, costs, choices, runs))
    <= savings_before(end, shares, costs, price)

  if end > 0 {
    savings_are_the_most(shares, costs, price, choices, runs, end - 1)
  }
}

proof fn fewer_runs_cost_less(costs: [Size], choices: [Choice], some_runs: [Size], runs: [Size]) {
  require has_all(runs, some_runs)
  claim added(costs, choices, some_runs) <= added(costs, choices, runs)
}
