// Estimates what each run is worth removing, by dividing each lot among its undecided holders.
//
// However the lots are divided, a set of runs frees no more than its shares add up to. So buying
// shares at the lowest prices gives a cost that no real plan can beat. It also lets the search see
// the worth of a run that frees nothing by itself.
import ./problem { Choice, Problem }

// The relative error that's allowed for in floats. It's only ever used to lower a bound.
const rounding = 1e-9

pub data Shares {
  need: Int,            // the bytes that are still to be freed
  bytes: List<F64>,     // each run's share
  ranking: List<Size>,  // the runs that have a share, from the lowest cost for each byte
}

// Divides the lots in proportion to `weights`, which have to be positive. It leaves out any lot
// whose undecided holders cost more than `allowance`.
pub fn Shares.of(problem: Problem, choices: [Choice], weights: [F64], allowance: Int) -> Shares {
  need = problem.target - problem.lots.sum(lot => {
    if lot.holders.all(run => choices[run] is :removed) { lot.bytes } else { 0 }
  })

  var bytes = List.filled(choices.size, 0.0)
  for lot in problem.lots {
    (cost, weight) = undecided_totals(problem, lot.holders, choices, weights) else continue
    if cost > allowance or weight == 0.0 { continue }

    // Space beyond the target is worth nothing.
    bytes_per_weight = F64(min(lot.bytes, need)) / weight
    for run in lot.holders {
      if choices[run] is :undecided { bytes[run] += bytes_per_weight * weights[run] }
    }
  }

  var ranking = List<Size>()
  for run, share in bytes {
    if share > 0.0 { ranking.push(run) }
  }

  ranking.sort_by(run => F64(problem.costs[run]) / bytes[run])
  Shares { need, bytes, ranking }
}

// Returns the cost and the weight of the undecided holders, or none if one of them is spared.
fn undecided_totals(
  problem: Problem,
  holders: [Size],
  choices: [Choice],
  weights: [F64],
) -> (Int, F64)? {
  var cost = 0, weight = 0.0
  for run in holders {
    match choices[run] {
      :spared => return none
      :removed => {}
      :undecided => {
        cost += problem.costs[run]
        weight += weights[run]
      }
    }
  }

  (cost, weight)
}

// Whether the rest of the target might be freed for no more than `allowance`. False is certain.
pub fn Shares.may_be_affordable(self, problem: Problem, allowance: Int) -> Bool {
  var need = F64(@need) * (1.0 - rounding), cost = 0.0
  for run in @ranking {
    part = min(need / @bytes[run], 1.0)
    cost += part * F64(problem.costs[run])
    need -= @bytes[run]
    if need <= 0.0 { return cost * (1.0 - rounding) <= F64(allowance) }
  }

  false
}

// Weights that divide each lot by its holders' costs. A free run still needs a positive one.
pub fn cost_weights(problem: Problem) -> List<F64> { problem.costs.map(cost => F64(cost) + 0.001) }
