// Finds the cheapest set of runs that reaches the target, by branch and bound.
import ./problem { Choice, Problem }
import ./shares { Shares }

pub data Outcome {
  best: List<Size>?,  // the cheapest set that was found. None of its runs can be spared.
  is_complete: Bool,  // nothing cheaper exists
}

// Looks for a set that costs at most `max_cost`. It takes its work from `steps_left`, and stops
// when that runs out. Work is counted and not timed, so the same survey always gets the same plans.
pub fn cheapest(problem: Problem, max_cost: Int, edit steps_left: Int) -> Outcome {
  weights = shares.cost_weights(problem)
  steps_per_turn = problem.steps_per_pass()
  var choices = List.filled(problem.costs.size, Choice.undecided), decided = List<Size>()
  var best: List<Size>? = none, ceiling = max_cost
  while steps_left > 0 {
    steps_left -= steps_per_turn
    enforce_quotas(problem, edit choices, edit decided)
    removed = decided.filter(run => choices[run] is :removed)
    allowance = ceiling - problem.cost_of(removed)
    if allowance >= 0 {
      estimate = Shares.of(problem, choices, weights, allowance)
      if estimate.need <= 0 {
        runs = problem.trim(removed) else panic("these runs reach the target")
        ceiling = problem.cost_of(runs) - 1
        best = runs
      } else if estimate.may_be_affordable(problem, allowance) {
        choices[estimate.ranking[0]] = :removed
        decided.push(estimate.ranking[0])
        continue
      }
    }

    if not backtrack(edit choices, edit decided) { return Outcome { best, is_complete: true } }
  }

  Outcome { best, is_complete: false }
}

// Spares the rest of the runs in each quota that's used up.
fn enforce_quotas(problem: Problem, edit choices: [Choice], edit decided: List<Size>) {
  for quota in problem.quotas {
    if quota.room(choices) > 0 { continue }
    for run in quota.runs {
      if choices[run] is :undecided {
        choices[run] = :spared
        decided.push(run)
      }
    }
  }
}

// Spares the run that was removed last, and forgets the choices after it. Returns false if there's
// none, when every branch has been tried.
fn backtrack(edit choices: [Choice], edit decided: List<Size>) -> Bool {
  while decided.last() is some(run) {
    if choices[run] is :removed {
      choices[run] = :spared
      return true
    }

    choices[run] = :undecided
    _ = decided.pop()
  }

  false
}
