// Finds the cheapest set of runs that reaches the target, by branch and bound.
import ./problem { Choice, Problem, follows }
import ./run_set { are_distinct, listed_cost, only_repeats_cost_more, set_cost }
import ./shares { Shares, added }

pub data Outcome {
  best: List<Size>?,  // the cheapest set that was found. None of its runs can be spared.
  is_complete: Bool,  // nothing cheaper exists
}

// Looks for a set that costs at most `max_cost`. It takes its work from `steps_left`, and stops
// when that runs out. Work is counted and not timed, so the same survey always gets the same plans.
pub fn cheapest(problem: Problem, max_cost: Int, edit steps_left: Int) -> Outcome {
  claim if result.best is some(best) { listed_cost(problem.costs, best) <= max_cost }

  // A search that's complete has passed over nothing cheaper.
  claim if problem.quotas.is_empty() and result.is_complete {
    every runs: List<Size> {
      not is_rival(problem, ceiling_after(result.best, problem, max_cost), runs)
    }
  }

  weights = shares.cost_weights(problem)
  steps_per_turn = problem.steps_per_pass()
  var choices = List.filled(problem.costs.size, Choice.undecided), decided = List<Size>()
  var best: List<Size>? = none, ceiling = max_cost
  while steps_left > 0 {
    invariant ceiling == ceiling_after(best, problem, max_cost) and ceiling <= max_cost
    invariant choices.size == problem.costs.size and lists_decided(decided, choices)
    invariant if problem.quotas.is_empty() {
      every runs: List<Size> {
        if is_rival(problem, ceiling, runs) { is_ahead(runs, choices, decided) }
      }
    }

    steps_left -= steps_per_turn
    enforce_quotas(problem, edit choices, edit decided)
    removed = decided.filter(run => choices[run] is :removed)
    allowance = ceiling - problem.cost_of(removed)
    prove every runs: List<Size> {
      if is_on_branch(runs, choices, decided) {
        follows(runs, choices)
          and added(problem.costs, choices, runs) >= 0
          and set_cost(problem.costs, runs)
            == listed_cost(problem.costs, removed) + added(problem.costs, choices, runs)
      }
    } by {
      split_cost(problem.costs, choices, decided, removed, runs)
    }

    if allowance >= 0 {
      estimate = Shares.of(problem, choices, weights, allowance)
      if estimate.need <= 0 {
        trimmed = problem.trim(removed) else panic("these runs reach the target")
        ceiling = problem.cost_of(trimmed) - 1
        best = trimmed
      } else if estimate.may_be_affordable(problem, allowance) {
        decide(estimate.ranking[0], :removed, edit choices, edit decided)
        continue
      }
    }

    // Nothing on this branch beats the ceiling, so the search may leave it.
    prove every runs: List<Size> {
      if is_on_branch(runs, choices, decided) { not is_rival(problem, ceiling, runs) }
    }

    if not backtrack(edit choices, edit decided) { return Outcome { best, is_complete: true } }
  }

  Outcome { best, is_complete: false }
}

fn decide(run: Size, choice: Choice, edit choices: [Choice], edit decided: List<Size>) {
  proved require lists_decided(decided, choices)
  proved require run < choices.size and choices[run] is :undecided and choice is not :undecided
  claim lists_decided(decided, choices)

  // The sets that don't have a removed run are left for a later branch.
  claim if choice is :removed {
    every runs: List<Size> {
      if is_ahead(runs, old choices, old decided) { is_ahead(runs, choices, decided) }
    }
  }

  choices[run] = choice
  decided.push(run)
}

// Spares the rest of the runs in each quota that's used up.
fn enforce_quotas(problem: Problem, edit choices: [Choice], edit decided: List<Size>) {
  proved require lists_decided(decided, choices)
  claim lists_decided(decided, choices)
  claim if problem.quotas.is_empty() { choices == old choices and decided == old decided }

  for quota in problem.quotas {
    if quota.room(choices) > 0 { continue }
    for run in quota.runs {
      if choices[run] is :undecided { decide(run, :spared, edit choices, edit decided) }
    }
  }
}

// Spares the run that was removed last, and forgets the choices after it. Returns false if there's
// none, when every branch has been tried.
fn backtrack(edit choices: [Choice], edit decided: List<Size>) -> Bool {
  proved require lists_decided(decided, choices)
  claim lists_decided(decided, choices)
  claim every runs: List<Size> {
    if is_on_later_branch(runs, old choices, old decided) {
      result and is_ahead(runs, choices, decided)
    }
  }

  while decided.last() is some(run) {
    invariant every runs: List<Size> {
      if is_on_later_branch(runs, old choices, old decided) {
        is_on_later_branch(runs, choices, decided)
      }
    }

    if choices[run] is :removed {
      choices[run] = :spared
      return true
    }

    choices[run] = :undecided
    _ = decided.pop()
  }

  false
}

// These runs reach the target, and cost no more than `ceiling`.
pub spec fn is_rival(problem: Problem, ceiling: Int, runs: [Size]) -> Bool {
  problem.surplus(runs) >= 0 and set_cost(problem.costs, runs) <= ceiling
}

spec fn ceiling_after(best: List<Size>?, problem: Problem, max_cost: Int) -> Int {
  if best is some(runs) { listed_cost(problem.costs, runs) - 1 } else { max_cost }
}

spec fn lists_decided(decided: [Size], choices: [Choice]) -> Bool {
  are_distinct(decided)
    and (every run in decided { run < choices.size and choices[run] is not :undecided })
    and every run, choice in choices { choice is :undecided or decided.has(run) }
}

// The search hasn't yet gone past this set of runs.
spec fn is_ahead(runs: [Size], choices: [Choice], decided: [Size]) -> Bool {
  is_on_branch(runs, choices, decided) or is_on_later_branch(runs, choices, decided)
}

spec fn is_on_branch(runs: [Size], choices: [Choice], decided: [Size]) -> Bool {
  every run in decided { runs.has(run) == (choices.get(run) == Choice.removed) }
}

// Where it first differs from the choices, it spares a run that they remove.
spec fn is_on_later_branch(runs: [Size], choices: [Choice], decided: [Size]) -> Bool {
  any at, run in decided {
    choices.get(run) == Choice.removed
      and not runs.has(run)
      and is_on_branch(runs, choices, decided[..at])
  }
}

proof fn split_cost(
  costs: [Size],
  choices: [Choice],
  decided: [Size],
  removed: [Size],
  runs: [Size],
) {
  require choices.size == costs.size, lists_decided(decided, choices)
  require removed == decided.filter(run => choices.get(run) == Choice.removed)
  claim if is_on_branch(runs, choices, decided) {
    set_cost(costs, runs) == listed_cost(costs, removed) + added(costs, choices, runs)
  }

  prove are_distinct(removed)

  only_repeats_cost_more(costs, removed)
}
