// Searches a survey for plans. Whatever the search proposes is checked by Plan.of.
import ./branch { Outcome, is_rival }
import ./improve
import ./plan { Plan, is_enough, is_sound, total_cost }
import ./peel
import ./problem { Problem, Quota }
import ./run_set { listed_cost }
import ./survey { Survey }

// About a second of work.
pub const usual_steps = 400_000_000

pub data Offer {
  plans: List<Plan>,
  is_cheapest_certain: Bool,  // no set of runs reaches the target for less than the first plan
  has_given_up: Bool,         // there are fewer plans than were asked for, but others may exist
}

// Returns up to `count` plans, cheapest first. `steps` is the work that one attempt may take.
pub fn offer(survey: Survey, target: Int, count: Int, steps: Int) -> Offer {
  claim every plan in result.plans { is_sound(plan, survey, target) }
  claim result.plans.map(plan => plan.cost).is_sorted()

  // If some set of runs would reach the target, there's a plan.
  claim every runs: List<Size> {
    if is_enough(survey, runs, target) { not result.plans.is_empty() }
  }

  // If the search says so, none costs less than the first plan.
  claim if result.is_cheapest_certain and result.plans.first() is some(cheapest) {
    every runs: List<Size> {
      if is_enough(survey, runs, target) { cheapest.cost <= total_cost(survey, runs) }
    }
  }

  problem = Problem.of(survey, target)
  first = solve(problem, steps)
  (found, has_given_up) = if first.best is some(runs) {
    with_alternatives(problem, runs, count, steps)
  } else {
    (List<List<Size>>(), false)
  }

  var plans = List<Plan>()
  for done, runs in found {
    invariant if done > 0 { plans[0].cost == listed_cost(problem.costs, found[0]) }

    // allow(slow-guard): the order of the runs is checked just once for each plan.
    plan = Plan.of(survey, problem.origins_of(runs), target)
      else panic("the search only proposes runs that may go, and that just reach the target")
    plans.push(plan)
  }

  prove if first.is_complete and first.best is some(best) {
    every runs: List<Size> {
      if is_enough(survey, runs, target) {
        not is_rival(problem, listed_cost(problem.costs, best) - 1, problem.renumbered(runs))
      }
    }
  }

  plans.sort_by_int(plan => plan.cost)
  Offer { plans, is_cheapest_certain: first.is_complete, has_given_up }
}

// How many of an earlier plan's runs a later one has to spare. The next cheapest set after a large
// plan tends to differ by a single run, which is hardly a choice, so that's the last resort.
type Variety = a_quarter | one_run

fn quota(plan: [Size], variety: Variety) -> Quota {
  spared = match variety {
    :a_quarter => plan.size.ceil_div(4)
    :one_run => 1
  }

  Quota { runs: copy plan, most: plan.size - spared }
}

// Returns up to `count` sets of runs, and whether it stopped short of that only for lack of steps.
fn with_alternatives(
  problem: Problem,
  first: [Size],
  count: Int,
  steps: Int,
) -> (List<List<Size>>, Bool) {
  claim result.0.size > 0 and result.0[0] == first

  var found: List<List<Size>> = [copy first], constrained = copy problem
  for variety in Variety.all {
    while found.size < count {
      constrained.quotas = found.map(plan => quota(plan, variety))
      outcome = solve(constrained, steps)
      if outcome.best is none and variety is :one_run { return (found, not outcome.is_complete) }
      found.push(outcome.best else break)
    }
  }

  (found, false)
}

// Makes a quick plan, improves it, and then spends what's left on showing that it's the cheapest.
fn solve(problem: Problem, steps: Int) -> Outcome {
  claim if problem.quotas.is_empty() and problem.is_within_reach() { result.best is not none }
  claim if problem.quotas.is_empty() and result.is_complete and result.best is some(best) {
    every runs: List<Size> {
      not is_rival(problem, listed_cost(problem.costs, best) - 1, runs)
    }
  }

  if problem.lots.sum(lot => lot.bytes) < problem.target {
    return Outcome { best: none, is_complete: true }
  }

  var best: List<Size>? = none, steps_left = steps / 2
  if peel.peel(problem, steps / 4) is some(quick) {
    best = if quick.ranking.size > improve.batch_size {
      improve.improve(problem, quick.ranking, quick.runs, edit steps_left)
    } else {
      quick.runs
    }
  }

  steps_left += steps / 4
  max_cost = if best is some(runs) { problem.cost_of(runs) - 1 } else { problem.costs.sum() }
  outcome = branch.cheapest(problem, max_cost, edit steps_left)
  Outcome { best: outcome.best else best, is_complete: outcome.is_complete }
}
