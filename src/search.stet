// Searches a survey for plans. Whatever the search proposes is checked by Plan.of.
import ./branch
import ./plan { Plan }
import ./problem { Problem }
import ./survey { Survey }

pub data Offer {
  plans: List<Plan>,
  is_cheapest_certain: Bool,  // no set of runs reaches the target for less than the first plan
}

// `steps` is the work that may be spent on each plan.
pub fn offer(survey: Survey, target: Int, steps: Int) -> Offer {
  problem = Problem.of(survey, target)
  var steps_left = steps
  outcome = branch.cheapest(problem, problem.costs.sum(), edit steps_left)
  var plans = List<Plan>()
  if outcome.best is some(runs) {
    plan = Plan.of(survey, runs.map(run => problem.origins[run]), target)
      else panic("the search only proposes runs that may go and that reach the target")
    plans.push(plan)
  }

  Offer { plans, is_cheapest_certain: outcome.is_complete }
}
