// Searches a survey for plans. Whatever the search proposes is checked by Plan.of.
import ./branch { Outcome }
import ./improve
import ./plan { Plan }
import ./problem { Problem }
import ./peel
import ./survey { Survey }

// About a second of work.
pub const usual_steps = 400_000_000

pub data Offer {
  plans: List<Plan>,
  is_cheapest_certain: Bool,  // no set of runs reaches the target for less than the first plan
}

// `steps` is the work that may be spent on each plan.
pub fn offer(survey: Survey, target: Int, steps: Int) -> Offer {
  problem = Problem.of(survey, target)
  outcome = solve(problem, steps)
  var plans = List<Plan>()
  if outcome.best is some(runs) {
    plan = Plan.of(survey, runs.map(run => problem.origins[run]), target)
      else panic("the search only proposes runs that may go and that reach the target")
    plans.push(plan)
  }

  Offer { plans, is_cheapest_certain: outcome.is_complete }
}

// Makes a quick plan, improves it, and then spends what's left on showing that it's the cheapest.
fn solve(problem: Problem, steps: Int) -> Outcome {
  quick = peel.peel(problem, steps / 4) else return Outcome { best: none, is_complete: true }
  var best = quick.runs, steps_left = steps / 2
  if quick.ranking.size > improve.batch_size {
    best = improve.improve(problem, quick.ranking, best, edit steps_left)
  }

  steps_left += steps / 4
  outcome = branch.cheapest(problem, problem.cost_of(best) - 1, edit steps_left)
  Outcome { best: outcome.best else best, is_complete: outcome.is_complete }
}
