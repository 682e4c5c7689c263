// Makes a plan cheaper when there are too many runs to try every combination. It reconsiders a few
// related runs at a time, and leaves the rest of the plan as it is.
import random
import ./branch
import ./problem { Choice, Problem }

// How many runs are reconsidered together, unless one lot brings in more.
pub const batch_size = 24

// How many branches are tried for one batch.
const turns_per_batch = 300

// The search gives up after this many batches in a row with no saving, for each run in the survey.
const patience = 10

// Returns a set that reaches the target and costs no more than `start`. `ranking` lists the runs
// that hold something, from the most promising.
pub fn improve(
  problem: Problem,
  ranking: [Size],
  start: [Size],
  edit steps_left: Int,
) -> List<Size> {
  lots_of = problem.lots_of_each_run()
  steps_per_pass = problem.steps_per_pass()
  var best = copy start, rng = random.new(0), failures = 0
  while steps_left > 0 and failures < patience * ranking.size {
    var choices = List.filled(problem.costs.size, Choice.spared)
    for run in best { choices[run] = :removed }
    reopen_batch(problem, lots_of, ranking, edit choices, edit rng)
    steps_left -= steps_per_pass
    failures += 1

    runs = decide_batch(problem, best, choices, edit steps_left) else continue
    if problem.cost_of(runs) < problem.cost_of(best) { failures = 0 }
    best = runs
  }

  best
}

// Makes some runs undecided: the worst of those in the plan, the best of those outside it, and runs
// that share data with them.
fn reopen_batch(
  problem: Problem,
  lots_of: [List<Size>],
  ranking: [Size],
  edit choices: [Choice],
  edit rng: random.Rng,
) {
  inside = ranking.filter(run => choices[run] is :removed).reversed()
  outside = ranking.filter(run => choices[run] is :spared)
  var reopened = 0
  for turn in 0..batch_size {
    side = if turn % 2 == 0 { inside[..] } else { outside[..] }
    if side.is_empty() { continue }

    // Each order of magnitude is as likely as the next, so most picks are near the front.
    place = F64(side.size + 1).pow(rng.float()).to_int_clamped(1, side.size) - 1
    lots = lots_of[side[place]]
    lot = lots[rng.weighted(lots.map(at => F64(problem.lots[at].bytes).sqrt())) else continue]
    was = choices[side[place]]
    for run in problem.lots[lot].holders {
      if choices[run] == was and was is not :undecided {
        choices[run] = :undecided
        reopened += 1
      }
    }

    if reopened >= batch_size and turn % 2 == 1 { return }
  }
}

// Returns the plan with its undecided runs chosen afresh, if that costs no more. Taking a plan of
// the same cost lets the search move on when many costs are equal.
fn decide_batch(
  problem: Problem,
  plan: [Size],
  choices: [Choice],
  edit steps_left: Int,
) -> List<Size>? {
  settled = plan.filter(run => choices[run] is :removed)
  batch = problem.narrow(choices)
  allowed = min(turns_per_batch * batch.steps_per_pass(), steps_left)
  var unused = allowed
  outcome = branch.cheapest(batch, problem.cost_of(plan) - problem.cost_of(settled), edit unused)
  steps_left -= allowed - unused
  chosen = try outcome.best
  problem.trim(batch.origins_of(chosen) + settled)
}
