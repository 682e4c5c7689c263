// Makes a quick plan by peeling: begin with all of them removed, and keep sparing the one that
// gives up the least space for its cost. Runs that only pay together then stay side by side.
//
// One peeling can be misled, since the first holder to be spared bears the whole loss of a lot. So
// each later one charges a run for its earlier losses too, as in the Greedy++ algorithm for dense
// subgraphs.
import ./problem { Problem, has_all, space_in }
import ./shares

const max_rounds = 100

// Roughly the work of one round, in passes over the problem.
const passes_per_round = 10

pub data Peeled {
  runs: List<Size>,     // a set that reaches the target, with none to spare
  ranking: List<Size>,  // all the runs that hold something, from the best to remove to the worst
}

type Peeler { lots_of: List<List<Size>>, weights: List<F64>, past_losses: List<F64> }

type Candidate { run: Size, loss_per_cost: F64 }

fn is_before(a: Candidate, b: Candidate) -> Bool { a.loss_per_cost < b.loss_per_cost }

pub fn peel(problem: Problem, steps: Int) -> Peeled? {
  // This holds however few `steps` it has.
  claim if problem.quotas.is_empty() and problem.is_within_reach() { result is not none }

  if problem.quotas.is_empty() { return peel_freely(problem, steps) }

  ranking = (try peel_freely(problem, steps / 2)).ranking

  // With little space over, sparing the worst run of one quota may leave none for the next. A run
  // that's in many quotas serves them all at once.
  choices = problem.spare_for_quotas(ranking)
    else problem.spare_for_quotas(by_quota_count(problem, ranking))
  rest = problem.narrow(try choices)
  Peeled { runs: rest.origins_of((try peel_freely(rest, steps / 2)).runs), ranking }
}

// Puts the runs that are in the most quotas last.
fn by_quota_count(problem: Problem, ranking: [Size]) -> List<Size> {
  var counts = List.filled(problem.costs.size, 0)
  for quota in problem.quotas {
    for run in quota.runs { counts[run] += 1 }
  }

  ranking.sorted_by(run => counts[run])
}

// This takes no notice of quotas.
fn peel_freely(problem: Problem, steps: Int) -> Peeled? {
  claim if problem.is_within_reach() { result is not none }

  var peeler = Peeler.new(problem)
  var ranking = peeler.next_ranking(problem)
  var best = try problem.trim(ranking)
  for _ in 1..min(steps / (passes_per_round * problem.steps_per_pass()), max_rounds) {
    ranking = peeler.next_ranking(problem)
    runs = problem.trim(ranking) else panic("every ranking has the same runs")
    if problem.cost_of(runs) < problem.cost_of(best) { best = runs }
  }

  Peeled { runs: best, ranking }
}

fn Peeler.new(problem: Problem) -> Peeler {
  Peeler {
    lots_of: problem.lots_of_each_run(),
    weights: shares.cost_weights(problem),
    past_losses: List.filled(problem.costs.size, 0.0),
  }
}

fn Peeler.next_ranking(edit self, problem: Problem) -> List<Size> {
  claim if problem.is_indexed_by(old @lots_of) and problem.is_within_reach() {
    problem.surplus(result) >= 0
  }

  var worth = problem.lots.map(lot => min(lot.bytes, problem.target))
  var losses = @lots_of.map(lots => lots.sum(at => worth[at]))
  var queue = Heap<Candidate>(), is_spared = List.filled(losses.size, false), order = List<Size>()
  spec first_losses = losses
  prove if problem.is_indexed_by(@lots_of) and problem.target > 0 {
    every lot in problem.lots {
      every run in lot.holders { lot.bytes == 0 or first_losses[run] > 0 }
    }
  }

  for run, loss in losses {
    invariant every earlier in 0..run { losses[earlier] <= 0 or is_queued(earlier, queue) }

    if loss > 0 { queue.push(@candidate(run, loss), is_before) }
  }

  // A run's loss only falls, so its newest entry comes out before the older ones.
  while queue.pop(is_before) is some(Candidate { run, .. }) {
    invariant is_spared.size == first_losses.size
    invariant every other, loss in first_losses {
      loss <= 0 or is_spared[other] or is_queued(other, queue)
    }

    invariant every other, is_done in is_spared { not is_done or order.has(other) }

    if is_spared[run] { continue }
    is_spared[run] = true
    order.push(run)
    @past_losses[run] += F64(losses[run])
    var partners = Set<Size>()
    for at in @lots_of[run] {
      lost = replace(edit worth[at], 0)
      if lost == 0 { continue }
      for holder in problem.lots[at].holders { losses[holder] -= lost }
      partners.extend(problem.lots[at].holders)
    }

    for partner in partners { queue.push(@candidate(partner, losses[partner]), is_before) }
  }

  prove every run, loss in first_losses { loss <= 0 or order.reversed().has(run) }
  prove if problem.is_indexed_by(old @lots_of) and problem.target > 0 {
    every lot in problem.lots { lot.bytes == 0 or has_all(order.reversed(), lot.holders) }
  }

  order.reversed()
}

fn Peeler.candidate(self, run: Size, loss: Int) -> Candidate {
  Candidate { run, loss_per_cost: (@past_losses[run] + F64(loss)) / @weights[run] }
}

spec fn is_queued(run: Int, queue: Heap<Candidate>) -> Bool {
  any candidate in queue.items() { candidate.run == run }
}
