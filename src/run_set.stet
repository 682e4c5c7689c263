// A set of runs, each known by its position.

// They're in ascending order, so nothing is counted twice in a sum over them.
pub type RunSet = List<Size> where every at in 1..it.size { it[at - 1] < it[at] }

// What these runs cost. One that's listed twice counts twice.
pub spec fn listed_cost(costs: [Size], runs: [Size]) -> Int {
  runs.sum(run => costs.get(run) else 0)
}

// The same, but each run counts once.
pub spec fn set_cost(costs: [Size], runs: [Size]) -> Int {
  range_list(0, costs.size).sum(run => cost_if_in(runs, costs, run))
}

pub spec fn cost_if_in(runs: [Size], costs: [Size], run: Int) -> Int {
  if runs.has(run) { costs.get(run) else 0 } else { 0 }
}

pub spec fn are_distinct(runs: [Size]) -> Bool {
  every later in 0..runs.size {
    every earlier in 0..later { runs[earlier] != runs[later] }
  }
}

pub proof fn only_repeats_cost_more(costs: [Size], runs: [Size]) {
  decreases runs.size
  claim set_cost(costs, runs) <= listed_cost(costs, runs)
  claim if are_distinct(runs) { set_cost(costs, runs) == listed_cost(costs, runs) }

  if runs.last() is some(last) {
    rest = runs[..runs.size - 1]
    only_repeats_cost_more(costs, rest)
    if last < costs.size {
      sum_differs_at(
        range_list(0, costs.size),
        last,
        run => cost_if_in(rest, costs, run),
        run => cost_if_in(runs, costs, run),
      )
    }
  }
}
