// The search's view of a survey: only the runs that may go, and only the space that can come back.
import ./ledger { space_freed }
import ./plan { may_all_go, total_cost }
import ./run_set { RunSet, are_distinct, cost_if_in, listed_cost, only_repeats_cost_more, set_cost }
import ./survey { Survey }

// Space that comes back once all of its holders are removed. It has at least one.
pub data Lot { holders: RunSet, bytes: Size }

// A plan may remove only so many of these runs. That's what makes it differ from an earlier one.
pub data Quota { runs: List<Size>, most: Int }

// Runs are numbered from 0 here, and `origins` has the number that each one had before.
pub data Problem {
  origins: List<Size>,
  costs: List<Size>,
  lots: List<Lot>,
  target: Int,
  quotas: List<Quota> = [],
}

pub type Choice = undecided | removed | spared

// How many more of its runs may be removed.
pub fn Quota.room(self, choices: [Choice]) -> Int {
  @most - @runs.count(run => choices[run] is :removed)
}

pub fn Problem.of(survey: Survey, target: Int) -> Problem {
  claim result.quotas.is_empty()

  // Any runs that may go are just as far from the target here as in the survey.
  claim every runs: List<Size> {
    if may_all_go(survey, runs) {
      result.surplus(result.renumbered(runs)) == space_freed(survey.groups, runs) - target
    }
  }

  // They cost no more here, and any runs from here cost the same in the survey.
  claim every runs: List<Size> {
    set_cost(result.costs, result.renumbered(runs)) <= total_cost(survey, runs)
  }

  claim result.costs.size == result.origins.size
  claim every run, origin in result.origins {
    origin < survey.runs.size and result.costs[run] == survey.runs[origin].cost
  }

  whole = Problem {
    origins: List.filled_by(survey.runs.size, run => run),
    costs: survey.runs.map(run => run.cost),
    lots: survey.groups.filter_map(group => {
      if group.is_linked_elsewhere {
        none
      } else {
        Lot { holders: group.holders, bytes: group.bytes }
      }
    }),
    target,
  }

  prove every runs: List<Size> {
    space_in(whole.lots, runs) == space_freed(survey.groups, runs)
  }

  prove every runs: List<Size> { set_cost(whole.costs, runs) <= total_cost(survey, runs) } by {
    only_repeats_cost_more(whole.costs, runs)
  }

  whole.narrow(survey.runs.map(run => if run.stay_reason is none {
    Choice.undecided
  } else {
    :spared
  }))
}

// Returns what's left to decide after these choices, which has one for each run.
pub fn Problem.narrow(self, choices: [Choice]) -> Problem {
  claim result.quotas.size == @quotas.size
  claim every runs: List<Size> {
    if follows(runs, choices) { result.surplus(result.renumbered(runs)) == @surplus(runs) }
  }

  claim every runs: List<Size> {
    set_cost(result.costs, result.renumbered(runs)) <= set_cost(@costs, runs)
  }

  claim result.costs.size == result.origins.size
  claim every run, origin in result.origins {
    origin < @costs.size and result.costs[run] == @costs[origin]
  }

  (origins, renumbered) = number_undecided(choices)
  var merged = Map<List<Size>, Size>(), target = @target
  for done, lot in @lots {
    invariant every runs: List<Size> {
      if follows(runs, choices) {
        merged_space(merged, origins, runs) - target == space_in(@lots[..done], runs) - @target
      }
    }

    if lot.holders.any(run => choices[run] is :spared) { continue }
    holders = lot.holders.filter_map(run => renumbered[run])
    prove every run in holders { run < origins.size }
    prove every runs: List<Size> {
      if follows(runs, choices) {
        has_origins(runs, origins, holders) == has_all(runs, lot.holders)
      }
    }

    if holders.is_empty() {
      target -= lot.bytes
    } else {
      merged.get_or_insert(holders, 0) += lot.bytes
    }
  }

  rest = Problem {
    costs: origins.map(run => @costs[run]),
    // allow(slow-guard): checking the holders' order costs less than hashing them did.
    lots: merged.map((holders, bytes) => Lot { holders, bytes }),
    quotas: @quotas.map(quota => Quota {
      runs: quota.runs.filter_map(run => renumbered[run]),
      most: quota.room(choices),
    }),
    origins,
    target,
  }

  prove every runs: List<Size> {
    space_in(rest.lots, rest.renumbered(runs)) == merged_space(merged, rest.origins, runs)
  } by {
    prove every holders, _ in merged {
      has_all(rest.renumbered(runs), holders) == has_origins(runs, rest.origins, holders)
    }
  }

  prove every runs: List<Size> {
    set_cost(rest.costs, rest.renumbered(runs)) <= set_cost(@costs, runs)
  } by {
    narrowing_adds_no_cost(self, rest, runs)
  }

  rest
}

// Returns the undecided runs, and for each run, its position among them.
fn number_undecided(choices: [Choice]) -> (List<Size>, List<Size?>) {
  claim result.1.size == choices.size and are_distinct(result.0)
  claim every run, number in result.1 {
    (number is not none) == (choices[run] is :undecided)
      and if number is some(at) { at < result.0.size and result.0[at] == run } else { true }
  }

  var origins = List<Size>(), renumbered = List<Size?>()
  for run, choice in choices {
    invariant are_distinct(origins) and every origin in origins { origin < run }

    renumbered.push(if choice is :undecided { origins.size } else { none })
    if choice is :undecided { origins.push(run) }
  }

  (origins, renumbered)
}

// The numbers that these runs had before the problem was narrowed.
pub fn Problem.origins_of(self, runs: [Size]) -> List<Size> { runs.map(run => @origins[run]) }

pub fn Problem.cost_of(self, runs: [Size]) -> Int {
  claim result == listed_cost(@costs, runs)

  runs.sum(run => @costs[run])
}

// Spares each of `runs` that the target doesn't need, trying the last ones first, and returns the
// rest in ascending order. Returns none if all of them together fall short.
pub fn Problem.trim(self, runs: [Size]) -> List<Size>? {
  claim (result is not none) == (@surplus(runs) >= 0)
  claim if result is some(needed) { listed_cost(@costs, needed) <= listed_cost(@costs, runs) }

  var removal = try Removal.of(self, runs), needed = List<Size>()

  // One pass is enough. The total only falls, so a run that's needed stays needed.
  for at, run in reverse runs {
    invariant listed_cost(@costs, needed) <= listed_cost(@costs, runs[at..])

    if not removal.try_to_spare(run) { needed.push(run) }
  }

  needed.sorted()
}

// Spares the last runs in `ranking` that the target can do without, until no choice among the rest
// can exceed a quota. Returns none if that way doesn't work, though another might.
pub fn Problem.spare_for_quotas(self, ranking: [Size]) -> List<Choice>? {
  var removal = try Removal.of(self, ranking), choices = List.filled(@costs.size, Choice.undecided)
  for quota in @quotas {
    members = Set.of(quota.runs)
    var excess = quota.runs.count(run => choices[run] is :undecided) - quota.most
    for run in reverse ranking {
      if excess > 0
          and members.has(run)
          and choices[run] is :undecided
          and removal.try_to_spare(run) {
        choices[run] = :spared
        excess -= 1
      }
    }

    if excess > 0 { return none }
  }

  choices
}

// Roughly the work of looking at every lot and ranking every run, in the unit of a search's budget.
pub fn Problem.steps_per_pass(self) -> Int {
  50
    + 10 * @costs.size
    + @lots.sum(lot => 2 + lot.holders.size)
    + @quotas.sum(quota => quota.runs.size)
}

// For each run, the positions of the lots that it holds.
pub fn Problem.lots_of_each_run(self) -> List<List<Size>> {
  claim @is_indexed_by(result)

  var lots_of = List.filled(@costs.size, List<Size>())
  for at, lot in @lots {
    for run in lot.holders { lots_of[run].push(at) }
  }

  lots_of
}

// A set of runs that reaches the target with `surplus` bytes over. `freed` has each lot's part.
type Removal { freed: List<Int>, lots_of: List<List<Size>>, surplus: Int }

fn Removal.of(problem: Problem, runs: [Size]) -> Removal? {
  claim (result is not none) == (problem.surplus(runs) >= 0)

  var is_removed = List.filled(problem.costs.size, false)
  for done, run in runs {
    invariant every other, is_in in is_removed { is_in == runs[..done].has(other) }

    is_removed[run] = true
  }

  var freed = List.filled(problem.lots.size, 0)
  var lots_of = List.filled(problem.costs.size, List<Size>())
  for at, lot in problem.lots {
    invariant freed.sum() == space_in(problem.lots[..at], runs)

    if not lot.holders.all(run => is_removed[run]) { continue }
    freed[at] = lot.bytes
    for run in lot.holders { lots_of[run].push(at) }
  }

  surplus = freed.sum() - problem.target
  if surplus < 0 { none } else { Removal { freed, lots_of, surplus } }
}

// Returns false, and changes nothing, if the target needs this run.
fn Removal.try_to_spare(edit self, run: Size) -> Bool {
  loss = @lots_of[run].sum(at => @freed[at])
  if loss > @surplus { return false }
  @surplus -= loss
  for at in @lots_of[run] { @freed[at] = 0 }
  true
}

// How much more than the target these runs free.
pub spec fn Problem.surplus(self, runs: [Size]) -> Int { space_in(@lots, runs) - @target }

pub spec fn space_in(lots: [Lot], runs: [Size]) -> Int {
  lots.sum(lot => if has_all(runs, lot.holders) { lot.bytes } else { 0 })
}

pub spec fn has_all(runs: [Size], holders: [Size]) -> Bool {
  every run in holders { runs.has(run) }
}

// These runs include all that were chosen to be removed, and none that was spared.
pub spec fn follows(runs: [Size], choices: [Choice]) -> Bool {
  every run, choice in choices {
    choice is :undecided or runs.has(run) == (choice is :removed)
  }
}

// The numbers that these runs have now that the problem is narrowed.
pub spec fn Problem.renumbered(self, runs: [Size]) -> [Size] {
  opaque

  claim result.size <= @origins.size
  claim every run: Size {
    result.has(run) == (run < @origins.size and runs.has(@origins[run]))
  }

  var numbers: [Size] = []
  for at, origin in @origins {
    if runs.has(origin) { numbers = numbers + [at] }
  }

  numbers
}

pub spec fn Problem.is_indexed_by(self, lots_of: [List<Size>]) -> Bool {
  every at, lot in @lots {
    every run in lot.holders { run < lots_of.size and lots_of[run].has(at) }
  }
}

spec fn has_origins(runs: [Size], origins: [Size], holders: [Size]) -> Bool {
  every run in holders { run < origins.size and runs.has(origins[run]) }
}

spec fn merged_space(merged: Map<List<Size>, Size>, origins: [Size], runs: [Size]) -> Int {
  merged.entry_list().sum(lot => if has_origins(runs, origins, lot.key) { lot.value } else { 0 })
}

// Removing every run would reach the target.
pub spec fn Problem.is_within_reach(self) -> Bool { @lots.sum(lot => lot.bytes) >= @target }

proof fn narrowing_adds_no_cost(whole: Problem, rest: Problem, runs: [Size]) {
  require are_distinct(rest.origins), rest.costs.size == rest.origins.size
  require every run, origin in rest.origins { whole.costs.get(origin) == rest.costs[run] }
  claim set_cost(rest.costs, rest.renumbered(runs)) <= set_cost(whole.costs, runs)

  left = rest.origins.filter(origin => runs.has(origin))
  prove every run, origin in rest.origins {
    cost_if_in(rest.renumbered(runs), rest.costs, run) == cost_if_in(runs, whole.costs, origin)
  }

  prove set_cost(rest.costs, rest.renumbered(runs))
    == rest.origins.sum(origin => cost_if_in(runs, whole.costs, origin))
  only_repeats_cost_more(whole.costs, left)
  prove set_cost(whole.costs, left) <= set_cost(whole.costs, runs)
}
