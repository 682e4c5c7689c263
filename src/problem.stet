// The search's view of a survey: only the runs that may go, and only the space that can come back.
import ./survey { Survey }

// Space that comes back once all of its holders are removed. It has at least one.
pub data Lot { holders: List<Size>, bytes: Size }

// A plan may remove only so many of these runs. That's what makes it differ from an earlier one.
pub data Quota { runs: List<Size>, most: Int }

// Runs are numbered from 0 here, and `origins` has the number that each one had before.
pub data Problem {
  origins: List<Size>,
  costs: List<Size>,
  lots: List<Lot>,
  target: Int,
  quotas: List<Quota> = [],
}

pub type Choice = undecided | removed | spared

// How many more of its runs may be removed.
pub fn Quota.room(self, choices: [Choice]) -> Int {
  @most - @runs.count(run => choices[run] is :removed)
}

pub fn Problem.of(survey: Survey, target: Int) -> Problem {
  whole = Problem {
    origins: List.filled_by(survey.runs.size, run => run),
    costs: survey.runs.map(run => run.cost),
    lots: survey.groups.filter_map(group => {
      if group.is_linked_elsewhere {
        none
      } else {
        Lot { holders: group.holders, bytes: group.bytes }
      }
    }),
    target,
  }

  whole.narrow(survey.runs.map(run => if run.hold is none { Choice.undecided } else { :spared }))
}

// Returns what's left to decide after these choices, which has one for each run.
pub fn Problem.narrow(self, choices: [Choice]) -> Problem {
  var origins = List<Size>(), renumbered = List<Size?>()
  for run, choice in choices {
    renumbered.push(if choice is :undecided { origins.size } else { none })
    if choice is :undecided { origins.push(run) }
  }

  var merged = Map<List<Size>, Size>(), target = @target
  for lot in @lots {
    if lot.holders.any(run => choices[run] is :spared) { continue }
    holders = lot.holders.filter_map(run => renumbered[run])
    if holders.is_empty() {
      target -= lot.bytes
    } else {
      merged.get_or_insert(holders, 0) += lot.bytes
    }
  }

  Problem {
    costs: origins.map(run => @costs[run]),
    lots: merged.map((holders, bytes) => Lot { holders, bytes }),
    quotas: @quotas.map(quota => Quota {
      runs: quota.runs.filter_map(run => renumbered[run]),
      most: quota.room(choices),
    }),
    origins,
    target,
  }
}

// The numbers that these runs had before the problem was narrowed.
pub fn Problem.origins_of(self, runs: [Size]) -> List<Size> { runs.map(run => @origins[run]) }

pub fn Problem.cost_of(self, runs: [Size]) -> Int { runs.sum(run => @costs[run]) }

// Spares each of `runs` that the target doesn't need, trying the last ones first, and returns the
// rest in ascending order. Returns none if all of them together fall short.
pub fn Problem.trim(self, runs: [Size]) -> List<Size>? {
  var removal = try Removal.of(self, runs), needed = List<Size>()

  // One pass is enough. The total only falls, so a run that's needed stays needed.
  for run in reverse runs {
    if not removal.try_to_spare(run) { needed.push(run) }
  }

  needed.sorted()
}

// Spares the last runs in `ranking` that the target can do without, until no choice among the rest
// can exceed a quota. Returns none if that way doesn't work, though another might.
pub fn Problem.spare_for_quotas(self, ranking: [Size]) -> List<Choice>? {
  var removal = try Removal.of(self, ranking), choices = List.filled(@costs.size, Choice.undecided)
  for quota in @quotas {
    members = Set.of(quota.runs)
    var excess = quota.runs.count(run => choices[run] is :undecided) - quota.most
    for run in reverse ranking {
      if excess > 0
          and members.has(run)
          and choices[run] is :undecided
          and removal.try_to_spare(run) {
        choices[run] = :spared
        excess -= 1
      }
    }

    if excess > 0 { return none }
  }

  choices
}

// Roughly the work of looking at every lot and ranking every run, in the unit of a search's budget.
pub fn Problem.steps_per_pass(self) -> Int {
  50
    + 10 * @costs.size
    + @lots.sum(lot => 2 + lot.holders.size)
    + @quotas.sum(quota => quota.runs.size)
}

// For each run, the positions of the lots that it holds.
pub fn Problem.lots_of_each_run(self) -> List<List<Size>> {
  var lots_of = List.filled(@costs.size, List<Size>())
  for at, lot in @lots {
    for run in lot.holders { lots_of[run].push(at) }
  }

  lots_of
}

// A set of runs that reaches the target with `surplus` bytes over. `freed` has each lot's part.
type Removal { freed: List<Int>, lots_of: List<List<Size>>, surplus: Int }

fn Removal.of(problem: Problem, runs: [Size]) -> Removal? {
  var is_removed = List.filled(problem.costs.size, false)
  for run in runs { is_removed[run] = true }

  var freed = List.filled(problem.lots.size, 0)
  var lots_of = List.filled(problem.costs.size, List<Size>())
  for at, lot in problem.lots {
    if not lot.holders.all(run => is_removed[run]) { continue }
    freed[at] = lot.bytes
    for run in lot.holders { lots_of[run].push(at) }
  }

  surplus = freed.sum() - problem.target
  if surplus < 0 { none } else { Removal { freed, lots_of, surplus } }
}

// Returns false, and changes nothing, if the target needs this run.
fn Removal.try_to_spare(edit self, run: Size) -> Bool {
  loss = @lots_of[run].sum(at => @freed[at])
  if loss > @surplus { return false }
  @surplus -= loss
  for at in @lots_of[run] { @freed[at] = 0 }
  true
}
