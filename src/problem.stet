// The search's view of a survey: only the runs that may go, and only the space that can come back.
import ./survey { Survey }

// Space that comes back once all of its holders are removed. It has at least one.
pub data Lot { holders: List<Size>, bytes: Size }

// Runs are numbered from 0 here, and `origins` has the number that each one had before.
pub data Problem { origins: List<Size>, costs: List<Size>, lots: List<Lot>, target: Int }

pub type Choice = undecided | removed | spared

pub fn Problem.of(survey: Survey, target: Int) -> Problem {
  whole = Problem {
    origins: List.filled_by(survey.runs.size, run => run),
    costs: survey.runs.map(run => run.cost),
    lots: survey.groups.filter_map(group => {
      if group.is_linked_elsewhere {
        none
      } else {
        Lot { holders: group.holders, bytes: group.bytes }
      }
    }),
    target,
  }

  whole.narrow(survey.runs.map(run => if run.hold is none { Choice.undecided } else { :spared }))
}

// Returns what's left to decide after these choices, which has one for each run.
pub fn Problem.narrow(self, choices: [Choice]) -> Problem {
  var origins = List<Size>(), renumbered = List<Size>()
  for run, choice in choices {
    renumbered.push(origins.size)
    if choice is :undecided { origins.push(run) }
  }

  var merged = Map<List<Size>, Size>(), target = @target
  for lot in @lots {
    if lot.holders.any(run => choices[run] is :spared) { continue }
    holders =
      lot.holders.filter_map(run => if choices[run] is :undecided { renumbered[run] } else { none })
    if holders.is_empty() {
      target -= lot.bytes
    } else {
      merged.get_or_insert(holders, 0) += lot.bytes
    }
  }

  Problem {
    costs: origins.map(run => @costs[run]),
    lots: merged.map((holders, bytes) => Lot { holders, bytes }),
    origins,
    target,
  }
}

pub fn Problem.cost_of(self, runs: [Size]) -> Int { runs.sum(run => @costs[run]) }

// Spares each of `runs` that the target doesn't need, trying the last ones first, and returns the
// rest in ascending order. Returns none if all of them together fall short.
pub fn Problem.trim(self, runs: [Size]) -> List<Size>? {
  var is_removed = List.filled(@costs.size, false)
  for run in runs { is_removed[run] = true }

  var freed = List.filled(@lots.size, 0), lots_of = List.filled(@costs.size, List<Size>())
  for at, lot in @lots {
    if not lot.holders.all(run => is_removed[run]) { continue }
    freed[at] = lot.bytes
    for run in lot.holders { lots_of[run].push(at) }
  }

  var surplus = freed.sum() - @target, needed = List<Size>()
  if surplus < 0 { return none }

  // One pass is enough. The total only falls, so a run that's needed stays needed.
  for run in reverse runs {
    loss = lots_of[run].sum(at => freed[at])
    if loss > surplus {
      needed.push(run)
      continue
    }

    surplus -= loss
    for at in lots_of[run] { freed[at] = 0 }
  }

  needed.sorted()
}

// Roughly the work of looking at every lot and ranking every run, in the unit of a search's budget.
pub fn Problem.steps_per_pass(self) -> Int {
  50 + 10 * @costs.size + @lots.sum(lot => 2 + lot.holders.size)
}

// For each run, the positions of the lots that it holds.
pub fn Problem.lots_of_each_run(self) -> List<List<Size>> {
  var lots_of = List.filled(@costs.size, List<Size>())
  for at, lot in @lots {
    for run in lot.holders { lots_of[run].push(at) }
  }

  lots_of
}
