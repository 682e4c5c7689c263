// What was found in the surveyed folder. A run is known by its position in `runs`.
import system { FsError }
import ./ledger { Group }

// Why no plan may remove a run.
pub type Hold = unreadable(path: Text, reason: FsError) | no_cost

pub data Run { name: Text, cost: Size = 1, hold: Hold? = none }

// Keeps the run out of every plan. The first reason is the one that's reported.
pub fn Run.keep(edit self, take hold: Hold) {
  if @hold is none { @hold = hold }
}

pub data Survey { runs: List<Run>, groups: List<Group> }
