// What was found in the surveyed folder. A run is known by its position in `runs`.
import system { FsError }
import ./ledger { Group }

// Why no plan may remove a run.
pub type Hold = unreadable(path: Text, reason: FsError)

pub data Run { name: Text, cost: Size = 1, hold: Hold? = none }

pub data Survey { runs: List<Run>, groups: List<Group> }
