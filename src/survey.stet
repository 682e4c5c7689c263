// What was found in the surveyed folder. A run is known by its position in `runs`.
import system { FsError }
import ./ledger { Group }

// Why a run stays, which means that no plan may remove it.
pub type StayReason =
  | protected(folder: Text)  // the run is that folder, is in it, or is on the way to it
  | linked(link: Text)       // that symbolic link leads into the run, or through it
  | unreadable(path: Text, reason: FsError)
  | mounted(path: Text)    // removing the run would reach into another file system
  | changed(path: Text)    // it turned up there during the survey, after being counted elsewhere
  | read_only(path: Text)  // what's in that folder can't be removed
  | no_cost
  | struck_out  // by the list that's being checked

// The reasons that protection gives.
pub type Need = StayReason where it is :protected(_) | :linked(_)

pub data Run { name: Text, cost: Size = 1, stay_reason: StayReason? = none }

// A run that stays already is left with the reason that it has.
pub fn Run.make_stay(edit self, take reason: StayReason) {
  if @stay_reason is none { @stay_reason = reason }
}

// Protection's reason replaces what the scan found inside the run, which may only be that the run
// was being replaced. Being a mount point itself is no such accident, so that's still reported.
pub fn Run.protect(edit self, take need: Need) {
  if @stay_reason != :mounted(@name) { @stay_reason = need }
}

// No run has lost its place, its name or its reason to stay.
pub spec fn preserves_reasons(before: [Run], after: [Run]) -> Bool {
  before.size <= after.size and every at, run in before {
    after[at].name == run.name
      and (run.stay_reason is none or after[at].stay_reason == run.stay_reason)
  }
}

// No run has lost its place or its name, and each that stayed still does. Only protection has
// taken the place of a reason.
pub spec fn preserves_reasons_or_protects(before: [Run], after: [Run]) -> Bool {
  before.size == after.size and every at, run in before {
    after[at].name == run.name
      and (run.stay_reason is none
        or after[at].stay_reason == run.stay_reason
        or after[at].stay_reason is some(:protected(_) | :linked(_)))
  }
}

pub data Survey {
  runs: List<Run>,
  groups: List<Group>,          // largest first
  path: Text = "",              // the real path of the surveyed folder
  block_sharing: Text? = none,  // the kind of file system, if it has snapshots or reflinks
  protection_warnings: List<Text> = [],
}

// The runs that a plan may remove.
pub fn Survey.candidates(self) -> List<Size> {
  var runs = List<Size>()
  for at, run in @runs {
    if run.stay_reason is none { runs.push(at) }
  }

  runs
}
