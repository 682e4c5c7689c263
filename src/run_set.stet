// A set of runs, each known by its position.

// No run is listed twice, so nothing is counted twice in a sum over them.
pub type RunSet = List<Size> where every at in 1..it.size { it[at - 1] < it[at] }

pub proof fn has_no_repeats(runs: RunSet) {
  claim every later in 0..runs.size {
    every earlier in 0..later { runs[earlier] < runs[later] }
  }
}
