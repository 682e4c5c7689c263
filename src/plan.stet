// The only place where a Plan is made. The search proposes sets of runs, and this module decides
// whether one may be offered.
import ./ledger { Group, is_released, space_freed }
import ./run_set { RunSet }
import ./survey { Survey }

pub type Plan { pub readonly runs: RunSet, pub readonly cost: Int, pub readonly freed: Int }

// Returns none unless removing these runs is allowed, reaches the target and takes all of them.
pub fn Plan.of(survey: Survey, runs: RunSet, target: Int) -> Plan? {
  claim (result is not none)
    == (is_enough(survey, runs, target) and has_none_to_spare(survey, runs, target))
  claim if result is some(plan) { plan.runs == runs and is_sound(plan, survey, target) }

  if not runs.all(run => survey.runs[run].stay_reason is none) { return none }
  freed = freed_by(survey.groups, runs)
  if freed < target { return none }
  losses = losses_if_spared(survey, runs)
  if runs.any(run => freed - losses[run] >= target) { return none }
  Plan { runs, cost: runs.sum(run => survey.runs[run].cost), freed }
}

// For each run in the survey, how much less these runs would free without it.
pub fn losses_if_spared(survey: Survey, runs: [Size]) -> List<Int> {
  claim result.size == survey.runs.size
  claim every run, loss in result {
    loss == space_freed(survey.groups, runs) - space_freed(survey.groups, sparing(runs, run))
  }

  removed = Set.of(runs)
  var losses = List.filled(survey.runs.size, 0)
  for group in survey.groups {
    invariant losses.size == survey.runs.size

    prove every run in 0..losses.size {
      is_released(group, sparing(runs, run))
        == (is_released(group, runs) and not group.holders.has(run))
    }

    if is_freed(group, removed) { add_to_each(edit losses, group.holders, group.bytes) }
  }

  losses
}

fn add_to_each(edit totals: [Int], runs: RunSet, amount: Int) {
  claim every run, total in totals {
    total == (old totals)[run] + if runs.has(run) { amount } else { 0 }
  }

  for run in runs { totals[run] += amount }
}

pub fn freed_by(groups: [Group], runs: [Size]) -> Int {
  claim result == space_freed(groups, runs)

  removed = Set.of(runs)
  groups.sum(group => if is_freed(group, removed) { group.bytes } else { 0 })
}

pub fn is_freed(group: Group, removed: Set<Size>) -> Bool {
  not group.is_linked_elsewhere and group.holders.all(run => removed.has(run))
}

// The plan removes no run that has to stay, frees enough, and needs every run that it removes.
// What it says it frees and costs is right.
pub spec fn is_sound(plan: Plan, survey: Survey, target: Int) -> Bool {
  is_enough(survey, plan.runs, target)
    and has_none_to_spare(survey, plan.runs, target)
    and plan.freed == space_freed(survey.groups, plan.runs)
    and plan.cost == total_cost(survey, plan.runs)
}

// These runs may all go, and they reach the target.
pub spec fn is_enough(survey: Survey, runs: [Size], target: Int) -> Bool {
  may_all_go(survey, runs) and space_freed(survey.groups, runs) >= target
}

pub spec fn may_all_go(survey: Survey, runs: [Size]) -> Bool {
  every run in runs {
    run < survey.runs.size and survey.runs[run].stay_reason is none
  }
}

pub spec fn has_none_to_spare(survey: Survey, runs: [Size], target: Int) -> Bool {
  every run in runs { space_freed(survey.groups, sparing(runs, run)) < target }
}

pub spec fn total_cost(survey: Survey, runs: [Size]) -> Int {
  runs.sum(run => if run < survey.runs.size { survey.runs[run].cost } else { 0 })
}

pub spec fn sparing(runs: [Size], spared: Int) -> [Size] { runs.filter(run => run != spared) }
