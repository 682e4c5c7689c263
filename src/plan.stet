// The only place where a Plan is made. The search proposes sets of runs, and this module decides
// whether one may be offered.
import ./ledger { Group, space_freed }
import ./survey { Survey }

pub type Plan { pub readonly runs: List<Size>, pub readonly cost: Int, pub readonly freed: Int }

// Returns none unless removing these runs is allowed and reaches the target.
pub fn Plan.of(survey: Survey, runs: [Size], target: Int) -> Plan? {
  claim (result is not none)
    == (may_all_go(survey, runs) and space_freed(survey.groups, runs) >= target)
  claim if result is some(plan) {
    plan.runs == runs and plan.freed == space_freed(survey.groups, runs)
  }

  if not runs.all(run => survey.runs[run].hold is none) { return none }
  freed = freed_by(survey.groups, runs)
  if freed < target { return none }
  Plan { runs: copy runs, cost: runs.sum(run => survey.runs[run].cost), freed }
}

pub fn freed_by(groups: [Group], runs: [Size]) -> Int {
  claim result == space_freed(groups, runs)

  removed = Set.of(runs)
  groups.sum(group => if is_freed(group, removed) { group.bytes } else { 0 })
}

pub fn is_freed(group: Group, removed: Set<Size>) -> Bool {
  not group.is_linked_elsewhere and group.holders.all(run => removed.has(run))
}

// The plan removes no run that has to stay, and what it says it frees is right and is enough.
pub spec fn is_sound(plan: Plan, survey: Survey, target: Int) -> Bool {
  may_all_go(survey, plan.runs)
    and target <= plan.freed
    and plan.freed == space_freed(survey.groups, plan.runs)
}

pub spec fn may_all_go(survey: Survey, runs: [Size]) -> Bool {
  every run in runs { run < survey.runs.size and survey.runs[run].hold is none }
}
