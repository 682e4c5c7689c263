// Judges a list of runs that the analyst has edited, and finds what to add if it falls short.
import ./ledger { space_freed }
import ./plan { Plan, freed_by, is_enough, losses_if_spared, may_all_go, sparing, total_cost }
import ./run_list { Line, is_listed }
import ./run_set { RunSet }
import ./search { Offer }
import ./survey { StayReason, Survey }

// A line that fails the list. `text` is as it was typed.
pub data BadLine { text: Text, fault: Fault }

pub type Fault = not_a_run | run_stays(StayReason)

pub type Check {
  pub readonly bad_lines: List<BadLine>,
  pub readonly runs: RunSet,  // those on the other lines, which all the rest is about
  pub readonly cost: Int,
  pub readonly freed: Int,
  pub readonly shortfall: Int,     // 0 if they reach the target
  pub readonly spare: List<Size>,  // each that the target can do without, costliest first
}

// The plans for a list's shortfall. In `rest`, the listed runs keep their places but hold nothing.
pub data TopUps { rest: Survey, offer: Offer }

// The runs that the lines strike out have to stay in `survey` already.
pub fn Check.of(survey: Survey, lines: [Line], target: Int) -> Check {
  claim result.is_true_of(survey, target)
  claim every run: Size {
    result.runs.has(run) == (is_listed(lines, run) and may_all_go(survey, [run]))
  }

  // Each other line is a bad one, unless it strikes out a run.
  claim every line in lines {
    result.accepts(line) or any bad in result.bad_lines { bad.text == line.text }
  }

  // It passes exactly when every line is one of those runs or strikes one out, and they're enough.
  claim result.passes()
    == ((every line in lines { result.accepts(line) }) and is_enough(survey, result.runs, target))

  claim every run: Size {
    result.spare.has(run)
      == (result.runs.has(run) and space_freed(survey.groups, sparing(result.runs, run)) >= target)
  }

  listed = Set.of(lines.filter_map(line => removable_run(survey, line)))

  // allow(slow-guard): checking the order costs less than the sort does.
  runs: RunSet = listed.keys().sorted()
  freed = freed_by(survey.groups, runs)
  losses = losses_if_spared(survey, runs)
  Check {
    bad_lines: lines.filter_map(line => BadLine {
      fault: try fault_in(survey, line),
      text: line.text,
    }),
    cost: runs.sum(run => survey.runs[run].cost),
    shortfall: max(target - freed, 0),
    spare: runs
      .filter(run => freed - losses[run] >= target)
      .sorted_by(run => -survey.runs[run].cost),
    runs,
    freed,
  }
}

pub fn Check.passes(self) -> Bool { @bad_lines.is_empty() and @shortfall == 0 }

// Returns none if the list reaches the target. `count` and `steps` are as for plans.
pub fn Check.top_ups(self, survey: Survey, count: Int, steps: Int) -> TopUps? {
  claim (result is none) == (@shortfall == 0)
  claim if result is some(found) {
    found.offer.plans.map(plan => plan.cost).is_sorted()
      and every plan in found.offer.plans { @is_topped_up_by(plan, survey) }
  }

  // If some further runs would make up the shortfall, there's a top-up.
  // If the search says so, none costs less than the first.
  claim if result is some(found) {
    every runs: List<Size> {
      if may_all_go(survey, runs) and @gain(survey, runs) >= @shortfall {
        found.offer.plans.first() is some(cheapest)
          and (not found.offer.is_cheapest_certain or cheapest.cost <= total_cost(survey, runs))
      }
    }
  }

  if @shortfall == 0 { return none }
  rest = Survey { runs: survey.runs, groups: ledger.left_after(survey.groups, @runs) }
  TopUps { offer: search.offer(rest, @shortfall, count, steps), rest }
}

fn removable_run(survey: Survey, line: Line) -> Size? {
  if line.meaning is :lists(run) and survey.runs[run].stay_reason is none { run } else { none }
}

fn fault_in(survey: Survey, line: Line) -> Fault? {
  match line.meaning {
    :lists(run) => :run_stays(try survey.runs[run].stay_reason)
    :strikes_out(_) => none
    :nothing => :not_a_run
  }
}

// The line strikes out a run, or lists one that counts.
spec fn Check.accepts(self, line: Line) -> Bool {
  line.meaning is :strikes_out(_) or (line.meaning is :lists(run) and @runs.has(run))
}

// Its runs may all go, and what it says they cost, free and leave to be freed is right.
pub spec fn Check.is_true_of(self, survey: Survey, target: Int) -> Bool {
  may_all_go(survey, @runs)
    and @cost == total_cost(survey, @runs)
    and @freed == space_freed(survey.groups, @runs)
    and @shortfall == max(target - @freed, 0)
}

// The plan's runs may all go, and they make up the shortfall, which takes every one of them.
// What it says it adds and costs is right.
pub spec fn Check.is_topped_up_by(self, plan: Plan, survey: Survey) -> Bool {
  may_all_go(survey, plan.runs)
    and plan.freed == @gain(survey, plan.runs)
    and plan.freed >= @shortfall
    and plan.cost == total_cost(survey, plan.runs)
    and every run in plan.runs { @gain(survey, sparing(plan.runs, run)) < @shortfall }
}

// How much more is freed if these runs are removed along with the list's.
pub spec fn Check.gain(self, survey: Survey, runs: [Size]) -> Int {
  space_freed(survey.groups, @runs + runs) - space_freed(survey.groups, @runs)
}
