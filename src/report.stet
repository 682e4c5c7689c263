// Words the survey for the analyst.
import unicode
import ./plan { Plan, freed_by }
import ./search { Offer }
import ./survey { Hold, Survey }
import ./words { exact_size, name, size }

pub fn report(survey: Survey, target: Int, offer: Offer) -> Text {
  var text = overview(survey, target)
  for at, plan in offer.plans { text.add(describe_plan(survey, at + 1, plan)) }
  text + "\n{verdict(survey, target, offer)} Nothing was deleted.\n"
}

fn overview(survey: Survey, target: Int) -> Text {
  stored = survey.groups.sum(group => group.bytes)
  heading = "Found {survey.runs.size.with_noun("run")}, holding {size(stored)}."
    + " At most {size(most_freed(survey))} can be freed, and the target is {size(target)}.\n"
  held = survey.runs.filter_map(run => [name(run.name), reason(try run.hold)].list())
  heading + section("Runs that stay:", held, [])
}

fn most_freed(survey: Survey) -> Int {
  var runs = List<Size>()
  for at, run in survey.runs {
    if run.hold is none { runs.push(at) }
  }

  freed_by(survey.groups, runs)
}

fn describe_plan(survey: Survey, number: Int, plan: Plan) -> Text {
  title = "Plan {number}: remove {plan.runs.size.with_noun("run")} at a cost of {plan.cost},"
    + " to free {exact_size(plan.freed)}"
  var rows: List<List<Text>> = [["Run", "Cost"]]
  for run in plan.runs {
    rows.push([name(survey.runs[run].name), "{survey.runs[run].cost}"])
  }

  section(title, rows, [:left, :right])
}

fn verdict(survey: Survey, target: Int, offer: Offer) -> Text {
  if offer.plans.is_empty() {
    "No plan reaches the target. The closest is {exact_size(target - most_freed(survey))} short."
  } else if offer.is_cheapest_certain {
    "No plan costs less than plan 1."
  } else {
    "There were too many combinations to try them all, so a cheaper plan may exist."
  }
}

fn reason(hold: Hold) -> Text {
  match hold {
    :protected(folder) => "{name(folder)} is protected"
    :linked(link) => "the symbolic link {name(link)} needs it"
    :unreadable(path, why) => "{name(path)} can't be read: {why}"
    :mounted(path) => "{name(path)} is a mount point, or on another disk"
    :no_cost => "it has no cost (list it, or give --default-cost)"
  }
}

// A titled table, or nothing if it has no rows.
fn section(title: Str, rows: [List<Text>], alignments: [unicode.Align]) -> Text {
  if rows.is_empty() { return "" }
  "\n{title}\n" + indented(unicode.format_table(rows, alignments))
}

fn indented(text: Str) -> Text { text.lines().map(line => "  {line}\n").join("") }
