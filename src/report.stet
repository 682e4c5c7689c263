// Words the survey for the analyst, with its plans or with what it makes of their list.
import unicode
import ./check { BadLine, Check, Fault, TopUps }
import ./ledger { Group }
import ./plan { Plan, freed_by, is_freed }
import ./search { Offer }
import ./survey { StayReason, Survey }
import ./words { exact_size, name, size }

// How long a list of reasons or of partners may be, unless the analyst asks for all of it. The runs
// in a plan are always listed in full.
const short_list = 5

// No run's name is written longer than this: 255 bytes, each escaped as four, between $' and '.
const longest_name = 1023

// One run's part in the stored data.
type Holding {
  total: Int = 0,
  alone: Int = 0,                // what removing only this run would free
  largest_shared: Size? = none,  // the position of the largest group that it can't free alone
}

type Report { survey: read Survey, holdings: List<Holding>, shows_all: Bool }

pub fn report(survey: Survey, target: Int, offer: Offer, shows_all: Bool) -> Text {
  // Nobody is offered a plan without being told that there are warnings about protection.
  claim if not offer.plans.is_empty() and not survey.protection_warnings.is_empty() {
    result.contains("A plan may break something that a protected folder uses:")
  }

  writer = Report.new(survey, shows_all)
  var text = overview(survey, target) + runs_that_stay(survey)
  text.add(writer.futile_runs(offer.plans))
  text.add(writer.plans("Plan", offer))
  text.add(block_sharing(survey))
  if not offer.plans.is_empty() { text.add(writer.protection_warnings()) }
  text + "\n{verdict("plan", survey, target, offer)} Nothing was deleted.\n"
}

pub fn report_on_list(
  survey: Survey,
  target: Int,
  check: Check,
  top_ups: TopUps?,
  shows_all: Bool,
) -> Text {
  claim if not survey.protection_warnings.is_empty() {
    result.contains("A plan may break something that a protected folder uses:")
  }

  writer = Report.new(survey, shows_all)
  var text = overview(survey, target) + bad_lines(check.bad_lines)
  if not check.runs.is_empty() {
    text.add(writer.removal("Your list", check.runs, check.cost, check.freed))
  }

  text.add(writer.spare_runs(check.spare))
  var outcome = if check.passes() { "The list passes." } else { "The list fails." }
  if top_ups is some(TopUps { rest, offer }) {
    text.add(Report.new(rest, shows_all).plans("Top-up", offer))
    outcome.add(" It's {exact_size(check.shortfall)} short. ")
    outcome.add(verdict("top-up", rest, check.shortfall, offer))
  }

  text.add(block_sharing(survey))
  text.add(writer.protection_warnings())
  text + "\n{outcome} Nothing was deleted.\n"
}

fn Report.new(survey: Survey, shows_all: Bool) -> Report {
  Report { survey, holdings: holdings(survey), shows_all }
}

fn holdings(survey: Survey) -> List<Holding> {
  var all = List.filled(survey.runs.size, Holding {})
  for at, group in survey.groups {
    for run in group.holders {
      edit holding = all[run]
      holding.total += group.bytes
      if group.holders.size == 1 and not group.is_linked_elsewhere {
        holding.alone += group.bytes
      } else if holding.largest_shared is none {
        holding.largest_shared = at
      }
    }
  }

  all
}

fn overview(survey: Survey, target: Int) -> Text {
  stored = survey.groups.sum(group => group.bytes)
  "Found {survey.runs.size.with_noun("run")}, holding {size(stored)}."
    + " At most {size(most_freed(survey))} can be freed, and the target is {size(target)}.\n"
}

fn runs_that_stay(survey: Survey) -> Text {
  rows = survey.runs.filter_map(run => [name(run.name), explain_stay(try run.stay_reason)].list())
  section("Runs that stay:", columns(rows, []))
}

fn most_freed(survey: Survey) -> Int { freed_by(survey.groups, survey.candidates()) }

fn explain_stay(reason: StayReason) -> Text {
  match reason {
    :protected(folder) => "{name(folder)} is protected"
    :linked(link) => "the symbolic link {name(link)} needs it"
    :unreadable(path, why) => "{name(path)} can't be read: {why}"
    :mounted(path) => "{name(path)} is a mount point, or on another disk"
    :changed(path) => "{name(path)} was moved or made during the survey (survey again)"
    :read_only(path) => "{name(path)} is read-only"
    :no_cost => "it has no cost (list it, or give --default-cost)"
    :struck_out => "it's struck out"
  }
}

// Explains the runs that would free under a tenth of what they hold, beginning with those in plans.
fn Report.futile_runs(self, plans: [Plan]) -> Text {
  planned = Set.of(plans.flat_map(plan => plan.runs))
  var runs =
    @survey.candidates().filter(run => @holdings[run].alone < @holdings[run].total.ceil_div(10))
  runs.sort_by(run => (not planned.has(run), -@holdings[run].total))
  rows = @first(runs).map(run => {
    holding = @holdings[run]
    group = @survey.groups[holding.largest_shared else panic("the rest of what it holds is shared")]
    keepers = @keepers(group, group.holders.filter(holder => holder != run))
    [
      @run_name(run),
      "frees {size(holding.alone)} of {size(holding.total)}",
      "{size(group.bytes)} is {keepers}: {files(group)}",
    ].list()
  })

  section(
    "Removing one of these alone would free next to nothing:",
    columns(rows, []) + @omitted(runs.size),
  )
}

fn explain_fault(fault: Fault) -> Text {
  match fault {
    :not_a_run => "it isn't a run"
    :run_stays(reason) => explain_stay(reason)
  }
}

fn bad_lines(lines: [BadLine]) -> Text {
  rows = lines.map(line => [words.line(line.text), explain_fault(line.fault)].list())

  // If a data file is checked by mistake, padding each line to its longest could take gigabytes.
  is_aligned = rows.all(row => row[0].size <= longest_name)
  section(
    "These can't be removed:",
    if is_aligned { columns(rows, []) } else { rows.map(row => columns([row], [])).join("") },
  )
}

fn Report.spare_runs(self, runs: [Size]) -> Text {
  rows = @first(runs).map(run => [@run_name(run), "saves {@survey.runs[run].cost}"].list())
  section("You could spare any one of these:", columns(rows, []) + @omitted(runs.size))
}

fn Report.plans(self, label: Str, offer: Offer) -> Text {
  var text = ""
  for at, plan in offer.plans {
    text.add(@removal("{label} {at + 1}", plan.runs, plan.cost, plan.freed))
  }

  if offer.has_given_up {
    text.add("\nThe search gave up on finding more plans, so there may be others.\n")
  }

  text
}

// Lays out and explains a plan, or the analyst's own list.
fn Report.removal(self, label: Str, runs: [Size], cost: Int, freed: Int) -> Text {
  title = "{label}: remove {runs.size.with_noun("run")} at a cost of {cost},"
    + " to free {exact_size(freed)}"
  var rows: List<List<Text>> = [["Run", "Cost", "Holds", "Frees alone"]]
  for run in runs {
    holding = @holdings[run]
    rows.push([
      @run_name(run),
      "{@survey.runs[run].cost}",
      size(holding.total),
      size(holding.alone),
    ])
  }

  removed = Set.of(runs)
  combined = @survey.groups.filter(group => group.holders.size > 1 and is_freed(group, removed))
  left = @survey.groups.filter(group => {
    group.holders.any(run => removed.has(run)) and not is_freed(group, removed)
  })

  body = columns(rows, [:left, :right, :right, :right])
    + @groups(
      "only comes back in combination",
      combined,
      group => "held by {@run_names(group.holders)}",
    )
    + @groups("of what these runs hold stays on the disk", left, group => {
      @keepers(group, group.holders.filter(run => not removed.has(run)))
    })

  section(title, body)
}

fn block_sharing(survey: Survey) -> Text {
  kind = survey.block_sharing else return ""
  "\nThis disk is {kind}. Space that a snapshot or a reflink copy also uses won't come back,"
    + " and the survey can't see those.\n"
}

fn Report.protection_warnings(self) -> Text {
  warnings = @survey.protection_warnings
  section(
    "A plan may break something that a protected folder uses:",
    @first(warnings).map(warning => "{warning}\n").join("") + @omitted(warnings.size),
  )
}

// Says how much these groups add up to, and explains the largest.
fn Report.groups(self, fate: Str, groups: [Group], explain: fn(Group) -> Text) -> Text {
  stored = groups.filter(group => group.bytes > 0)
  if stored.is_empty() { return "" }
  rows = @first(stored).map(group => [size(group.bytes), "{explain(group)}: {files(group)}"].list())
  "{size(stored.sum(group => group.bytes))} {fate}:\n"
    + indented(columns(rows, [:right]) + @omitted(stored.size))
}

// Says what else has links to a group, given its other holders.
fn Report.keepers(self, group: Group, others: [Size]) -> Text {
  if not group.is_linked_elsewhere { return "also held by {@run_names(others)}" }
  outside = "also linked from outside the runs"
  if others.is_empty() { outside } else { "{outside}, and held by {@run_names(others)}" }
}

// Those that have to stay come first, since they rule out any combination.
fn Report.run_names(self, runs: [Size]) -> Text {
  ordered = runs.sorted_by(run => @survey.runs[run].stay_reason is none)
  names = @first(ordered).map(run => {
    if @survey.runs[run].stay_reason is none { @run_name(run) } else { "{@run_name(run)} (stays)" }
  })

  names.join(", ") + if names.size < runs.size { " and {runs.size - names.size} more" } else { "" }
}

fn Report.run_name(self, run: Size) -> Text { name(@survey.runs[run].name) }

fn Report.first<T>(self, items: [T]) -> [T] {
  if @shows_all { items } else { items.first_items(short_list) }
}

// The line that ends a list of `count` items, if it was cut short.
fn Report.omitted(self, count: Size) -> Text {
  if @shows_all or count <= short_list {
    ""
  } else {
    "and {count - short_list} more (--all lists them)\n"
  }
}

fn files(group: Group) -> Text {
  if group.files == 1 { return name(group.example) }
  "{name(group.example)} and {(group.files - 1).with_noun("other file")}"
}

// `noun` is "plan" or "top-up".
fn verdict(noun: Str, survey: Survey, target: Int, offer: Offer) -> Text {
  claim (result == "No {noun} costs less than {noun} 1.")
    == (offer.is_cheapest_certain and not offer.plans.is_empty())

  if offer.plans.is_empty() {
    "No {noun} reaches the target. The closest is {exact_size(target - most_freed(survey))} short."
  } else if offer.is_cheapest_certain {
    "No {noun} costs less than {noun} 1."
  } else {
    "There were too many combinations to try them all, so a cheaper {noun} may exist."
  }
}

fn columns(rows: [List<Text>], alignments: [unicode.Align]) -> Text {
  unicode.format_table(rows, alignments)
}

// Returns nothing if the body is empty.
fn section(title: Str, body: Str) -> Text {
  if body.is_empty() { "" } else { "\n{title}\n{indented(body)}" }
}

fn indented(text: Str) -> Text { text.lines().map(line => "  {line}\n").join("") }
