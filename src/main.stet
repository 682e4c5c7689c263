// make-room: reads the command line, surveys the folder and prints the report. The claims about the
// whole program are at the end.
import cli
import error
import io
import settings
import system
import ./check { Check, TopUps }
import ./costs { Cost }
import ./mounts
import ./plan { Plan, is_enough, is_sound }
import ./protection { Protection, is_respected }
import ./reading { Reading }
import ./report
import ./run_list
import ./scan
import ./search
import ./survey { Survey, preserves_reasons_or_protects }
import ./words

// Offers cheap sets of runs whose removal would free the target. It deletes nothing.
data Options {
  folder: cli.File,
  target: Target,  // the space to free, such as 500G or 1.5T, in powers of 1,024
  protect: List<cli.File>,  // a folder to keep, along with all that its symbolic links need
  costs: cli.File?,  // a CSV file with the columns run and cost. Without it, every run costs 1
  default_cost: Cost?,  // the cost of a run that isn't listed. Without it, such a run stays
  plans: PlanCount = 3,  // how many plans to offer
  all: Bool,  // give every explanation in full
  check: cli.File?,  // judge this list of runs, in place of offering plans
  list: Int?,  // print plan N as a list, or with --check, that list and top-up N as one
  paths: Bool,  // with --check, print the runs' paths if the list passes, each ended by a zero byte
}
  where not paths or check is not none, "--paths needs --check",
    not paths or list is none, "--paths can't be used with --list"

Options is cli.Cli {
  folder as "FOLDER",
  target as "-t --target SIZE",
  protect as "-p --protect FOLDER",
  check as "--check FILE"
}

type PlanCount = Int where it >= 1

data Target { bytes: Int } where bytes > 0

Target is Shown, FromText {
  misfit = "must be a size above zero, such as 500G"

  fn text(self) -> Text { "{@bytes}" }

  fn read(text: Str) -> Target? {
    bytes = try settings.SizeBase.binary.parse_size(text)
    if bytes > 0 { Target { bytes } } else { none }
  }
}

// Reads a file of names, so that one that isn't UTF-8 matches its folder's.
fn read_names(file: cli.File) -> Text { system.decode_file_name(io.reader(file.path()).read_all()) }

fn read_costs(file: cli.File) -> Map<Text, Cost> {
  text = read_names(file)
  costs.parse(text) catch e { fail error.other("{file}: {system.unquoted_line("{e}")}") }
}

fn read_protection(folders: [cli.File], surveyed: Str) -> Reading {
  Reading.of(folders.map(folder => folder.text()), surveyed) catch e {
    fail error.other("can't tell what the protected folders need: {e}")
  }
}

fn take_survey(options: Options) -> Survey {
  claim if succeeds {
    is_as_scanned(result) and is_protected(result) and has_warned(result)
  }

  listed = if options.costs is some(file) { read_costs(file) } else { Map() }
  top = io.Folder.open_to_read(options.folder.path())
  surveyed = io.real_path(options.folder.path())
  mounted = mounts.list()

  at_start = read_protection(options.protect, surveyed)
  scanned = scan.scan(top, mounts.below(mounted, surveyed))
  protection = Protection { at_start, at_end: read_protection(options.protect, surveyed) }

  var runs = take scanned.runs
  protection.make_runs_stay(edit runs, scanned.folders)
  protection_warnings = protection.warnings()
  for warning in protection_warnings { warn(warning) }

  var default_cost = options.default_cost
  if default_cost is none and options.costs is none { default_cost = 1 }
  costs.assign(edit runs, listed, default_cost)
  for name in costs.unknown_names(runs, listed) {
    warn("{words.name(name)} has a cost, but isn't a run")
  }

  block_sharing = mounts.block_sharing_kind(mounted, surveyed)
  Survey { runs, groups: take scanned.groups, path: surveyed, block_sharing, protection_warnings }
}

fn warn(message: Str) { io.print_error("make-room: warning: {message}") }

// Standard output is left for the list or the paths, if those were asked for.
fn print_report(options: Options, text: Str) {
  if options.list is none and not options.paths {
    io.write_stdout(text)
  } else {
    io.print_error(text.trim_suffix("\n"))
  }
}

// Prints the plan with this number as one list with the runs that are `listed` already, and
// then those that are `struck_out`. Returns false if there's no such plan.
fn print_list(
  survey: Survey,
  plans: [Plan],
  number: Int,
  listed: [Size] = [],
  struck_out: [Size] = [],
) -> Bool {
  if not (1 <= number <= plans.size) { return false }
  removed = (plans[number - 1].runs + listed).sorted()
  io.write_stdout(run_list.write(survey.runs, removed, struck_out))
  true
}

// Returns whether there's a plan, or with --list, whether a list was printed.
fn offer_plans(options: Options) -> Bool {
  target = options.target.bytes
  survey = take_survey(options)
  offer = search.offer(survey, target, options.plans, search.usual_steps)
  print_report(options, report.report(survey, target, offer, options.all))
  if options.list is some(number) { return print_list(survey, offer.plans, number) }
  not offer.plans.is_empty()
}

// What's made of a list. In `survey`, the runs that it strikes out stay.
data Judgment { survey: Survey, struck_out: List<Size>, check: Check, top_ups: TopUps? }

fn judge_list(options: Options, file: cli.File) -> Judgment {
  text = read_names(file)  // This comes first, so that a mistyped name doesn't cost a survey.
  var survey = take_survey(options)
  lines = run_list.read(survey.runs, text)
  run_list.strike_out(edit survey.runs, lines)
  check = Check.of(survey, lines, options.target.bytes)
  top_ups = check.top_ups(survey, options.plans, search.usual_steps)
  prove if top_ups is some(found) {
    every plan in found.offer.plans {
      every run in plan.runs { not run_list.is_struck_out(lines, run) }
    }
  }

  Judgment { survey, struck_out: run_list.struck_out(lines), check, top_ups }
}

// Returns whether a list was printed.
fn print_topped_up_list(judged: Judgment, number: Int) -> Bool {
  // Bad lines are dropped, so the top-up could take the very run that such a line was to keep.
  if judged.check.bad_lines.any(line => line.text.starts_with("-")) {
    Log.line("make-room: no list was printed, since a line with a minus sign strikes out no run")
    return false
  }

  some(TopUps { offer, .. }) = judged.top_ups else return false
  print_list(judged.survey, offer.plans, number, judged.check.runs, judged.struck_out)
}

// Returns whether the list passes, or with --list, whether a topped-up one was printed.
fn review_list(options: Options, file: cli.File) -> Bool {
  judged = judge_list(options, file)
  Judgment { survey, check, top_ups, .. } = judged
  target = options.target.bytes
  print_report(options, report.report_on_list(survey, target, check, top_ups, options.all))
  if options.list is some(number) { return print_topped_up_list(judged, number) }
  if options.paths and check.passes() { io.write_stdout(run_list.paths(survey, check.runs)) }
  check.passes()
}

// Returns the exit code.
fn answer(options: Options) -> u8 {
  claim if succeeds and options.check is not none and options.list is none {
    last report.report_on_list(_, _, judged, _, _) returned _ and (result == 0) == judged.passes()
  }

  is_success = if options.check is some(file) {
    review_list(options, file)
  } else {
    offer_plans(options)
  }

  if is_success { 0 } else { 1 }
}

fn read_options() -> Options {
  options = cli.read<Options>("make-room", reject_repeats: true)

  // That only rejects options that take a value. No value can be mistaken for a flag here, since
  // one that starts with a dash has to be joined to its option, or to come after `--`.
  typed = Env.args().map(word => "{word}")
  before_operands = typed[..(typed.find("--") else typed.size)]
  for flag in ["--all", "--paths"] {
    if before_operands.count(word => word == flag) > 1 {
      fail cli.invalid("make-room", "{system.unquoted_line(flag)} was given twice")
    }
  }

  options
}

fn main() -> u8 {
  options = read_options() catch e { return cli.report(e) }
  answer(options) catch e { io.report(2, "make-room: {e}") }
}

// The survey changes nothing on any disk.
claim never uses files except [files.read]

// ---- Any report

claim before scan.scan(_, _) { Reading.of returned _ }
claim before report.report(survey, target, _, _) { is_fit_to_report(survey, target) }
claim before report.report_on_list(survey, target, _, _, _) { is_fit_to_report(survey, target) }

spec fn is_fit_to_report(survey: Survey, target: Int) -> Bool {
  is_asked_for(target) and is_as_scanned(survey) and is_protected(survey) and has_warned(survey)
}

spec fn is_asked_for(target: Int) -> Bool {
  any cli.read<Options>(_, _, _, _, _) returned options { target == options.target.bytes }
}

// It has the data and the runs that the scan found, and each run that stayed then still does.
spec fn is_as_scanned(survey: Survey) -> Bool {
  (scan.scan returned _) and every scan.scan(_, _) returned scanned {
    survey.groups == scanned.groups and preserves_reasons_or_protects(scanned.runs, survey.runs)
  }
}

// Protection has been read again since the scan, and each run that any reading needs stays.
spec fn is_protected(survey: Survey) -> Bool {
  (after scan.scan(_, _) returned _ { Reading.of returned _ })
    and every scan.scan(_, _) returned scanned {
      every Reading.of(_, _) returned reading {
        is_respected(reading, survey.runs, scanned.folders)
      }
    }
}

// It has the warnings from every reading, in order, and each has been printed.
spec fn has_warned(survey: Survey) -> Bool {
  (any Protection.warnings(protection) returned warnings {
    survey.protection_warnings == warnings
      and every Reading.of(_, _) returned reading {
        identical(reading, protection.at_start) or identical(reading, protection.at_end)
      }
  }) and every warning in survey.protection_warnings { warn(warning) called }
}

// None of these runs has a folder that any reading needs.
spec fn has_none_needed(runs: [Size]) -> Bool {
  every scan.scan(_, _) returned scanned {
    every Reading.of(_, _) returned reading {
      every folder in scanned.folders {
        not (reading.needs.folders.has(folder.id) and runs.has(folder.run))
      }
    }
  }
}

// ---- A report with plans

// It gets just what the search found for that survey, so the search's claims hold of it.
claim before report.report(survey, target, offer, _) {
  last search.offer(searched, sought, _, _) returned found
    and identical(searched, survey)
    and sought == target
    and identical(found, offer)
}

// Each plan is sound, and takes no folder that protection needs.
claim before report.report(survey, target, offer, _) {
  every plan in offer.plans {
    is_sound(plan, survey, target) and has_none_needed(plan.runs)
  }
}

// ---- A report on a list

// It's the list that was read, against the runs of that same survey, less those that it strikes
// out.
claim before report.report_on_list(survey, target, check, _, _) {
  last run_list.read(runs, _) returned lines
    and run_list.is_struck_out_by(lines, runs, survey.runs)
    and check == Check.of(survey, lines, target)
}

// Its figures are right, and the runs that count take no folder that protection needs.
claim before report.report_on_list(survey, target, check, _, _) {
  check.is_true_of(survey, target) and has_none_needed(check.runs)
}

// It gets just the top-ups that were found for that list, so their claims hold of it.
claim before report.report_on_list(survey, _, check, top_ups, _) {
  last Check.top_ups(judged, searched, _, _) returned found
    and identical(judged, check)
    and identical(searched, survey)
    and identical(found, top_ups)
}

// ---- Runs that are struck out

// None counts as listed, and none is in a top-up.
claim before report.report_on_list(_, _, check, top_ups, _) {
  has_none_struck_out(check.runs)
    and if top_ups is some(found) {
      every plan in found.offer.plans { has_none_struck_out(plan.runs) }
    }
}

// None gets a path. The other claims would allow one if a list were read after the report.
claim before run_list.paths(_, runs) { has_none_struck_out(runs) }

spec fn has_none_struck_out(runs: [Size]) -> Bool {
  last run_list.read(_, _) returned lines
    and every run in runs { not run_list.is_struck_out(lines, run) }
}

// No line that begins with a minus sign is left out of a topped-up list.
claim before run_list.write(_, listed, struck_out) {
  every run_list.read(_, _) returned lines {
    every line in lines {
      match line.meaning {
        :lists(run) => listed.has(run) or not line.text.starts_with("-")
        :strikes_out(run) => struck_out.has(run)
        :nothing => not line.text.starts_with("-")
      }
    }
  }
}

// ---- Paths

// They're only made for a list that was reported to pass, and just for its runs.
claim before run_list.paths(survey, runs) {
  last report.report_on_list(reported, target, judged, _, _) returned _
    and identical(reported, survey)
    and judged.passes()
    and runs == judged.runs
    and is_enough(survey, runs, target)
}

// With --paths, nothing else is written to standard output.
claim before io.write_stdout(bytes) {
  any cli.read<Options>(_, _, _, _, _) returned options {
    if options.paths { last run_list.paths(_, _) returned paths and bytes == paths }
  }
}
