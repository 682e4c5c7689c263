// These tests run the real main on a simulated machine.
import file_details
import io
import sim
import system
import server/scenarios { CommandResult, main_host, run_command, write_file }
import ./disks { kib, store, symlink }

// What's on the machine's disk when a test begins. A folder takes 4 KiB, and so does each file that
// isn't given a size, as a short one does on a real disk.
type Layout =
  | files(List<Text>)
  | two_runs     // a holds 8 KiB, and b 12 KiB
  | archive      // b holds 12 KiB, and a, c, 'old run' and case 8 KiB each. All but case have costs
  | linked_case  // data/runs has a, b and case, and data/current has a link into a

fn with_disk(layout: Layout, scene: fn()) {
  scenarios.run(main, autostart: false, () => {
    layout.make()
    scene()
  })
}

fn Layout.make(self) {
  match self {
    :files(paths) => for path in paths { store(4 * kib, [path]) }
    :two_runs => {
      store(4 * kib, ["runs/a/log"])
      store(8 * kib, ["runs/b/log"])
    }
    :archive => {
      for file in ["a/winds", "b/tides", "b/tracks", "c/winds", "old run/winds", "case/notes"] {
        store(4 * kib, ["runs/{file}"])
      }

      write_file("costs.csv", "run,cost\na,2\nb,3\nc,5\nold run,1\n")
    }
    :linked_case => {
      store(4096 * kib, ["data/runs/a/winds"])
      store(1024 * kib, ["data/runs/b/tides"])
      store(4 * kib, ["data/runs/case/notes"])
      symlink("data/current/winds", to: "../runs/a/winds")
    }
  }
}

fn refusal(message: Str) -> CommandResult {
  CommandResult { exit_code: 2, stderr: "make-room: {message}\n" }
}

test "a target within reach gets a plan" with scenarios {
  expected = """
    Found 2 runs, holding 20.0 KiB. At most 20.0 KiB can be freed, and the target is 20.0 KiB.

    Plan 1: remove 2 runs at a cost of 2, to free 20.0 KiB (20,480 bytes)
      Run  Cost     Holds  Frees alone
      a       1   8.0 KiB      8.0 KiB
      b       1  12.0 KiB     12.0 KiB

    No plan costs less than plan 1. Nothing was deleted.

    """
  with_disk(:two_runs, () => {
    expect run_command("runs --target 20K") == CommandResult { stdout: expected }
  })
}

test "several plans are offered, unless one is asked for" with scenarios {
  with_disk(:two_runs, () => {
    expect run_command("runs -t 8K").stdout.count("Plan ") == 2
    expect run_command("runs -t 8K --plans 1").stdout.count("Plan ") == 1
  })
}

test "a target out of reach gets no plan" with scenarios {
  expected = """
    Found 2 runs, holding 20.0 KiB. At most 20.0 KiB can be freed, and the target is 20.0 KiB.

    No plan reaches the target. The closest is 1 B (1 byte) short. Nothing was deleted.

    """
  with_disk(:two_runs, () => {
    expect run_command("runs -t 20481") == CommandResult { exit_code: 1, stdout: expected }
  })
}

test "a missing folder is an error" with scenarios {
  with_disk(:two_runs, () => {
    expect run_command("x -t 1") == refusal("\"x\": no such file or folder")
  })
}

test "the target has to be a size above zero" with scenarios {
  with_disk(:two_runs, () => {
    for target in ["0", "-5G", "lots", "99999999P"] {
      expect run_command("runs -t {target}")
        == refusal("--target must be a size above zero, such as 500G (see --help)")
    }
  })
}

test "the costs decide which run goes" with scenarios {
  with_disk(:two_runs, () => {
    write_file("costs.csv", "run,cost\na,9\nb,4\n")
    expect run_command("runs -t 8K --costs costs.csv").stdout
      .contains("Plan 1: remove 1 run at a cost of 4, to free 12.0 KiB")
  })
}

test "a cost for a misspelled run gets a warning, and the real run stays or gets the default"
    with scenarios {
  with_disk(:two_runs, () => {
    write_file("costs.csv", "run,cost\na,9\nbb,4\n")
    result = run_command("runs -t 12K --costs costs.csv")
    expect result.exit_code == 1 and result.stdout.contains("  b  it has no cost")
    expect result.stderr == "make-room: warning: bb has a cost, but isn't a run\n"
    expect run_command("runs -t 12K --costs costs.csv --default-cost 2").stdout
      .contains("Plan 1: remove 1 run at a cost of 2,")
  })
}

test "a mistake in the costs is an error" with scenarios {
  with_disk(:two_runs, () => {
    write_file("costs.csv", "run,cost\na,9\n{each("a", "a/")},4\n")
    expect run_command("runs -t 1 --costs costs.csv")
      == refusal("costs.csv: \"a\" has more than one cost")
  })
}

test "a protected run is left out of the plans" with scenarios {
  with_disk(:two_runs, () => {
    report = run_command("runs -t 8K --protect runs/b").stdout
    expect report.contains("Runs that stay:\n  b  runs/b is protected\n")
    expect report.contains("Plan 1: remove 1 run at a cost of 1, to free 8.0 KiB")
    expect run_command("runs -t 8K -p runs/b -p runs/a").exit_code == 1
  })
}

test "a disk that can share blocks gets a caution" with scenarios {
  with_disk(:two_runs, () => {
    write_file("/proc/self/mountinfo", "21 1 0:30 / / rw shared:1 - btrfs /dev/sda1 rw\n")
    expect run_command("runs -t 8K").stdout.contains("\nThis disk is btrfs. Space that a snapshot")
  })
}

test "a run with a bind mount in it stays" with scenarios {
  with_disk(:two_runs, () => {
    write_file("runs/a/in/winds", "x")
    point = "/here/runs/a/in"
    write_file("/proc/self/mountinfo", "21 1 8:1 /winds {point} rw - ext4 /dev/sda1 rw\n")
    expect run_command("runs -t 8K").stdout
      .contains("Runs that stay:\n  a  a/in is a mount point, or on another disk\n")
  })
}

// Runs the test once for each of the command's file operations, and makes the change just before
// that one. There have to be fewer than `limit`. Returns none if the command ended first.
fn run_with_change(command: Str, limit: Int, change: concurrent fn()) -> CommandResult? {
  operation = each(1..=limit)
  (result, changed) =
    sim.pause_at_file_operation(operation, 1m, () => run_command(command), _ => change())
  if changed is none { return none }
  expect operation < limit  // So none was left out.
  result
}

test "a link in a folder that's moved during the survey doesn't stand in for a protected one"
    with scenarios {
  set_time_limit(120s)
  with_disk(:two_runs, () => {
    store(400 * kib, ["runs/a/in/winds", "case/winds"])
    result = run_with_change("runs -t 400K -p case", limit: 60, () => {
      io.rename("runs/a/in", "runs/b/in")
    }) else return

    expect result.exit_code == 1
    expect result.stdout.contains("Runs that stay")
      == result.stdout.contains("  b  b/in was moved or made during the survey (survey again)\n")
  })
}

type Move = rename | link_twice_and_remove

fn Move.make(self, from: Str, to: Str) {
  source = system.any_path(from)
  match self {
    :rename => io.rename(source, system.any_path(to))
    :link_twice_and_remove => {
      for name in [to, "{to}-again"] { file_details.make_hard_link(source, system.any_path(name)) }
      io.remove(source)
    }
  }
}

test "whatever moves during the survey, and whenever, no more is promised than the runs can free"
    with scenarios {
  set_time_limit(120s)
  with_disk(:two_runs, () => {
    other_link = each("", "runs/a/winds", "runs/c/winds", "case/winds")
    store(400 * kib, ["runs/b/in/winds", other_link].filter(path => path != ""))
    for folder in ["runs/b/out", "runs/c"] { io.make_folders(system.any_path(folder)) }

    // All else in the runs comes to far less than this one file.
    target = if other_link == "case/winds" { "400K" } else { "800K" }
    (move, from) = each(
      (Move.rename, "runs/b/in"),
      (Move.rename, "runs/b/in/winds"),
      (Move.link_twice_and_remove, "runs/b/in/winds"),
    )
    to = "runs/{each("a", "b/out", "c")}/moved"
    result = run_with_change("runs -t {target}", limit: 60, () => move.make(from, to)) else return
    expect result.exit_code == 1
  })
}

fn is_refused_for_protection(result: CommandResult) -> Bool {
  result.exit_code == 2 and result.stderr.contains("can't tell what the protected folders need")
}

test "a protected link keeps its run though its folder is renamed during the survey"
    with scenarios {
  set_time_limit(120s)
  with_disk(:two_runs, () => {
    store(400 * kib, ["runs/a/winds"])
    symlink("case/draft/winds", to: "../../runs/a/winds")
    result = run_with_change("runs -t 400K -p case", limit: 90, () => {
      io.rename("case/draft", "case/final")
    }) else return

    expect result.exit_code == 1 or is_refused_for_protection(result)
  })
}

test "however a protected link moves during the survey, and whenever, no plan breaks it"
    with scenarios {
  set_time_limit(120s)
  with_disk(:two_runs, () => {
    store(400 * kib, ["runs/a/winds"])
    for folder in ["case/b", "case/y", "current"] { io.make_folders(system.any_path(folder)) }
    symlink("case/current", to: "/here/current")
    home = each("case", "current")
    symlink("{home}/m/winds", to: "/here/runs/a/winds")

    from = system.any_path("{home}/{each("m", "m/winds")}")
    to = system.any_path(each("case/a", "case/b/moved", "case/y/moved", "case/z", "current/z"))
    result =
      run_with_change("runs -t 400K -p case", limit: 120, () => io.rename(from, to)) else return
    expect result.exit_code == 1 or is_refused_for_protection(result)
  })
}

// Moves a new version of a run into its place.
fn replace_run(run: Str) {
  store(4 * kib, ["copy/f"])
  io.remove_tree("runs/{run}")
  io.rename("copy", "runs/{run}")
}

fn repoint(link: Str, to: Str) {
  io.remove(system.any_path(link))
  symlink(link, to)
}

test "whenever the disk changes, a run stays if protection needs it at the start or at the end"
    with scenarios {
  set_time_limit(120s)
  with_disk(:files(["runs/a/f", "runs/m/f", "runs/z/f", "charts/f"]), () => {
    (was_needed, is_needed) = (each(false, true), each(false, true))
    symlink("case/in", to: "../current/f")
    symlink("current", to: if was_needed { "runs/m" } else { "charts" })
    is_replaced = each(false, true)
    result = run_with_change("runs -t 1 -p case", limit: 120, () => {
      if is_replaced { replace_run("m") }
      repoint("current", to: if is_needed { "runs/m" } else { "charts" })

      // The report shows whether the first and the last run had been read by now.
      for run in ["a", "z"] { file_details.make_hard_link("charts/f", "runs/{run}/mark") }
    }) else return

    is_after_start = not result.stdout.contains(" a/mark")
    is_before_end = result.stdout.contains("also linked from outside the runs")
    stays = result.stdout.contains("\n  m  the symbolic link /here/case/in needs it\n")
    if was_needed and is_after_start { expect stays }
    if is_needed and is_before_end { expect stays }
    if not was_needed and not is_needed { expect not stays and result.exit_code == 0 }
  })
}

fn warnings(texts: [Text]) -> Text { texts.map(text => "make-room: warning: {text}\n").join("") }

fn too_broad(link: Str) -> Text {
  "{link} leads to a folder that holds all the runs, so protect what you use through it"
}

// How a report with a plan ends if it repeats warnings.
fn ending(lines: [Text]) -> Text {
  "\n\nA plan may break something that a protected folder uses:\n"
    + lines.map(line => "  {line}\n").join("")
    + "\nNo plan costs less than plan 1. Nothing was deleted.\n"
}

fn survey_case(options: Str) -> CommandResult {
  run_command("data/runs -p data/runs/case {options}")
}

fn is_plan_1(report: Str, run: Str) -> Bool {
  (_, some(plan)) = report.cut_text("\nPlan 1: remove 1 run ") else return false
  plan.lines()[2].starts_with("  {run} ")
}

test "a link to a folder that holds all the runs gets one warning, which the report repeats"
    with scenarios {
  with_disk(:linked_case, () => {
    symlink("data/runs/case/data", to: "../..")
    result = survey_case("-t 3M")
    expect result.exit_code == 0 and is_plan_1(result.stdout, "a")
    expect result.stderr == warnings([too_broad("/here/data/runs/case/data")])
    expect result.stdout.ends_with(ending([too_broad("/here/data/runs/case/data")]))
    expect survey_case("-t 3M -p data/runs/case") == result
  })
}

test "protecting what's used through a link above the runs keeps its run, and the warning stays"
    with scenarios {
  with_disk(:linked_case, () => {
    symlink("data/runs/case/data", to: "../..")
    result = survey_case("-t 3M -p data/current")
    expect result.exit_code == 1
    expect result.stdout.contains("  a     the symbolic link /here/data/current/winds needs it\n")
    expect not result.stdout.contains("A plan may break")
    expect result.stderr == warnings([too_broad("/here/data/runs/case/data")])
  })
}

test "warnings quote the links above the runs, in the order of their paths' bytes" with scenarios {
  with_disk(:linked_case, () => {
    for name in ["z z", "é", system.decode_file_name([0x80]), "a/up", "a-b", "B"] {
      symlink("data/runs/case/{name}", to: "/")
    }

    expect survey_case("-t 3M").stderr == warnings([
      too_broad("/here/data/runs/case/B"),
      too_broad("/here/data/runs/case/a-b"),
      too_broad("/here/data/runs/case/a/up"),
      too_broad("'/here/data/runs/case/z z'"),
      too_broad(`$'/here/data/runs/case/\x80'`),
      too_broad("'/here/data/runs/case/é'"),
    ])
  })
}

test "a link above the runs gets one warning though its folder is renamed during the survey"
    with scenarios {
  set_time_limit(120s)
  with_disk(:two_runs, () => {
    symlink("case/draft/up", to: "/here")
    result = run_with_change("runs -t 8K -p case", limit: 90, () => {
      io.rename("case/draft", "case/final")
    }) else return

    expect is_refused_for_protection(result)
      or ["draft", "final"].any(
        name => result.stderr == warnings([too_broad("/here/case/{name}/up")])
      )
  })
}

test "the report stops at five warnings unless all are asked for, but standard error never does"
    with scenarios {
  with_disk(:linked_case, () => {
    count = each(5, 6)
    for number in 1..=count { symlink("data/runs/case/l{number}", to: "..") }
    all = List.filled_by(count, at => too_broad("/here/data/runs/case/l{at + 1}"))
    var short = copy all[..5]
    if count == 6 { short.push("and 1 more (--all lists them)") }

    (options, listed) = each(("", short), ("--all", all))
    result = survey_case("-t 3M {options}")
    expect result.stderr == warnings(all) and result.stdout.ends_with(ending(listed))
  })
}

test "what wasn't fully checked is warned of first, and the report leaves out a warning about costs"
    with scenarios {
  with_disk(:linked_case, () => {
    symlink("data/runs/case/in", to: "../../current")
    symlink("data/current/root", to: "/")
    symlink("data/current/odd", to: "/proc/7/root/here")
    symlink("/proc/7/root", to: "/")
    main_host().edit_disk(disk => disk.mount("/proc"))
    write_file("costs.csv", "run,cost\na,1\nb,1\nbb,1\n")

    result = survey_case("-t 500K --costs costs.csv")
    expect result.exit_code == 0 and is_plan_1(result.stdout, "b")
    expect result.stdout.contains("  a     the symbolic link /here/data/current/winds needs it\n")
    repeated: List<Text> = [
      `a folder that a protected link leads to wasn't fully checked: "/proc/7/root": access is denied`,
      too_broad("/here/data/current/root"),
    ]
    expect result.stderr == warnings(repeated + ["bb has a cost, but isn't a run"])
    expect result.stdout.ends_with(ending(repeated))
  })
}

test "protection with no gaps adds nothing to the report" with scenarios {
  expected = """
    Found 2 runs, holding 16.0 KiB. At most 8.0 KiB can be freed, and the target is 8.0 KiB.

    Runs that stay:
      case  runs/case is protected

    Plan 1: remove 1 run at a cost of 1, to free 8.0 KiB (8,192 bytes)
      Run  Cost    Holds  Frees alone
      a       1  8.0 KiB      8.0 KiB

    No plan costs less than plan 1. Nothing was deleted.

    """
  with_disk(:files(["runs/a/winds", "runs/case/notes"]), () => {
    expect run_command("runs -t 8K -p runs/case") == CommandResult { stdout: expected }
  })
}

test "a warning about costs adds nothing to the report" with scenarios {
  expected = """
    Found 2 runs, holding 16.0 KiB. At most 8.0 KiB can be freed, and the target is 8.0 KiB.

    Runs that stay:
      b  it has no cost (list it, or give --default-cost)

    Plan 1: remove 1 run at a cost of 7, to free 8.0 KiB (8,192 bytes)
      Run  Cost    Holds  Frees alone
      a       7  8.0 KiB      8.0 KiB

    No plan costs less than plan 1. Nothing was deleted.

    """
  with_disk(:files(["runs/a/winds", "runs/b/tides"]), () => {
    write_file("costs.csv", "run,cost\na,7\nbb,1\n")
    expect run_command("runs -t 8K --costs costs.csv")
      == CommandResult { stdout: expected, stderr: warnings(["bb has a cost, but isn't a run"]) }
  })
}

test "a hidden folder is a run, and a file isn't" with scenarios {
  expected = """
    Found 1 run, holding 8.0 KiB. At most 8.0 KiB can be freed, and the target is 8.0 KiB.

    Plan 1: remove 1 run at a cost of 1, to free 8.0 KiB (8,192 bytes)
      Run   Cost    Holds  Frees alone
      .old     1  8.0 KiB      8.0 KiB

    No plan costs less than plan 1. Nothing was deleted.

    """
  with_disk(:files(["runs/.old/winds", "runs/index"]), () => {
    expect run_command("runs -t 8K") == CommandResult { stdout: expected }
  })
}

test "a missing protected folder gets no report" with scenarios {
  with_disk(:two_runs, () => {
    expect run_command("runs -t 8K -p runs/bb")
      == refusal("can't tell what the protected folders need: \"runs/bb\": no such file or folder")
  })
}

fn survey_archive(options: Str) -> CommandResult {
  run_command("runs -p runs/case --costs costs.csv {options}")
}

test "a plan can be printed as a list, with the report on standard error" with scenarios {
  with_disk(:archive, () => {
    report = survey_archive("-t 16K").stdout
    expect survey_archive("-t 16K --list 1")
      == CommandResult { stdout: "a\n'old run'\n", stderr: report }
    expect survey_archive("-t 16K --list 2")
      == CommandResult { stdout: "b\n'old run'\n", stderr: report }
  })
}

test "there's no list for a number that the report doesn't have" with scenarios {
  with_disk(:archive, () => {
    (options, number) = each(
      ("-t 16K", 4),
      ("-t 16K --plans 1", 2),
      ("-t 16K", 0),
      ("-t 16K", Int.min_value()),
      ("-t 40K", 1),
    )
    expect survey_archive("{options} --list {number}")
      == CommandResult { exit_code: 1, stderr: survey_archive(options).stdout }
  })
}

fn check_list(list: [u8], options: Str) -> CommandResult {
  write_file("list", list)
  survey_archive("--check list {options}")
}

test "an edited list that reaches the target passes" with scenarios {
  expected = """
    Found 5 runs, holding 44.0 KiB. At most 36.0 KiB can be freed, and the target is 20.0 KiB.

    Your list: remove 3 runs at a cost of 6, to free 28.0 KiB (28,672 bytes)
      Run        Cost     Holds  Frees alone
      a             2   8.0 KiB      8.0 KiB
      b             3  12.0 KiB     12.0 KiB
      'old run'     1   8.0 KiB      8.0 KiB

    You could spare any one of these:
      a          saves 2
      'old run'  saves 1

    The list passes. Nothing was deleted.

    """
  with_disk(:archive, () => {
    expect check_list("# agreed on Monday\n'old run'\r\n\n  b\na\nb", "-t 20K")
      == CommandResult { stdout: expected }
  })
}

test "bad lines fail a list that frees enough, and all are shown safely and in order"
    with scenarios {
  expected = """
    Found 5 runs, holding 44.0 KiB. At most 28.0 KiB can be freed, and the target is 8.0 KiB.

    These can't be removed:
      old run      it isn't a run
      case         runs/case is protected
      \\x1b[2J\\xff  it isn't a run
      c            it has no cost (list it, or give --default-cost)
      'gone run'   it isn't a run
      ../runs/b    it isn't a run

    Your list: remove 1 run at a cost of 2, to free 8.0 KiB (8,192 bytes)
      Run  Cost    Holds  Frees alone
      a       2  8.0 KiB      8.0 KiB

    The list fails. Nothing was deleted.

    """
  with_disk(:archive, () => {
    write_file("costs.csv", "run,cost\na,2\nb,3\nold run,1\n")
    list =
      concat(["old run\ncase\n\u{1b}[2J", [0xff], "\nc\na\n'gone run'\n../runs/b\nold run\ncase\n"])
    expect check_list(list, "-t 8K") == CommandResult { exit_code: 1, stdout: expected }
  })
}

test "a list that can't be read is an error" with scenarios {
  with_disk(:archive, () => {
    expect survey_archive("-t 8K --check list") == refusal("\"list\": no such file or folder")
    folder = survey_archive("-t 8K --check runs")
    expect folder.exit_code == 2 and folder.stdout == ""
  })
}

test "a report on a list repeats the warnings about protection, whether or not it passes"
    with scenarios {
  with_disk(:archive, () => {
    symlink("runs/case/up", to: "..")
    warning = too_broad("/here/runs/case/up")
    (list, target, outcome) =
      each(("a", "8K", "passes"), ("a\nzz", "8K", "fails"), ("", "1G", "fails"))
    result = check_list(list, "-t {target}")
    expect result.stderr == warnings([warning])
    expect result.stdout.contains(
      "\n\nA plan may break something that a protected folder uses:\n  {warning}\n\nThe list {outcome}."
    )
  })
}

test "a list that falls short gets as many top-ups as are asked for" with scenarios {
  expected = """
    Found 5 runs, holding 44.0 KiB. At most 36.0 KiB can be freed, and the target is 20.0 KiB.

    These can't be removed:
      zz    it isn't a run
      case  runs/case is protected

    Your list: remove 1 run at a cost of 3, to free 12.0 KiB (12,288 bytes)
      Run  Cost     Holds  Frees alone
      b       3  12.0 KiB     12.0 KiB

    Top-up 1: remove 1 run at a cost of 1, to free 8.0 KiB (8,192 bytes)
      Run        Cost    Holds  Frees alone
      'old run'     1  8.0 KiB      8.0 KiB

    Top-up 2: remove 1 run at a cost of 2, to free 8.0 KiB (8,192 bytes)
      Run  Cost    Holds  Frees alone
      a       2  8.0 KiB      8.0 KiB

    The list fails. It's 8.0 KiB (8,192 bytes) short. No top-up costs less than top-up 1. Nothing was deleted.

    """
  with_disk(:archive, () => {
    expect check_list("zz\nb\ncase\n", "-t 20K --plans 2")
      == CommandResult { exit_code: 1, stdout: expected }
  })
}

test "a target out of reach gets no top-up" with scenarios {
  expected = """
    Found 5 runs, holding 44.0 KiB. At most 36.0 KiB can be freed, and the target is 40.0 KiB.

    Your list: remove 1 run at a cost of 2, to free 8.0 KiB (8,192 bytes)
      Run  Cost    Holds  Frees alone
      a       2  8.0 KiB      8.0 KiB

    The list fails. It's 32.0 KiB (32,768 bytes) short. No top-up reaches the target. The closest is 4.0 KiB (4,096 bytes) short. Nothing was deleted.

    """
  with_disk(:archive, () => {
    expect check_list("a\n", "-t 40K") == CommandResult { exit_code: 1, stdout: expected }
  })
}

test "a list with no runs fails, and its top-ups are the usual plans" with scenarios {
  with_disk(:archive, () => {
    usual = survey_archive("-t 16K").stdout.replace("Plan ", "Top-up ").split_text("\n\n").list()
    result = check_list("# nothing yet\n", "-t 16K")
    sections = result.stdout.split_text("\n\n").list()
    expect result.exit_code == 1 and sections.size == 5 and sections[1..4] == usual[2..5]
    expect sections[4].starts_with("The list fails. It's 16.0 KiB (16,384 bytes) short. No top-up")
  })
}

test "a list and its top-up can be printed as one list, which then passes" with scenarios {
  with_disk(:archive, () => {
    report = check_list("zz\nb\ncase\n", "-t 20K").stdout
    (number, expected) = each((1, "b\n'old run'\n"), (2, "a\nb\n"))
    expect check_list("zz\nb\ncase\n", "-t 20K --list {number}")
      == CommandResult { stdout: expected, stderr: report }
    expect check_list(expected, "-t 20K").exit_code == 0
  })
}

test "--list prints nothing for a top-up that the report doesn't have, even if the list passes"
    with scenarios {
  with_disk(:archive, () => {
    (options, number) = each(("-t 20K", 4), ("-t 20K --plans 1", 2), ("-t 40K", 1), ("-t 12K", 1))
    report = check_list("b", options).stdout
    expect check_list("b", "{options} --list {number}")
      == CommandResult { exit_code: 1, stderr: report }
  })
}

test "a list that passes gives its runs' real paths, in table order" with scenarios {
  with_disk(:archive, () => {
    report = check_list("'old run'\nb\na\nb\n", "-t 16K").stdout
    symlink("shortcut", to: "runs")
    folder = each("runs", "shortcut", "./runs/a/../")
    expect run_command("{folder} -p runs/case --costs costs.csv -t 16K --check list --paths")
      == CommandResult {
        stdout: "/here/runs/a\u{0}/here/runs/b\u{0}/here/runs/old run\u{0}",
        stderr: report,
      }
  })
}

test "a list that fails gives no paths" with scenarios {
  with_disk(:archive, () => {
    list = each("a\nb\nold run\n", "a\nb\ncase\n", "a\n", "")
    report = check_list(list, "-t 16K").stdout
    expect report.contains("\nThe list fails.")
    expect check_list(list, "-t 16K --paths") == CommandResult { exit_code: 1, stderr: report }
  })
}

test "--paths needs --check, and can't go with --list" with scenarios {
  with_disk(:archive, () => {
    expect survey_archive("-t 8K --paths") == refusal("--paths needs --check (see --help)")
    expect check_list("a", "-t 8K --paths --list 1")
      == refusal("--paths can't be used with --list (see --help)")
  })
}

test "no top-up has a run that's struck out, but a comment is only a comment" with scenarios {
  expected = """
    Found 5 runs, holding 44.0 KiB. At most 28.0 KiB can be freed, and the target is 20.0 KiB.

    Your list: remove 1 run at a cost of 3, to free 12.0 KiB (12,288 bytes)
      Run  Cost     Holds  Frees alone
      b       3  12.0 KiB     12.0 KiB

    Top-up 1: remove 1 run at a cost of 2, to free 8.0 KiB (8,192 bytes)
      Run  Cost    Holds  Frees alone
      a       2  8.0 KiB      8.0 KiB

    Top-up 2: remove 1 run at a cost of 5, to free 8.0 KiB (8,192 bytes)
      Run  Cost    Holds  Frees alone
      c       5  8.0 KiB      8.0 KiB

    The list fails. It's 8.0 KiB (8,192 bytes) short. No top-up costs less than top-up 1. Nothing was deleted.

    """
  with_disk(:archive, () => {
    expect check_list("b\n-'old run'\n# a\n", "-t 20K")
      == CommandResult { exit_code: 1, stdout: expected }
  })
}

test "striking runs out doesn't fail a list, or add to its paths" with scenarios {
  expected = """
    Found 5 runs, holding 44.0 KiB. At most 20.0 KiB can be freed, and the target is 20.0 KiB.

    Your list: remove 2 runs at a cost of 5, to free 20.0 KiB (20,480 bytes)
      Run  Cost     Holds  Frees alone
      a       2   8.0 KiB      8.0 KiB
      b       3  12.0 KiB     12.0 KiB

    The list passes. Nothing was deleted.

    """
  with_disk(:archive, () => {
    list = "a\nb\n-c\n-case\n-'old run'\n" + each("", "-c\n- c\n")
    expect check_list(list, "-t 20K") == CommandResult { stdout: expected }
    expect check_list(list, "-t 20K --paths")
      == CommandResult { stdout: "/here/runs/a\u{0}/here/runs/b\u{0}", stderr: expected }
  })
}

test "a run that's both listed and struck out fails the list, and so does a typo" with scenarios {
  expected = """
    Found 5 runs, holding 44.0 KiB. At most 28.0 KiB can be freed, and the target is 12.0 KiB.

    These can't be removed:
      -zz   it isn't a run
      case  runs/case is protected
      a     it's struck out

    Your list: remove 1 run at a cost of 3, to free 12.0 KiB (12,288 bytes)
      Run  Cost     Holds  Frees alone
      b       3  12.0 KiB     12.0 KiB

    The list fails. Nothing was deleted.

    """
  with_disk(:archive, () => {
    expect check_list("-a\n-zz\ncase\na\nb\n-case\n", "-t 12K")
      == CommandResult { exit_code: 1, stdout: expected }
  })
}

test "a list with a run that's also struck out gives no paths" with scenarios {
  with_disk(:archive, () => {
    result = check_list(each("a\nb\n-b\n", "-b\na\nb\n"), "-t 8K --paths")
    expect result.exit_code == 1 and result.stdout == ""
    expect result.stderr.contains("These can't be removed:\n  b  it's struck out\n\n")
  })
}

test "a struck-out run with no cost is still said to have no cost" with scenarios {
  with_disk(:archive, () => {
    write_file("costs.csv", "run,cost\na,2\n")
    expect check_list("-b\nb\n", "-t 8K").stdout.contains("removed:\n  b  it has no cost")
  })
}

test "striking runs out can put the target out of reach" with scenarios {
  expected = """
    Found 5 runs, holding 44.0 KiB. At most 20.0 KiB can be freed, and the target is 24.0 KiB.

    Your list: remove 1 run at a cost of 3, to free 12.0 KiB (12,288 bytes)
      Run  Cost     Holds  Frees alone
      b       3  12.0 KiB     12.0 KiB

    The list fails. It's 12.0 KiB (12,288 bytes) short. No top-up reaches the target. The closest is 4.0 KiB (4,096 bytes) short. Nothing was deleted.

    """
  with_disk(:archive, () => {
    expect check_list("b\n-a\n-'old run'\n", "-t 24K")
      == CommandResult { exit_code: 1, stdout: expected }
  })
}

test "a struck-out run is reported just as one with no cost is, and its links keep no run"
    with scenarios {
  with_disk(:archive, () => {
    store(400 * kib, ["runs/a/in", "runs/b/in", "runs/c/in"])
    symlink("runs/c/old", to: "../old run/winds")
    result = check_list("b\n-c\n", "-t 20K")
    expect result.stdout.contains("also held by c (stays), a: ")
    expect result.stdout.contains("Top-up 1: remove 1 run at a cost of 1,")

    write_file("costs.csv", "run,cost\na,2\nb,3\nold run,1\n")
    expect check_list("b\n", "-t 20K") == result
  })
}

test "a topped-up list ends with the runs that were struck out, in table order" with scenarios {
  with_disk(:archive, () => {
    list = "  - 'old run'\r\nb\n-case\n-c\n-\tc\nzz-1\n# -zz\n" + each("", "c\n")
    report = check_list(list, "-t 20K").stdout
    expect report.contains("\nTop-up 1:")
    expect check_list(list, "-t 20K --list 1")
      == CommandResult { stdout: "a\nb\n-c\n-case\n-'old run'\n", stderr: report }
    expect check_list(list, "-t 20K --list 2") == CommandResult { exit_code: 1, stderr: report }
  })
}

test "a run is still struck out in a topped-up list that has its name with a minus sign"
    with scenarios {
  with_disk(:files(["runs/-a/winds", "runs/a/winds", "runs/b/winds"]), () => {
    write_file("list", "b\n- a\n")
    topped_up = run_command("runs -t 16K --check list --list 1").stdout
    expect topped_up == "-a\nb\n- a\n"

    write_file("list", topped_up)
    expect run_command("runs -t 16K --check list --paths").stdout
      == "/here/runs/-a\u{0}/here/runs/b\u{0}"
    expect run_command("runs -t 24K --check list").stdout.contains("No top-up reaches the target.")
  })
}

// What --list gives for a list with a mistyped strike-out, whose report is this.
fn no_list(report: Str) -> CommandResult {
  message = "no list was printed, since a line with a minus sign strikes out no run"
  CommandResult { exit_code: 1, stderr: "{report}make-room: {message}\n" }
}

test "a list with a mistyped strike-out isn't topped up, and its report is as usual"
    with scenarios {
  expected = """
    Found 5 runs, holding 44.0 KiB. At most 36.0 KiB can be freed, and the target is 20.0 KiB.

    These can't be removed:
      -old run  it isn't a run

    Your list: remove 1 run at a cost of 3, to free 12.0 KiB (12,288 bytes)
      Run  Cost     Holds  Frees alone
      b       3  12.0 KiB     12.0 KiB

    Top-up 1: remove 1 run at a cost of 1, to free 8.0 KiB (8,192 bytes)
      Run        Cost    Holds  Frees alone
      'old run'     1  8.0 KiB      8.0 KiB

    The list fails. It's 8.0 KiB (8,192 bytes) short. No top-up costs less than top-up 1. Nothing was deleted.

    """
  with_disk(:archive, () => {
    expect check_list("b\n-old run\n", "-t 20K --plans 1")
      == CommandResult { exit_code: 1, stdout: expected }
    expect check_list("b\n-old run\n", "-t 20K --plans 1 --list 1") == no_list(expected)
  })
}

test "any bad line with a minus sign stops --list, whether or not there's such a top-up"
    with scenarios {
  with_disk(:archive, () => {
    list = each(
      "  - 'old run'\r\nb\n-case\n-c\n-\tc\n-zz\n",
      "b\n-old run\n",
      "b\n-c\n\t-a # still needed\n",
      "\u{feff}-zz\nb\n",
      "b\nzz\n -\r\n",
    )
    (target, number) = each(("20K", 1), ("20K", 2), ("20K", 9), ("12K", 1), ("1G", 1))
    report = check_list(list, "-t {target}").stdout
    expect check_list(list, "-t {target} --list {number}") == no_list(report)
  })
}

test "a run's own name with a minus sign only stops a top-up if that run stays" with scenarios {
  with_disk(:files(["runs/-a/winds", "runs/a/winds", "runs/b/tides"]), () => {
    write_file("list", "-a\n- a\n")
    result = run_command("runs -t 16K --check list --list 1")
    expect result.exit_code == 0 and result.stdout == "-a\nb\n- a\n"

    write_file("list", "-a\nb\n")
    command = "runs -t 16K -p runs/-a --check list"
    report = run_command(command).stdout
    expect run_command("{command} --list 1") == no_list(report)
  })
}

test "a read-only run stays, so its partner isn't removed for nothing" with scenarios {
  expected = """
    Found 2 runs, holding 1.0 MiB. At most 4.0 KiB can be freed, and the target is 1.0 MiB.

    These can't be removed:
      b  b is read-only

    Your list: remove 1 run at a cost of 1, to free 4.0 KiB (4,096 bytes)
      Run  Cost    Holds  Frees alone
      a       1  1.0 MiB      4.0 KiB
      1.0 MiB of what these runs hold stays on the disk:
        1.0 MiB  also held by b (stays): a/winds

    The list fails. It's 1020.0 KiB (1,044,480 bytes) short. No top-up reaches the target. The closest is 1020.0 KiB (1,044,480 bytes) short. Nothing was deleted.

    """
  with_disk(:files([]), () => {
    store(1024 * kib, ["runs/a/winds", "runs/b/winds"])
    file_details.chmod("runs/b", 0o555)
    write_file("list", "a\nb\n")
    expect run_command("runs -t 1M --check list --paths")
      == CommandResult { exit_code: 1, stderr: expected }
  })
}

test "the first read-only folder is named, unless protection keeps the run too" with scenarios {
  with_disk(:files(["runs/b/out/log", "runs/b/out/deep/log", "runs/b/z/log", "case/notes"]), () => {
    for folder in ["z", "out/deep", "out"] {
      file_details.chmod(system.any_path("runs/b/{folder}"), 0o555)
    }

    symlink("case/in", to: "../runs/b/z/log")
    write_file("costs.csv", "run,cost\n")
    (options, reason) = each(
      ("", "b/out is read-only"),
      ("--costs costs.csv", "b/out is read-only"),
      ("-p runs/b/z", "runs/b/z is protected"),
      ("-p case", "the symbolic link /here/case/in needs it"),
    )
    report = run_command("runs -t 1 {options}").stdout
    expect report.starts_with("Found 1 run, holding 28.0 KiB. At most 0 B can be freed")
    expect report.contains("Runs that stay:\n  b  {reason}\n")
  })
}

test "only --protect may be given twice" with scenarios {
  with_disk(:archive, () => {
    for (file, text) in [("keep", "-a\n"), ("list", "a\n"), ("cheap.csv", "run,cost\nb,5\n")] {
      write_file(file, text)
    }

    (options, repeated) = each(
      ("--check keep --check list --paths", "--check"),
      ("--costs costs.csv --costs cheap.csv --default-cost 1", "--costs"),
      ("--costs=costs.csv --costs costs.csv", "--costs"),
      ("--target 4K", "--target"),
      ("-t 8K", "--target"),
      ("--default-cost 1 --default-cost 2", "--default-cost"),
      ("--plans 3 --plans 1", "--plans"),
      ("--list 1 --list 2", "--list"),
      ("--all --all", "--all"),
      ("--paths --check list --paths", "--paths"),
    )
    expect run_command("runs -t 8K {options}") == refusal("{repeated} was given twice (see --help)")

    result = survey_archive(`-t 8K --protect "runs/old run" --list 1`)
    expect result.exit_code == 0 and result.stdout == "a\n"
  })
}

test "a folder that's named like a flag isn't a repeat of it" with scenarios {
  with_disk(:files(["--all/a/winds"]), () => {
    expect run_command("-t 8K --all -- --all").exit_code == 0
  })
}

test "a target that's 1 KiB out of reach is said to be that much short" with scenarios {
  expected = """
    Found 2 runs, holding 20.0 KiB. At most 20.0 KiB can be freed, and the target is 21.0 KiB.

    No plan reaches the target. The closest is 1.0 KiB (1,024 bytes) short. Nothing was deleted.

    """
  with_disk(:two_runs, () => {
    expect run_command("runs -t 21K") == CommandResult { exit_code: 1, stdout: expected }
  })
}

test "protection, listed costs and a default cost all shape the same plans" with scenarios {
  expected = """
    Found 4 runs, holding 40.0 KiB. At most 28.0 KiB can be freed, and the target is 8.0 KiB.

    Runs that stay:
      d  runs/d/in is protected

    Plan 1: remove 1 run at a cost of 1, to free 8.0 KiB (8,192 bytes)
      Run  Cost    Holds  Frees alone
      a       1  8.0 KiB      8.0 KiB

    Plan 2: remove 1 run at a cost of 2, to free 12.0 KiB (12,288 bytes)
      Run  Cost     Holds  Frees alone
      b       2  12.0 KiB     12.0 KiB

    No plan costs less than plan 1. Nothing was deleted.

    """
  with_disk(:two_runs, () => {
    for path in ["runs/c/winds", "runs/d/in/coast"] { store(4 * kib, [path]) }
    write_file("costs.csv", "run,cost\na/,1\nc,4\n")
    expect run_command("runs -t 8K -p runs/d/in --costs costs.csv --default-cost 2 --plans 2")
      == CommandResult { stdout: expected }
  })
}

test "a list's runs are all shown, but only five to spare unless all are asked for" with scenarios {
  start = """
    Found 7 runs, holding 56.0 KiB. At most 56.0 KiB can be freed, and the target is 48.0 KiB.

    Your list: remove 7 runs at a cost of 25, to free 56.0 KiB (57,344 bytes)
      Run  Cost    Holds  Frees alone
      r1      1  8.0 KiB      8.0 KiB
      r2      5  8.0 KiB      8.0 KiB
      r3      5  8.0 KiB      8.0 KiB
      r4      2  8.0 KiB      8.0 KiB
      r5      9  8.0 KiB      8.0 KiB
      r6      0  8.0 KiB      8.0 KiB
      r7      3  8.0 KiB      8.0 KiB

    You could spare any one of these:
      r5  saves 9
      r2  saves 5
      r3  saves 5
      r7  saves 3
      r4  saves 2

    """
  with_disk(:files([]), () => {
    for number in 1..=7 { store(4 * kib, ["runs/r{number}/log"]) }
    write_file("costs.csv", "run,cost\nr1,1\nr2,5\nr3,5\nr4,2\nr5,9\nr6,0\nr7,3\n")
    write_file("list", "r7\nr6\nr5\nr4\nr3\nr2\nr1\n")
    (options, rest) =
      each(("", "  and 2 more (--all lists them)\n"), ("--all", "  r1  saves 1\n  r6  saves 0\n"))
    expect run_command("runs -t 48K --costs costs.csv --check list {options}")
      == CommandResult { stdout: "{start}{rest}\nThe list passes. Nothing was deleted.\n" }
  })
}

test "the report on a list with no runs has only its top-ups" with scenarios {
  expected = """
    Found 2 runs, holding 20.0 KiB. At most 20.0 KiB can be freed, and the target is 12.0 KiB.

    Top-up 1: remove 1 run at a cost of 1, to free 12.0 KiB (12,288 bytes)
      Run  Cost     Holds  Frees alone
      b       1  12.0 KiB     12.0 KiB

    The list fails. It's 12.0 KiB (12,288 bytes) short. No top-up costs less than top-up 1. Nothing was deleted.

    """
  with_disk(:two_runs, () => {
    write_file("list", "# nothing yet\n")
    expect run_command("runs -t 12K --check list")
      == CommandResult { exit_code: 1, stdout: expected }
  })
}
