// These tests are of main's warnings, and of how the report repeats them.
import system
import server/scenarios { CommandResult, main_host, run_command, write_file }
import ./disks { symlink }
import ./main { check_list, too_broad, warnings, with_disk }

// How a report with a plan ends if it repeats warnings.
fn ending(lines: [Text]) -> Text {
  "\n\nA plan may break something that a protected folder uses:\n"
    + lines.map(line => "  {line}\n").join("")
    + "\nNo plan costs less than plan 1. Nothing was deleted.\n"
}

fn survey_case(options: Str) -> CommandResult {
  run_command("data/runs -p data/runs/case {options}")
}

fn is_plan_1(report: Str, run: Str) -> Bool {
  (_, some(plan)) = report.cut_text("\nPlan 1: remove 1 run ") else return false
  plan.lines()[2].starts_with("  {run} ")
}

test "a link to a folder that holds all the runs gets one warning, which the report repeats"
    with scenarios {
  with_disk(:linked_case, () => {
    symlink("data/runs/case/data", to: "../..")
    result = survey_case("-t 3M")
    expect result.exit_code == 0 and is_plan_1(result.stdout, "a")
    expect result.stderr == warnings([too_broad("/here/data/runs/case/data")])
    expect result.stdout.ends_with(ending([too_broad("/here/data/runs/case/data")]))
    expect survey_case("-t 3M -p data/runs/case") == result
  })
}

test "protecting what's used through a link above the runs keeps its run, and the warning stays"
    with scenarios {
  with_disk(:linked_case, () => {
    symlink("data/runs/case/data", to: "../..")
    result = survey_case("-t 3M -p data/current")
    expect result.exit_code == 1
    expect result.stdout.contains("  a     the symbolic link /here/data/current/winds needs it\n")
    expect not result.stdout.contains("A plan may break")
    expect result.stderr == warnings([too_broad("/here/data/runs/case/data")])
  })
}

test "warnings quote the links above the runs, in the order of their paths' bytes" with scenarios {
  with_disk(:linked_case, () => {
    for name in ["z z", "é", system.decode_file_name([0x80]), "a/up", "a-b", "B"] {
      symlink("data/runs/case/{name}", to: "/")
    }

    expect survey_case("-t 3M").stderr == warnings([
      too_broad("/here/data/runs/case/B"),
      too_broad("/here/data/runs/case/a-b"),
      too_broad("/here/data/runs/case/a/up"),
      too_broad("'/here/data/runs/case/z z'"),
      too_broad(`$'/here/data/runs/case/\x80'`),
      too_broad("'/here/data/runs/case/é'"),
    ])
  })
}

test "the report stops at five warnings unless all are asked for, but standard error never does"
    with scenarios {
  with_disk(:linked_case, () => {
    count = each(5, 6)
    for number in 1..=count { symlink("data/runs/case/l{number}", to: "..") }
    all = List.filled_by(count, at => too_broad("/here/data/runs/case/l{at + 1}"))
    var short = copy all[..5]
    if count == 6 { short.push("and 1 more (--all lists them)") }

    (options, listed) = each(("", short), ("--all", all))
    result = survey_case("-t 3M {options}")
    expect result.stderr == warnings(all) and result.stdout.ends_with(ending(listed))
  })
}

test "what wasn't fully checked is warned of first, and the report leaves out a warning about costs"
    with scenarios {
  with_disk(:linked_case, () => {
    symlink("data/runs/case/in", to: "../../current")
    symlink("data/current/root", to: "/")
    symlink("data/current/odd", to: "/proc/7/root/here")
    symlink("/proc/7/root", to: "/")
    main_host().edit_disk(disk => disk.mount("/proc"))
    write_file("costs.csv", "run,cost\na,1\nb,1\nbb,1\n")

    result = survey_case("-t 500K --costs costs.csv")
    expect result.exit_code == 0 and is_plan_1(result.stdout, "b")
    expect result.stdout.contains("  a     the symbolic link /here/data/current/winds needs it\n")
    repeated: List<Text> = [
      `a folder that a protected link leads to wasn't fully checked: "/proc/7/root": access is denied`,
      too_broad("/here/data/current/root"),
    ]
    expect result.stderr == warnings(repeated + ["bb has a cost, but isn't a run"])
    expect result.stdout.ends_with(ending(repeated))
  })
}

test "protection with no gaps adds nothing to the report" with scenarios {
  expected = """
    Found 2 runs, holding 16.0 KiB. At most 8.0 KiB can be freed, and the target is 8.0 KiB.

    Runs that stay:
      case  runs/case is protected

    Plan 1: remove 1 run at a cost of 1, to free 8.0 KiB (8,192 bytes)
      Run  Cost    Holds  Frees alone
      a       1  8.0 KiB      8.0 KiB

    No plan costs less than plan 1. Nothing was deleted.

    """
  with_disk(:files(["runs/a/winds", "runs/case/notes"]), () => {
    expect run_command("runs -t 8K -p runs/case") == CommandResult { stdout: expected }
  })
}

test "a warning about costs adds nothing to the report" with scenarios {
  expected = """
    Found 2 runs, holding 16.0 KiB. At most 8.0 KiB can be freed, and the target is 8.0 KiB.

    Runs that stay:
      b  it has no cost (list it, or give --default-cost)

    Plan 1: remove 1 run at a cost of 7, to free 8.0 KiB (8,192 bytes)
      Run  Cost    Holds  Frees alone
      a       7  8.0 KiB      8.0 KiB

    No plan costs less than plan 1. Nothing was deleted.

    """
  with_disk(:files(["runs/a/winds", "runs/b/tides"]), () => {
    write_file("costs.csv", "run,cost\na,7\nbb,1\n")
    expect run_command("runs -t 8K --costs costs.csv")
      == CommandResult { stdout: expected, stderr: warnings(["bb has a cost, but isn't a run"]) }
  })
}

test "a report on a list repeats the warnings about protection, whether or not it passes"
    with scenarios {
  with_disk(:archive, () => {
    symlink("runs/case/up", to: "..")
    warning = too_broad("/here/runs/case/up")
    (list, target, outcome) =
      each(("a", "8K", "passes"), ("a\nzz", "8K", "fails"), ("", "1G", "fails"))
    result = check_list(list, "-t {target}")
    expect result.stderr == warnings([warning])
    expect result.stdout.contains(
      "\n\nA plan may break something that a protected folder uses:\n  {warning}\n\nThe list {outcome}."
    )
  })
}
