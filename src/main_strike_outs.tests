// These tests give main lists that strike runs out, or try to.
import server/scenarios { CommandResult, run_command, write_file }
import ./disks { kib, store, symlink }
import ./main { check_list, with_disk }

// What --list gives for a list with a mistyped strike-out, whose report is this.
fn no_list(report: Str) -> CommandResult {
  message = "no list was printed, since a line with a minus sign strikes out no run"
  CommandResult { exit_code: 1, stderr: "{report}make-room: {message}\n" }
}

test "no top-up has a run that's struck out, but a comment is only a comment" with scenarios {
  expected = """
    Found 5 runs, holding 44.0 KiB. At most 28.0 KiB can be freed, and the target is 20.0 KiB.

    Your list: remove 1 run at a cost of 3, to free 12.0 KiB (12,288 bytes)
      Run  Cost     Holds  Frees alone
      b       3  12.0 KiB     12.0 KiB

    Top-up 1: remove 1 run at a cost of 2, to free 8.0 KiB (8,192 bytes)
      Run  Cost    Holds  Frees alone
      a       2  8.0 KiB      8.0 KiB

    Top-up 2: remove 1 run at a cost of 5, to free 8.0 KiB (8,192 bytes)
      Run  Cost    Holds  Frees alone
      c       5  8.0 KiB      8.0 KiB

    The list fails. It's 8.0 KiB (8,192 bytes) short. No top-up costs less than top-up 1. Nothing was deleted.

    """
  with_disk(:archive, () => {
    expect check_list("b\n-'old run'\n# a\n", "-t 20K")
      == CommandResult { exit_code: 1, stdout: expected }
  })
}

test "striking runs out doesn't fail a list, or add to its paths" with scenarios {
  expected = """
    Found 5 runs, holding 44.0 KiB. At most 20.0 KiB can be freed, and the target is 20.0 KiB.

    Your list: remove 2 runs at a cost of 5, to free 20.0 KiB (20,480 bytes)
      Run  Cost     Holds  Frees alone
      a       2   8.0 KiB      8.0 KiB
      b       3  12.0 KiB     12.0 KiB

    The list passes. Nothing was deleted.

    """
  with_disk(:archive, () => {
    list = "a\nb\n-c\n-case\n-'old run'\n" + each("", "-c\n- c\n")
    expect check_list(list, "-t 20K") == CommandResult { stdout: expected }
    expect check_list(list, "-t 20K --paths")
      == CommandResult { stdout: "/here/runs/a\u{0}/here/runs/b\u{0}", stderr: expected }
  })
}

test "a run that's both listed and struck out fails the list, and so does a typo" with scenarios {
  expected = """
    Found 5 runs, holding 44.0 KiB. At most 28.0 KiB can be freed, and the target is 12.0 KiB.

    These can't be removed:
      -zz   it isn't a run
      case  runs/case is protected
      a     it's struck out

    Your list: remove 1 run at a cost of 3, to free 12.0 KiB (12,288 bytes)
      Run  Cost     Holds  Frees alone
      b       3  12.0 KiB     12.0 KiB

    The list fails. Nothing was deleted.

    """
  with_disk(:archive, () => {
    expect check_list("-a\n-zz\ncase\na\nb\n-case\n", "-t 12K")
      == CommandResult { exit_code: 1, stdout: expected }
  })
}

test "a list with a run that's also struck out gives no paths" with scenarios {
  with_disk(:archive, () => {
    result = check_list(each("a\nb\n-b\n", "-b\na\nb\n"), "-t 8K --paths")
    expect result.exit_code == 1 and result.stdout == ""
    expect result.stderr.contains("These can't be removed:\n  b  it's struck out\n\n")
  })
}

test "a struck-out run with no cost is still said to have no cost" with scenarios {
  with_disk(:archive, () => {
    write_file("costs.csv", "run,cost\na,2\n")
    expect check_list("-b\nb\n", "-t 8K").stdout.contains("removed:\n  b  it has no cost")
  })
}

test "striking runs out can put the target out of reach" with scenarios {
  expected = """
    Found 5 runs, holding 44.0 KiB. At most 20.0 KiB can be freed, and the target is 24.0 KiB.

    Your list: remove 1 run at a cost of 3, to free 12.0 KiB (12,288 bytes)
      Run  Cost     Holds  Frees alone
      b       3  12.0 KiB     12.0 KiB

    The list fails. It's 12.0 KiB (12,288 bytes) short. No top-up reaches the target. The closest is 4.0 KiB (4,096 bytes) short. Nothing was deleted.

    """
  with_disk(:archive, () => {
    expect check_list("b\n-a\n-'old run'\n", "-t 24K")
      == CommandResult { exit_code: 1, stdout: expected }
  })
}

test "a struck-out run is reported just as one with no cost is, and its links keep no run"
    with scenarios {
  with_disk(:archive, () => {
    store(400 * kib, ["runs/a/in", "runs/b/in", "runs/c/in"])
    symlink("runs/c/old", to: "../old run/winds")
    result = check_list("b\n-c\n", "-t 20K")
    expect result.stdout.contains("also held by c (stays), a: ")
    expect result.stdout.contains("Top-up 1: remove 1 run at a cost of 1,")

    write_file("costs.csv", "run,cost\na,2\nb,3\nold run,1\n")
    expect check_list("b\n", "-t 20K") == result
  })
}

test "a topped-up list ends with the runs that were struck out, in table order" with scenarios {
  with_disk(:archive, () => {
    list = "  - 'old run'\r\nb\n-case\n-c\n-\tc\nzz-1\n# -zz\n" + each("", "c\n")
    report = check_list(list, "-t 20K").stdout
    expect report.contains("\nTop-up 1:")
    expect check_list(list, "-t 20K --list 1")
      == CommandResult { stdout: "a\nb\n-c\n-case\n-'old run'\n", stderr: report }
    expect check_list(list, "-t 20K --list 2") == CommandResult { exit_code: 1, stderr: report }
  })
}

test "a run is still struck out in a topped-up list that has its name with a minus sign"
    with scenarios {
  with_disk(:files(["runs/-a/winds", "runs/a/winds", "runs/b/winds"]), () => {
    write_file("list", "b\n- a\n")
    topped_up = run_command("runs -t 16K --check list --list 1").stdout
    expect topped_up == "-a\nb\n- a\n"

    write_file("list", topped_up)
    expect run_command("runs -t 16K --check list --paths").stdout
      == "/here/runs/-a\u{0}/here/runs/b\u{0}"
    expect run_command("runs -t 24K --check list").stdout.contains("No top-up reaches the target.")
  })
}

test "a list with a mistyped strike-out isn't topped up, and its report is as usual"
    with scenarios {
  expected = """
    Found 5 runs, holding 44.0 KiB. At most 36.0 KiB can be freed, and the target is 20.0 KiB.

    These can't be removed:
      -old run  it isn't a run

    Your list: remove 1 run at a cost of 3, to free 12.0 KiB (12,288 bytes)
      Run  Cost     Holds  Frees alone
      b       3  12.0 KiB     12.0 KiB

    Top-up 1: remove 1 run at a cost of 1, to free 8.0 KiB (8,192 bytes)
      Run        Cost    Holds  Frees alone
      'old run'     1  8.0 KiB      8.0 KiB

    The list fails. It's 8.0 KiB (8,192 bytes) short. No top-up costs less than top-up 1. Nothing was deleted.

    """
  with_disk(:archive, () => {
    expect check_list("b\n-old run\n", "-t 20K --plans 1")
      == CommandResult { exit_code: 1, stdout: expected }
    expect check_list("b\n-old run\n", "-t 20K --plans 1 --list 1") == no_list(expected)
  })
}

test "any bad line with a minus sign stops --list, whether or not there's such a top-up"
    with scenarios {
  with_disk(:archive, () => {
    list = each(
      "  - 'old run'\r\nb\n-case\n-c\n-\tc\n-zz\n",
      "b\n-old run\n",
      "b\n-c\n\t-a # still needed\n",
      "\u{feff}-zz\nb\n",
      "b\nzz\n -\r\n",
    )
    (target, number) = each(("20K", 1), ("20K", 2), ("20K", 9), ("12K", 1), ("1G", 1))
    report = check_list(list, "-t {target}").stdout
    expect check_list(list, "-t {target} --list {number}") == no_list(report)
  })
}

test "a run's own name with a minus sign only stops a top-up if that run stays" with scenarios {
  with_disk(:files(["runs/-a/winds", "runs/a/winds", "runs/b/tides"]), () => {
    write_file("list", "-a\n- a\n")
    result = run_command("runs -t 16K --check list --list 1")
    expect result.exit_code == 0 and result.stdout == "-a\nb\n- a\n"

    write_file("list", "-a\nb\n")
    command = "runs -t 16K -p runs/-a --check list"
    report = run_command(command).stdout
    expect run_command("{command} --list 1") == no_list(report)
  })
}
