// These tests have main print lists, check them, top them up and print their paths.
import server/scenarios { CommandResult, run_command, write_file }
import ./disks { kib, store, symlink }
import ./main { check_list, refusal, survey_archive, with_disk }

test "a plan can be printed as a list, with the report on standard error" with scenarios {
  with_disk(:archive, () => {
    report = survey_archive("-t 16K").stdout
    expect survey_archive("-t 16K --list 1")
      == CommandResult { stdout: "a\n'old run'\n", stderr: report }
    expect survey_archive("-t 16K --list 2")
      == CommandResult { stdout: "b\n'old run'\n", stderr: report }
  })
}

test "there's no list for a number that the report doesn't have" with scenarios {
  with_disk(:archive, () => {
    (options, number) = each(
      ("-t 16K", 4),
      ("-t 16K --plans 1", 2),
      ("-t 16K", 0),
      ("-t 16K", Int.min_value()),
      ("-t 40K", 1),
    )
    expect survey_archive("{options} --list {number}")
      == CommandResult { exit_code: 1, stderr: survey_archive(options).stdout }
  })
}

test "an edited list that reaches the target passes" with scenarios {
  expected = """
    Found 5 runs, holding 44.0 KiB. At most 36.0 KiB can be freed, and the target is 20.0 KiB.

    Your list: remove 3 runs at a cost of 6, to free 28.0 KiB (28,672 bytes)
      Run        Cost     Holds  Frees alone
      a             2   8.0 KiB      8.0 KiB
      b             3  12.0 KiB     12.0 KiB
      'old run'     1   8.0 KiB      8.0 KiB

    You could spare any one of these:
      a          saves 2
      'old run'  saves 1

    The list passes. Nothing was deleted.

    """
  with_disk(:archive, () => {
    expect check_list("# agreed on Monday\n'old run'\r\n\n  b\na\nb", "-t 20K")
      == CommandResult { stdout: expected }
  })
}

test "a list's runs are all shown, but only five to spare unless all are asked for" with scenarios {
  start = """
    Found 7 runs, holding 56.0 KiB. At most 56.0 KiB can be freed, and the target is 48.0 KiB.

    Your list: remove 7 runs at a cost of 25, to free 56.0 KiB (57,344 bytes)
      Run  Cost    Holds  Frees alone
      r1      1  8.0 KiB      8.0 KiB
      r2      5  8.0 KiB      8.0 KiB
      r3      5  8.0 KiB      8.0 KiB
      r4      2  8.0 KiB      8.0 KiB
      r5      9  8.0 KiB      8.0 KiB
      r6      0  8.0 KiB      8.0 KiB
      r7      3  8.0 KiB      8.0 KiB

    You could spare any one of these:
      r5  saves 9
      r2  saves 5
      r3  saves 5
      r7  saves 3
      r4  saves 2

    """
  with_disk(:files([]), () => {
    for number in 1..=7 { store(4 * kib, ["runs/r{number}/log"]) }
    write_file("costs.csv", "run,cost\nr1,1\nr2,5\nr3,5\nr4,2\nr5,9\nr6,0\nr7,3\n")
    write_file("list", "r7\nr6\nr5\nr4\nr3\nr2\nr1\n")
    (options, rest) =
      each(("", "  and 2 more (--all lists them)\n"), ("--all", "  r1  saves 1\n  r6  saves 0\n"))
    expect run_command("runs -t 48K --costs costs.csv --check list {options}")
      == CommandResult { stdout: "{start}{rest}\nThe list passes. Nothing was deleted.\n" }
  })
}

test "bad lines fail a list that frees enough, and all are shown safely and in order"
    with scenarios {
  expected = """
    Found 5 runs, holding 44.0 KiB. At most 28.0 KiB can be freed, and the target is 8.0 KiB.

    These can't be removed:
      old run      it isn't a run
      case         runs/case is protected
      \\x1b[2J\\xff  it isn't a run
      c            it has no cost (list it, or give --default-cost)
      'gone run'   it isn't a run
      ../runs/b    it isn't a run

    Your list: remove 1 run at a cost of 2, to free 8.0 KiB (8,192 bytes)
      Run  Cost    Holds  Frees alone
      a       2  8.0 KiB      8.0 KiB

    The list fails. Nothing was deleted.

    """
  with_disk(:archive, () => {
    write_file("costs.csv", "run,cost\na,2\nb,3\nold run,1\n")
    list =
      concat(["old run\ncase\n\u{1b}[2J", [0xff], "\nc\na\n'gone run'\n../runs/b\nold run\ncase\n"])
    expect check_list(list, "-t 8K") == CommandResult { exit_code: 1, stdout: expected }
  })
}

test "a list that can't be read is an error" with scenarios {
  with_disk(:archive, () => {
    expect survey_archive("-t 8K --check list") == refusal("\"list\": no such file or folder")
    folder = survey_archive("-t 8K --check runs")
    expect folder.exit_code == 2 and folder.stdout == ""
  })
}

test "a list that falls short gets as many top-ups as are asked for" with scenarios {
  expected = """
    Found 5 runs, holding 44.0 KiB. At most 36.0 KiB can be freed, and the target is 20.0 KiB.

    These can't be removed:
      zz    it isn't a run
      case  runs/case is protected

    Your list: remove 1 run at a cost of 3, to free 12.0 KiB (12,288 bytes)
      Run  Cost     Holds  Frees alone
      b       3  12.0 KiB     12.0 KiB

    Top-up 1: remove 1 run at a cost of 1, to free 8.0 KiB (8,192 bytes)
      Run        Cost    Holds  Frees alone
      'old run'     1  8.0 KiB      8.0 KiB

    Top-up 2: remove 1 run at a cost of 2, to free 8.0 KiB (8,192 bytes)
      Run  Cost    Holds  Frees alone
      a       2  8.0 KiB      8.0 KiB

    The list fails. It's 8.0 KiB (8,192 bytes) short. No top-up costs less than top-up 1. Nothing was deleted.

    """
  with_disk(:archive, () => {
    expect check_list("zz\nb\ncase\n", "-t 20K --plans 2")
      == CommandResult { exit_code: 1, stdout: expected }
  })
}

test "a target out of reach gets no top-up" with scenarios {
  expected = """
    Found 5 runs, holding 44.0 KiB. At most 36.0 KiB can be freed, and the target is 40.0 KiB.

    Your list: remove 1 run at a cost of 2, to free 8.0 KiB (8,192 bytes)
      Run  Cost    Holds  Frees alone
      a       2  8.0 KiB      8.0 KiB

    The list fails. It's 32.0 KiB (32,768 bytes) short. No top-up reaches the target. The closest is 4.0 KiB (4,096 bytes) short. Nothing was deleted.

    """
  with_disk(:archive, () => {
    expect check_list("a\n", "-t 40K") == CommandResult { exit_code: 1, stdout: expected }
  })
}

test "a list with no runs fails, and its top-ups are the usual plans" with scenarios {
  with_disk(:archive, () => {
    usual = survey_archive("-t 16K").stdout.replace("Plan ", "Top-up ").split_text("\n\n").list()
    result = check_list("# nothing yet\n", "-t 16K")
    sections = result.stdout.split_text("\n\n").list()
    expect result.exit_code == 1 and sections.size == 5 and sections[1..4] == usual[2..5]
    expect sections[4].starts_with("The list fails. It's 16.0 KiB (16,384 bytes) short. No top-up")
  })
}

test "the report on a list with no runs has only its top-ups" with scenarios {
  expected = """
    Found 2 runs, holding 20.0 KiB. At most 20.0 KiB can be freed, and the target is 12.0 KiB.

    Top-up 1: remove 1 run at a cost of 1, to free 12.0 KiB (12,288 bytes)
      Run  Cost     Holds  Frees alone
      b       1  12.0 KiB     12.0 KiB

    The list fails. It's 12.0 KiB (12,288 bytes) short. No top-up costs less than top-up 1. Nothing was deleted.

    """
  with_disk(:two_runs, () => {
    write_file("list", "# nothing yet\n")
    expect run_command("runs -t 12K --check list")
      == CommandResult { exit_code: 1, stdout: expected }
  })
}

test "a list and its top-up can be printed as one list, which then passes" with scenarios {
  with_disk(:archive, () => {
    report = check_list("zz\nb\ncase\n", "-t 20K").stdout
    (number, expected) = each((1, "b\n'old run'\n"), (2, "a\nb\n"))
    expect check_list("zz\nb\ncase\n", "-t 20K --list {number}")
      == CommandResult { stdout: expected, stderr: report }
    expect check_list(expected, "-t 20K").exit_code == 0
  })
}

test "--list prints nothing for a top-up that the report doesn't have, even if the list passes"
    with scenarios {
  with_disk(:archive, () => {
    (options, number) = each(("-t 20K", 4), ("-t 20K --plans 1", 2), ("-t 40K", 1), ("-t 12K", 1))
    report = check_list("b", options).stdout
    expect check_list("b", "{options} --list {number}")
      == CommandResult { exit_code: 1, stderr: report }
  })
}

test "a list that passes gives its runs' real paths, in table order" with scenarios {
  with_disk(:archive, () => {
    report = check_list("'old run'\nb\na\nb\n", "-t 16K").stdout
    symlink("shortcut", to: "runs")
    folder = each("runs", "shortcut", "./runs/a/../")
    expect run_command("{folder} -p runs/case --costs costs.csv -t 16K --check list --paths")
      == CommandResult {
        stdout: "/here/runs/a\u{0}/here/runs/b\u{0}/here/runs/old run\u{0}",
        stderr: report,
      }
  })
}

test "a list that fails gives no paths" with scenarios {
  with_disk(:archive, () => {
    list = each("a\nb\nold run\n", "a\nb\ncase\n", "a\n", "")
    report = check_list(list, "-t 16K").stdout
    expect report.contains("\nThe list fails.")
    expect check_list(list, "-t 16K --paths") == CommandResult { exit_code: 1, stderr: report }
  })
}
