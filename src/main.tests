// These tests run the real main on a simulated machine. This file has the set-up, and the tests of
// the options and the plans. The files named main_*.tests have the rest.
import file_details
import system
import server/scenarios { CommandResult, run_command, write_file }
import ./disks { kib, store, symlink }

// What's on the machine's disk when a test begins. A folder takes 4 KiB, and so does each file that
// isn't given a size, as a short one does on a real disk.
pub type Layout =
  | files(List<Text>)
  | two_runs     // a holds 8 KiB, and b 12 KiB
  | archive      // b holds 12 KiB, and a, c, 'old run' and case 8 KiB each. All but case have costs
  | linked_case  // data/runs has a, b and case, and data/current has a link into a

pub fn with_disk(layout: Layout, scene: fn()) {
  scenarios.run(main, autostart: false, () => {
    layout.make()
    scene()
  })
}

fn Layout.make(self) {
  match self {
    :files(paths) => for path in paths { store(4 * kib, [path]) }
    :two_runs => {
      store(4 * kib, ["runs/a/log"])
      store(8 * kib, ["runs/b/log"])
    }
    :archive => {
      for file in ["a/winds", "b/tides", "b/tracks", "c/winds", "old run/winds", "case/notes"] {
        store(4 * kib, ["runs/{file}"])
      }

      write_file("costs.csv", "run,cost\na,2\nb,3\nc,5\nold run,1\n")
    }
    :linked_case => {
      store(4096 * kib, ["data/runs/a/winds"])
      store(1024 * kib, ["data/runs/b/tides"])
      store(4 * kib, ["data/runs/case/notes"])
      symlink("data/current/winds", to: "../runs/a/winds")
    }
  }
}

pub fn survey_archive(options: Str) -> CommandResult {
  run_command("runs -p runs/case --costs costs.csv {options}")
}

pub fn check_list(list: [u8], options: Str) -> CommandResult {
  write_file("list", list)
  survey_archive("--check list {options}")
}

pub fn refusal(message: Str) -> CommandResult {
  CommandResult { exit_code: 2, stderr: "make-room: {message}\n" }
}

pub fn warnings(texts: [Text]) -> Text {
  texts.map(text => "make-room: warning: {text}\n").join("")
}

pub fn too_broad(link: Str) -> Text {
  "{link} leads to a folder that holds all the runs, so protect what you use through it"
}

test "a target within reach gets a plan" with scenarios {
  expected = """
    Found 2 runs, holding 20.0 KiB. At most 20.0 KiB can be freed, and the target is 20.0 KiB.

    Plan 1: remove 2 runs at a cost of 2, to free 20.0 KiB (20,480 bytes)
      Run  Cost     Holds  Frees alone
      a       1   8.0 KiB      8.0 KiB
      b       1  12.0 KiB     12.0 KiB

    No plan costs less than plan 1. Nothing was deleted.

    """
  with_disk(:two_runs, () => {
    expect run_command("runs --target 20K") == CommandResult { stdout: expected }
  })
}

test "several plans are offered, unless one is asked for" with scenarios {
  with_disk(:two_runs, () => {
    expect run_command("runs -t 8K").stdout.count("Plan ") == 2
    expect run_command("runs -t 8K --plans 1").stdout.count("Plan ") == 1
  })
}

test "a target out of reach gets no plan" with scenarios {
  expected = """
    Found 2 runs, holding 20.0 KiB. At most 20.0 KiB can be freed, and the target is 20.0 KiB.

    No plan reaches the target. The closest is 1 B (1 byte) short. Nothing was deleted.

    """
  with_disk(:two_runs, () => {
    expect run_command("runs -t 20481") == CommandResult { exit_code: 1, stdout: expected }
  })
}

test "a target that's 1 KiB out of reach is said to be that much short" with scenarios {
  expected = """
    Found 2 runs, holding 20.0 KiB. At most 20.0 KiB can be freed, and the target is 21.0 KiB.

    No plan reaches the target. The closest is 1.0 KiB (1,024 bytes) short. Nothing was deleted.

    """
  with_disk(:two_runs, () => {
    expect run_command("runs -t 21K") == CommandResult { exit_code: 1, stdout: expected }
  })
}

test "a hidden folder is a run, and a file isn't" with scenarios {
  expected = """
    Found 1 run, holding 8.0 KiB. At most 8.0 KiB can be freed, and the target is 8.0 KiB.

    Plan 1: remove 1 run at a cost of 1, to free 8.0 KiB (8,192 bytes)
      Run   Cost    Holds  Frees alone
      .old     1  8.0 KiB      8.0 KiB

    No plan costs less than plan 1. Nothing was deleted.

    """
  with_disk(:files(["runs/.old/winds", "runs/index"]), () => {
    expect run_command("runs -t 8K") == CommandResult { stdout: expected }
  })
}

test "a missing folder is an error" with scenarios {
  with_disk(:two_runs, () => {
    expect run_command("x -t 1") == refusal("\"x\": no such file or folder")
  })
}

test "the target has to be a size above zero" with scenarios {
  with_disk(:two_runs, () => {
    for target in ["0", "-5G", "lots", "99999999P"] {
      expect run_command("runs -t {target}")
        == refusal("--target must be a size above zero, such as 500G (see --help)")
    }
  })
}

test "--paths needs --check, and can't go with --list" with scenarios {
  with_disk(:archive, () => {
    expect survey_archive("-t 8K --paths") == refusal("--paths needs --check (see --help)")
    expect check_list("a", "-t 8K --paths --list 1")
      == refusal("--paths can't be used with --list (see --help)")
  })
}

test "only --protect may be given twice" with scenarios {
  with_disk(:archive, () => {
    for (file, text) in [("keep", "-a\n"), ("list", "a\n"), ("cheap.csv", "run,cost\nb,5\n")] {
      write_file(file, text)
    }

    (options, repeated) = each(
      ("--check keep --check list --paths", "--check"),
      ("--costs costs.csv --costs cheap.csv --default-cost 1", "--costs"),
      ("--costs=costs.csv --costs costs.csv", "--costs"),
      ("--target 4K", "--target"),
      ("-t 8K", "--target"),
      ("--default-cost 1 --default-cost 2", "--default-cost"),
      ("--plans 3 --plans 1", "--plans"),
      ("--list 1 --list 2", "--list"),
      ("--all --all", "--all"),
      ("--paths --check list --paths", "--paths"),
    )
    expect run_command("runs -t 8K {options}") == refusal("{repeated} was given twice (see --help)")

    result = survey_archive(`-t 8K --protect "runs/old run" --list 1`)
    expect result.exit_code == 0 and result.stdout == "a\n"
  })
}

test "a folder that's named like a flag isn't a repeat of it" with scenarios {
  with_disk(:files(["--all/a/winds"]), () => {
    expect run_command("-t 8K --all -- --all").exit_code == 0
  })
}

test "the costs decide which run goes" with scenarios {
  with_disk(:two_runs, () => {
    write_file("costs.csv", "run,cost\na,9\nb,4\n")
    expect run_command("runs -t 8K --costs costs.csv").stdout
      .contains("Plan 1: remove 1 run at a cost of 4, to free 12.0 KiB")
  })
}

test "a cost for a misspelled run gets a warning, and the real run stays or gets the default"
    with scenarios {
  with_disk(:two_runs, () => {
    write_file("costs.csv", "run,cost\na,9\nbb,4\n")
    result = run_command("runs -t 12K --costs costs.csv")
    expect result.exit_code == 1 and result.stdout.contains("  b  it has no cost")
    expect result.stderr == "make-room: warning: bb has a cost, but isn't a run\n"
    expect run_command("runs -t 12K --costs costs.csv --default-cost 2").stdout
      .contains("Plan 1: remove 1 run at a cost of 2,")
  })
}

test "a mistake in the costs is an error" with scenarios {
  with_disk(:two_runs, () => {
    write_file("costs.csv", "run,cost\na,9\n{each("a", "a/")},4\n")
    expect run_command("runs -t 1 --costs costs.csv")
      == refusal("costs.csv: \"a\" has more than one cost")
  })
}

test "a protected run is left out of the plans" with scenarios {
  with_disk(:two_runs, () => {
    report = run_command("runs -t 8K --protect runs/b").stdout
    expect report.contains("Runs that stay:\n  b  runs/b is protected\n")
    expect report.contains("Plan 1: remove 1 run at a cost of 1, to free 8.0 KiB")
    expect run_command("runs -t 8K -p runs/b -p runs/a").exit_code == 1
  })
}

test "a missing protected folder gets no report" with scenarios {
  with_disk(:two_runs, () => {
    expect run_command("runs -t 8K -p runs/bb")
      == refusal("can't tell what the protected folders need: \"runs/bb\": no such file or folder")
  })
}

test "protection, listed costs and a default cost all shape the same plans" with scenarios {
  expected = """
    Found 4 runs, holding 40.0 KiB. At most 28.0 KiB can be freed, and the target is 8.0 KiB.

    Runs that stay:
      d  runs/d/in is protected

    Plan 1: remove 1 run at a cost of 1, to free 8.0 KiB (8,192 bytes)
      Run  Cost    Holds  Frees alone
      a       1  8.0 KiB      8.0 KiB

    Plan 2: remove 1 run at a cost of 2, to free 12.0 KiB (12,288 bytes)
      Run  Cost     Holds  Frees alone
      b       2  12.0 KiB     12.0 KiB

    No plan costs less than plan 1. Nothing was deleted.

    """
  with_disk(:two_runs, () => {
    for path in ["runs/c/winds", "runs/d/in/coast"] { store(4 * kib, [path]) }
    write_file("costs.csv", "run,cost\na/,1\nc,4\n")
    expect run_command("runs -t 8K -p runs/d/in --costs costs.csv --default-cost 2 --plans 2")
      == CommandResult { stdout: expected }
  })
}

test "a disk that can share blocks gets a caution" with scenarios {
  with_disk(:two_runs, () => {
    write_file("/proc/self/mountinfo", "21 1 0:30 / / rw shared:1 - btrfs /dev/sda1 rw\n")
    expect run_command("runs -t 8K").stdout.contains("\nThis disk is btrfs. Space that a snapshot")
  })
}

test "a run with a bind mount in it stays" with scenarios {
  with_disk(:two_runs, () => {
    write_file("runs/a/in/winds", "x")
    point = "/here/runs/a/in"
    write_file("/proc/self/mountinfo", "21 1 8:1 /winds {point} rw - ext4 /dev/sda1 rw\n")
    expect run_command("runs -t 8K").stdout
      .contains("Runs that stay:\n  a  a/in is a mount point, or on another disk\n")
  })
}

test "a read-only run stays, so its partner isn't removed for nothing" with scenarios {
  expected = """
    Found 2 runs, holding 1.0 MiB. At most 4.0 KiB can be freed, and the target is 1.0 MiB.

    These can't be removed:
      b  b is read-only

    Your list: remove 1 run at a cost of 1, to free 4.0 KiB (4,096 bytes)
      Run  Cost    Holds  Frees alone
      a       1  1.0 MiB      4.0 KiB
      1.0 MiB of what these runs hold stays on the disk:
        1.0 MiB  also held by b (stays): a/winds

    The list fails. It's 1020.0 KiB (1,044,480 bytes) short. No top-up reaches the target. The closest is 1020.0 KiB (1,044,480 bytes) short. Nothing was deleted.

    """
  with_disk(:files([]), () => {
    store(1024 * kib, ["runs/a/winds", "runs/b/winds"])
    file_details.chmod("runs/b", 0o555)
    write_file("list", "a\nb\n")
    expect run_command("runs -t 1M --check list --paths")
      == CommandResult { exit_code: 1, stderr: expected }
  })
}

test "the first read-only folder is named, unless protection keeps the run too" with scenarios {
  with_disk(:files(["runs/b/out/log", "runs/b/out/deep/log", "runs/b/z/log", "case/notes"]), () => {
    for folder in ["z", "out/deep", "out"] {
      file_details.chmod(system.any_path("runs/b/{folder}"), 0o555)
    }

    symlink("case/in", to: "../runs/b/z/log")
    write_file("costs.csv", "run,cost\n")
    (options, reason) = each(
      ("", "b/out is read-only"),
      ("--costs costs.csv", "b/out is read-only"),
      ("-p runs/b/z", "runs/b/z is protected"),
      ("-p case", "the symbolic link /here/case/in needs it"),
    )
    report = run_command("runs -t 1 {options}").stdout
    expect report.starts_with("Found 1 run, holding 28.0 KiB. At most 0 B can be freed")
    expect report.contains("Runs that stay:\n  b  {reason}\n")
  })
}
