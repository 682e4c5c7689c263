// These tests run the real main on a simulated machine.
import server/scenarios { CommandResult, run_command }

// A folder takes 4 KiB on this machine, so run a holds 8 KiB and run b holds 12 KiB.
fn with_runs(scene: fn()) {
  log = "x".repeat(4096)
  scenarios.run(
    main,
    autostart: false,
    files: [("runs/a/log", log), ("runs/b/log", log + log)],
    scene,
  )
}

fn refusal(message: Str) -> CommandResult {
  CommandResult { exit_code: 2, stderr: "make-room: {message}\n" }
}

test "a target within reach gets a plan" with scenarios {
  expected = """
    Found 2 runs, holding 20.0 KiB. At most 20.0 KiB can be freed, and the target is 20.0 KiB.

    Plan 1: remove 2 runs at a cost of 2, to free 20.0 KiB (20,480 bytes)
      Run  Cost
      a       1
      b       1

    No plan costs less than plan 1. Nothing was deleted.

    """
  with_runs(() => {
    expect run_command("runs --target 20K") == CommandResult { stdout: expected }
  })
}

test "a target out of reach gets no plan" with scenarios {
  expected = """
    Found 2 runs, holding 20.0 KiB. At most 20.0 KiB can be freed, and the target is 20.0 KiB.

    No plan reaches the target. The closest is 1 B (1 byte) short. Nothing was deleted.

    """
  with_runs(() => {
    expect run_command("runs -t 20481") == CommandResult { exit_code: 1, stdout: expected }
  })
}

test "a missing folder is an error" with scenarios {
  with_runs(() => {
    expect run_command("x -t 1") == refusal("\"x\": no such file or folder")
  })
}

test "the target has to be a size above zero" with scenarios {
  with_runs(() => {
    for target in ["0", "-5G", "lots", "99999999P"] {
      expect run_command("runs -t {target}")
        == refusal("--target must be a size above zero, such as 500G (see --help)")
    }
  })
}
