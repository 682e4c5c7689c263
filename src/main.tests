// These tests run the real main on a simulated machine.
import server/scenarios { CommandResult, run_command }

fn with_runs(scene: fn()) {
  log = "x".repeat(4096)
  scenarios.run(main, autostart: false, files: [("runs/a/log", log), ("runs/b/log", log)], scene)
}

test "a folder of runs is surveyed" with scenarios {
  with_runs(() => {
    expect run_command("runs") == CommandResult { stdout: "Found 2 runs, holding 16.0 KiB.\n" }
  })
}

test "a missing folder is an error" with scenarios {
  with_runs(() => {
    expect run_command("x")
      == CommandResult { exit_code: 2, stderr: "make-room: \"x\": no such file or folder\n" }
  })
}
