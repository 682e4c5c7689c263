// These tests change the disk while main is surveying it.
import file_details
import io
import sim
import system
import server/scenarios { CommandResult, run_command }
import ./disks { kib, store, symlink }
import ./main { too_broad, warnings, with_disk }

// Runs the test once for each of the command's file operations, and makes the change just before
// that one. There have to be fewer than `limit`. Returns none if the command ended first.
fn run_with_change(command: Str, limit: Int, change: concurrent fn()) -> CommandResult? {
  operation = each(1..=limit)
  (result, changed) =
    sim.pause_at_file_operation(operation, 1m, () => run_command(command), _ => change())
  if changed is none { return none }
  expect operation < limit  // So none was left out.
  result
}

fn is_refused_for_protection(result: CommandResult) -> Bool {
  result.exit_code == 2 and result.stderr.contains("can't tell what the protected folders need")
}

test "a link in a folder that's moved during the survey doesn't stand in for a protected one"
    with scenarios {
  set_time_limit(120s)
  with_disk(:two_runs, () => {
    store(400 * kib, ["runs/a/in/winds", "case/winds"])
    result = run_with_change("runs -t 400K -p case", limit: 60, () => {
      io.rename("runs/a/in", "runs/b/in")
    }) else return

    expect result.exit_code == 1
    expect result.stdout.contains("Runs that stay")
      == result.stdout.contains("  b  b/in was moved or made during the survey (survey again)\n")
  })
}

type Move = rename | link_twice_and_remove

fn Move.make(self, from: Str, to: Str) {
  source = system.any_path(from)
  match self {
    :rename => io.rename(source, system.any_path(to))
    :link_twice_and_remove => {
      for name in [to, "{to}-again"] { file_details.make_hard_link(source, system.any_path(name)) }
      io.remove(source)
    }
  }
}

test "whatever moves during the survey, and whenever, no more is promised than the runs can free"
    with scenarios {
  set_time_limit(120s)
  with_disk(:two_runs, () => {
    other_link = each("", "runs/a/winds", "runs/c/winds", "case/winds")
    store(400 * kib, ["runs/b/in/winds", other_link].filter(path => path != ""))
    for folder in ["runs/b/out", "runs/c"] { io.make_folders(system.any_path(folder)) }

    // All else in the runs comes to far less than this one file.
    target = if other_link == "case/winds" { "400K" } else { "800K" }
    (move, from) = each(
      (Move.rename, "runs/b/in"),
      (Move.rename, "runs/b/in/winds"),
      (Move.link_twice_and_remove, "runs/b/in/winds"),
    )
    to = "runs/{each("a", "b/out", "c")}/moved"
    result = run_with_change("runs -t {target}", limit: 60, () => move.make(from, to)) else return
    expect result.exit_code == 1
  })
}

test "a protected link keeps its run though its folder is renamed during the survey"
    with scenarios {
  set_time_limit(120s)
  with_disk(:two_runs, () => {
    store(400 * kib, ["runs/a/winds"])
    symlink("case/draft/winds", to: "../../runs/a/winds")
    result = run_with_change("runs -t 400K -p case", limit: 90, () => {
      io.rename("case/draft", "case/final")
    }) else return

    expect result.exit_code == 1 or is_refused_for_protection(result)
  })
}

test "however a protected link moves during the survey, and whenever, no plan breaks it"
    with scenarios {
  set_time_limit(120s)
  with_disk(:two_runs, () => {
    store(400 * kib, ["runs/a/winds"])
    for folder in ["case/b", "case/y", "current"] { io.make_folders(system.any_path(folder)) }
    symlink("case/current", to: "/here/current")
    home = each("case", "current")
    symlink("{home}/m/winds", to: "/here/runs/a/winds")

    from = system.any_path("{home}/{each("m", "m/winds")}")
    to = system.any_path(each("case/a", "case/b/moved", "case/y/moved", "case/z", "current/z"))
    result =
      run_with_change("runs -t 400K -p case", limit: 120, () => io.rename(from, to)) else return
    expect result.exit_code == 1 or is_refused_for_protection(result)
  })
}

// Moves a new version of a run into its place.
fn replace_run(run: Str) {
  store(4 * kib, ["copy/f"])
  io.remove_tree("runs/{run}")
  io.rename("copy", "runs/{run}")
}

fn repoint(link: Str, to: Str) {
  io.remove(system.any_path(link))
  symlink(link, to)
}

test "whenever the disk changes, a run stays if protection needs it at the start or at the end"
    with scenarios {
  set_time_limit(120s)
  with_disk(:files(["runs/a/f", "runs/m/f", "runs/z/f", "charts/f"]), () => {
    (was_needed, is_needed) = (each(false, true), each(false, true))
    symlink("case/in", to: "../current/f")
    symlink("current", to: if was_needed { "runs/m" } else { "charts" })
    is_replaced = each(false, true)
    result = run_with_change("runs -t 1 -p case", limit: 120, () => {
      if is_replaced { replace_run("m") }
      repoint("current", to: if is_needed { "runs/m" } else { "charts" })

      // The report shows whether the first and the last run had been read by now.
      for run in ["a", "z"] { file_details.make_hard_link("charts/f", "runs/{run}/mark") }
    }) else return

    is_after_start = not result.stdout.contains(" a/mark")
    is_before_end = result.stdout.contains("also linked from outside the runs")
    stays = result.stdout.contains("\n  m  the symbolic link /here/case/in needs it\n")
    if was_needed and is_after_start { expect stays }
    if is_needed and is_before_end { expect stays }
    if not was_needed and not is_needed { expect not stays and result.exit_code == 0 }
  })
}

test "a link above the runs gets one warning though its folder is renamed during the survey"
    with scenarios {
  set_time_limit(120s)
  with_disk(:two_runs, () => {
    symlink("case/draft/up", to: "/here")
    result = run_with_change("runs -t 8K -p case", limit: 90, () => {
      io.rename("case/draft", "case/final")
    }) else return

    expect is_refused_for_protection(result)
      or ["draft", "final"].any(
        name => result.stderr == warnings([too_broad("/here/case/{name}/up")])
      )
  })
}
