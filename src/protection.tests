import system { FakeDisk, FileTime }
import unix
import ./disks { store, symlink }

with Fs, Disk, FileInfo, FileControl = FakeDisk.new()

fn make_runs() {
  store(1, ["runs/a/in/winds", "runs/ab/winds", "runs/b/winds", "runs/c/winds", "case/notes"])
}

fn read(folders: [Text]) -> Reading { Reading.of(folders, surveyed: "/here/runs") }

fn twice(reading: Reading) -> Protection { Protection { at_start: reading, at_end: reading } }

// The protection for a survey during which nothing changes.
fn protect(folders: [Text]) -> Protection { twice(read(folders)) }

fn stay_reasons(protected: [Text]) -> List<(Text, survey.StayReason)> {
  stay_reasons_of(protect(protected))
}

fn stay_reasons_of(
  protection: Protection,
  mount_points: [Text] = [],
) -> List<(Text, survey.StayReason)> {
  var scanned = scan.scan(io.Folder.open_to_read("runs"), Set.of(mount_points))
  protection.make_runs_stay(edit scanned.runs, scanned.folders)
  scanned.runs.filter_map(run => (run.name, try run.stay_reason))
}

fn staying(protected: [Text]) -> List<Text> { stay_reasons(protected).map(((name, _)) => name) }

test "a run stays if it's protected, or has a protected folder in it, however that's spelled" {
  make_runs()
  symlink("shortcut", to: "runs/a")
  folder = each("runs/a", "/here/runs/a/", "./runs//a/in", "case/../runs/a", "shortcut")
  expect stay_reasons([folder]) == [("a", survey.StayReason.protected(folder))]
}

test "a run stays by its name once it's replaced, and by its folder once it's renamed" {
  make_runs()
  symlink("case/link", to: "../runs/a/in/winds")
  protection = protect(["case", "runs/b"])
  for run in ["a", "b"] {
    io.rename("runs/{run}", "runs/old-{run}")
    io.make_folders("runs/{run}")
  }

  (linked, protected) =
    (survey.StayReason.linked("/here/case/link"), survey.StayReason.protected("runs/b"))
  expect stay_reasons_of(protection)
    == [("a", linked), ("b", protected), ("old-a", linked), ("old-b", protected)]
}

test "a replaced run stays though it was reached by another real path" {
  Fs.ignores_case = true  // This stands in for a bind mount, which the fake disk doesn't have.
  make_runs()
  symlink("case/link", to: each("../RUNS/b/winds", "../runs/B/winds"))
  protection = protect(["case"])
  io.rename("runs/b", "old")
  io.make_folders("runs/b")
  expect stay_reasons_of(protection) == [("b", survey.StayReason.linked("/here/case/link"))]
}

test "a run stays if a link leads to its name while it's being replaced" {
  make_runs()
  symlink("case/link", to: "../runs/b/winds")
  io.rename("runs/b", "copy")
  protection = protect(["case"])
  io.rename("copy", "runs/b")
  expect stay_reasons_of(protection) == [("b", survey.StayReason.linked("/here/case/link"))]
}

test "protection is the reason that's given, unless the run itself is a mount point" {
  make_runs()
  symlink("case/link", to: "../runs/a")
  mount_point = each("a", "a/in")
  expect stay_reasons_of(protect(["case"]), [mount_point]) == [
    (
      "a",
      if mount_point == "a" {
        survey.StayReason.mounted("a")
      } else {
        survey.StayReason.linked("/here/case/link")
      },
    ),
  ]
}

test "every run stays if they're inside a protected folder" {
  make_runs()
  expect staying([each("runs", ".")]) == ["a", "ab", "b", "c"]
}

test "a hard link from a protected folder keeps no run" {
  make_runs()
  expect staying(["case"]) == []
}

test "a run stays if a protected link leads into it, or to it" {
  make_runs()
  symlink(
    "case/deep/link",
    to: each("../../runs/a", "/here/runs/a/in/winds", "../../runs/a/not-yet"),
  )
  expect stay_reasons(["case"]) == [("a", survey.StayReason.linked("/here/case/deep/link"))]
}

test "a run stays if a protected link only passes through it" {
  make_runs()
  symlink("case/link", to: "../runs/latest/hop")
  symlink("runs/latest", to: "a")
  symlink("runs/a/hop", to: "../b/../c/winds")
  expect staying(["case"]) == ["a", "b", "c"]
}

test "links from other places keep no run" {
  make_runs()
  symlink("runs/a/link", to: "../b/winds")
  symlink("runs/latest", to: "c")
  expect staying(["case"]) == []
}

test "a protected folder has to exist, and be readable in full" {
  make_runs()
  expect protect(["csae"]) fails io.Error { reason: :missing, .. }
  expect protect(["case/notes"]) fails io.Error { reason: :not_folder, .. }

  symlink("case/link", to: "../runs/a/in/winds")
  Fs.denied = ["runs/a/in"]
  expect protect([each("runs/a", "case")]) fails io.Error { reason: :denied, .. }
}

test "the links in a linked folder count too, even if they go round in a circle" {
  make_runs()
  symlink("case/inputs", to: "../current")
  symlink("current/set", to: "../runs/a/in")
  symlink("runs/a/in/tides", to: "../../b/winds")
  symlink("runs/a/in/back", to: "/here/current")
  symlink("runs/a/unrelated", to: "../c/winds")
  expect stay_reasons(["case"]) == [
    ("a", survey.StayReason.linked("/here/current/set")),
    ("b", survey.StayReason.linked("/here/runs/a/in/tides")),
  ]
}

test "a link to a folder above the runs keeps none of them, and is noted" {
  make_runs()
  symlink("case/everything", to: each("../runs", "/here", "/"))
  expect staying(["case"]) == []
  expect protect(["case"]).broad_links() == Set.of(["/here/case/everything"])
}

test "a link to a folder above the runs is noted even in a linked folder, or by way of another link" {
  make_runs()
  symlink("case/inputs", to: "../current")
  symlink("case/deep/hop", to: "../../current/up")
  symlink("current/up", to: "..")
  symlink("unread/up", to: "..")
  expect protect(["case"]).broad_links() == Set.of(["/here/case/deep/hop", "/here/current/up"])
}

test "a link to a folder above the runs is noted even if that folder is protected" {
  make_runs()
  symlink("case/up", to: "..")
  expect protect(["."]).broad_links() == Set.of(["/here/case/up"])
}

test "a link to anything but a folder above the runs isn't noted" {
  make_runs()
  store(1, ["run/notes", "runs-old/notes"])
  symlink("case/link", to: each("../runs/a", "../run", "../runs-old", "../runs/none", ".", "notes"))
  expect protect(["case"]).broad_links().is_empty()
}

test "what can't be read in a linked folder is noted, and the rest still counts" {
  make_runs()
  store(1, ["current/private/notes"])
  symlink("case/inputs", to: "../current")
  symlink("current/winds", to: "../runs/b/winds")
  Fs.denied = ["current/private"]
  expect protect(["case"]).gaps() == [io.Error { path: "/here/current/private", reason: :denied }]
  expect staying(["case"]) == ["b"]
}

test "a link in a linked folder that can't be followed is noted, and the rest still count" {
  make_runs()
  store(1, ["private/notes"])
  symlink("case/inputs", to: "../current")
  symlink("current/notes", to: "../private/notes")
  symlink("current/winds", to: "../runs/b/winds")
  Fs.denied = ["private"]
  expect protect(["case"]).gaps() == [io.Error { path: "/here/private", reason: :denied }]
  expect staying(["case"]) == ["b"]
}

test "a link in a linked folder that can't be followed to its end keeps the runs on its way" {
  make_runs()
  store(1, ["private/coast"])
  symlink("case/inputs", to: "../current")
  symlink("current/coast", to: "../runs/a/coast")
  symlink("runs/a/coast", to: "/here/private/coast")
  Fs.denied = ["private"]
  expect protect(["case"]).gaps() == [io.Error { path: "/here/private", reason: :denied }]
  expect stay_reasons(["case"]) == [("a", survey.StayReason.linked("/here/current/coast"))]
}

test "whichever call on the disk fails, the survey stops or the needed runs still stay" {
  make_runs()
  symlink("case/deep/link", to: "../../runs/a/hop")
  symlink("runs/a/hop", to: "../c/winds")
  Fs.failing_calls = [each(0..120)]
  names = staying(["case", "runs/b"]) catch io.Error(_) { return }
  expect names.has("a") and names.has("b") and names.has("c")
}

// A disk on which everything has changed again whenever it's looked at.
type Restless {
  looks: u32 = 0,
  link_sightings: Size = 1000,  // how often a link is found before they all go missing
}

Restless is FileInfo {
  forward stat_of, id_of, open_parent, read_folder, read_names, read_link_in, disk_space
  forward get_attribute, read_attributes, check_access, has_writer_in, real_path_of, take_cause
  forward forget_causes, are_new_files_private

  fn stat(edit self, at: system.At, follow: Bool) -> FileInfo.stat {
    @looks += 1
    match FileInfo.stat(at, follow) {
      :ok(found) => {
        if found.kind is :link {
          if @link_sightings == 0 { return :failed(:missing) }
          @link_sightings -= 1
        }

        :ok(unix.Metadata { ..found, changed: FileTime.from_seconds(@looks) })
      }
      :failed(reason) => :failed(reason)
    }
  }
}

test "a protected folder that never stops changing is noted, and its links still count" {
  make_runs()
  symlink("case/link", to: "../runs/a/in/winds")
  expect protect(["case"]).changing().is_empty()
  with FileInfo = Restless {} {
    expect protect(["case"]).changing() == ["/here/case"]
    expect staying(["case"]) == ["a"]
  }
}

test "a link above the runs is noted if its folder keeps changing and the last pass misses it" {
  make_runs()
  symlink("case/up", to: "..")
  with FileInfo = Restless { link_sightings: each(1, 2, 1000) } {
    expect protect(["case"]).broad_links() == Set.of(["/here/case/up"])
  }
}

// Fills a folder with what earns a warning of each kind, if it's read by `read_troubled`.
fn make_troubled(folder: Str) {
  store(1, ["{folder}-in/private/notes"])
  symlink("{folder}/all", to: "..")
  symlink("{folder}/inputs", to: "../{folder}-in")
}

fn read_troubled(folder: Str) -> Reading {
  Fs.denied = ["{folder}-in/private"]
  with FileInfo = Restless {} { read([folder]) }
}

test "the warnings are of what wasn't checked, what kept changing and then links above the runs" {
  make_runs()
  make_troubled("case")
  expect twice(read_troubled("case")).warnings() == [
    "a folder that a protected link leads to wasn't fully checked:"
      + ` "/here/case-in/private": access is denied`,
    "/here/case kept changing, so a protected link may have been missed",
    "/here/case/all leads to a folder that holds all the runs, so protect what you use through it",
  ]
}

test "two readings of the same disk give the warnings of one" {
  make_runs()
  make_troubled("case")
  (at_start, at_end) = (read_troubled("case"), read_troubled("case"))
  warnings = Protection { at_start, at_end }.warnings()
  expect warnings.size == 3 and warnings == Protection { at_start, at_end: read([]) }.warnings()
}

test "a warning from just one reading is kept, in the usual order" {
  make_runs()
  for folder in ["x", "y"] { make_troubled(folder) }
  (y, x) = (read_troubled("y"), read_troubled("x"))
  (of_y, of_x) = (twice(y).warnings(), twice(x).warnings())
  expect Protection { at_start: y, at_end: x }.warnings()
    == [of_y[0], of_x[0], of_y[1], of_x[1], of_x[2], of_y[2]]
}

test "a link above the runs is noted once if it's renamed or made again, and not lost to another" {
  make_runs()
  symlink("case/up", to: "..")
  at_start = read(["case"])
  Fs.time += 1_000_000  // This disk reuses inodes, and its clock doesn't move by itself.
  (is_renamed, name) = each((true, "case/top"), (false, "case/up"), (false, "case/top"))
  if is_renamed {
    io.rename("case/up", system.any_path(name))
  } else {
    io.remove("case/up")
    symlink(name, to: "..")
  }

  expect Protection { at_start, at_end: read(["case"]) }.broad_links()
    == Set.of(["/here/{name}", if is_renamed { "/here/{name}" } else { "/here/case/up" }])
}
