import system { FakeDisk }
import ./disks { kib, store, symlink }
import ./plan { freed_by }
import ./survey { Survey }

with Fs, Disk, FileInfo, FileControl = FakeDisk.new()

fn scan_runs(mount_points: [Text] = []) -> Scanned {
  scan(io.Folder.open_to_read("runs"), Set.of(mount_points))
}

fn linked_groups() -> List<Group> { scan_runs().groups.filter(group => group.example != "") }

test "only the folders at the top are runs" {
  store(kib, ["runs/b/deep/log", "runs/a/log", "runs/readme"])
  symlink("runs/latest", to: "b")
  expect scan_runs().runs == [Run { name: "a" }, Run { name: "b" }]
}

test "hard links join runs, however deep they are" {
  store(8 * kib, ["runs/a/in/winds", "runs/c/winds"])
  store(4 * kib, ["runs/b/log"])
  expect linked_groups() == [Group { holders: [0, 2], bytes: 8 * kib, example: "a/in/winds" }]
}

test "a hard link outside the runs is noticed" {
  store(8 * kib, ["runs/a/coast", each("runs/coast", "charts/coast")])
  expect linked_groups()
    == [Group { holders: [0], is_linked_elsewhere: true, bytes: 8 * kib, example: "a/coast" }]
}

test "what a symbolic link leads to isn't counted" {
  store(400 * kib, ["charts/coast"])
  symlink("runs/a/charts", to: each("/here/charts", "/here/charts/coast"))
  expect scan_runs().groups.sum(group => group.bytes) <= 8 * kib
}

test "a run that can't be read in full stays, and so does its data" {
  store(8 * kib, ["runs/a/in/winds", "runs/b/winds"])
  locked = each("a", "a/in")
  Fs.denied = ["runs/{locked}"]
  expect scan_runs().runs
    == [Run { name: "a", stay_reason: :unreadable(locked, :denied) }, Run { name: "b" }]
  expect linked_groups().map(group => group.is_linked_elsewhere) == [true]
}

test "a run with another disk in it stays, and that disk's space isn't counted" {
  store(400 * kib, ["runs/a/nfs/winds"])
  mount_point = each("a", "a/nfs")
  Fs.mount("runs/{mount_point}")
  expect scan_runs().runs == [Run { name: "a", stay_reason: :mounted(mount_point) }]
  expect scan_runs().groups.sum(group => group.bytes) <= 4 * kib
}

test "a run stays if a folder or a file of the same disk is mounted in it" {
  store(400 * kib, ["runs/a/in/winds"])
  mount_point = each("a/in", "a/in/winds")
  expect scan_runs([mount_point]).runs == [Run { name: "a", stay_reason: :mounted(mount_point) }]
  expect scan_runs([mount_point]).groups.sum(group => group.bytes) <= 8 * kib
}

test "whichever call on the disk fails, shared data is never promised without one of its holders" {
  store(400 * kib, ["runs/a/winds", "runs/b/in/winds", "runs/c/winds"])
  Fs.failing_calls = [each(0..60)]
  Scanned { runs, groups, .. } = scan_runs() catch io.Error(_) { return }
  survey = Survey { runs, groups }
  for spared in ["a", "b", "c"] {
    others = survey.candidates().filter(run => survey.runs[run].name != spared)
    expect freed_by(survey.groups, others) < 400 * kib
  }
}

type Content = nothing | file | read_only_file | link | empty_folder
type Levels = Int where 0 <= it <= 3
type Mode = Int where 0 <= it <= 0o377

// A folder that's this many levels up from the one before it, or else inside that one.
data Drawn { up: Levels, mode: Mode, content: Content }

// The test makes folders by their paths, which have to fit the kernel. test/run.sh goes deeper.
type Tree = List<Drawn> where it.size <= 40

test "a run stays just when its owner couldn't remove it, whoever surveys it" (
  drawn: Tree,
  is_root: Bool,
) {
  io.make_folders("runs")
  var above = List<Text>(), folders = List<(Text, Mode)>()
  for at, folder in drawn {
    above.truncate(max(above.size - folder.up, 0))
    above.push("d".repeat(at + 1))  // Each name begins with the one before.
    path: Text = "runs/{above.join("/")}"
    io.make_folders(system.any_path(path))
    folders.push((path, folder.mode))
    match folder.content {
      :nothing => {}
      :file | :read_only_file => store(1, ["{path}/x"])
      :link => symlink("{path}/x", to: "missing")
      :empty_folder => io.make_folders(system.any_path("{path}/x"))
    }

    if folder.content is :read_only_file { file_details.chmod(system.any_path("{path}/x"), 0o444) }
  }

  // The owner may always read and enter them, so that only the right to write is in question.
  for (path, mode) in folders { file_details.chmod(system.any_path(path), mode | 0o500) }

  Fs.ignores_modes = is_root
  runs = scan_runs().runs
  Fs.ignores_modes = false
  for run in runs {
    io.remove_tree("runs/{run.name}") catch io.Error { reason: :denied, .. } {}
    expect io.exists("runs/{run.name}") == (run.stay_reason is not none)
  }
}
