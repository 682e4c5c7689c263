import io
import system { FakeDisk }
import ./disks { store, symlink }

with Fs, Disk, FileInfo, FileControl = FakeDisk.new()

fn ids(paths: [Str]) -> List<FolderId> {
  paths.map(path => {
    stat = io.stat(system.any_path(path)) else panic("the test made this folder")
    FolderId { device: stat.device, inode: stat.inode }
  })
}

// Has just the route's folders, and how it ended.
fn outline(start: Str, path: Str) -> Route {
  Route { ..follow(start, path), steps: [], first_link: none }
}

test "a route has every folder on the way, even one that it backs out of" {
  store(1, ["a/log", "b/in/winds"])
  expect outline("/here", "a/.././b//in/")
    == Route { folders: ids(["a", "b", "b/in"]), end: "/here/b/in" }
  expect outline("/here", "b/in/winds") == Route { folders: ids(["b", "b/in"]) }
  expect outline("/here/a", "../../../..") == Route { end: "/" }
}

test "a chain of links is followed to its end" {
  store(1, ["c/winds"])
  symlink("a/winds", to: "../b/winds")
  symlink("b/winds", to: "/here/c/winds")
  expect outline("/here", "a/winds") == Route { folders: ids(["a", "b", "/here", "c"]) }
}

test "the steps have the real path of every name on the way, up to one that's missing" {
  symlink("a/winds", to: "../b/in/winds")
  expect follow("/here", "a/winds").steps == ["/here/a", "/here/a/winds", "/here/b"]
}

expect name_in("/runs", "/runs/a") == "a" and name_in("/runs", "/runs/a/in/winds") == "a"
expect name_in("/", "/a/in") == "a"
expect name_in("/runs", "/runs") is none and name_in("/runs", "/runs-old/a") is none

test "after a link, .. goes up from where the link led" {
  store(1, ["a/deep/log", "a/in/winds"])
  symlink("jump", to: "a/deep")
  expect follow("/here", "jump/../in").end == "/here/a/in"
}

test "a path that leads nowhere has a route as far as it gets" {
  store(1, ["a/log"])
  symlink("a/loop", to: "loop")
  name = each("missing", "loop", "log", "x".repeat(256))
  expect outline("/here", "a/{name}/..") == Route { folders: ids(["a"]) }
}

fn mount_proc() {
  store(1, ["/proc/self/fd/1", "/proc/thread-self/fd/1", "/proc/7/status"])
  Fs.mount("/proc")
}

test "a route ends in /proc if it reaches no folder outside it" {
  mount_proc()
  store(1, ["a/log"])
  symlink("/proc/self/fd/2", to: "/here/a/log")
  symlink("log", to: each("/proc/self/fd/1", "/proc/self/fd/2", "/proc/self/fd", "/proc/8/root/a"))
  expect outline("/here", "log") == Route {}
}

test "a route goes on through this process's root and working folder" {
  mount_proc()
  store(1, ["a/in/winds"])
  process = each("self", "thread-self")
  expect outline("/", "proc/{process}/root/here/a/in")
    == Route { folders: ids(["/", "/here", "a", "a/in"]), end: "/here/a/in" }
  expect outline("/", "proc/{process}/cwd/a/in/winds")
    == Route { folders: ids(["/here", "a", "a/in"]) }
  expect follow("/", "proc/../here").end == "/here"
}

test "any other way from /proc to a folder is a failure" {
  mount_proc()
  store(1, ["a/winds"])
  exit = each("/proc/7/root", "/proc/7/cwd", "/proc/self/fd/3")
  symlink(exit, to: "/here")
  expect outline("/here", "{exit}/a/winds")
    == Route { failure: io.Error { path: exit, reason: :denied } }
}

test "a step that can't be examined is a failure, and the route has the folders before it" {
  store(1, ["a/in/winds"])
  folders = ids(["a"])
  Fs.denied = ["a/in"]
  expect outline("/here", "a/in/winds")
    == Route { folders, failure: io.Error { path: "/here/a/in", reason: :denied } }
}
