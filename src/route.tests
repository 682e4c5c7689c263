import io
import system { FakeDisk }
import ./disks { store, symlink }

with Fs, Disk, FileInfo, FileControl = FakeDisk.new()

fn ids(paths: [Str]) -> List<FolderId> {
  paths.map(path => {
    stat = io.stat(system.any_path(path)) else panic("the test made this folder")
    FolderId { device: stat.device, inode: stat.inode }
  })
}

test "a route has every folder on the way, even one that it backs out of" {
  store(1, ["a/log", "b/in/winds"])
  expect follow("/here", "a/.././b//in/")
    == Route { folders: ids(["a", "b", "b/in"]), end: "/here/b/in" }
  expect follow("/here", "b/in/winds") == Route { folders: ids(["b", "b/in"]) }
  expect follow("/here/a", "../../../..") == Route { end: "/" }
}

test "a chain of links is followed to its end" {
  store(1, ["c/winds"])
  symlink("a/winds", to: "../b/winds")
  symlink("b/winds", to: "/here/c/winds")
  expect follow("/here", "a/winds") == Route { folders: ids(["a", "b", "/here", "c"]) }
}

test "after a link, .. goes up from where the link led" {
  store(1, ["a/deep/log", "a/in/winds"])
  symlink("jump", to: "a/deep")
  expect follow("/here", "jump/../in").end == "/here/a/in"
}

test "a path that leads nowhere has a route as far as it gets" {
  store(1, ["a/log"])
  symlink("a/loop", to: "loop")
  name = each("missing", "loop", "log", "x".repeat(256))
  expect follow("/here", "a/{name}/..") == Route { folders: ids(["a"]) }
}

test "a route ends at /proc" {
  store(1, ["/proc/self/fd/1"])
  symlink("log", to: "/proc/self/fd/1")
  Fs.denied = ["/proc/self"]
  expect follow("/here", "log") == Route {}
}

test "a step that can't be examined is a failure" {
  store(1, ["a/in/winds"])
  Fs.denied = ["a/in"]
  expect follow("/here", "a/in/winds") fails io.Error { reason: :denied, .. }
}
