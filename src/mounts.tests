import system { FakeDisk }

with Fs, Disk, FileInfo, FileControl = FakeDisk.new()

test "mount points are found below the folder, with their escapes undone" {
  lines = [
    `21 1 8:1 / / rw - ext4 /dev/sda1 rw`,
    `22 21 8:2 / /runs rw - ext4 /dev/sda2 rw`,
    `23 22 8:2 /b /runs/old\040run/in\134040 rw shared:1 - ext4 /dev/sda2 rw`,
    `24 21 0:5 / /runs-2/a rw - tmpfs tmpfs rw`,
  ]

  Fs.write_file("/proc/self/mountinfo", lines.join("\n") + "\n")
  expect below(list(), "/runs").keys() == [`old run/in\040`]
}

test "the nearest mount says whether blocks may be shared" {
  mounts = [
    Mount { point: "/data", kind: "ext4" },
    Mount { point: "/data", kind: "btrfs" },
    Mount { point: "/", kind: "ext4" },
  ]

  expect block_sharing_kind(mounts, each("/data", "/data/runs")) == "btrfs"
  expect block_sharing_kind(mounts, "/database") is none
}
