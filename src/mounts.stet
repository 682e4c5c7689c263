// Asks the kernel what's mounted where. A file's device number isn't enough, since a bind mount
// has the same one as the disk around it, and would show the same hard link twice.
import io
import system
import ./route

// `point` is a real path, and `kind` is the type of file system, such as ext4.
pub data Mount { point: Text, kind: Text }

pub fn list() -> List<Mount> {
  // Without /proc, as in a chroot, the scan still compares device numbers.
  table = io.read("/proc/self/mountinfo") catch io.Error { reason: :missing, .. } { [] }
  system.decode_file_name(table).split('\n').filter_map(line => {
    (fields, after_dash) = line.cut_text(" - ")
    Mount {
      point: unescape(try fields.split(' ').get(4)),
      kind: try (try after_dash).split(' ').first(),
    }
  })
}

// The mount points below `folder`, which is a real path, as paths relative to it.
pub fn below(mounts: [Mount], folder: Str) -> Set<Text> {
  prefix = route.join(folder, "")
  Set.of(mounts.filter_map(mount => Text(try mount.point.strip_prefix(prefix))))
}

// The kind of file system that `folder` is on, if it's one where files can share blocks without
// being hard links. No file's metadata shows that.
pub fn block_sharing_kind(mounts: [Mount], folder: Str) -> Text? {
  around = mounts.filter(mount => route.is_within(folder, mount.point))

  // The innermost counts, and of several at one point, the latest.
  kind = (try around.sorted_by(mount => mount.point.size).last()).kind
  if kind is "btrfs" | "zfs" | "xfs" | "bcachefs" { kind } else { none }
}

// The backslash comes last, so that it can't begin another escape.
fn unescape(field: Str) -> Text {
  field.replace(`\040`, " ").replace(`\011`, "\t").replace(`\012`, "\n").replace(`\134`, "\\")
}
