// Asks the kernel what's mounted where. A file's device number isn't enough, since a bind mount
// has the same one as the disk around it, and would show the same hard link twice.
import io
import system
import ./route

// The mount points below `folder`, which is a real path, as paths relative to it.
pub fn below(folder: Str) -> Set<Text> {
  // Without /proc, as in a chroot, the scan still compares device numbers.
  table = io.read("/proc/self/mountinfo") catch io.Error { reason: :missing, .. } { [] }
  prefix = route.join(folder, "")
  Set.of(mount_points(table).filter_map(path => Text(try path.strip_prefix(prefix))))
}

fn mount_points(table: [u8]) -> List<Text> {
  system.decode_file_name(table)
    .split('\n')
    .filter_map(line => unescape(try line.split(' ').get(4)))
}

// The backslash comes last, so that it can't begin another escape.
fn unescape(field: Str) -> Text {
  field.replace(`\040`, " ").replace(`\011`, "\t").replace(`\012`, "\n").replace(`\134`, "\\")
}
