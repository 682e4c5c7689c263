// Helpers that put files on a test's fake disk, whose working folder is /here.
import file_details
import io
import system

pub const kib = 1024

fn make_parent(path: Str) {
  if path.cut_last('/') is (parent, some(_)) { io.make_folders(system.any_path(parent)) }
}

// Stores one file of this size, with a hard link at each path.
pub fn store(bytes: Size, paths: [Str]) {
  for path in paths { make_parent(path) }
  first = system.any_path(paths[0])
  io.save(first, List.filled(bytes, u8(1)))
  for path in paths[1..] { file_details.make_hard_link(first, system.any_path(path)) }
}

pub fn symlink(at: Str, to: Str) {
  make_parent(at)
  file_details.make_symlink(system.any_path(to), system.any_path(at))
}
