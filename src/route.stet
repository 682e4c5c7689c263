// Follows a path one name at a time, as the kernel does, to learn every folder that it depends on.
// Its destination isn't enough: a path also breaks if a link or a folder along the way is removed.
import file_details
import io
import system { FileTime }
import unix { Metadata }

// Linux's limits. A path that's beyond them leads nowhere.
const max_links = 40
const max_name_bytes = 255

// A folder is known by this and not by a path, which a bind mount could spell another way.
pub data FolderId { device: Int, inode: Int }

pub fn FolderId.of(folder: Metadata) -> FolderId {
  FolderId { device: folder.device, inode: folder.inode }
}

// A link keeps this when it's renamed. The time tells it from a later one that reuses its inode.
pub data LinkId { device: Int, inode: Int, made: FileTime }

pub data Route {
  folders: List<FolderId> = [],  // each folder that's entered by its name
  steps: List<Text> = [],        // the real path of each name on the way, even a missing one
  first_link: LinkId? = none,    // the first that's followed
  end: Text? = none,             // the real path that it leads to, if that's a folder
  failure: io.Error? = none,     // a step couldn't be examined, so the rest of it is unknown
}

// Follows `path` from the folder `start`, which is absolute and has no links in it.
pub fn follow(start: Str, path: Str) -> Route {
  claim has_all_entered(result.folders)

  var found = Route {}
  end = find_end(start, path, edit found) catch e { return Route { ..found, failure: e } }
  Route { ..found, end }
}

fn find_end(start: Str, path: Str, edit so_far: Route) -> Text? {
  claim has_all_entered(so_far.folders)

  var here: Text = start, pending = List<Text>(), links = 0
  queue_names(path, edit here, edit pending)
  while pending.pop() is some(name) {
    if name == ".." {
      here = parent(here)
      continue
    }

    if system.raw_name_bytes(name).size > max_name_bytes { return none }
    next = join(here, name)

    if next == "/proc" {
      here = try cross_proc(edit pending)
      so_far.folders.push(FolderId.of(try look(here, follow: false)))
      continue
    }

    so_far.steps.push(next)
    found = try look(next, follow: false)
    if found.kind is :folder {
      so_far.folders.push(FolderId.of(found))
      here = next
    } else if found.kind is :link and links < max_links {
      if links == 0 {
        so_far.first_link = LinkId {
          device: found.device,
          inode: found.inode,
          made: found.modified,
        }
      }

      links += 1
      target = system.decode_file_name(file_details.link_target(system.any_path(next)))
      queue_names(target, edit here, edit pending)
    } else {
      return none
    }
  }

  here
}

// These include every folder that the disk has reported for a name on the way.
spec fn has_all_entered(folders: [FolderId]) -> Bool {
  every file_details.metadata(_, follows_link) returned found {
    if not follows_link and found is some(step) and step.kind is :folder {
      folders.has(FolderId.of(step))
    }
  }
}

// Takes the names that lead through /proc, and returns the real path of the folder where they come
// out. Returns none if they never reach a folder outside it, as for /dev/stdout. A file that /proc
// links to is held open, so removing a run can't break that link.
//
// The links in /proc can't be read, so it fails if they come out anywhere but at this process's own
// root or working folder. Another process's root may look like ours and have other disks under it.
fn cross_proc(edit pending: List<Text>) -> Text? {
  device = (try look("/proc", follow: true)).device
  var path = "/proc"
  while pending.pop() is some(name) {
    path = join(path, name)
    if path is "/proc/self/root" | "/proc/thread-self/root" | "/proc/.." { return "/" }
    if path is "/proc/self/cwd" | "/proc/thread-self/cwd" { return io.real_path(".") }

    found = try look(path, follow: true)
    if found.kind is not :folder { return none }
    if found.device != device { fail io.error(system.any_path(path), :denied) }
  }

  none
}

fn look(path: Str, follow: Bool) -> Metadata? {
  file_details.metadata(system.any_path(path), follow)
}

// `pending` is a stack, with the next name on top.
fn queue_names(path: Str, edit here: Text, edit pending: List<Text>) {
  if path.starts_with("/") { here = "/" }
  for name in reverse path.split('/').list() {
    if name != "" and name != "." { pending.push(name) }
  }
}

pub fn join(folder: Str, name: Str) -> Text { "{folder.trim_suffix("/")}/{name}" }

// The root is its own parent.
pub fn parent(path: Str) -> Text {
  (above, _) = path.cut_last('/')
  if above.is_empty() { "/" } else { above }
}

// The name in `folder` that `path` is at or below, if any. Both are real paths.
pub fn name_in(folder: Str, path: Str) -> Str? {
  below = try (try path.strip_prefix(folder.trim_suffix("/"))).strip_prefix("/")
  below.cut('/').0
}

// Both are real paths. A folder is within itself.
pub fn is_within(path: Str, folder: Str) -> Bool { join(path, "").starts_with(join(folder, "")) }
