// Follows a path one name at a time, as the kernel does, to learn every folder that it depends on.
// Its destination isn't enough: a path also breaks if a link or a folder along the way is removed.
import file_details
import system

// Linux's limits. A path that's beyond them leads nowhere.
const max_links = 40
const max_name_bytes = 255

// A folder is known by this and not by a path, which a bind mount could spell another way.
pub data FolderId { device: Int, inode: Int }

pub data Route {
  folders: List<FolderId> = [],  // each folder that's entered by its name
  end: Text? = none,             // the real path that it leads to, if that's a folder
}

// Follows `path` from the folder `start`, which is absolute and has no links in it. It fails if a
// step can't be examined, since the rest of the route is then unknown.
pub fn follow(start: Str, path: Str) -> Route {
  var route = Route {}, here: Text = start, pending = List<Text>(), links = 0
  queue_names(path, edit here, edit pending)
  while pending.pop() is some(name) {
    if name == ".." {
      here = parent(here)
      continue
    }

    if system.raw_name_bytes(name).size > max_name_bytes { return route }
    next = join(here, name)

    // What's there depends on which process asks, as for /dev/stdout, and its links can't be read.
    if next == "/proc" { return route }

    found = file_details.metadata(system.any_path(next), follow: false) else return route
    if found.kind is :folder {
      route.folders.push(FolderId { device: found.device, inode: found.inode })
      here = next
    } else if found.kind is :link and links < max_links {
      links += 1
      target = system.decode_file_name(file_details.link_target(system.any_path(next)))
      queue_names(target, edit here, edit pending)
    } else {
      return route
    }
  }

  Route { ..route, end: here }
}

// `pending` is a stack, with the next name on top.
fn queue_names(path: Str, edit here: Text, edit pending: List<Text>) {
  if path.starts_with("/") { here = "/" }
  for name in reverse path.split('/').list() {
    if name != "" and name != "." { pending.push(name) }
  }
}

pub fn join(folder: Str, name: Str) -> Text { "{folder.trim_suffix("/")}/{name}" }

// The root is its own parent.
pub fn parent(path: Str) -> Text {
  (above, _) = path.cut_last('/')
  if above.is_empty() { "/" } else { above }
}

// Both are real paths. A folder is within itself.
pub fn is_within(path: Str, folder: Str) -> Bool { join(path, "").starts_with(join(folder, "")) }
