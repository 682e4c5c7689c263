// Works out which folders have to stay, for the protected ones to be whole and their links to work.
import file_trees
import io
import system
import ./route { FolderId }
import ./survey { Hold }

pub type Protection {
  needed: Map<FolderId, Hold> = Map(),
  walked: Set<Text> = Set(),
  links: Deque<Text> = Deque(),  // those that are still to be followed
}

// Fails if part of a protected folder can't be read or one of its links can't be followed, since
// any plan might then break something.
pub fn Protection.of(folders: [Text]) -> Protection {
  var protection = Protection {}
  for folder in folders { protection.protect(folder) }
  while protection.links.pop_front() is some(link) {
    protection.need(route.follow(route.parent(link), last_name(link)).folders, :linked(link))
  }

  protection
}

// Why a run that has this folder in it has to stay, if it does.
pub fn Protection.hold_on(self, folder: FolderId) -> Hold? { @needed.get(folder) }

fn Protection.protect(edit self, folder: Str) {
  found = route.follow(io.real_path("."), folder)
  path = found.end else {
    is_there = io.exists(system.any_path(folder))
    fail io.error(system.any_path(folder), if is_there { :not_folder } else { :missing })
  }

  @need(found.folders, :protected(folder))
  @walk(path, :protected(folder))
}

// Notes every folder and link at or below `top`, which is a real path.
fn Protection.walk(edit self, top: Str, hold: Hold) {
  file_trees.walk(system.any_path(top), entry => {
    below = system.decode_file_name(entry.relative_path)
    path: Text = if below.is_empty() { top } else { route.join(top, below) }
    match entry.event {
      :failed(reason) => fail io.Error { path, reason }
      :found(:folder) => {
        if @walked.has(path) { return :skip }
        @walked.add(path)
        found = file_trees.metadata_of(entry) else return :skip
        @need([FolderId { device: found.device, inode: found.inode }], hold)
      }
      :found(:link | :unknown) => @links.push_back(path)
      :found(_) | :leaving(_) => {}
    }

    :enter
  })
}

// The first reason for each folder is the one that's kept.
fn Protection.need(edit self, folders: [FolderId], hold: Hold) {
  for folder in folders {
    if not @needed.has(folder) { @needed[folder] = hold }
  }
}

fn last_name(path: Str) -> Str { path[route.parent(path).size..].trim_prefix("/") }
