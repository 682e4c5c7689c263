// Reads the protected folders, to learn what they need for them to be whole and their links to
// work.
import file_details
import file_trees
import io
import system { FileTime }
import ./route { FolderId, LinkId, Route }
import ./survey { Need }

// How often to look through folders that keep changing, as one does while a simulation fills it.
const max_passes = 3

// What the protected folders needed at one point in the survey, and where protection stopped short.
pub type Reading {
  pub readonly needs: Needs,
  pub readonly gaps: List<io.Error>,  // what couldn't be checked in folders that links lead to
  pub readonly changing: Text?,       // a folder that changed even during the last pass
  pub readonly broad_links: BroadLinks,
}

// Each has the first reason that was found for it.
pub type Needs {
  pub readonly folders: Map<FolderId, Need> = Map(),
  // A run is removed by its name, so that's needed too, whichever folder has it by then.
  pub readonly names: Map<Text, Need> = Map(),
}

// The links that lead to a folder with all the runs in it, by their real paths.
pub type BroadLinks = Map<Text, LinkId?>

// Fails if part of a protected folder can't be read or one of its links can't be followed, since
// any plan might then break something. `surveyed` is the real path of the folder of runs.
pub fn Reading.of(folders: [Text], surveyed: Str) -> Reading {
  // Every folder that was found by a walk is needed, and so is each on a route, however that ended.
  claim if succeeds { result.needs.has_all_found() }

  // A link to a folder with all the runs in it is only forgotten if a later pass saw no change.
  claim if succeeds {
    has_all_followed(result.broad_links, surveyed, pending: [])
      or (Pass.look_through.calls.size > 1 and result.changing is none)
  }

  // A link that moves during a pass can be missed, so it takes one in which nothing has changed.
  var reading = Reading { needs: Needs {}, gaps: [], changing: none, broad_links: Map() }
  for done in 0..max_passes {
    invariant Pass.look_through.calls.size == done

    var pass = Pass { surveyed, needs: take reading.needs }
    pass.look_through(folders)
    changing = pass.changed_folder()
    Pass { needs, gaps, broad_links, .. } = take pass
    if changing is none { return Reading { needs, gaps, changing, broad_links } }

    // This pass may have missed a link that an earlier one found.
    reading = Reading {
      needs,
      gaps,
      changing,
      broad_links: merge(broad_links, reading.broad_links),
    }
  }

  reading
}

fn merge(take later: BroadLinks, earlier: BroadLinks) -> BroadLinks {
  claim every link: Text {
    result.get(link)
      == if (old later).has(link) { (old later).get(link) } else { earlier.get(link) }
  }

  for link, id in earlier {
    if not later.has(link) { later[link] = id }
  }

  later
}

// One look through all the folders. Only its `needs` go on from the pass before.
type Pass {
  surveyed: Str,  // the real path of the folder of runs
  needs: Needs,
  gaps: List<io.Error> = [],
  broad_links: BroadLinks = Map(),
  walked: Map<Text, FileTime> = Map(),  // when each folder had last changed
  links: Deque<Text> = Deque(),         // those that are still to be followed
}
  claim every method {
    every folder: FolderId {
      if (old @needs).folders.has(folder) { @needs.folders.has(folder) }
    }
  }

// A link that was followed, and the real path of the folder that it leads to.
data FolderLink { path: Text, id: LinkId?, folder: Text }

fn Pass.look_through(edit self, folders: [Text]) {
  claim if succeeds { @needs.has_all_found() }
  claim if succeeds { has_all_followed(@broad_links, @surveyed, pending: []) }

  for folder in folders { @protect(folder) }

  var pending = List<FolderLink>()
  while @links.pop_front() is some(link) {
    invariant @needs.has_all_found()
    invariant has_all_followed(@broad_links, @surveyed, pending)

    if @follow(link) is some(found) { pending.push(found) }
  }

  // What's in a linked folder looks like part of the protected one, so its links count too. They
  // go beyond what was asked for, so a failure among them doesn't stop the survey.
  while pending.pop() is some(link) {
    invariant @needs.has_all_found()
    invariant has_all_followed(@broad_links, @surveyed, pending)

    // A link such as `all-runs -> ..` still works once some of the runs have gone, though a path
    // through it may not. Its folder isn't read, since that could be the whole machine.
    if route.is_within(@surveyed, link.folder) {
      @broad_links[link.path] = link.id
      continue
    }

    failures = @walk(link.folder, :linked(link.path))
    @gaps.append(failures)
    while @links.pop_front() is some(inner) {
      invariant @needs.has_all_found()
      invariant has_all_followed(@broad_links, @surveyed, pending)

      further = @follow(inner) catch e {
        @gaps.push(e)
        continue
      }

      if further is some(found) { pending.push(found) }
    }
  }

  @name_needed_runs()
}

// Finds the names of runs that were reached by another real path, as through a bind mount.
fn Pass.name_needed_runs(edit self) {
  if @needs.folders.is_empty() { return }

  // It's for the scan to report a run that can't be examined. The others' inodes still count.
  entries = io.list(system.any_path(@surveyed)) catch _ { return }
  for entry in entries {
    id = FolderId { device: entry.stat.device, inode: entry.stat.inode }
    if @needs.folders.get(id) is some(reason) { _ = @needs.names.get_or_insert(entry.name, reason) }
  }
}

// A folder that has changed since it was walked, or can't be seen any more.
fn Pass.changed_folder(self) -> Text? {
  claim @needs.has_all_found()

  for path, changed in @walked {
    now = file_details.metadata(system.any_path(path), follow: true) catch e {
      // Its path is too long, so any link in it is reported as one that can't be followed.
      if e.reason is :invalid { continue }
      return path
    }

    if now?.changed != changed { return path }
  }

  none
}

fn Pass.protect(edit self, folder: Str) {
  claim if succeeds { @needs.has_all_found() }

  // The working folder may have gone with a run that was replaced, so don't ask for it needlessly.
  start = if folder.starts_with("/") { "/" } else { io.real_path(".") }
  path = @need_route(start, folder, :protected(folder)).end else {
    is_there = io.exists(system.any_path(folder))
    fail io.error(system.any_path(folder), if is_there { :not_folder } else { :missing })
  }

  if @walk(path, :protected(folder)).first() is some(failure) { fail failure }
}

// Returns none unless the link leads to a folder.
fn Pass.follow(edit self, link: Str) -> FolderLink? {
  claim @needs.has_all_found()
  claim if succeeds and result is some(found) { found.path == link }

  found = @need_route(route.parent(link), last_name(link), :linked(link))
  FolderLink { folder: try found.end, path: link, id: found.first_link }
}

// Fails if a step can't be examined, but the folders before that step are still needed.
fn Pass.need_route(edit self, start: Str, path: Str, reason: Need) -> Route {
  claim @needs.has_all_found()
  claim every route.follow(_, _) returned found { found.failure is none or fails }

  found = route.follow(start, path)
  @need(found.folders, found.steps, reason)
  if found.failure is some(failure) { fail failure }
  found
}

// Needs every folder at or below `top`, which is a real path, and queues the links there. Returns
// what it couldn't read.
fn Pass.walk(edit self, top: Str, reason: Need) -> List<io.Error> {
  claim @needs.has_all_found()

  var failures = List<io.Error>()
  file_trees.walk(system.any_path(top), entry => {
    below = system.decode_file_name(entry.relative_path)
    path: Text = if below.is_empty() { top } else { route.join(top, below) }
    match entry.event {
      :failed(why) => failures.push(io.Error { path, reason: why })
      :found(:folder) => {
        if @walked.has(path) { return :skip }
        found = file_trees.metadata_of(entry) else return :skip
        @walked[path] = found.changed
        @need([FolderId.of(found)], [path], reason)
      }
      :found(:link | :unknown) => @links.push_back(path)
      :found(_) | :leaving(_) => {}
    }

    :enter
  }) catch e {
    failures.push(e)
  }

  failures
}

// Needs these folders, and any runs that these real paths are in.
fn Pass.need(edit self, folders: [FolderId], paths: [Text], reason: Need) {
  claim every folder: FolderId {
    @needs.folders.has(folder) == ((old @needs).folders.has(folder) or folders.has(folder))
  }

  for folder in folders {
    if not @needs.folders.has(folder) { @needs.folders[folder] = reason }
  }

  for path in paths {
    if route.name_in(@surveyed, path) is some(name) and not @needs.names.has(name) {
      @needs.names[name] = reason
    }
  }
}

fn last_name(path: Str) -> Str { path[route.parent(path).size..].trim_prefix("/") }

// These include every folder that the disk has reported, on a walk or along a route.
spec fn Needs.has_all_found(self) -> Bool {
  (every file_details.metadata(_, follows_link) returned found {
    if not follows_link and found is some(step) and step.kind is :folder {
      @folders.has(FolderId.of(step))
    }
  })
    and every file_trees.metadata_of(_) returned found {
      if found is some(folder) { @folders.has(FolderId.of(folder)) }
    }
}

// Each link that has been followed to a folder with all the runs in it is among `broad_links`,
// unless it's still `pending`.
spec fn has_all_followed(broad_links: BroadLinks, surveyed: Str, pending: [FolderLink]) -> Bool {
  every Pass.follow(_, path) returned found {
    if found is some(link) and route.is_within(surveyed, link.folder) {
      broad_links.has(path) or (link.path == path and pending.has(link))
    }
  }
}
