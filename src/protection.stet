// Works out which folders have to stay, for the protected ones to be whole and their links to work.
import file_details
import file_trees
import io
import system { FileTime }
import ./route { FolderId }
import ./survey { Hold, Run, RunFolder, keeps_marks_or_protects }
import ./words

// How often to look through folders that keep changing, as one does while a simulation fills it.
const max_passes = 3

pub type Protection {
  surveyed: Text = "",  // the real path of the folder of runs
  needed: Map<FolderId, Hold> = Map(),
  // A run is removed by its name, so that's needed too, whichever folder has it by then.
  needed_names: Map<Text, Hold> = Map(),
  walked: Map<Text, FileTime> = Map(),     // when each folder had last changed
  links: Deque<Text> = Deque(),            // those that are still to be followed
  pub readonly gaps: List<io.Error> = [],  // what couldn't be checked in folders that links lead to
  pub readonly changing: Text? = none,     // a folder that changed even during the last pass
  // The links that lead to a folder with all the runs in it, where protection stops.
  pub readonly broad_links: Set<Text> = Set(),
}
  claim every method {
    every folder: FolderId {
      if (old self).needs(folder) { @needs(folder) }
    }
  }

// Fails if part of a protected folder can't be read or one of its links can't be followed, since
// any plan might then break something. `surveyed` is the real path of the folder of runs.
pub fn Protection.of(folders: [Text], surveyed: Str) -> Protection {
  // Every folder that was found by a walk is needed, and so is each on a route, however that ended.
  claim if succeeds { result.needs_all_found() }

  // A link to a folder with all the runs in it is only forgotten if a later pass saw no change.
  claim if succeeds {
    result.has_noted_broad_links(surveyed, pending: [])
      or (Protection.make_pass.calls.size > 1 and result.changing is none)
  }

  // A link that moves during a pass can be missed, so it takes one in which nothing has changed.
  var protection = Protection { surveyed }, ever_broad = Set<Text>()
  for pass in 0..max_passes {
    invariant Protection.make_pass.calls.size == pass
    invariant Protection { broad_links: ever_broad }.has_noted_broad_links(surveyed, pending: [])

    protection.make_pass(folders, surveyed)
    protection.changing = protection.changed_folder()
    if protection.changing is none { return protection }
    ever_broad.add_all(protection.broad_links)
  }

  // The last pass may have missed a link that an earlier one found.
  protection.broad_links = ever_broad
  protection
}

// Looks through all the folders afresh. What earlier passes needed is still needed.
fn Protection.make_pass(edit self, folders: [Text], surveyed: Str) {
  claim if succeeds { @needs_all_found() }

  // Each link that was followed to a folder with all the runs in it is noted.
  claim if succeeds { @has_noted_broad_links(surveyed, pending: []) }

  @walked.clear()
  @gaps.clear()
  @broad_links.clear()
  for folder in folders { @protect(folder) }

  var linked_folders = List<(Text, Text)>()
  while @links.pop_front() is some(link) {
    invariant @needs_all_found()
    invariant @has_noted_broad_links(surveyed, linked_folders)

    if @follow(link) is some(folder) { linked_folders.push((link, folder)) }
  }

  // What's in a linked folder looks like part of the protected one, so its links count too. They
  // go beyond what was asked for, so a failure among them doesn't stop the survey.
  while linked_folders.pop() is some((link, folder)) {
    invariant @needs_all_found()
    invariant @has_noted_broad_links(surveyed, linked_folders)

    // A link such as `all-runs -> ..` still works once some of the runs have gone, though a path
    // through it may not. Its folder isn't read, since that could be the whole machine.
    if route.is_within(surveyed, folder) {
      @broad_links.add(link)
      continue
    }

    failures = @walk(folder, :linked(link))
    @gaps.append(failures)
    while @links.pop_front() is some(inner) {
      invariant @needs_all_found()
      invariant @has_noted_broad_links(surveyed, linked_folders)

      end = @follow(inner) catch e {
        @gaps.push(e)
        continue
      }

      if end is some(further) { linked_folders.push((inner, further)) }
    }
  }
}

// A folder that has changed since it was walked, or can't be seen any more.
fn Protection.changed_folder(self) -> Text? {
  claim @needs_all_found()

  for path, changed in @walked {
    now = file_details.metadata(system.any_path(path), follow: true) catch e {
      // Its path is too long, so any link in it is reported as one that can't be followed.
      if e.reason is :invalid { continue }
      return path
    }

    if now?.changed != changed { return path }
  }

  none
}

// Tells the analyst of each place where protection stops short.
pub fn Protection.warnings(self) -> List<Text> {
  claim result.size == @gaps.size + (if @changing is none { 0 } else { 1 }) + @broad_links.size
  claim every link in @broad_links { result.has(broad_link_warning(link)) }

  var warnings =
    @gaps.map(gap => "a folder that a protected link leads to wasn't fully checked: {gap}")
  if @changing is some(folder) {
    warnings.push("{words.name(folder)} kept changing, so a protected link may have been missed")
  }

  for link in @broad_links.keys().sorted_by(link => system.raw_name_bytes(link)) {
    warnings.push(broad_link_warning(link))
  }

  warnings
}

fn broad_link_warning(link: Str) -> Text {
  "{words.name(link)} leads to a folder that holds all the runs, so protect what you use through it"
}

// Marks the runs that are needed to stay. `folders` are those that the scan found in them.
pub fn Protection.keep_runs(self, edit runs: [Run], folders: [RunFolder]) {
  claim @is_respected_by(runs, folders) and keeps_marks_or_protects(old runs, runs)

  // A name comes first, since an inode may have passed from one needed folder to another.
  var holds = runs.map(run => @needed_names.get(run.name))
  for folder in folders {
    if holds[folder.run] is none { holds[folder.run] = @needed.get(folder.id) }
  }

  // This outranks what the scan found inside a run, which may only be that it was being replaced.
  for at, edit run in runs {
    if holds[at] is some(hold) and run.hold != :mounted(run.name) { run.hold = hold }
  }
}

// Each run that has a needed name, or a needed folder in it, is marked to stay.
pub spec fn Protection.is_respected_by(self, runs: [Run], folders: [RunFolder]) -> Bool {
  (every run in runs { not @needed_names.has(run.name) or run.hold is not none })
    and every folder in folders {
      folder.run < runs.size and (not @needs(folder.id) or runs[folder.run].hold is not none)
    }
}

pub spec fn Protection.needs(self, folder: FolderId) -> Bool { @needed.has(folder) }

spec fn Protection.needs_all_found(self) -> Bool {
  (every file_details.metadata(_, follows_link) returned found {
    if not follows_link and found is some(step) and step.kind is :folder {
      @needs(FolderId.of(step))
    }
  })
    and every file_trees.metadata_of(_) returned found {
      if found is some(folder) { @needs(FolderId.of(folder)) }
    }
}

// `pending` has the links whose folders are still to be looked at.
spec fn Protection.has_noted_broad_links(self, surveyed: Str, pending: [(Text, Text)]) -> Bool {
  every Protection.follow(_, link) returned end {
    if end is some(folder) and route.is_within(surveyed, folder) {
      @broad_links.has(link) or pending.has((link, folder))
    }
  }
}

fn Protection.protect(edit self, folder: Str) {
  claim if succeeds { @needs_all_found() }

  path = @need_route(io.real_path("."), folder, :protected(folder)) else {
    is_there = io.exists(system.any_path(folder))
    fail io.error(system.any_path(folder), if is_there { :not_folder } else { :missing })
  }

  if @walk(path, :protected(folder)).first() is some(failure) { fail failure }
}

// Returns the folder that the link leads to, if it leads to one.
fn Protection.follow(edit self, link: Str) -> Text? {
  claim @needs_all_found()

  @need_route(route.parent(link), last_name(link), :linked(link))
}

// Returns the folder that the path leads to, if it leads to one. Fails if a step can't be examined,
// but the folders before that step are still needed.
fn Protection.need_route(edit self, start: Str, path: Str, hold: Hold) -> Text? {
  claim @needs_all_found()
  claim every route.follow(_, _) returned found { found.failure is none or fails }

  found = route.follow(start, path)
  @need(found.folders, found.steps, hold)
  if found.failure is some(failure) { fail failure }
  found.end
}

// Notes every folder and link at or below `top`, which is a real path. Returns what it couldn't
// read.
fn Protection.walk(edit self, top: Str, hold: Hold) -> List<io.Error> {
  claim @needs_all_found()

  var failures = List<io.Error>()
  file_trees.walk(system.any_path(top), entry => {
    below = system.decode_file_name(entry.relative_path)
    path: Text = if below.is_empty() { top } else { route.join(top, below) }
    match entry.event {
      :failed(reason) => failures.push(io.Error { path, reason })
      :found(:folder) => {
        if @walked.has(path) { return :skip }
        found = file_trees.metadata_of(entry) else return :skip
        @walked[path] = found.changed
        @need([FolderId.of(found)], [path], hold)
      }
      :found(:link | :unknown) => @links.push_back(path)
      :found(_) | :leaving(_) => {}
    }

    :enter
  }) catch e {
    failures.push(e)
  }

  failures
}

// Needs these folders, and any runs that these real paths are in. The first reason for each is the
// one that's kept.
fn Protection.need(edit self, folders: [FolderId], paths: [Text], hold: Hold) {
  claim every folder: FolderId {
    @needs(folder) == ((old self).needs(folder) or folders.has(folder))
  }

  for folder in folders {
    if not @needed.has(folder) { @needed[folder] = hold }
  }

  for path in paths {
    if route.name_in(@surveyed, path) is some(name) and not @needed_names.has(name) {
      @needed_names[name] = hold
    }
  }
}

fn last_name(path: Str) -> Str { path[route.parent(path).size..].trim_prefix("/") }
