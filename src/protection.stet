// Works out which folders have to stay, for the protected ones to be whole and their links to work.
import file_details
import file_trees
import io
import system { FileTime }
import ./route { FolderId, LinkId, Route }
import ./scan { RunFolder }
import ./survey { Need, Run, preserves_reasons_or_protects }
import ./words

// How often to look through folders that keep changing, as one does while a simulation fills it.
const max_passes = 3

pub type Protection {
  surveyed: Text = "",  // the real path of the folder of runs
  needed: Map<FolderId, Need> = Map(),
  // A run is removed by its name, so that's needed too, whichever folder has it by then.
  needed_names: Map<Text, Need> = Map(),
  walked: Map<Text, FileTime> = Map(),     // when each folder in this pass had last changed
  links: Deque<Text> = Deque(),            // those that are still to be followed
  pub readonly gaps: List<io.Error> = [],  // what couldn't be checked in folders that links lead to
  // A folder that changed even during the last pass, for each reading that had one.
  pub readonly changing: List<Text> = [],
  // The links that lead to a folder with all the runs in it, where protection stops.
  pub readonly broad_links: Set<Text> = Set(),
  link_ids: Map<Text, LinkId> = Map(),  // for each link that leads to a folder
}
  claim every method {
    every folder: FolderId {
      if (old self).needs(folder) { @needs(folder) }
    }
  }

// Fails if part of a protected folder can't be read or one of its links can't be followed, since
// any plan might then break something. `surveyed` is the real path of the folder of runs.
pub fn Protection.of(folders: [Text], surveyed: Str) -> Protection {
  // Every folder that was found by a walk is needed, and so is each on a route, however that ended.
  claim if succeeds { result.needs_all_found() }

  // A link to a folder with all the runs in it is only forgotten if a later pass saw no change.
  claim if succeeds {
    result.has_noted_broad_links(surveyed, pending: [])
      or (Protection.make_pass.calls.size > 1 and result.changing.is_empty())
  }

  // A link that moves during a pass can be missed, so it takes one in which nothing has changed.
  var protection = Protection { surveyed }, ever_broad = Set<Text>()
  for pass in 0..max_passes {
    invariant Protection.make_pass.calls.size == pass
    invariant Protection { broad_links: ever_broad }.has_noted_broad_links(surveyed, pending: [])

    protection.make_pass(folders, surveyed)
    protection.changing = if protection.changed_folder() is some(folder) { [folder] } else { [] }
    protection.walked.clear()
    if protection.changing.is_empty() { return protection }
    ever_broad.add_all(protection.broad_links)
  }

  // The last pass may have missed a link that an earlier one found.
  protection.broad_links = ever_broad
  protection
}

// Combines the readings from the start and the end of a survey. What both found counts once.
pub fn Protection.join(first: Protection, last: Protection) -> Protection {
  claim result.covers(first) and result.covers(last)

  known_gaps = Set.of(first.gaps)
  Protection {
    surveyed: first.surveyed,
    needed: merge(first.needed, last.needed),
    needed_names: merge(first.needed_names, last.needed_names),
    gaps: first.gaps + last.gaps.filter(gap => not known_gaps.has(gap)),
    changing: first.changing + last.changing.filter(folder => not first.changing.has(folder)),
    broad_links: join_broad_links(first, last),
    link_ids: merge(last.link_ids, first.link_ids),
  }
}

// A link that has been renamed is known by its new path.
fn join_broad_links(first: Protection, last: Protection) -> Set<Text> {
  claim every link in last.broad_links { result.has(link) }
  claim every link in first.broad_links {
    result.has(link) or (first.link_ids.get(link) is some(id) and last.has_broad_link(id))
  }

  var arrived = Set<LinkId>()
  for link in last.broad_links {
    invariant every id in arrived { last.has_broad_link(id) }

    if not first.broad_links.has(link) and last.link_ids.get(link) is some(id) { arrived.add(id) }
  }

  var links = last.broad_links
  for link in first.broad_links {
    if not (first.link_ids.get(link) is some(id) and arrived.has(id)) { links.add(link) }
  }

  links
}

spec fn Protection.has_broad_link(self, id: LinkId) -> Bool {
  any link in @broad_links { @link_ids.get(link) == id }
}

fn merge<K: Key + Copy, V: Copy>(take preferred: Map<K, V>, other: Map<K, V>) -> Map<K, V> {
  claim every key: K {
    result.get(key) == ((old preferred).get(key) else other.get(key))
  }

  for key, value in other {
    if not preferred.has(key) { preferred[key] = value }
  }

  preferred
}

// It needs all that the reading does, and notes every place where that stopped short. A link may
// be noted by another path.
pub spec fn Protection.covers(self, reading: Protection) -> Bool {
  (every folder: FolderId { not reading.needs(folder) or @needs(folder) })
    and (every name: Text {
      not reading.needed_names.has(name) or @needed_names.has(name)
    })
    and (every gap in reading.gaps { @gaps.has(gap) })
    and (every folder in reading.changing { @changing.has(folder) })
    and every link in reading.broad_links {
      @broad_links.has(link) or (reading.link_ids.get(link) is some(id) and @has_broad_link(id))
    }
}

// Looks through all the folders afresh. What earlier passes needed is still needed.
fn Protection.make_pass(edit self, folders: [Text], surveyed: Str) {
  claim if succeeds { @needs_all_found() }

  // Each link that was followed to a folder with all the runs in it is noted.
  claim if succeeds { @has_noted_broad_links(surveyed, pending: []) }

  @gaps.clear()
  @broad_links.clear()
  for folder in folders { @protect(folder) }

  var linked_folders = List<(Text, Text)>()
  while @links.pop_front() is some(link) {
    invariant @needs_all_found()
    invariant @has_noted_broad_links(surveyed, linked_folders)

    if @follow(link) is some(folder) { linked_folders.push((link, folder)) }
  }

  // What's in a linked folder looks like part of the protected one, so its links count too. They
  // go beyond what was asked for, so a failure among them doesn't stop the survey.
  while linked_folders.pop() is some((link, folder)) {
    invariant @needs_all_found()
    invariant @has_noted_broad_links(surveyed, linked_folders)

    // A link such as `all-runs -> ..` still works once some of the runs have gone, though a path
    // through it may not. Its folder isn't read, since that could be the whole machine.
    if route.is_within(surveyed, folder) {
      @broad_links.add(link)
      continue
    }

    failures = @walk(folder, :linked(link))
    @gaps.append(failures)
    while @links.pop_front() is some(inner) {
      invariant @needs_all_found()
      invariant @has_noted_broad_links(surveyed, linked_folders)

      end = @follow(inner) catch e {
        @gaps.push(e)
        continue
      }

      if end is some(further) { linked_folders.push((inner, further)) }
    }
  }

  @name_needed_runs()
}

// Finds the names of runs that were reached by another real path, as through a bind mount.
fn Protection.name_needed_runs(edit self) {
  if @needed.is_empty() { return }

  // It's for the scan to report a run that can't be examined. The others' inodes still count.
  entries = io.list(system.any_path(@surveyed)) catch _ { return }
  for entry in entries {
    id = FolderId { device: entry.stat.device, inode: entry.stat.inode }
    if @needed.get(id) is some(reason) { _ = @needed_names.get_or_insert(entry.name, reason) }
  }
}

// A folder that has changed since it was walked, or can't be seen any more.
fn Protection.changed_folder(self) -> Text? {
  claim @needs_all_found()

  for path, changed in @walked {
    now = file_details.metadata(system.any_path(path), follow: true) catch e {
      // Its path is too long, so any link in it is reported as one that can't be followed.
      if e.reason is :invalid { continue }
      return path
    }

    if now?.changed != changed { return path }
  }

  none
}

// Tells the analyst of each place where protection stops short.
pub fn Protection.warnings(self) -> List<Text> {
  claim result.size == @gaps.size + @changing.size + @broad_links.size
  claim every link in @broad_links { result.has(broad_link_warning(link)) }

  var warnings =
    @gaps.map(gap => "a folder that a protected link leads to wasn't fully checked: {gap}")
  for folder in @changing {
    warnings.push("{words.name(folder)} kept changing, so a protected link may have been missed")
  }

  for link in @broad_links.keys().sorted_by(link => system.raw_name_bytes(link)) {
    warnings.push(broad_link_warning(link))
  }

  warnings
}

fn broad_link_warning(link: Str) -> Text {
  "{words.name(link)} leads to a folder that holds all the runs, so protect what you use through it"
}

// Makes the runs that are needed stay. `folders` are those that the scan found in them.
pub fn Protection.make_runs_stay(self, edit runs: [Run], folders: [RunFolder]) {
  claim @is_respected_by(runs, folders) and preserves_reasons_or_protects(old runs, runs)

  // A name comes first, since an inode may have passed from one needed folder to another.
  var reasons = runs.map(run => @needed_names.get(run.name))
  for done, folder in folders {
    invariant every at, run in runs { not @needed_names.has(run.name) or reasons[at] is not none }
    invariant every seen in folders[..done] {
      seen.run < runs.size and (not @needs(seen.id) or reasons[seen.run] is not none)
    }

    if reasons[folder.run] is none { reasons[folder.run] = @needed.get(folder.id) }
  }

  for at, edit run in runs {
    if reasons[at] is some(need) { run.protect(need) }
  }
}

// Each run that has a needed name, or a needed folder in it, stays.
pub spec fn Protection.is_respected_by(self, runs: [Run], folders: [RunFolder]) -> Bool {
  (every run in runs {
    not @needed_names.has(run.name) or run.stay_reason is not none
  })
    and every folder in folders {
      folder.run < runs.size and (not @needs(folder.id) or runs[folder.run].stay_reason is not none)
    }
}

pub spec fn Protection.needs(self, folder: FolderId) -> Bool { @needed.has(folder) }

spec fn Protection.needs_all_found(self) -> Bool {
  (every file_details.metadata(_, follows_link) returned found {
    if not follows_link and found is some(step) and step.kind is :folder {
      @needs(FolderId.of(step))
    }
  })
    and every file_trees.metadata_of(_) returned found {
      if found is some(folder) { @needs(FolderId.of(folder)) }
    }
}

// `pending` has the links whose folders are still to be looked at.
spec fn Protection.has_noted_broad_links(self, surveyed: Str, pending: [(Text, Text)]) -> Bool {
  every Protection.follow(_, link) returned end {
    if end is some(folder) and route.is_within(surveyed, folder) {
      @broad_links.has(link) or pending.has((link, folder))
    }
  }
}

fn Protection.protect(edit self, folder: Str) {
  claim if succeeds { @needs_all_found() }

  // The working folder may have gone with a run that was replaced, so don't ask for it needlessly.
  start = if folder.starts_with("/") { "/" } else { io.real_path(".") }
  path = @need_route(start, folder, :protected(folder)).end else {
    is_there = io.exists(system.any_path(folder))
    fail io.error(system.any_path(folder), if is_there { :not_folder } else { :missing })
  }

  if @walk(path, :protected(folder)).first() is some(failure) { fail failure }
}

// Returns the folder that the link leads to, if it leads to one.
fn Protection.follow(edit self, link: Str) -> Text? {
  claim @needs_all_found()

  found = @need_route(route.parent(link), last_name(link), :linked(link))
  if found.end is not none and found.first_link is some(id) { @link_ids[link] = id }
  found.end
}

// Fails if a step can't be examined, but the folders before that step are still needed.
fn Protection.need_route(edit self, start: Str, path: Str, reason: Need) -> Route {
  claim @needs_all_found()
  claim every route.follow(_, _) returned found { found.failure is none or fails }

  found = route.follow(start, path)
  @need(found.folders, found.steps, reason)
  if found.failure is some(failure) { fail failure }
  found
}

// Notes every folder and link at or below `top`, which is a real path. Returns what it couldn't
// read.
fn Protection.walk(edit self, top: Str, reason: Need) -> List<io.Error> {
  claim @needs_all_found()

  var failures = List<io.Error>()
  file_trees.walk(system.any_path(top), entry => {
    below = system.decode_file_name(entry.relative_path)
    path: Text = if below.is_empty() { top } else { route.join(top, below) }
    match entry.event {
      :failed(why) => failures.push(io.Error { path, reason: why })
      :found(:folder) => {
        if @walked.has(path) { return :skip }
        found = file_trees.metadata_of(entry) else return :skip
        @walked[path] = found.changed
        @need([FolderId.of(found)], [path], reason)
      }
      :found(:link | :unknown) => @links.push_back(path)
      :found(_) | :leaving(_) => {}
    }

    :enter
  }) catch e {
    failures.push(e)
  }

  failures
}

// Needs these folders, and any runs that these real paths are in. The first reason for each is the
// one that's kept.
fn Protection.need(edit self, folders: [FolderId], paths: [Text], reason: Need) {
  claim every folder: FolderId {
    @needs(folder) == ((old self).needs(folder) or folders.has(folder))
  }

  for folder in folders {
    if not @needed.has(folder) { @needed[folder] = reason }
  }

  for path in paths {
    if route.name_in(@surveyed, path) is some(name) and not @needed_names.has(name) {
      @needed_names[name] = reason
    }
  }
}

fn last_name(path: Str) -> Str { path[route.parent(path).size..].trim_prefix("/") }
