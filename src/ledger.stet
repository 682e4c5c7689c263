// Counts each stored file once, however many hard links it has, and groups the files by the runs
// that hold them. A run is known by its position in the survey.
import system { FileTime }
import ./run_set { RunSet }

// What the disk said about a file when one of its links was visited.
pub data Sighting { inode: Int, links: Int, changed: FileTime, bytes: Size }

// All the data that one set of runs holds.
pub data Group {
  holders: RunSet,
  // Some link wasn't found in a run, so removing the holders won't bring this space back.
  is_linked_elsewhere: Bool = false,
  bytes: Size,
  files: Size = 1,
  example: Text = "",  // the path of the largest file
}

// `seen_in` has the run of each link that was found.
data File { first: Sighting, path: Text, seen_in: List<Size> = [], has_changed: Bool = false }

// The ledger's history, which only proofs use.
pub data OwnSpace { run: Size, bytes: Size }
pub data Link { run: Size, sighting: Sighting }

pub type Ledger {
  linked: Map<Int, File> = Map(),  // by inode, so a ledger is for one disk
  // Most files have one link. Only their total is kept, so that they take no memory.
  own_bytes: Map<Size, Size> = Map(),
  pub readonly own_spaces: ProofOnly<List<OwnSpace>> = proof_only([]),
  pub readonly links: ProofOnly<List<Link>> = proof_only([]),
}
  // Nothing that was recorded is lost, counted twice, or put down to another run or file.
  claim every runs: List<Size> {
    own_total(@own_bytes, runs) == own_space_in(@own_spaces, runs)
  }
  claim every link in @links { @linked.has(link.sighting.inode) }
  claim every inode, file in @linked { sums_up(file, links_to(inode, @links)) }

pub fn Ledger.new() -> Ledger {
  claim result.own_spaces.is_empty() and result.links.is_empty()

  Ledger {}
}

// Records space that has no other name, such as a folder's own blocks.
pub fn Ledger.add_own(edit self, run: Size, bytes: Size) {
  claim @own_spaces == old @own_spaces + [OwnSpace { run, bytes }] and @links == old @links

  @own_bytes.get_or_insert(run, 0) += bytes
  @own_spaces = proof_only(@own_spaces + [OwnSpace { run, bytes }])
}

// Records one hard link. No link may be recorded twice.
pub fn Ledger.add_link(edit self, run: Size, path: Str, sighting: Sighting) {
  claim has_added_link(old self, self, Link { run, sighting })

  if sighting.links == 1 and not @linked.has(sighting.inode) {
    return @add_own(run, sighting.bytes)
  }

  edit file = @linked.get_or_insert_by(sighting.inode, () => File { first: sighting, path })
  file.seen_in.push(run)

  // A link that was moved during the survey could be seen twice, and stand in for one that wasn't.
  if sighting != file.first { file.has_changed = true }
  @links = proof_only(@links + [Link { run, sighting }])
}

// A file's only link counts as its run's own space, unless the file was seen with more before.
pub spec fn has_added_link(before: Ledger, after: Ledger, link: Link) -> Bool {
  if link.sighting.links == 1 and links_to(link.sighting.inode, before.links).is_empty() {
    after.own_spaces == before.own_spaces + [OwnSpace { run: link.run, bytes: link.sighting.bytes }]
      and after.links == before.links
  } else {
    after.own_spaces == before.own_spaces and after.links == before.links + [link]
  }
}

spec fn links_to(inode: Int, links: [Link]) -> [Link] {
  links.filter(link => link.sighting.inode == inode)
}

spec fn sums_up(file: File, links: [Link]) -> Bool {
  links.size > 0
    and file.first == links[0].sighting
    and file.seen_in == links.map(link => link.run)
    and file.has_changed == any link in links { link.sighting != file.first }
}

spec fn own_total(own_bytes: Map<Size, Size>, runs: [Size]) -> Int {
  own_bytes.entry_list().sum(own => if runs.has(own.key) { own.value } else { 0 })
}

spec fn own_space_in(spaces: [OwnSpace], runs: [Size]) -> Int {
  spaces.sum(space => if runs.has(space.run) { space.bytes } else { 0 })
}

// Returns the groups, largest first.
pub fn Ledger.into_groups(take self) -> List<Group> {
  claim every runs: List<Size> {
    space_freed(result, runs) == (old self).space_given_back(runs)
  }

  prove every runs: List<Size> {
    space_unlinked(@linked.values(), runs) + own_total(@own_bytes, runs) == @space_given_back(runs)
  } by {
    files_match_history(self, runs)
  }

  // The largest come first, so that each group gets its largest file as its example.
  var files = @linked.values()
  files.sort_by_int(file => -file.first.bytes)

  var grouping = Grouping {}
  for done, file in files {
    invariant every runs: List<Size> {
      space_freed(grouping.groups, runs) == space_unlinked(files[..done], runs)
    }

    grouping.add(file.as_group())
  }

  own = own_groups(@own_bytes)
  for done, group in own {
    invariant every runs: List<Size> {
      space_freed(grouping.groups, runs)
        == space_unlinked(files, runs) + space_freed(own[..done], runs)
    }

    grouping.add(group)
  }

  grouping.largest_first()
}

fn own_groups(own_bytes: Map<Size, Size>) -> List<Group> {
  claim every runs: List<Size> { space_freed(result, runs) == own_total(own_bytes, runs) }

  own_bytes.entry_list().map(own => Group { holders: [own.key], bytes: own.value })
}

// What removing these runs frees, going by the history. `linked` only lists each inode in it once.
pub spec fn Ledger.space_given_back(self, runs: [Size]) -> Int {
  own_space_in(@own_spaces, runs)
    + @linked.entry_list().sum(entry => file_space_given_back(links_to(entry.key, @links), runs))
}

// A file comes back only if as many links were found as the disk says that it has, it was the same
// at each of them, and each is in one of these runs.
spec fn file_space_given_back(links: [Link], runs: [Size]) -> Int {
  if links.is_empty() { return 0 }
  first = links[0].sighting
  is_unlinked = links.size == first.links
    and every link in links { link.sighting == first and runs.has(link.run) }
  if is_unlinked { first.bytes } else { 0 }
}

proof fn files_match_history(ledger: Ledger, runs: [Size]) {
  claim space_unlinked(ledger.linked.values(), runs) == ledger.linked.entry_list().sum(entry => {
    file_space_given_back(links_to(entry.key, ledger.links), runs)
  })
}

// Returns the groups that would be left once these runs had gone, largest first.
pub fn left_after(groups: [Group], gone: [Size]) -> List<Group> {
  // Any further runs free just what they would add to those that have gone.
  claim every runs: List<Size> {
    space_freed(result, runs) == space_freed(groups, gone + runs) - space_freed(groups, gone)
  }

  removed = Set.of(gone)
  var left = Grouping {}
  for done, group in groups {
    invariant every runs: List<Size> {
      space_freed(left.groups, runs)
        == space_freed(groups[..done], gone + runs) - space_freed(groups[..done], gone)
    }

    holders = group.holders.filter(run => not removed.has(run))
    prove every runs: List<Size> {
      is_released(group, gone + runs)
        == (not group.is_linked_elsewhere and every run in holders { runs.has(run) })
    }

    prove is_released(group, gone) == (not group.is_linked_elsewhere and holders.is_empty())
    if not holders.is_empty() { left.add(Group { ..group, holders }) }
  }

  left.largest_first()
}

// Joins the groups that have the same holders, and are alike in being linked elsewhere or not.
type Grouping { groups: List<Group> = [], positions: Map<(List<Size>, Bool), Size> = Map() }
  claim every key, at in @positions {
    at < @groups.size and key == (@groups[at].holders, @groups[at].is_linked_elsewhere)
  }

// Groups that are joined keep the first one's example.
fn Grouping.add(edit self, take group: Group) {
  // Whichever runs are removed, joining makes no difference to what's freed.
  claim every runs: List<Size> {
    space_freed(@groups, runs) == space_freed(old @groups + [old group], runs)
  }

  at = @positions.get_or_insert((group.holders, group.is_linked_elsewhere), @groups.size)
  if at == @groups.size {
    @groups.push(group)
  } else {
    @groups[at].bytes += group.bytes
    @groups[at].files += group.files
  }
}

fn Grouping.largest_first(take self) -> List<Group> {
  claim every runs: List<Size> { space_freed(result, runs) == space_freed(old @groups, runs) }

  var groups = take @groups
  groups.sort_by_int(group => -group.bytes)
  groups
}

fn File.as_group(self) -> Group {
  claim result.bytes == @first.bytes
  claim every runs: List<Size> { is_released(result, runs) == loses_every_link(self, runs) }

  Group {
    // allow(slow-guard): checking the order costs less than the sort does.
    holders: Set.of(@seen_in).keys().sorted(),
    is_linked_elsewhere: @has_changed or @seen_in.size != @first.links,
    bytes: @first.bytes,
    example: @path,
  }
}

// As many links were found as the disk says that the file has, and each is in one of these runs.
spec fn loses_every_link(file: File, runs: [Size]) -> Bool {
  not file.has_changed
    and file.seen_in.size == file.first.links
    and every run in file.seen_in { runs.has(run) }
}

spec fn space_unlinked(files: [File], runs: [Size]) -> Int {
  files.sum(file => if loses_every_link(file, runs) { file.first.bytes } else { 0 })
}

pub spec fn is_released(group: Group, runs: [Size]) -> Bool {
  not group.is_linked_elsewhere and every run in group.holders { runs.has(run) }
}

pub spec fn space_freed(groups: [Group], runs: [Size]) -> Int {
  groups.sum(group => if is_released(group, runs) { group.bytes } else { 0 })
}
