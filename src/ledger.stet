// Counts each stored file once, however many hard links it has, and groups the files by the runs
// that hold them. A run is known by its position in the survey.
import system { FileTime }

// What the disk said about a file when one of its links was visited.
pub data Sighting { inode: Int, links: Int, changed: FileTime, bytes: Size }

// All the data that one set of runs holds.
pub data Group {
  holders: List<Size>,  // in ascending order
  // Some link wasn't found in a run, so removing the holders won't bring this space back.
  is_linked_elsewhere: Bool = false,
  bytes: Size,
  files: Size = 1,
  example: Text = "",  // the path of the largest file
}

// `seen_in` has the run of each link that was found.
data File { first: Sighting, path: Text, seen_in: List<Size> = [], has_changed: Bool = false }

pub type Ledger {
  linked: Map<Int, File> = Map(),  // by inode, so a ledger is for one disk
  // Most files have one link. Only their total is kept, so that they take no memory.
  own_bytes: Map<Size, Size> = Map(),
}

pub fn Ledger.new() -> Ledger { Ledger {} }

// Records space that has no other name, such as a folder's own blocks.
pub fn Ledger.add_own(edit self, run: Size, bytes: Size) {
  @own_bytes.get_or_insert(run, 0) += bytes
}

// Records one hard link. No link may be recorded twice.
pub fn Ledger.add_link(edit self, run: Size, path: Str, sighting: Sighting) {
  if sighting.links == 1 and not @linked.has(sighting.inode) {
    return @add_own(run, sighting.bytes)
  }

  edit file = @linked.get_or_insert_by(sighting.inode, () => File { first: sighting, path })
  file.seen_in.push(run)

  // A link that was moved during the survey could be seen twice, and stand in for one that wasn't.
  if sighting != file.first { file.has_changed = true }
}

// Returns the groups, largest first.
pub fn Ledger.into_groups(take self) -> List<Group> {
  var files = @linked.values()
  for run, bytes in @own_bytes {
    first = Sighting { inode: 0, links: 1, changed: FileTime.from_seconds(0), bytes }
    files.push(File { first, path: "", seen_in: [run] })
  }

  files.sort_by_int(file => -file.first.bytes)
  var groups = group(files)
  groups.sort_by_int(each => -each.bytes)
  groups
}

fn group(files: [File]) -> List<Group> {
  var groups = Map<(List<Size>, Bool), Group>()
  for file in files {
    var holders = file.seen_in.sorted()
    holders.dedup()
    is_linked_elsewhere = file.has_changed or file.seen_in.size != file.first.links
    edit found = groups.get_or_insert_by((holders, is_linked_elsewhere), () => {
      Group { holders, is_linked_elsewhere, bytes: 0, files: 0, example: file.path }
    })

    found.bytes += file.first.bytes
    found.files += 1
  }

  groups.values()
}
