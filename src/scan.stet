// Walks the surveyed folder. It reads names and metadata, and follows no symbolic link.
import file_details
import file_trees { WalkAction, WalkEntry }
import io
import system
import unix { Metadata }
import ./inode_set { InodeSet }
import ./ledger { Group, Ledger, Link, OwnSpace, Sighting, has_added_link }
import ./route { FolderId }
import ./survey { StayReason, Run, preserves_reasons }

const bytes_per_block = 512  // The unit of st_blocks, whatever the disk's own block size.
const owner_may_write = 0o200

// A folder that's in a run, or that is the run.
pub data RunFolder { run: Size, id: FolderId }

// `groups` are largest first.
pub data Scanned { runs: List<Run>, groups: List<Group>, folders: List<RunFolder> }

type Scan {
  runs: List<Run> = [],
  ledger: Ledger,
  device: Int,
  mount_points: Set<Text>,
  seen_singly: InodeSet = InodeSet.new(),  // the folders, and the files that had just one link
  folders: List<RunFolder> = [],
  // One is enough, since the walk goes straight from a folder to the first thing in it.
  latest_read_only: Text? = none,
}
  claim every method { preserves_reasons(old @runs, @runs) }
  claim every method { (old @folders).is_prefix_of(@folders) }

// Each folder directly inside `top` is a run. `mount_points` are relative to `top`.
pub fn scan(top: io.Folder, take mount_points: Set<Text>) -> Scanned {
  claim if succeeds {
    last Ledger.into_groups(_) returned groups and result.groups == groups
  }

  device = file_details.metadata_of(top).device
  var found = Scan { ledger: Ledger.new(), device, mount_points }
  file_trees.walk_in(top, entry => found.visit(entry))
  Scanned { runs: take found.runs, folders: take found.folders, groups: found.ledger.into_groups() }
}

fn Scan.visit(edit self, entry: WalkEntry) -> WalkAction {
  // A folder or a link is only passed over if its run stays.
  claim every file_trees.metadata_of(_) returned found {
    if found is some(metadata) {
      @has_recorded(metadata, old @ledger)
        or (@runs.last() is some(run)
          and run.stay_reason is not none
          and identical(@ledger, old @ledger))
    }
  }

  if entry.event is :leaving(_) { return :skip }
  path = system.decode_file_name(entry.relative_path)
  (parent, name) = path.cut_last('/')
  if name is none {
    // A link that lies beside the runs is never counted, so its file counts as linked elsewhere.
    if entry.event is :found(kind) and kind is not :folder { return :skip }
    if @runs.last()?.name != path { @runs.push(Run { name: path }) }
  } else if @latest_read_only == parent {
    // A read-only folder only stops a removal if there's something in it.
    @make_run_stay(:read_only(parent))
  }

  if entry.event is :failed(reason) { return @pass_over(:unreadable(path, reason)) }
  found = file_trees.metadata_of(entry) catch e { return @pass_over(:unreadable(path, e.reason)) }
  metadata = found else return :skip
  if @reason_not_to_count(path, metadata) is some(reason) { return @pass_over(reason) }

  if is_read_only_folder(metadata) { @latest_read_only = path }
  @count(path, metadata)
  :enter
}

fn is_read_only_folder(metadata: Metadata) -> Bool {
  metadata.kind is :folder and (metadata.mode & owner_may_write) == 0
}

fn Scan.reason_not_to_count(self, path: Str, metadata: Metadata) -> StayReason? {
  if metadata.device != @device or @mount_points.has(path) { return :mounted(path) }

  // What had just one name can only turn up again if it has moved, or its inode has been reused.
  // The ledger would count it twice, and it can't tell that a link has moved along with its folder.
  if @seen_singly.has(metadata.inode) { return :changed(path) }
  none
}

// Puts a folder or a link down to the run that's being walked.
fn Scan.count(edit self, path: Str, metadata: Metadata) {
  if metadata.kind is :folder or metadata.links == 1 { @seen_singly.add(metadata.inode) }
  run = @runs.size - 1

  // A sparse or compressed file gives back its blocks, and not its length.
  bytes = metadata.blocks * bytes_per_block
  if metadata.kind is :folder {
    @ledger.add_own(run, bytes)
    @folders.push(RunFolder { run, id: FolderId.of(metadata) })
  } else {
    sighting = Sighting {
      inode: metadata.inode,
      links: metadata.links,
      changed: metadata.changed,
      bytes,
    }

    @ledger.add_link(run, path, sighting)
  }
}

// Leaves an entry uncounted, so its run has to stay.
fn Scan.pass_over(edit self, take reason: StayReason) -> WalkAction {
  @make_run_stay(reason)
  :skip
}

// This is for the run that's being walked.
fn Scan.make_run_stay(edit self, take reason: StayReason) {
  @runs[@runs.size - 1].make_stay(reason)
}

// What the disk said of a folder or a link has been put down to the last run, and just once.
spec fn Scan.has_recorded(self, metadata: Metadata, before: Ledger) -> Bool {
  run = Size.of(@runs.size - 1) else return false
  bytes = Size.of(metadata.blocks * 512) else return false
  if metadata.kind is :folder {
    @folders.has(RunFolder { run, id: FolderId.of(metadata) })
      and @ledger.links == before.links
      and @ledger.own_spaces == before.own_spaces + [OwnSpace { run, bytes }]
  } else {
    sighting = Sighting {
      inode: metadata.inode,
      links: metadata.links,
      changed: metadata.changed,
      bytes,
    }

    has_added_link(before, @ledger, Link { run, sighting })
  }
}
