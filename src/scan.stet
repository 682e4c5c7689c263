// Walks the surveyed folder. It reads names and metadata, and follows no symbolic link.
import file_details
import file_trees { WalkAction, WalkEntry }
import io
import system
import ./ledger { Ledger, Sighting }
import ./protection { Protection }
import ./route { FolderId }
import ./survey { Hold, Run, Survey }

const bytes_per_block = 512  // The unit of st_blocks, whatever the disk's own block size.

type Scan {
  runs: List<Run> = [],
  ledger: Ledger,
  protection: Protection,
  device: Int,
  mount_points: Set<Text>,
}

// Each folder directly inside `top` is a run. `mount_points` are relative to `top`.
pub fn scan(top: io.Folder, take protection: Protection, take mount_points: Set<Text>) -> Survey {
  device = file_details.metadata_of(top).device
  var found = Scan { ledger: Ledger.new(), protection, device, mount_points }
  file_trees.walk_in(top, entry => found.visit(entry))
  Survey { runs: take found.runs, groups: found.ledger.into_groups() }
}

fn Scan.visit(edit self, entry: WalkEntry) -> WalkAction {
  if entry.event is :leaving(_) { return :skip }
  path = system.decode_file_name(entry.relative_path)
  if not path.has('/') {
    // A link that lies beside the runs is never counted, so its file counts as linked elsewhere.
    if entry.event is :found(kind) and kind is not :folder { return :skip }
    if @runs.last()?.name != path { @runs.push(Run { name: path }) }
  }

  if entry.event is :failed(reason) { return @hold_run(:unreadable(path, reason)) }
  @measure(entry, path) catch e { @hold_run(:unreadable(path, e.reason)) }
}

fn Scan.measure(edit self, entry: WalkEntry, path: Str) -> WalkAction {
  metadata = file_trees.metadata_of(entry) else return :skip
  if metadata.device != @device or @mount_points.has(path) { return @hold_run(:mounted(path)) }
  run = @runs.size - 1

  // A sparse or compressed file gives back its blocks, and not its length.
  bytes = metadata.blocks * bytes_per_block
  if metadata.kind is :folder {
    @ledger.add_own(run, bytes)
    if @protection.hold_on(FolderId.of(metadata)) is some(hold) { @runs[run].keep(hold) }
  } else {
    sighting = Sighting {
      inode: metadata.inode,
      links: metadata.links,
      changed: metadata.changed,
      bytes,
    }

    @ledger.add_link(run, path, sighting)
  }

  :enter
}

// Keeps the run that's being walked out of every plan.
fn Scan.hold_run(edit self, take hold: Hold) -> WalkAction {
  @runs[@runs.size - 1].keep(hold)
  :skip
}
