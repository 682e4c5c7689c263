// Decides which runs protection needs, and what to warn of, from two readings of the protected
// folders. The scan between them may take long enough for those folders to change.
import io
import system
import ./reading { Reading }
import ./route { FolderId, LinkId }
import ./scan { RunFolder }
import ./survey { Need, Run, preserves_reasons_or_protects }
import ./words

// Whatever either reading found counts, and what both found counts once.
pub data Protection { at_start: Reading, at_end: Reading }

// Makes the runs that are needed stay. `folders` are those that the scan found in them.
pub fn Protection.make_runs_stay(self, edit runs: [Run], folders: [RunFolder]) {
  claim is_respected(@at_start, runs, folders) and is_respected(@at_end, runs, folders)
  claim preserves_reasons_or_protects(old runs, runs)

  // A name comes first, since an inode may have passed from one needed folder to another.
  var needs = runs.map(run => @need_for_name(run.name))
  for done, folder in folders {
    invariant every at, run in runs { @need_for_name(run.name) is none or needs[at] is not none }
    invariant every seen in folders[..done] {
      seen.run < runs.size and (@need_for_folder(seen.id) is none or needs[seen.run] is not none)
    }

    if needs[folder.run] is none { needs[folder.run] = @need_for_folder(folder.id) }
  }

  for at, edit run in runs {
    if needs[at] is some(need) { run.protect(need) }
  }
}

fn Protection.need_for_name(self, name: Str) -> Need? {
  @at_start.needs.names.get(name) else @at_end.needs.names.get(name)
}

fn Protection.need_for_folder(self, folder: FolderId) -> Need? {
  @at_start.needs.folders.get(folder) else @at_end.needs.folders.get(folder)
}

// Each run stays if the reading needs its name, or a folder in it.
pub spec fn is_respected(reading: Reading, runs: [Run], folders: [RunFolder]) -> Bool {
  (every run in runs {
    not reading.needs.names.has(run.name) or run.stay_reason is not none
  })
    and every folder in folders {
      folder.run < runs.size
        and (not reading.needs.folders.has(folder.id) or runs[folder.run].stay_reason is not none)
    }
}

// Tells the analyst of each place where protection stops short.
pub fn Protection.warnings(self) -> List<Text> {
  claim result.size == @gaps().size + @changing().size + @broad_links().size
  claim every link in @broad_links() { result.has(broad_link_warning(link)) }

  var warnings =
    @gaps().map(gap => "a folder that a protected link leads to wasn't fully checked: {gap}")
  for folder in @changing() {
    warnings.push("{words.name(folder)} kept changing, so a protected link may have been missed")
  }

  warnings + broad_link_warnings(@broad_links())
}

fn broad_link_warnings(links: Set<Text>) -> List<Text> {
  claim result.size == links.size
  claim every link in links { result.has(broad_link_warning(link)) }

  links.keys().sorted_by(link => system.raw_name_bytes(link)).map(link => broad_link_warning(link))
}

fn broad_link_warning(link: Str) -> Text {
  "{words.name(link)} leads to a folder that holds all the runs, so protect what you use through it"
}

fn Protection.gaps(self) -> List<io.Error> {
  claim (every gap in @at_start.gaps { result.has(gap) })
    and every gap in @at_end.gaps { result.has(gap) }

  known = Set.of(@at_start.gaps)
  @at_start.gaps + @at_end.gaps.filter(gap => not known.has(gap))
}

fn Protection.changing(self) -> List<Text> {
  claim every folder: Text {
    result.has(folder) == (@at_start.changing == folder or @at_end.changing == folder)
  }

  var folders = List<Text>()
  if @at_start.changing is some(folder) { folders.push(folder) }
  if @at_end.changing is some(folder) { folders.push_unique(folder) }
  folders
}

// A link that has been renamed is known by its new path.
fn Protection.broad_links(self) -> Set<Text> {
  claim every link, _ in @at_end.broad_links { result.has(link) }
  claim every link, id in @at_start.broad_links {
    result.has(link) or (id is some(renamed) and has_broad_link(@at_end, renamed))
  }

  var arrived = Set<LinkId>()
  for link, id in @at_end.broad_links {
    invariant every known in arrived { has_broad_link(@at_end, known) }

    if not @at_start.broad_links.has(link) and id is some(known) { arrived.add(known) }
  }

  var links = Set.of(@at_end.broad_links.keys())
  for link, id in @at_start.broad_links {
    if not (id is some(known) and arrived.has(known)) { links.add(link) }
  }

  links
}

spec fn has_broad_link(reading: Reading, id: LinkId) -> Bool {
  any _, other in reading.broad_links { other == id }
}
