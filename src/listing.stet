// Lists what was in the clients' folders when the watch began, a little at a time, and keeps each
// name until it's looked up. Folders come before files, so that all of them are soon watched.
import file_details
import io
import system
import ./doubts { Doubts }
import ./probe { File }
import ./roots { Roots }
import ./stamps
import ./trees { FolderEntry, Folder, Root, Source, Trees, has_moved }
import ./visits { Arrival, Finds, Visit, listed }

pub data Unreadable { root: Root, reason: Text }

pub type Listing {
  pub readonly is_done: Bool = false,
  tops: Deque<Int> = Deque(),         // the roots that haven't been opened
  sources: Map<Int, Source> = Map(),  // by the id of each folder's watch
  open: List<(Int, io.Folder)> = [],  // the folders that have more names to read
  waiting: Set<FolderEntry> = Set(),
  folders: Deque<FolderEntry> = Deque(),  // the order of those that may be folders
  files: Deque<FolderEntry> = Deque(),
  retries: Size = 0,
}
  claim every method { @is_done or not old @is_done }

pub fn Listing.new(trees: Trees) -> Listing {
  var listing = Listing {}
  for top in trees.tops { listing.tops.push_back(top) }
  listing
}

// These keep each step to a few milliseconds, and use few descriptors.
const names_per_read = 500
const names_per_step = 32
const max_open = 16

// Reads a little more, and returns the next few names to look up. It fails if one of the policy's
// own folders can't be read.
pub fn Listing.step(
  edit self,
  edit roots: Roots,
  edit trees: Trees,
  edit doubts: Doubts,
) -> List<(FolderEntry, Visit)> {
  @read_more(edit doubts)
  if @open.size >= max_open { return [] }
  top = @tops.pop_front() else return @next_names()
  @add(top, trees.folders.get(top) else return [], edit doubts) catch e {
    if not has_moved(e) { fail e }
    roots.lose_top(top, edit trees, edit doubts)
  }

  []
}

// Whether it's for the listing to read a folder that made these visits.
pub fn Listing.covers(self, visits: [Visit]) -> Bool {
  not @is_done and visits.any(visit => visit.origin is :listed)
}

// Takes a folder that has just been given a watch.
pub fn Listing.add(edit self, id: Int, folder: Folder, edit doubts: Doubts) {
  @sources[id] = folder.source()
  @read(id, io.Folder.open_to_read(system.any_path(folder.path)), edit doubts)
}

fn Listing.read_more(edit self, edit doubts: Doubts) {
  (id, folder) = @open.pop() else return
  @read(id, folder, edit doubts) catch e {
    if not has_moved(e) { doubts.add_unreadable(@sources[id].root, e.unquoted()) }
  }
}

fn Listing.read(edit self, id: Int, take folder: io.Folder, edit doubts: Doubts) {
  has_more = @read_names(id, folder)

  // This comes second, so that it covers a name that left during the reading.
  if stamps.may_be_after(file_details.metadata_of(folder).changed, doubts.began) {
    doubts.unlisted.add_loss(@sources[id])
  }

  if has_more { @open.push((id, folder)) }
}

// Returns false at the folder's end. `io.list_names` can't stop partway, and would stall the watch
// in a large enough folder.
fn Listing.read_names(edit self, id: Int, folder: io.Folder) -> Bool {
  var count = 0
  while count < names_per_read {
    batch = match take FileInfo.read_names(folder.handle, false) {
      :ok(batch) => batch
      :failed(reason) => fail folder.error("", reason)
    }

    if batch.is_empty() { return false }
    count += batch.size
    for listed in batch {
      if listed.kind is not (:file | :folder | :unknown) { continue }
      entry = FolderEntry { folder: id, name: system.decode_file_name(listed.name) }
      @waiting.add(entry)
      if listed.kind is :file { @files.push_back(entry) } else { @folders.push_back(entry) }
    }
  }

  true
}

// Returns none unless the name was still waiting to be looked up.
pub fn Listing.remove(edit self, entry: FolderEntry) -> Visit? {
  if not @waiting.swap_remove(entry) { return none }
  Visit { source: @sources[entry.folder], origin: :listed }
}

fn Listing.next_names(edit self) -> List<(FolderEntry, Visit)> {
  wants_files = @folders.is_empty() and @open.is_empty()
  var names = List<(FolderEntry, Visit)>()
  while names.size < names_per_step {
    entry = (if wants_files { @files.pop_front() } else { @folders.pop_front() }) else break
    if @remove(entry) is some(visit) { names.push((entry, visit)) }
  }

  names
}

// Takes what a poll found during the listing, and what it couldn't read.
pub fn sort_out(
  take found: List<(File, List<Visit>)>,
  unreadable: [Unreadable],
  edit doubts: Doubts,
) -> Finds {
  for problem in unreadable { doubts.add_unreadable(problem.root, problem.reason) }
  var finds = Finds {}
  for (file, visits) in take found {
    if visits is [only] and only.origin is :listed and not doubts.unlisted.has_loss(only.source) {
      finds.originals.push(Arrival.new(file, visits))
    } else {
      doubts.lose(listed(visits))
      doubts.unlisted.add_latecomer(file)
      finds.arrived.push(Arrival.new(file, visits))
    }
  }

  finds
}

// How often to look again for listed names that were on the move. One may never be found.
const max_retries = 20

// `pending` are the visits of the names that are still unknown.
pub fn Listing.try_to_end(edit self, pending: [Visit], edit doubts: Doubts) {
  if not (@tops.is_empty() and @open.is_empty() and @waiting.is_empty()) { return }
  missing = listed(pending)
  if not missing.is_empty() and @retries < max_retries {
    @retries += 1
    return
  }

  doubts.lose(missing)
  self = Listing { is_done: true }
}
