// Lists what was in the clients' folders when the watch began, a little at a time, and keeps each
// name until it's looked up. Folders come before files, so that all of them are soon watched.
import file_details
import io
import system
import ./doubts { Doubts }
import ./stamps
import ./trees { FolderEntry, Folder, Root, Source }

pub data Unreadable { root: Root, error: io.Error }

pub type Listing {
  sources: Map<Int, Source> = Map(),  // by the id of each folder's watch
  open: List<(Int, io.Folder)> = [],  // the folders that have more names to read
  waiting: Set<FolderEntry> = Set(),
  folders: Deque<FolderEntry> = Deque(),  // the order of those that may be folders
  files: Deque<FolderEntry> = Deque(),
}

pub fn Listing.new() -> Listing { Listing {} }

// These keep each step to a few milliseconds, and use few descriptors.
const names_per_read = 500
const names_per_step = 32
const max_open = 16

pub fn Listing.is_empty(self) -> Bool { @open.is_empty() and @waiting.is_empty() }

pub fn Listing.has_room(self) -> Bool { @open.size < max_open }

// Takes a folder that has just been given a watch.
pub fn Listing.add(edit self, id: Int, folder: Folder, edit doubts: Doubts) {
  @sources[id] = folder.source()
  @read(id, io.Folder.open_to_read(system.any_path(folder.path)), edit doubts)
}

pub fn Listing.read_more(edit self, edit doubts: Doubts) {
  (id, folder) = @open.pop() else return
  @read(id, folder, edit doubts) catch error { fail Unreadable { root: @sources[id].root, error } }
}

fn Listing.read(edit self, id: Int, take folder: io.Folder, edit doubts: Doubts) {
  has_more = @read_names(id, folder)

  // This comes second, so that it covers a name that left during the reading.
  if stamps.may_be_after(file_details.metadata_of(folder).changed, doubts.began) {
    doubts.unlisted.add_loss(@sources[id])
  }

  if has_more { @open.push((id, folder)) }
}

// Returns false at the folder's end. `io.list_names` can't stop partway, and would stall the watch
// in a large enough folder.
fn Listing.read_names(edit self, id: Int, folder: io.Folder) -> Bool {
  var count = 0
  while count < names_per_read {
    batch = match take FileInfo.read_names(folder.handle, false) {
      :ok(batch) => batch
      :failed(reason) => fail folder.error("", reason)
    }

    if batch.is_empty() { return false }
    count += batch.size
    for listed in batch {
      if listed.kind is not (:file | :folder | :unknown) { continue }
      entry = FolderEntry { folder: id, name: system.decode_file_name(listed.name) }
      @waiting.add(entry)
      if listed.kind is :file { @files.push_back(entry) } else { @folders.push_back(entry) }
    }
  }

  true
}

// Returns none unless the name was still waiting to be looked up.
pub fn Listing.remove(edit self, entry: FolderEntry) -> Source? {
  if @waiting.swap_remove(entry) { @sources[entry.folder] } else { none }
}

// Removes and returns the next few names to look up.
pub fn Listing.next_names(edit self) -> List<(FolderEntry, Source)> {
  wants_files = @folders.is_empty() and @open.is_empty()
  var names = List<(FolderEntry, Source)>()
  while names.size < names_per_step {
    entry = (if wants_files { @files.pop_front() } else { @folders.pop_front() }) else break
    if @remove(entry) is some(source) { names.push((entry, source)) }
  }

  names
}
