// Lists what was in the clients' folders when the watch began, a little at a time, and keeps each
// name until it's looked up. Folders come before files, so that all of them are soon watched.
import io
import system
import ./trees { Entry, Folder, Root }

// Where a name was listed.
pub data Source { root: Root, device: Int }

pub data Unreadable { root: Root, error: io.Error }

pub type Listing {
  sources: Map<Int, Source> = Map(),  // by the id of each folder's watch
  open: List<(Int, io.Folder)> = [],  // the folders that have more names to read
  waiting: Set<Entry> = Set(),
  folders: Deque<Entry> = Deque(),  // the order of those that may be folders
  files: Deque<Entry> = Deque(),
}

pub fn Listing.new() -> Listing { Listing {} }

// These keep each step to a few milliseconds, and use few descriptors.
const names_per_read = 500
const names_per_step = 32
const max_open = 16

pub fn Listing.is_empty(self) -> Bool { @open.is_empty() and @waiting.is_empty() }

pub fn Listing.has_room(self) -> Bool { @open.size < max_open }

// Takes a folder that has just been given a watch.
pub fn Listing.add(edit self, id: Int, folder: Folder) {
  @sources[id] = Source { root: folder.root, device: folder.metadata.device }
  @read(id, io.Folder.open_to_read(system.any_path(folder.path)))
}

pub fn Listing.read_more(edit self) {
  (id, folder) = @open.pop() else return
  @read(id, folder) catch error { fail Unreadable { root: @sources[id].root, error } }
}

// `io.list_names` can't stop partway, and would hold up the samples in a large enough folder.
fn Listing.read(edit self, id: Int, take folder: io.Folder) {
  var count = 0
  while count < names_per_read {
    batch = match take FileInfo.read_names(folder.handle, false) {
      :ok(batch) => batch
      :failed(reason) => fail folder.error("", reason)
    }

    if batch.is_empty() { return }
    count += batch.size
    for listed in batch {
      if listed.kind is not (:file | :folder | :unknown) { continue }
      entry = Entry { folder: id, name: system.decode_file_name(listed.name) }
      @waiting.add(entry)
      if listed.kind is :file { @files.push_back(entry) } else { @folders.push_back(entry) }
    }
  }

  @open.push((id, folder))
}

// Returns none unless the name was still waiting to be looked up.
pub fn Listing.remove(edit self, entry: Entry) -> Source? {
  if @waiting.swap_remove(entry) { @sources[entry.folder] } else { none }
}

// Removes and returns the next few names to look up.
pub fn Listing.next_names(edit self) -> List<(Entry, Source)> {
  wants_files = @folders.is_empty() and @open.is_empty()
  var names = List<(Entry, Source)>()
  while names.size < names_per_step {
    entry = (if wants_files { @files.pop_front() } else { @folders.pop_front() }) else break
    if @remove(entry) is some(source) { names.push((entry, source)) }
  }

  names
}
