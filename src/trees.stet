// Keeps an inotify watch on each client's folder and on those below it, and knows where each is.
import file_details
import io
import system
import tasks
import unix { Change, Metadata, Watcher }
import ./observations { Client }
import ./probe

// One of the folders that the policy lists.
pub data Root { client: Client, path: Text }

// The part of a root that's on one device.
pub data Source { root: Root, device: Int }

// A name in a watched folder. It stays the same when that folder is moved.
pub data FolderEntry { folder: Int, name: Text }

pub data Folder {
  root: Root,
  path: Text,
  metadata: Metadata,
  subfolders: Map<Text, Int> = Map(),
  refusal: Text? = none,  // why it has no watch
}

pub fn Folder.source(self) -> Source { Source { root: @root, device: @metadata.device } }

pub type Trees {
  watcher: Watcher?,
  pub readonly folders: Map<Int, Folder> = Map(),  // by the id of each one's watch
  pub readonly tops: Set<Int> = Set(),             // those that are roots
  refusals: Size = 0,
}

// If inotify can't be used, no folder has a watch.
pub fn Trees.open() -> Trees {
  :ok(watcher) = take Watch.open() else return Trees { watcher: none }
  Trees { watcher }
}

pub fn Trees.close(edit self) { self = Trees { watcher: none } }

pub fn Trees.path_of(self, entry: FolderEntry) -> Text? {
  "{(try @folders.get(entry.folder)).path}/{entry.name}"
}

pub fn Trees.add_root(edit self, root: Root) -> Int {
  id = @add(root, root.path)
  @tops.add(id)
  id
}

pub fn Trees.add_subfolder(edit self, entry: FolderEntry) -> Int {
  parent = @folders[entry.folder]
  (root, path) = (copy parent.root, "{parent.path}/{entry.name}")
  id = @add(root, path)
  @folders[entry.folder].subfolders[entry.name] = id
  id
}

// One that can't be watched gets a negative id, so that its files can still be listed.
fn Trees.add(edit self, root: Root, name: Str) -> Int {
  path = system.any_path(name)
  var folder = Folder { root, path: name, metadata: probe.metadata_at(path) }
  id = @watch(path) catch e {
    if has_moved(e) { fail e }
    folder.refusal = e.unquoted()
    @refusals += 1
    -@refusals
  }

  @folders[id] = folder
  id
}

pub fn has_moved(error: io.Error) -> Bool { error.reason is :missing | :not_folder | :changed }

// Fails with :changed if the folder is watched under a name that it has just lost.
fn Trees.watch(self, path: Path) -> Int {
  watcher = @watcher else fail io.error("inotify", :closed)
  id = match Watch.add(watcher, path) {
    :ok(id) => id
    :failed(reason) => fail io.error(path, reason)
  }

  // A folder that's mounted in two places has one watch, which can't stand for both.
  if @folders.get(id) is some(known) {
    is_in_both = io.is_same_file(path, system.any_path(known.path))
    fail io.error(path, if is_in_both { :unsupported } else { :changed })
  }

  id
}

// Whether a folder's path still leads to it.
pub fn Folder.is_in_place(self) -> Bool {
  file_details.metadata(system.any_path(@path), follow: false)?.is_same_file(@metadata) == true
}

// Returns the watched folder that had this name, if any. Pass it to `attach` or `forget`.
pub fn Trees.detach(edit self, entry: FolderEntry) -> Int? {
  @folders[entry.folder].subfolders.swap_remove(entry.name)
}

pub fn Trees.attach(edit self, id: Int, entry: FolderEntry) {
  @folders[entry.folder].subfolders[entry.name] = id
  @folders[id].root = @folders[entry.folder].root
  @folders[id].path = "{@folders[entry.folder].path}/{entry.name}"
  for name, below in copy @folders[id].subfolders {
    @attach(below, FolderEntry { folder: id, name })
  }
}

// Stops watching a folder and those below it.
pub fn Trees.forget(edit self, id: Int) {
  folder = @folders.swap_remove(id) else panic("a folder is only forgotten once")
  _ = @tops.swap_remove(id)

  // A removed folder's watch has already ended.
  if @watcher is some(watcher) { _ = Watch.remove(watcher, id) }
  for _, below in folder.subfolders { @forget(below) }
}

pub fn Trees.forget_subfolder(edit self, entry: FolderEntry) {
  if @detach(entry) is some(id) { @forget(id) }
}

// A read has room for more than this many changes, however long their names are.
const roomy_batch = 200

// A worker that keeps writing can see to it that there's always another change.
const usual_reads = 10
const max_reads = 100

// Returns all the changes from before this call, without waiting for any.
pub fn Trees.changes(self) -> List<Change> {
  watcher = @watcher else return []
  var changes = List<Change>(), has_caught_up = false
  for reads in 1..=max_reads {
    // The other side cancels the read just if it has to wait. A time limit would take a
    // millisecond.
    match take tasks.race(() => Watch.read(watcher), () => true).0 {
      :ok(batch) => {
        if batch.size <= roomy_batch { has_caught_up = true }
        may_split_rename = batch.any(change => change.kind is :moved_away)
        changes.append(batch)
        if has_caught_up and reads >= usual_reads and not may_split_rename { break }
      }
      :canceled => return changes
      else => {
        has_caught_up = false
        break
      }
    }
  }

  if not has_caught_up { changes.push(Change { id: -1, kind: :events_lost }) }
  changes
}
