// Tells a file from a removed one whose inode it was given, without opening either.
//
// Opening a file breaks any write lease on it, which kills a worker that doesn't expect that. But
// Stet can only read a time of birth from an open file. So this uses the kernel's handle for a
// file, which has its inode's generation, and which /proc shows while inotify is watching that
// file.
import io
import system { FileTime }
import unix { Metadata, Watcher }
import ./procfs { Handle }

type Inotify { watcher: Watcher, details: Path }

pub type Handles {
  inotify: Inotify? = none,
  settled: Map<(Int, Int), (FileTime, Handle?)> = Map(),  // by device and inode
}

// If inotify can't be used, no file has a handle.
pub fn Handles.open() -> Handles { Handles { inotify: open_inotify() } }

pub fn Handles.without_inotify() -> Handles { Handles {} }

fn open_inotify() -> Inotify? {
  :ok(watcher) = take Watch.open() else return none

  // Stet doesn't say which descriptor that is, so give it a watch to be known by.
  :ok(id) = Watch.add(watcher, "/proc") else return none
  folder: Path = "/proc/{Process.pid()}/fdinfo"
  for number in io.list_names(folder) catch _ { return none } {
    details: Path = "{folder}/{number}"
    if procfs.parse_watch(io.read(details) catch _ { continue }) is none { continue }
    _ = Watch.remove(watcher, id)
    return Inotify { watcher, details }
  }

  none
}

// A new file has a new time of change, unless the last change was too recent for the disk's clock.
const coarsest_clock = 2s

// Takes the metadata of the file that the path led to just now. A file has no handle if this user
// can't read it, or if its file system has none that lasts.
pub fn Handles.of(edit self, path: Path, metadata: Metadata) -> Handle? {
  inotify = try @inotify
  key = (metadata.device, metadata.inode)
  if @settled.get(key) is some((changed, handle)) and changed == metadata.changed { return handle }

  is_settled = metadata.changed < FileTime.of(Clock.now() - coarsest_clock)
  handle = inotify.read_handle(path, metadata.inode)
  if is_settled { @settled[key] = (metadata.changed, handle) }
  handle
}

fn Inotify.read_handle(self, path: Path, inode: Int) -> Handle? {
  id = match Watch.add(@watcher, path) {
    :ok(id) => id
    :failed(:missing) => fail io.error(path, :missing)
    :failed(_) => return none
  }

  // The workload may share this user's allowance of watches, so each is only kept for a moment.
  text = io.read(@details) catch e {
    _ = Watch.remove(@watcher, id)
    fail e
  }

  _ = Watch.remove(@watcher, id)

  // A removed file's watch ends when the file is closed.
  watched = procfs.parse_watch(text) else fail io.error(path, :missing)
  if watched.inode != inode { fail io.error(path, :changed) }
  watched.handle
}
