// Asks Linux which processes are running, and which files one of them holds.
//
// The workload isn't paused, so anything can close or end between two calls. That's no failure.
import file_details
import io
import system { FileTime }
import unix { Metadata }
import ./handles { Handles }
import ./procfs { Access, FileKey, Handle, Mapping, Status }

// A regular file, at one moment. Linux gives a removed file's inode to the next new one, and only
// `handle` tells them apart.
pub data File {
  device: Int,
  inode: Int,
  handle: Handle?,
  path: Text?,
  changed: FileTime? = none,  // none if only a list of mappings shows the file
  has_other_names: Bool = false,
}

pub fn File.key(self) -> FileKey { procfs.file_key(@device, @inode, @path) }

pub data HeldFile { file: File, access: Access, is_mapped: Bool = false }

// `problems` say what couldn't be seen.
pub data Reading { files: List<HeldFile> = [], problems: List<Text> = [] }

// How often to read something again that changed while it was being read.
const max_attempts = 20

// Returns the status of every process that this user can see, by pid.
pub fn running_processes() -> Map<Int, Status> {
  var running = Map<Int, Status>(), listed = Set<Int>()
  for _ in 0..max_attempts {
    var has_any_ended = false
    for name in io.list_names("/proc") {
      pid = name.to_int() else continue
      if listed.has(pid) { continue }
      listed.add(pid)
      status = status_of(pid)
      if status?.has_ended() != false { has_any_ended = true }
      running[pid] = status else continue
    }

    // A process that ended after the listing may have left a child that isn't in it.
    if not has_any_ended { break }
  }

  running
}

fn status_of(pid: Int) -> Status? {
  path: Path = "/proc/{pid}/stat"
  text = io.read(path) catch e {
    if e.reason is :missing | :denied or not io.exists(path) { return none }
    fail e
  }

  procfs.parse_status(text) else fail io.error(path, :invalid)
}

pub fn has_gone(process: Status) -> Bool { status_of(process.pid)?.started != process.started }

// Returns none if the process had already ended, or its pid is another's by now.
pub fn read_files(process: Status, edit handles: Handles) -> Reading? {
  var reading = Reading {}
  thread = try (live_thread(process) catch e {
    if status_of(process.pid)?.has_ended() != false { return none }
    reading.add_problem(e)
    return reading
  })

  reading.add_open_files(thread, edit handles) catch e { reading.add_problem(e) }
  reading.add_mapped_files(thread, edit handles) catch e { reading.add_problem(e) }

  if status_of(process.pid) is some(now) and now.started != process.started { return none }

  // A process that's ending has let go of its files, and refuses to be read.
  if not reading.problems.is_empty() and status_of(thread)?.is_exiting != false {
    reading.problems.clear()
  }

  reading
}

// Once its first thread has ended, a process's files only show under its other threads.
fn live_thread(process: Status) -> Int? {
  if not process.is_exiting { return process.pid }
  for name in io.list_names("/proc/{process.pid}/task") {
    thread = name.to_int() else continue
    if status_of(thread)?.is_exiting == false { return thread }
  }

  none
}

fn Reading.add_problem(edit self, error: io.Error) { @problems.push(error.unquoted()) }

fn Reading.add_open_files(edit self, thread: Int, edit handles: Handles) {
  for number in io.list_names("/proc/{thread}/fd") {
    held = open_file(thread, number, edit handles) catch e {
      if e.reason is not :missing { @add_problem(e) }
      continue
    }

    @files.push(held else continue)
  }
}

fn open_file(thread: Int, number: Str, edit handles: Handles) -> HeldFile? {
  link: Path = "/proc/{thread}/fd/{number}"
  details: Path = "/proc/{thread}/fdinfo/{number}"
  for _ in 0..max_attempts {
    file = try (inspect(link.any_links(), edit handles) catch io.Error { reason: :changed, .. } {
      continue
    })

    descriptor = procfs.parse_descriptor(io.read(details)) else fail io.error(details, :invalid)

    // If the number was reused meanwhile, a template could be given a scratch file's access.
    if descriptor.inode is some(inode) and inode != file.inode { continue }
    access = descriptor.access
    return if access.reads or access.writes { HeldFile { file, access } } else { none }
  }

  fail io.error(link, :changed)
}

fn Reading.add_mapped_files(edit self, thread: Int, edit handles: Handles) {
  var mappings = mappings_of(thread)
  for _ in 0..max_attempts {
    var changed = Set<FileKey>()
    for mapping in mappings {
      file = mapped_file(thread, mapping, edit handles) catch _ {
        changed.add(mapping.key())
        continue
      }

      @add_mapped(file else continue, mapping)
    }

    // Each of those has been let go, or is in another range by now.
    if changed.is_empty() { return }
    mappings = mappings_of(thread).filter(mapping => changed.has(mapping.key()))
  }

  for mapping in mappings {
    @add_mapped(listed_file(mapping, edit handles) else continue, mapping)
  }
}

fn mappings_of(thread: Int) -> List<Mapping> {
  path: Path = "/proc/{thread}/maps"
  procfs.parse_mappings(io.read(path)) else fail io.error(path, :invalid)
}

fn Reading.add_mapped(edit self, file: File, mapping: Mapping) {
  @files.push(HeldFile {
    file: File { ..file, path: file.path else mapping.name() },
    access: Access { reads: true, writes: mapping.writes },
    is_mapped: true,
  })
}

// Fails if the range no longer maps that file, whose inode and name may be another's by then.
fn mapped_file(thread: Int, mapping: Mapping, edit handles: Handles) -> File? {
  link: Path = "/proc/{thread}/map_files/{mapping.range}"
  file = try (inspect(link.any_links(), edit handles) catch e {
    if e.reason is :missing | :changed { fail e }

    // Following the link takes a capability, but anyone can see that it's still there.
    listed = listed_file(mapping, edit handles)
    if file_details.metadata(link, follow: false) is none { fail io.error(link, :missing) }
    listed
  })

  if file.inode != mapping.inode { fail io.error(link, :changed) }
  file
}

// A mapping's path may lead to another file, or to none. Then this makes do with what it says.
fn listed_file(mapping: Mapping, edit handles: Handles) -> File? {
  unnamed = File { device: mapping.device, inode: mapping.inode, handle: none, path: none }
  if mapping.is_removed { return unnamed }
  file = try (inspect(system.any_path(mapping.path), edit handles) catch _ { return unnamed })
  if file.inode == mapping.inode { file } else { unnamed }
}

// Returns the file that a path leads to, or none if it's a folder, a pipe, a socket or a device.
// It fails with :changed if the path led to another file partway.
pub fn inspect(path: Path, edit handles: Handles) -> File? {
  metadata = metadata_at(path)
  if metadata.kind is not :file { return none }

  // The handle comes first, so that a new file is never given a removed one's name and owner.
  handle = handles.of(path, metadata)
  File {
    device: metadata.device,
    inode: metadata.inode,
    handle,
    path: name_of(path, metadata),
    changed: metadata.changed,
    has_other_names: metadata.links > 1,
  }
}

// Returns none if the file has been removed, or can't be reached by its name from here.
fn name_of(path: Path, metadata: Metadata) -> Text? {
  name = io.real_path(path) catch io.Error { reason: :missing, .. } { return none }

  // A worker may hold a file in a folder that this user can't enter.
  named = file_details.metadata(
    system.any_path(name),
    follow: false,
  ) catch io.Error { reason: :denied, .. } {
    metadata_at(path)
  }

  if named?.is_same_file(metadata) == true { name } else { none }
}

pub fn metadata_at(path: Path) -> Metadata {
  file_details.metadata(path, follow: true) else fail io.error(path, :missing)
}
