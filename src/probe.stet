// Asks Linux which processes are running, and which files one of them holds.
//
// The workload isn't paused, so anything can close or end between two calls. That's no failure.
import file_details
import io
import system
import unix { Metadata }
import ./procfs { Access, Mapping, Status }

// A regular file, at one moment. Linux gives a removed file's inode to the next new one, and only
// `born` tells them apart. It's in nanoseconds, and not every file system keeps it.
pub data File { device: Int, inode: Int, born: Int?, path: Text? }

pub data HeldFile { file: File, access: Access, is_mapped: Bool = false }

// `problems` say what couldn't be seen.
pub data Reading { files: List<HeldFile> = [], problems: List<Text> = [] }

// Returns the status of every process that this user can see, by pid.
pub fn running_processes() -> Map<Int, Status> {
  var running = Map<Int, Status>()
  for name in io.list_names("/proc") {
    pid = name.to_int() else continue
    if status_of(pid) is some(status) { running[pid] = status }
  }

  running
}

fn status_of(pid: Int) -> Status? {
  path: Path = "/proc/{pid}/stat"
  text = io.read(path) catch e {
    if e.reason is :missing | :denied or not io.exists(path) { return none }
    fail e
  }

  procfs.parse_status(text) else fail io.error(path, :invalid)
}

// Returns none if the process had already ended, or its pid is another's by now.
pub fn read_files(process: Status) -> Reading? {
  thread = if process.is_exiting { try live_thread(process.pid) } else { process.pid }
  var reading = Reading {}
  reading.add_open_files(thread) catch e { reading.add_problem(e) }
  reading.add_mapped_files(thread) catch e { reading.add_problem(e) }

  if status_of(process.pid) is some(now) and now.started != process.started { return none }

  // A process that's ending has let go of its files, and refuses to be read.
  if not reading.problems.is_empty() and status_of(thread)?.is_exiting != false {
    reading.problems.clear()
  }

  reading
}

// Once its first thread has ended, a process's files only show under its other threads.
fn live_thread(pid: Int) -> Int? {
  names = io.list_names("/proc/{pid}/task") catch io.Error { reason: :missing, .. } { return none }
  for name in names {
    thread = name.to_int() else continue
    if status_of(thread)?.is_exiting == false { return thread }
  }

  none
}

fn Reading.add_problem(edit self, error: io.Error) { @problems.push(error.unquoted()) }

fn Reading.add_open_files(edit self, thread: Int) {
  for number in io.list_names("/proc/{thread}/fd") {
    held = open_file(thread, number) catch e {
      if e.reason is not :missing { @add_problem(e) }
      continue
    }

    @files.push(held else continue)
  }
}

const max_attempts = 20

fn open_file(thread: Int, number: Str) -> HeldFile? {
  link: Path = "/proc/{thread}/fd/{number}"
  details: Path = "/proc/{thread}/fdinfo/{number}"
  for _ in 0..max_attempts {
    file = try inspect(link.any_links())
    descriptor = procfs.parse_descriptor(io.read(details)) else fail io.error(details, :invalid)

    // If the number was reused meanwhile, a template could be given a scratch file's access.
    if descriptor.inode is some(inode) and inode != file.inode { continue }
    access = descriptor.access
    return if access.reads or access.writes { HeldFile { file, access } } else { none }
  }

  fail io.error(link, :changed)
}

fn Reading.add_mapped_files(edit self, thread: Int) {
  path: Path = "/proc/{thread}/maps"
  for mapping in procfs.parse_mappings(io.read(path)) else fail io.error(path, :invalid) {
    file = mapped_file(thread, mapping) else continue
    access = Access { reads: true, writes: mapping.writes }
    @files.push(HeldFile { file, access, is_mapped: true })
  }
}

// Only root may follow a link in map_files, and a path may lead to another file by now, or to none.
// So this tries both, and then makes do with what the mapping says.
fn mapped_file(thread: Int, mapping: Mapping) -> File? {
  link: Path = "/proc/{thread}/map_files/{mapping.range}"
  var paths: List<Path> = [link.any_links()]
  if not mapping.is_removed { paths.push(system.any_path(mapping.path)) }
  for path in paths {
    file = try (inspect(path) catch _ { continue })
    if file.inode == mapping.inode { return File { ..file, path: file.path else mapping.path } }
  }

  File { device: mapping.device, inode: mapping.inode, born: none, path: mapping.path }
}

// Returns the file that a path leads to, or none if it's a folder, a pipe, a socket or a device.
// It's opened, so that all of the answer is about one file, but it's never read.
pub fn inspect(path: Path) -> File? {
  // `open_regular_file` would deny a link that vanished and came back while it was working.
  before = metadata_at(path)
  if before.kind is not :file { return none }
  opened = io.open(path) catch e {
    if e.reason is :not_file { return none }
    if e.reason is :denied { return inspect_unopened(path, before) }
    fail e
  }

  metadata = file_details.metadata_of(opened)
  if metadata.kind is not :file { return none }
  born = match FileInfo.id_of(opened.handle) {
    :ok(identity) => identity.created
    :unsupported => none
    :failed(reason) => fail opened.error(reason)
  }

  name: Text? = match FileInfo.real_path_of(opened.handle) {
    :ok(text) => text
    :failed(:missing) => none
    :failed(reason) => fail opened.error(reason)
  }

  File { device: metadata.device, inode: metadata.inode, born, path: name }
}

// A worker may hold a file that this user can't open, such as a log that's only writable.
fn inspect_unopened(path: Path, metadata: Metadata) -> File {
  name: Text? = io.real_path(path) catch io.Error { reason: :missing, .. } { none }
  if name is some(text) and not metadata_at(system.any_path(text)).is_same_file(metadata) {
    fail io.error(path, :missing)
  }

  File { device: metadata.device, inode: metadata.inode, born: none, path: name }
}

fn metadata_at(path: Path) -> Metadata {
  file_details.metadata(path, follow: true) else fail io.error(path, :missing)
}
