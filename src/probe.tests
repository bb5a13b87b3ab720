import system { FakeDisk }
import ./fake_proc { inode_of, make_file, read_write, write_only }

with Fs, Disk, FileInfo, FileControl = FakeDisk.new()

const reads: Access = Access { reads: true, writes: false }
const writes: Access = Access { reads: false, writes: true }
const both: Access = Access { reads: true, writes: true }

// Starts pid 40, with a file open to read.
fn start_worker() -> Status {
  fake_proc.start(40)
  make_file("/a/deal")
  make_file("/a/log")
  fake_proc.open(40, 3, "/a/deal")
  running_processes()[40]
}

fn try_to_read(worker: Status) -> Reading? {
  var handles = Handles.without_inotify()
  read_files(worker, edit handles)
}

fn reading_of(worker: Status) -> Reading { try_to_read(worker) else panic("it has ended") }

fn Reading.summary(self) -> List<(Text, Access)> {
  @files.map(held => (held.file.path else "", held.access))
}

test "open and mapped files are found, and folders and closed descriptors aren't" {
  worker = start_worker()
  fake_proc.open(40, 4, "/a/log", write_only)
  fake_proc.open(40, 5, "/a")
  fake_proc.open(40, 6, "/a/log")
  io.remove("/proc/40/fdinfo/6")
  fake_proc.open(40, 7, "/a/log", "010000000")
  fake_proc.map(40, "/a/log", "rw-s", inode_of("/a/log"))

  reading = reading_of(worker)
  expect reading.summary() == [("/a/deal", reads), ("/a/log", writes), ("/a/log", both)]
  expect reading.files[1].file == reading.files[2].file and reading.problems.is_empty()
}

test "a mapped file that was removed isn't mistaken for the one that has its name now" {
  worker = start_worker()
  fake_proc.map(40, each("/a/log (deleted)", "/a (deleted)", "/a/log", "/a/gone"), "r--p", 9999)
  file = reading_of(worker).files[1].file
  expect (file.device, file.inode) == (7, 9999)
}

test "a mapped file goes by the name that it had, unless Linux made that up" {
  worker = start_worker()
  fake_proc.map(40, "/a/#9998 (deleted)", "rw-s", 9998)
  fake_proc.map(40, "/a/#12 (deleted)", "rw-s", 9999)
  expect reading_of(worker).files[1..].map(held => held.file.path else "") == ["", "/a/#12"]
}

test "a mapping that has gone isn't taken for the file that has its inode, or had it before" {
  worker = start_worker()
  path = each("/a/log", "/a/log (deleted)")
  fake_proc.map(40, path, "rw-s", inode_of("/a/log"))
  fake_proc.close(40, 3)
  Fs.read.answer_next(:ok(io.read("/proc/40/maps")))
  io.save("/proc/40/maps", "")
  reading = reading_of(worker)
  expect reading.files.is_empty() and reading.problems.is_empty()
}

test "a file that can't be opened is still found" {
  worker = start_worker()
  file_details.chmod("/a/deal", 0o200)
  expect reading_of(worker).summary() == [("/a/deal", reads)]
}

test "a file is never given the access of another that took its descriptor" {
  worker = start_worker()
  io.save("/proc/40/fdinfo/3", "flags:\t{read_write}\nino:\t{inode_of("/a/log")}\n")
  reading = reading_of(worker)
  expect reading.files.is_empty() and reading.problems.size == 1
}

test "a file is never given the name of another that took its descriptor" {
  _ = start_worker()
  FileInfo.stat.answer_next(:ok(metadata_at("/a/log")))
  var handles = Handles.without_inotify()
  expect inspect("/a/deal", edit handles) is some(file)
    and file.inode == inode_of("/a/log")
    and file.path is none
}

test "a process isn't passed over because its status couldn't be read just now" {
  _ = start_worker()
  Fs.read.answer_next(:failed(:too_many))
  expect running_processes() fails io.Error { reason: :too_many, .. }
}

test "a process that can't be read is a problem, unless it's ending" {
  worker = start_worker()
  Fs.denied = ["/proc/40/fd"]
  expect reading_of(worker).problems == ["/proc/40/fd: access is denied"]

  fake_proc.set_status(40, flags: 4)
  expect reading_of(worker).problems.is_empty()
}

test "a descriptor or a list of mappings that can't be read is a problem" {
  worker = start_worker()
  path = each("/proc/40/fdinfo/3", "/proc/40/maps")
  if each(true, false) {
    Fs.denied = [path]
  } else {
    io.save(system.any_path(path), "1 2 3 4 5 /nonsense\n")
  }

  expect reading_of(worker).problems is [problem] and problem.starts_with(path)
}

test "a descriptor whose file can't be looked up is a problem" {
  worker = start_worker()
  FileInfo.stat.answer_next(:failed(:denied))
  expect reading_of(worker).problems == ["/proc/40/fd/3: access is denied"]
}

test "files aren't credited to a process whose pid has been reused" {
  worker = start_worker()
  fake_proc.set_status(40, started: 7)
  expect try_to_read(worker) is none
}

test "a process whose first thread has ended is read through another" {
  fake_proc.start(39)
  fake_proc.set_status(39, flags: 4, threads: 2)
  _ = start_worker()
  for thread in [39, 40] { io.make_folders("/proc/39/task/{thread}") }
  expect reading_of(running_processes()[39]).summary() == [("/a/deal", reads)]
}

// Linux fails a call with ESRCH, and not ENOENT, if its process is reaped partway through.
test "a process with threads that's reaped as they're being listed has ended" {
  _ = start_worker()
  fake_proc.set_status(40, flags: 4, threads: 2)
  worker = running_processes()[40]
  io.remove_tree("/proc/40")
  Fs.list.answer_next(:failed(:other))
  expect try_to_read(worker) is none
}

test "a call that fails in a look is a problem unless the process has gone, and is never fatal" {
  _ = start_worker()
  if each(true, false) {
    fake_proc.start(39)
    fake_proc.set_status(39, flags: 4, threads: 2)
    for thread in [39, 40] { io.make_folders("/proc/39/task/{thread}") }
  }

  running = running_processes()
  worker = running.get(39) else running[40]
  has_gone = each(true, false)
  if has_gone {
    for pid in running.keys() { io.remove_tree("/proc/{pid}") }
  }

  reason = each(system.FsError.other, :denied, :too_many)
  if each(true, false) {
    Fs.list.answer_next(:failed(reason))
  } else {
    FileInfo.stat.answer_next(:failed(reason))
  }

  problems = try_to_read(worker)?.problems else []
  expect problems.size == if has_gone { 0 } else { 1 }
}
