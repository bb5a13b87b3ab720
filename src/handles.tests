import file_details
import system { Disks, FakeDisk }
import tasks
import unix { FakeProcess, FakeWatch }
import ./fake_proc { make_file }

with Fs, Disk, FileInfo, FileControl, Disks = FakeDisk.new(), Watch = FakeWatch.new()
with Process = FakeProcess.new()

// Sets what /proc shows for the next watch.
fn show(inode: Int, handle: Str) {
  io.save(
    "/proc/{Process.pid()}/fdinfo/5",
    "inotify wd:1 ino:{inode.hex(1)} sdev:fe00000 f_handle:{handle}\n",
  )
}

fn open_handles() -> Handles {
  make_file("/a/deal")
  make_file("/proc/{Process.pid()}/fdinfo/0")
  show(1, "proc")
  Handles.open()
}

fn deal() -> Metadata {
  file_details.metadata("/a/deal", true) else panic("it was made")
}

test "a file's handle is read from a watch that isn't kept" {
  var handles = open_handles()
  show(deal().inode, "aa")
  expect handles.of("/a/deal", deal()) == "aa" and Fs.watch_count_() == 0
}

test "a file is never given the handle of another that took its descriptor" {
  var handles = open_handles()
  show(deal().inode + 1, "aa")
  expect handles.of("/a/deal", deal()) fails io.Error { reason: :changed, .. }
  expect Fs.watch_count_() == 0
}

test "a file has no handle if there's no watch to spare" {
  var handles = open_handles()
  Fs.max_watches = 0
  expect handles.of("/a/deal", deal()) is none
}

test "a handle is only remembered while a new file would have another time of change" {
  var handles = open_handles()
  metadata = Metadata { ..deal(), changed: FileTime.of(Clock.now()) }
  changed = Metadata { ..metadata, changed: FileTime.of(Clock.now() + 3s) }
  for (wait, file, shown, expected) in [
    (0s, metadata, "aa", "aa"),
    (1s, metadata, "bb", "bb"),
    (2s, metadata, "cc", "cc"),
    (0s, metadata, "dd", "cc"),
    (0s, changed, "ee", "ee"),
  ] {
    _ = tasks.sleep(wait)
    show(file.inode, shown)
    expect handles.of("/a/deal", file) == expected
  }
}
