import system { Disks, FakeDisk }
import unix { FakeWatch }
import ./fake_proc

with Fs, Disk, FileInfo, FileControl, Disks = FakeDisk.new(), Watch = FakeWatch.new()

fn watch_acme() -> (Trees, Int) {
  fake_proc.read_changes_at_once()
  io.make_folders("/a/m/in")
  var trees = Trees.open()
  top = trees.add_root(Root { client: "acme", path: "/a" })
  (trees, top)
}

test "each change is read once, and none is waited for" {
  (trees, top) = watch_acme()
  expect trees.changes().is_empty()
  io.make_folders("/a/new")
  expect trees.changes() == [Change { id: top, kind: :created, is_folder: true, name: "new".bytes }]
  expect trees.changes().is_empty()
}

test "a folder takes those below it along when it's moved or forgotten" {
  var (trees, top) = watch_acme()
  matter = trees.add_subfolder(FolderEntry { folder: top, name: "m" })
  inbox = trees.add_subfolder(FolderEntry { folder: matter, name: "in" })
  expect trees.detach(FolderEntry { folder: top, name: "m" }) == matter
  trees.attach(matter, FolderEntry { folder: top, name: "done" })
  job = FolderEntry { folder: inbox, name: "job" }
  expect trees.path_of(job) == "/a/done/in/job"

  trees.forget(matter)
  expect trees.path_of(job) is none and Fs.watch_count_() == 1
}

test "changes that keep coming don't hold up a read, and are lost if it never catches up" {
  (trees, top) = watch_acme()
  size = each(1, 2048)
  batch = List.filled(size, Change { id: top, kind: :written })
  for _ in 0..max_reads { Watch.read.answer_next(:ok(batch)) }
  expect trees.changes().any(change => change.kind is :events_lost) == (size > 1)
}

test "changes are lost if they can't be read" {
  (trees, _) = watch_acme()
  Watch.read.answer_next(:failed(:other))
  expect trees.changes() is [change] and change.kind is :events_lost
}
