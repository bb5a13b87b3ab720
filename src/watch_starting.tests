// Starts whole watches on a disk where files and folders are moved about between the checker's
// calls.
import file_details
import io
import random
import sim
import sockets { FakeSignals }
import system { Disks, FakeDisk, FakeStdout }
import tasks
import unix { FakeProcess, FakeWatch }
import ./fake_proc { make_file }
import ./fake_workload { start_workload }
import ./watch { Checker }

with Fs, Disk, FileInfo, FileControl, Disks = FakeDisk.new(), Process = FakeProcess.new()
with unix.Watch = FakeWatch.new(), Signals = FakeSignals.new(), Stdout = FakeStdout {}

// Each has a worker of its own.
const documents: List<Text> = [
  "acme/0", "acme/1/0", "acme/1/1/0", "acme/2/0/0", "globex/0/0", "globex/1",
]

fn client_of(document: Int) -> Text { documents[document].cut('/').0 }

fn worker_for(document: Int) -> Int { 40 + document }

fn workers() -> List<Int> { List.filled_by(documents.size, worker_for) }

fn make_documents() {
  fake_proc.read_changes_at_once()
  _ = tasks.sleep(100ms)  // A time on a whole second passes for one that the disk has rounded.
  for folder in ["work", "kept"] { io.make_folders("/srv/{folder}") }
  start_workload(documents.map(document => "/srv/{document}"), workers())
}

// Has each worker hold its document by a name that's in nobody's folder.
fn hold_by_links() {
  for index, document in documents {
    file_details.make_hard_link(system.any_path("/srv/{document}"), "/srv/kept/{index}")
    fake_proc.open(worker_for(index), 3, "/srv/kept/{index}")
  }
}

fn files_by_inode() -> Map<Int, Text> {
  Map.of(io.walk("/srv", _ => true), entry => (entry.stat.inode, "/srv/{entry.name}"))
}

// Slows each of the checker's lookups, and moves something below `tops` before some of them.
type Meddler { rng: random.Rng, tops: List<Text>, moves_left: Int, spent: Duration = 0s }

const disk_tick = 10ms

fn Meddler.new(seed: u64, take tops: List<Text>) -> Meddler {
  var rng = random.new(seed)
  moves_left = 1 + rng.below(4)
  Meddler { rng, tops, moves_left }
}

Meddler is FileInfo {
  fn stat(edit self, at: system.At, follow: Bool) -> FileInfo.stat {
    Sim.block_core(2)
    @spent += 2ms

    // Until the disk's clock ticks, nothing tells a move from one that came before the command.
    if @spent >= disk_tick and @moves_left > 0 and @rng.below(12) == 0 {
      @moves_left -= 1
      for _ in 0..50 {
        if @try_to_move() { break }
      }
    }

    FileInfo.stat(at, follow)
  }

  forward stat_of, id_of, open_parent, read_folder, read_names, read_link_in, disk_space
  forward get_attribute, read_attributes, check_access, has_writer_in, real_path_of, take_cause
  forward forget_causes, are_new_files_private
}

// Returns a folder, and a name that it may have.
fn Meddler.pick(edit self) -> (system.OpenFile, Text)? {
  var folder = "/srv/{@tops[@rng.below(@tops.size)]}"
  for _ in 0..@rng.below(3) { folder.add("/{@rng.below(3)}") }
  name = "{@rng.below(4)}"
  :ok(opened) =
    take FileInfo.open_parent(system.any_path("{folder}/{name}"), :manage) else return none
  (opened, name)
}

fn Meddler.try_to_move(edit self) -> Bool {
  (from, name) = @pick() else return false
  (to, new_name) = @pick() else return false
  if @tops.size > 1 and @rng.below(4) == 0 {
    return FileControl.swap_in(from, name, to, new_name) is :done
  }

  FileControl.rename_new_in(from, name, to, new_name) is :done
}

const head_start = 1500ms

fn Meddler.watch(edit self) -> Checker {
  _ = tasks.sleep(head_start)
  with FileInfo = edit self {
    var checker = Checker.new(workers())
    checker.run_for(0s)
    checker
  }
}

test "a file that stays in a client's folder is theirs, however it moves as the watch starts" (
  seed: u64,
) {
  make_documents()
  hold_by_links()
  var meddler = Meddler.new(seed, ["acme"])
  checker = meddler.watch()
  for document in 0..documents.size {
    expect checker.has_label(worker_for(document), client_of(document))
  }
}

fn check_departures(seed: u64, is_linked: Bool) {
  make_documents()
  inodes = documents.map(document => fake_proc.inode_of("/srv/{document}"))
  if is_linked { hold_by_links() }
  var meddler = Meddler.new(seed, ["acme", "globex", "work"])
  var checker = meddler.watch()
  if not is_linked {
    names = files_by_inode()
    for document, inode in inodes { fake_proc.open(worker_for(document), 3, names[inode]) }
    checker.run_for(0s)
  }

  for document in 0..documents.size {
    expect checker.has_label(worker_for(document), client_of(document))
      or checker.gaps().any(gap => gap.starts_with("/srv/{client_of(document)} "))
  }
}

test "a file that was a client's as the watch began is theirs or leaves a gap, wherever it goes" (
  seed: u64,
) {
  check_departures(seed, is_linked: each(true, false))
}

test "a folder that changes before it's listed leaves no gap if the held files have stayed put" {
  make_documents()
  make_file("/srv/work/template")
  fake_proc.open(worker_for(0), 3, "/srv/work/template")
  _ = tasks.sleep(head_start)
  var checker = Checker.new([worker_for(0)])
  _ = tasks.sleep(disk_tick)
  make_file("/srv/acme/1/out")
  fake_proc.open(worker_for(0), 4, "/srv/acme/1/out")
  has_scratch = each(true, false)
  make_file("/srv/scratch")
  if has_scratch { fake_proc.open(worker_for(0), 5, "/srv/scratch") }
  checker.run_for(0s)
  expect checker.evidence().gaps.size == if has_scratch { 1 } else { 0 }
}

// Starts a watch that takes over a second and a half to list the folders. `work` runs meanwhile.
fn watch_large_folders<E>(work: concurrent fn() fails E) -> Checker {
  for number in 0..250 { Fs.files["/srv/acme/old{number}"] = [] }
  var meddler = Meddler { rng: random.new(0), tops: [], moves_left: 0 }
  tasks.all(
    () => meddler.watch(),
    () => {
      _ = tasks.sleep(head_start)
      work()
    },
  ).0
}

type Tenths = Int where 0 <= it <= 8

test "a file that's only held during the listing gives its label under any name, and leaves no gap" (
  after: Tenths,
  is_linked: Bool,
) {
  make_documents()
  file_details.make_hard_link("/srv/acme/2/0/0", "/srv/kept/3")
  checker = watch_large_folders(() => {
    _ = tasks.sleep(after * 100ms)
    make_file("/srv/work/scratch")
    fake_proc.open(worker_for(3), 4, "/srv/work/scratch", fake_proc.read_write)
    fake_proc.open(worker_for(3), 3, if is_linked { "/srv/kept/3" } else { "/srv/acme/2/0/0" })
    _ = tasks.sleep(500ms)
    fake_proc.close(worker_for(3), 3)
  })

  expect checker.has_label(worker_for(3), "acme") and checker.evidence().gaps.is_empty()
}

test "a file that comes during the listing isn't a client's in the looks before that" {
  make_documents()
  make_file("/srv/work/job")
  fake_proc.open(worker_for(0), 3, "/srv/work/job")
  checker = watch_large_folders(() => {
    _ = tasks.sleep(500ms)
    fake_proc.close(worker_for(0), 3)
    _ = tasks.sleep(300ms)
    file_details.make_hard_link("/srv/work/job", "/srv/acme/job")
    fake_proc.open(worker_for(1), 3, "/srv/work/job")
  })

  expect not checker.has_label(worker_for(0), "acme") and checker.has_label(worker_for(1), "acme")
  expect checker.evidence().gaps.is_empty()
}
