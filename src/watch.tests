import file_details
import io
import random
import sockets { FakeSignals }
import system { Disks, FakeDisk, FakeStdout }
import tasks
import unix { FakeProcess, FakeWatch }
import ./fake_proc { make_file, read_write }
import ./fake_workload { client_files, start_workload }
import ./observations { FileId }
import ./report
import ./transcript { Transcript }

with Fs, Disk, FileInfo, FileControl, Disks = FakeDisk.new(), Process = FakeProcess.new()
with unix.Watch = FakeWatch.new(), Signals = FakeSignals.new(), Stdout = FakeStdout {}

pub const interval = 10ms

// A watch that tests in any file can step through.
pub type Checker { watch: Watch }

pub fn Checker.new(pids: [Int], policy_file: Path = "/srv/policy") -> Checker {
  Checker { watch: Watch.new(policy_file, Handles.without_inotify(), pids, interval) }
}

// Returns a checker that has listed the clients' folders.
pub fn watch_pids(pids: [Int], policy_file: Path = "/srv/policy") -> Checker {
  var checker = Checker.new(pids, policy_file)
  checker.watch.start_up()
  checker
}

pub fn start_watch() -> Checker {
  start_workload()
  watch_pids([40, 41, 40])
}

pub fn Checker.set_interval(edit self, time: Duration) { @watch.interval = time }

pub fn Checker.look_at(edit self, pid: Int) { @watch.look_at(@watch.family.members[pid]) }

// Returns false if the workload has ended.
pub fn Checker.sample(edit self) -> Bool { @watch.sample() }

pub fn Checker.sample_after(edit self, time: Duration) {
  _ = tasks.sleep(time)
  expect @sample()
}

pub fn Checker.run_for(edit self, limit: Duration) {
  sockets.receive_signals([:int], signals => @watch.run(limit, signals))
}

pub fn Checker.evidence(self) -> read Evidence { @watch.evidence() }

pub fn Checker.transcript(self) -> read Transcript { @watch.recorder.transcript }

pub fn Checker.follows(self, pid: Int) -> Bool { @watch.family.members.has(pid) }

pub fn Checker.has_label(self, pid: Int, client: Str) -> Bool {
  @evidence().tracker.labels.has(:process(@watch.family.members[pid].id), client)
}

pub fn Checker.gaps(self) -> List<Text> { @evidence().gaps.map(((_, gap)) => gap.problem) }

pub fn Checker.doubted_folders(self) -> List<Text> { @gaps().map(gap => copy gap.cut(' ').0) }

pub fn Checker.headlines(self) -> List<Text> {
  report.report(@evidence()).text.lines().filter_map(line => {
    copy (try (try line.strip_prefix("Possible exposure ")).cut_text(": ").1)
  })
}

pub fn this_tick() -> Int { micros_since_boot() / procfs.micros_per_tick }

test "one sample is enough to see two files held at once" {
  var checker = start_watch()
  fake_proc.open(40, 3, "/srv/acme/deal")
  fake_proc.map(40, "/srv/globex/bid", "r--p", fake_proc.inode_of("/srv/globex/bid"))
  checker.sample_after(0s)
  expect checker.headlines() == ["pid 40 (worker) held files of acme and globex at once"]
}

test "shared memory carries a label just to those that map it, though its numbers are another's" {
  var checker = start_watch()
  fake_proc.open(40, 3, "/srv/acme/deal")
  fake_proc.open(41, 3, "/srv/globex/bid")
  kinds = ["/SYSV0000162e (deleted)", each("/memfd:draft (deleted)", "/dev/zero (deleted)")]
  var is_shared = false
  for path in if each(true, false) { kinds } else { [kinds[1], kinds[0]] } {
    (writes, reads) = (each(true, false), each(true, false))
    fake_proc.map(40, path, if writes { "rw-s" } else { "r--s" }, 56)
    if reads { fake_proc.map(41, path, "r--s", 56) }
    if writes and reads { is_shared = true }
  }

  checker.sample_after(0s)
  expect checker.has_label(41, "acme") == is_shared
}

test "a quiet workload adds nothing to the recording" {
  var checker = start_watch()
  fake_proc.open(40, 3, "/srv/acme/deal")
  fake_proc.open(40, 4, "/srv/scratch", read_write)
  Fs.denied = ["/proc/41/fd"]
  checker.sample_after(10ms)
  recorded = checker.transcript().unwritten
  for _ in 0..5 { checker.sample_after(10ms) }
  expect checker.transcript().unwritten == recorded and checker.evidence().gaps.size == 1
}

type Slot = free | busy | done
type Moves = List<(Slot, Bool, Bool)> where it.size <= 12

test "a file that's held goes by the name that it has, however it was renamed" (moves: Moves) {
  var checker = start_watch(), name = "/srv/scratch"
  for (slot, first_holds, second_holds) in moves {
    io.rename(system.any_path(name), "/srv/{slot.name}")
    name = "/srv/{slot.name}"
    for (pid, holds) in [(40, first_holds), (41, second_holds)] {
      fake_proc.close(pid, 3)
      if holds { fake_proc.open(pid, 3, name) }
    }

    checker.sample_after(10ms)
    if first_holds or second_holds {
      expect checker.evidence().name(:file(FileId(0)), checker.transcript().lines) == name
    }
  }
}

test "a file that's held by two of its names doesn't keep adding to the recording" {
  var checker = start_watch()
  file_details.make_hard_link("/srv/scratch", "/srv/link")
  fake_proc.open(40, 3, "/srv/scratch")
  fake_proc.open(each(40, 41), 4, "/srv/link")
  for _ in 0..2 { checker.sample_after(10ms) }
  lines = checker.transcript().lines
  for _ in 0..5 { checker.sample_after(10ms) }
  expect checker.transcript().lines == lines
}

test "the checker leaves itself out, and stops when the rest have ended" {
  var checker = start_watch()
  fake_proc.start(Process.pid(), parent: 40)
  checker.sample_after(10ms)
  io.remove_tree("/proc/40")
  fake_proc.set_status(41, flags: 4)
  expect not checker.sample() and checker.evidence().process_count() == 2
}

// These check whose each file is against where it has really been, as files and folders are moved
// about. Each file also has a link in /srv/kept, by which a worker can hold it at the end.

type Shuffle {
  rng: random.Rng,
  inodes: List<Int> = [],
  visited: Set<(Int, Text)> = Set(),  // each file, with each client whose folder it has been in
  sampled: Set<(Int, Text)> = Set(),  // those that were there during a sample
}

fn entries_below(folder: Str) -> List<io.WalkEntry> { io.walk("/srv/{folder}", _ => true) }

fn files_of_clients() -> List<(Int, Text)> {
  client_files.flat_map(((client, _)) => {
    entries_below(client)
      .filter(entry => entry.stat.kind is :file)
      .map(entry => (entry.stat.inode, client))
  })
}

fn swap_names(one: Path, other: Path) {
  :ok(from) = take FileInfo.open_parent(one, :manage) else return
  :ok(to) = take FileInfo.open_parent(other, :manage) else return
  _ = FileControl.swap_in(from, last_name(one), to, last_name(other))
}

fn last_name(path: Path) -> Text {
  io.real_path(path).cut_last('/').1 else panic("it's absolute")
}

// Makes, renames, swaps, links or removes a file or a folder, if that can be done.
fn Shuffle.act(edit self) {
  var folders = List<Text>(), names = List<Text>()
  for top in ["acme", "globex", "work"] {
    folders.push("/srv/{top}")
    for entry in entries_below(top) {
      names.push("/srv/{top}/{entry.name}")
      if entry.stat.kind is :folder { folders.push("/srv/{top}/{entry.name}") }
    }
  }

  from = system.any_path(@rng.choice(names) else "/srv/nothing")
  to = system.any_path("{folders[@rng.below(folders.size)]}/{@rng.below(3)}")
  {
    match @rng.below(10) {
      0 | 1 => {
        _ = io.create_new(to, replacing: none)
        inode = io.stat(to)?.inode else panic("it was made")
        file_details.make_hard_link(to, "/srv/kept/{inode}")
        @inodes.push(inode)
      }
      2 | 3 => io.make_folders(to)
      4 => file_details.make_hard_link(from, to)
      5 => io.remove_tree(from)
      6 => swap_names(from, to)
      else => io.rename(from, to)
    }
  } catch _ {}

  @visited.extend(files_of_clients())
}

// Returns what happened, and the watch that sampled it now and then.
fn shuffle_files(seed: u64) -> (Shuffle, Checker) {
  fake_proc.read_changes_at_once()
  start_workload()
  for folder in ["work", "kept"] { io.make_folders("/srv/{folder}") }
  var shuffle = Shuffle { rng: random.new(seed) }
  for _ in 0..6 { shuffle.act() }

  var checker = watch_pids([40])
  shuffle.visited = Set.of(files_of_clients())
  shuffle.sampled = shuffle.visited
  for _ in 0..6 {
    for _ in 0..shuffle.rng.below(12) { shuffle.act() }
    checker.sample_after(interval)
    shuffle.sampled.extend(files_of_clients())
  }

  (shuffle, checker)
}

// Starts a worker that holds the file, and returns its pid.
fn hold_kept(inode: Int) -> Int {
  pid = 10_000 + inode
  fake_proc.start(pid, parent: 40)
  fake_proc.open(pid, 3, "/srv/kept/{inode}")
  pid
}

fn check_owners(seed: u64) {
  var (shuffle, checker) = shuffle_files(seed)
  pids = shuffle.inodes.map(inode => hold_kept(inode))
  checker.sample_after(interval)
  for index, inode in shuffle.inodes {
    for (client, _) in client_files {
      if checker.has_label(pids[index], client) {
        expect shuffle.visited.has((inode, client))
      } else {
        expect not shuffle.sampled.has((inode, client))
      }
    }
  }
}

test "a file is a client's if a sample found it in their folder, and not if it was never there" (
  seed: u64,
) {
  check_owners(seed)
}

test "a file that's put in a folder that came through another client's isn't theirs" {
  check_owners(15)
}

fn check_losses(seed: u64) {
  var (shuffle, checker) = shuffle_files(seed)
  pids = shuffle.inodes.map(inode => hold_kept(inode))
  for inode in shuffle.inodes { file_details.chmod("/srv/kept/{inode}", 0o600) }
  checker.sample_after(interval)
  for index, inode in shuffle.inodes {
    if client_files.any(((client, _)) => checker.has_label(pids[index], client)) { continue }
    for (client, _) in client_files {
      if shuffle.visited.has((inode, client)) {
        expect checker.doubted_folders().count(folder => folder == "/srv/{client}") == 1
      }
    }
  }
}

test "a changed file that has been in a client's folder is somebody's or leaves a gap" (seed: u64) {
  check_losses(seed)
}

test "a changed file is somebody's or leaves a gap after swaps that look like renames" {
  check_losses(each(2280, 9654, 27951, 35118))
}

type Suspect = new | changed | seen_after | seen_before | unchanged | on_another_disk | globexs
type Fate = removed | moved_out | replaced | left_new_folder | left_with_folder | renamed | stayed

fn Fate.befall_job(self) {
  folder = if self is :left_new_folder { "new" } else { "in" }
  job: Path = "/srv/acme/{folder}/job"
  make_file("/srv/acme/{folder}/job")
  match self {
    :removed | :left_new_folder => io.remove(job)
    :moved_out => io.rename(job, "/srv/job")
    :replaced => io.rename("/srv/acme/deal", job)
    :left_with_folder => io.rename("/srv/acme/in", "/srv/out")
    :renamed => {
      io.rename(job, "/srv/acme/in/done")
      io.rename("/srv/acme/in", "/srv/acme/out")
    }
    :stayed => {}
  }
}

test "a loss leaves a gap just if a file is held that could have been the lost one" {
  fake_proc.read_changes_at_once()
  (suspect, fate) = (each(Suspect.all), each(Fate.all))
  _ = tasks.sleep(1500ms)  // A time on a whole second passes for one that the disk has rounded.
  io.make_folders("/srv/acme/in")
  var checker = start_watch()
  path = match suspect {
    :new | :seen_after | :seen_before => "/srv/new"
    :changed | :unchanged => "/srv/scratch"
    :on_another_disk => "/tmp/new"
    :globexs => "/srv/globex/new"
  }

  if suspect is not :unchanged { io.append_lines(system.any_path(path), "text\n") }
  if suspect is :seen_before { fake_proc.open(41, 3, path) }

  // With no handles, a file is only known again if it hasn't changed since well before it was seen.
  for _ in 0..2 { checker.sample_after(50ms) }
  fate.befall_job()
  if suspect is :seen_after { checker.sample_after(interval) }
  fake_proc.open(40, 3, path)
  for _ in 0..2 { checker.sample_after(interval) }

  is_doubtful = fate is not (:renamed | :stayed) and suspect is :new | :changed | :seen_after
  expect checker.doubted_folders().join(" ") == if is_doubtful { "/srv/acme" } else { "" }
}

test starting_interval {
  10ms, 1ms   => 10ms
  10ms, 100ms => 200ms
  10ms, 810ms => 910ms
  10ms, 2s    => 4s
  1m, 2s      => 1m
}
