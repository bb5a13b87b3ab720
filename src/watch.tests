import file_details
import io
import sockets { FakeSignals }
import system { Disks, FakeDisk, FakeStdout }
import tasks
import unix { FakeProcess, FakeWatch }
import ./fake_proc { read_write }
import ./fake_workload { start_workload }
import ./observations { FileId }
import ./report
import ./transcript { Transcript }

with Fs, Disk, FileInfo, FileControl, Disks = FakeDisk.new(), Process = FakeProcess.new()
with unix.Watch = FakeWatch.new(), Signals = FakeSignals.new(), Stdout = FakeStdout {}

pub const interval = 10ms

// A watch that tests in any file can step through.
pub type Checker { watch: Watch }

pub fn Checker.new(pids: [Int], policy_file: Path = "/srv/policy") -> Checker {
  Checker { watch: Watch.new(policy_file, Handles.without_inotify(), pids, interval) }
}

// Returns a checker that has listed the clients' folders.
pub fn watch_pids(pids: [Int], policy_file: Path = "/srv/policy") -> Checker {
  var checker = Checker.new(pids, policy_file)
  checker.watch.start_up(due: forever)
  checker
}

pub fn start_watch() -> Checker {
  start_workload()
  watch_pids([40, 41, 40])
}

pub fn Checker.set_interval(edit self, time: Duration) { @watch.pace.interval = time }

pub fn Checker.look_at(edit self, pid: Int) { @watch.look_at(@watch.family.members[pid]) }

// Returns false if the workload has ended.
pub fn Checker.sample(edit self) -> Bool { @watch.sample() }

pub fn Checker.sample_after(edit self, time: Duration) {
  _ = tasks.sleep(time)
  expect @sample()
}

pub fn Checker.run_for(edit self, limit: Duration) {
  sockets.receive_signals([:int], signals => @watch.run(limit, signals))
}

pub fn Checker.evidence(self) -> read Evidence { @watch.evidence() }

pub fn Checker.transcript(self) -> read Transcript { @watch.intake.recorder.transcript }

pub fn Checker.follows(self, pid: Int) -> Bool { @watch.family.members.has(pid) }

pub fn Checker.has_label(self, pid: Int, client: Str) -> Bool {
  @evidence().tracker.labels.has(:process(@watch.family.members[pid].id), client)
}

pub fn Checker.gaps(self) -> List<Text> { @evidence().gaps.map(((_, gap)) => gap.problem) }

pub fn Checker.doubted_folders(self) -> List<Text> { @gaps().map(gap => copy gap.cut(' ').0) }

pub fn Checker.headlines(self) -> List<Text> {
  report.report(@evidence()).text.lines().filter_map(line => {
    copy (try (try line.strip_prefix("Possible exposure ")).cut_text(": ").1)
  })
}

pub fn this_tick() -> Int { pace.micros_since_boot() / procfs.micros_per_tick }

test "one sample is enough to see two files held at once" {
  var checker = start_watch()
  fake_proc.open(40, 3, "/srv/acme/deal")
  fake_proc.map(40, "/srv/globex/bid", "r--p", fake_proc.inode_of("/srv/globex/bid"))
  checker.sample_after(0s)
  expect checker.headlines() == ["pid 40 (worker) held files of acme and globex at once"]
}

test "shared memory carries a label just to those that map it, though its numbers are another's" {
  var checker = start_watch()
  fake_proc.open(40, 3, "/srv/acme/deal")
  fake_proc.open(41, 3, "/srv/globex/bid")
  kinds = ["/SYSV0000162e (deleted)", each("/memfd:draft (deleted)", "/dev/zero (deleted)")]
  var is_shared = false
  for path in if each(true, false) { kinds } else { [kinds[1], kinds[0]] } {
    (writes, reads) = (each(true, false), each(true, false))
    fake_proc.map(40, path, if writes { "rw-s" } else { "r--s" }, 56)
    if reads { fake_proc.map(41, path, "r--s", 56) }
    if writes and reads { is_shared = true }
  }

  checker.sample_after(0s)
  expect checker.has_label(41, "acme") == is_shared
}

test "a quiet workload adds nothing to the recording" {
  var checker = start_watch()
  fake_proc.open(40, 3, "/srv/acme/deal")
  fake_proc.open(40, 4, "/srv/scratch", read_write)
  Fs.denied = ["/proc/41/fd"]
  checker.sample_after(10ms)
  recorded = checker.transcript().unwritten
  for _ in 0..5 { checker.sample_after(10ms) }
  expect checker.transcript().unwritten == recorded and checker.evidence().gaps.size == 1
}

type Slot = free | busy | done
type Moves = List<(Slot, Bool, Bool)> where it.size <= 12

test "a file that's held goes by the name that it has, however it was renamed" (moves: Moves) {
  var checker = start_watch(), name = "/srv/scratch"
  for (slot, first_holds, second_holds) in moves {
    io.rename(system.any_path(name), "/srv/{slot.name}")
    name = "/srv/{slot.name}"
    for (pid, holds) in [(40, first_holds), (41, second_holds)] {
      fake_proc.close(pid, 3)
      if holds { fake_proc.open(pid, 3, name) }
    }

    checker.sample_after(10ms)
    if first_holds or second_holds {
      expect checker.evidence().name(:file(FileId(0)), checker.transcript().lines) == name
    }
  }
}

test "a file that's held by two of its names doesn't keep adding to the recording" {
  var checker = start_watch()
  file_details.make_hard_link("/srv/scratch", "/srv/link")
  fake_proc.open(40, 3, "/srv/scratch")
  fake_proc.open(each(40, 41), 4, "/srv/link")
  for _ in 0..2 { checker.sample_after(10ms) }
  lines = checker.transcript().lines
  for _ in 0..5 { checker.sample_after(10ms) }
  expect checker.transcript().lines == lines
}

test "the checker leaves itself out, and stops when the rest have ended" {
  var checker = start_watch()
  fake_proc.start(Process.pid(), parent: 40)
  checker.sample_after(10ms)
  io.remove_tree("/proc/40")
  fake_proc.set_status(41, flags: 4)
  expect not checker.sample() and checker.evidence().process_count() == 2
}
