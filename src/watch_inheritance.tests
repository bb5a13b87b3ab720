// Which of its parent's labels a child gets in a watch.
import random
import sim
import sockets { FakeSignals }
import system { Disks, FakeDisk, FakeStdout }
import tasks
import unix { FakeProcess, FakeWatch }
import ./fake_proc
import ./fake_workload { client_files, scratch_files, start_workload }
import ./pace { micros_since_boot }
import ./procfs
import ./watch { Checker, start_watch, this_tick, watch_pids }

with Fs, Disk, FileInfo, FileControl, Disks = FakeDisk.new(), Process = FakeProcess.new()
with unix.Watch = FakeWatch.new(), Signals = FakeSignals.new(), Stdout = FakeStdout {}

test "a child inherits a label unless its parent was seen without it after the child's tick" {
  sim.set_max_delay(0ms)  // Each look has to fall inside its tick.
  var checker = start_watch()
  checker.sample_after(1005ms - micros_since_boot() % procfs.micros_per_tick * 1us)
  fake_proc.open(40, 3, "/srv/acme/deal")
  checker.sample_after(10ms)
  tick = this_tick()

  for (pid, started) in [(50, tick - 2), (51, tick - 1), (52, tick), (53, tick + 1)] {
    fake_proc.start(pid, parent: 40, started: started)
    fake_proc.open(pid, 3, "/srv/globex/bid")
  }

  checker.sample_after(1s)
  expect checker.headlines() == [51, 52, 53].map(
    pid => "material of acme and globex could have been carried to pid {pid} (worker)"
  )
  expect checker.evidence().tracker
      .findings()
      .map(finding => finding.first[1].route is :inherited(_))
    == [false, false, true]
}

test "a parent that couldn't be read wasn't seen without a label" {
  var checker = start_watch()
  fake_proc.start(50, parent: 40, started: this_tick())
  Fs.denied = ["/proc/40/fd"]
  checker.sample_after(1s)
  Fs.denied = []
  fake_proc.open(40, 3, "/srv/acme/deal")
  checker.sample_after(1s)
  expect checker.has_label(50, "acme")
}

test "a slow look doesn't show a parent without a label after a start that came partway" {
  var checker = start_watch()
  began = micros_since_boot()
  for time in [began, began + 50_000] { Process.read_clock.answer_next(time * 1000) }
  checker.look_at(40)
  fake_proc.open(40, 3, "/srv/acme/deal")
  fake_proc.start(50, parent: 40, started: began / procfs.micros_per_tick + 2)
  checker.sample_after(1s)
  expect checker.has_label(50, "acme")
}

test "a child that's started straight after an open inherits the label" {
  var checker = start_watch()
  checker.sample_after(1s)
  fake_proc.open(40, 3, "/srv/acme/deal")
  fake_proc.start(50, parent: 40, started: this_tick())
  fake_proc.open(50, 3, "/srv/globex/bid")
  checker.sample_after(each(1ms, 10ms, 1s))
  expect checker.headlines()
    == ["material of acme and globex could have been carried to pid 50 (worker)"]
}

// The rest checks inheritance against what really happened in a generated workload, of which the
// watch only gets samples. No file is closed, so only the order of events can go unseen.

type Holder = pid(Int) | path(Text)

// Where material has got to, if it crosses each open route at once.
type Spread {
  reached: Set<(Holder, Text)> = Set.of(client_files.map(file => (Holder.path(file.1), file.0))),
  routes: Set<(Holder, Holder)> = Set(),
}

fn Spread.open(edit self, from: Holder, to: Holder) {
  @routes.add((from, to))
  loop {
    count = @reached.size
    for (source, target) in @routes {
      for (client, _) in client_files {
        if @reached.has((source, client)) { @reached.add((target, client)) }
      }
    }

    if @reached.size == count { return }
  }
}

fn Spread.close_routes_to_children(edit self) {
  @routes.retain(route => route is not (:pid(_), :pid(_)))
}

type Workload {
  rng: random.Rng,
  pids: List<Int> = [40, 41],
  unsampled: List<(Int, Int)> = [],  // the parents and children that no sample has shown yet
  descriptors: Int = 0,
  actual: Spread = Spread {},    // a child gets what its parent had as it started
  possible: Spread = Spread {},  // it gets whatever its parent could have had by the next sample
}

fn Workload.pause(edit self) { _ = tasks.sleep([1ms, 1ms, 4ms, 10ms, 1s][@rng.below(5)]) }

// Has one process start a child, or open a file.
fn Workload.act(edit self) {
  pid = @pids[@rng.below(@pids.size)]
  if @rng.below(3) == 0 {
    child = 40 + @pids.size
    fake_proc.start(child, parent: pid, started: this_tick())
    @pids.push(child)
    @unsampled.push((pid, child))
    @possible.open(:pid(pid), :pid(child))
    @actual.open(:pid(pid), :pid(child))
    @actual.close_routes_to_children()
    return
  }

  use = @rng.below(3)
  path = if use == 0 { client_files[@rng.below(2)].1 } else { scratch_files[@rng.below(2)] }
  writes = use == 1
  @descriptors += 1
  fake_proc.open(
    pid,
    @descriptors,
    path,
    if writes { fake_proc.write_only } else { fake_proc.read_only },
  )

  (process, file) = (Holder.pid(pid), Holder.path(path))
  (from, to) = if writes { (process, file) } else { (file, process) }
  @actual.open(from, to)
  @possible.open(from, to)
}

fn Workload.sample(edit self, edit checker: Checker) {
  @pause()
  expect checker.sample()

  // No earlier look at the parent came after the start, so it wasn't seen without these labels.
  for (parent, child) in @unsampled {
    for (client, _) in client_files {
      expect checker.has_label(child, client) or not checker.has_label(parent, client)
    }
  }

  @unsampled.clear()
  @possible.close_routes_to_children()
}

fn check_inheritance(seed: u64, is_stopped: Bool) {
  sim.set_max_delay(0ms)  // Several events have to fall inside one tick.
  start_workload()
  var workload = Workload { rng: random.new(seed) }
  for _ in 0..workload.rng.below(4) {
    workload.act()
    workload.pause()
  }

  // The user may name a process as well as its ancestor, in either order.
  var roots = workload.pids.filter(pid => pid <= 41 or workload.rng.below(2) == 0)
  workload.rng.shuffle(edit roots)
  var checker = watch_pids(roots)
  for _ in 0..14 {
    if workload.rng.below(4) == 0 { workload.sample(edit checker) }
    if workload.rng.below(3) == 0 { workload.pause() }
    workload.act()
  }

  if is_stopped {
    workload.pause()
    checker.set_interval(forever)  // The pauses were meant, and aren't stalls.
    checker.run_for(0s)
  } else {
    // A label can take two samples to cross each scratch file.
    for _ in 0..=2 * scratch_files.size { workload.sample(edit checker) }
  }

  for pid in workload.pids {
    for (client, _) in client_files {
      if checker.has_label(pid, client) {
        expect workload.possible.reached.has((:pid(pid), client))
      } else {
        expect not workload.actual.reached.has((:pid(pid), client))
      }
    }
  }
}

test "a process gets every label that reached it, and none that the samples rule out" (seed: u64) {
  check_inheritance(seed, is_stopped: false)
}

test "a process gets just the labels that may have reached it, though the watch stops at once" (
  seed: u64,
) {
  check_inheritance(seed, is_stopped: true)
}
