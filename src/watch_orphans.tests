// What a watch makes of a process whose parent ended unseen.
import io
import random
import sockets { FakeSignals }
import system { Disks, FakeDisk, FakeStdout }
import unix { FakeProcess, FakeWatch }
import ./fake_proc
import ./fake_workload { start_workload }
import ./watch { interval, start_watch, this_tick, watch_pids }

with Fs, Disk, FileInfo, FileControl, Disks = FakeDisk.new(), Process = FakeProcess.new()
with unix.Watch = FakeWatch.new(), Signals = FakeSignals.new(), Stdout = FakeStdout {}

test "a watch goes on if its last process starts a child and ends while they're being listed" {
  start_workload()
  var checker = watch_pids([40])
  Fs.list.answer_next(:ok(["40"]))
  fake_proc.start(50, started: this_tick(), session: 40)
  if each(true, false) { io.remove_tree("/proc/40") } else { fake_proc.set_status(40, flags: 4) }
  expect checker.sample() and checker.follows(50)
}

type Handover { is_during_listing: Bool, leaves_zombie: Bool }
type Handovers = List<Handover> where it.size <= 12

test "a worker that keeps handing over to its child is never lost" (handovers: Handovers) {
  start_workload()
  var checker = watch_pids(if each(true, false) { [40] } else { [40, 41] }), pid = 40
  for index, handover in handovers {
    if handover.is_during_listing { Fs.list.answer_next(:ok(["41", "{pid}"])) }
    if handover.leaves_zombie {
      fake_proc.set_status(pid, flags: 4, session: 40)
    } else {
      io.remove_tree("/proc/{pid}")
    }

    pid = 50 + index
    fake_proc.start(pid, session: 40)
    if not handover.is_during_listing { expect checker.sample() and checker.follows(pid) }
  }

  expect checker.sample() and checker.follows(pid)
}

test "a descendant has its ancestor's label or the check has a gap, whoever has ended" {
  var checker = start_watch()
  ancestor = each(40, 42)  // Pid 42 is pid 40's child, and may not have been seen yet.
  has_label = each(true, false)
  was_sampled = each(true, false)
  checker.sample_after(1s)
  fake_proc.start(42, parent: 40, started: this_tick(), session: 40)
  if has_label { fake_proc.open(ancestor, 3, "/srv/acme/deal") }
  if was_sampled { checker.sample_after(1s) }

  // A go-between may end unseen, and so may an ancestor that has been seen with its label.
  has_ended = was_sampled and each(true, false)
  is_orphan = has_ended or each(true, false)
  if has_ended { io.remove_tree("/proc/{ancestor}") }
  fake_proc.start(
    50,
    parent: if is_orphan { 1 } else { ancestor },
    started: this_tick(),
    session: 40,
  )
  fake_proc.start(51, parent: 50, started: this_tick(), session: 40)
  fake_proc.open(51, 3, "/srv/globex/bid")
  checker.sample_after(1s)

  expect checker.has_label(51, "acme") == (has_label and not is_orphan)
  expect checker.evidence().gaps.size == if has_label and is_orphan { 1 } else { 0 }
}

test "a child that ended before its unseen parent leaves no gap, unless it left a child itself" {
  var checker = start_watch()
  fake_proc.open(40, 3, "/srv/acme/deal")
  checker.sample_after(1s)
  has_child = each(true, false)
  tick = this_tick()
  if has_child { fake_proc.start(51, parent: 50, started: tick, session: 40) }

  // Pid 50 is read first, and has gone by the time that its parent, 9, would be.
  fake_proc.start(50, parent: 9, started: tick, session: 40)
  Fs.read.answer_next(:ok(io.read("/proc/50/stat")))
  Fs.list.answer_next(:ok(["50", "9"]))
  io.remove_tree("/proc/50")
  checker.sample_after(0s)
  expect checker.follows(50) and checker.evidence().gaps.size == if has_child { 1 } else { 0 }
}

test "an orphan's orphan leaves a gap, though it's listed before the worker that left it" {
  var checker = start_watch()
  checker.sample_after(1s)
  (worker, converter) = each((9001, 9002), (9999, 10_000))
  fake_proc.start(Process.pid())
  for pid in [worker, converter] { fake_proc.start(pid, started: this_tick(), session: 40) }
  fake_proc.open(worker, 3, "/srv/acme/deal")
  checker.sample_after(interval)
  expect checker.gaps() is [gap] and gap.starts_with("pid {converter} (worker) lost its parent")
}

// One of several processes that start between two samples, in order. `parent` picks an earlier one,
// or pid 40.
type Birth { is_a_tick_later: Bool, is_orphan: Bool, parent: u8, holds: Bool }
type Births = List<Birth> where it.size <= 6

test "an orphan leaves a gap just if a process that may be earlier has a label, whatever the pids" (
  births: Births,
  seed: u64,
) {
  var checker = start_watch(), rng = random.new(seed), pids = [7, 300, 5000, 9001, 9002, 10_000]
  rng.shuffle(edit pids)
  fake_proc.start(Process.pid())
  checker.sample_after(1s)

  // Each lineage is a process and those that it's seen to descend from.
  var ticks = List<Int>(), lineages = List<List<Int>>()
  for index, birth in births {
    ticks.push((ticks.last() else this_tick()) + if birth.is_a_tick_later { 1 } else { 0 })
    elder = Int(birth.parent) % (index + 1)
    parent = if birth.is_orphan { 1 } else if elder == index { 40 } else { pids[elder] }
    lineages.push(if parent is 1 | 40 { [index] } else { lineages[elder] + [index] })
    fake_proc.start(pids[index], parent, ticks[index], session: 40)
    if birth.holds { fake_proc.open(pids[index], 3, "/srv/acme/deal") }
  }

  checker.sample_after(1s)
  holders = List.filled_by(births.size, index => index).filter(index => births[index].holds)
  for index, birth in births {
    may_inherit =
      holders.any(other => ticks[other] <= ticks[index] and not lineages[other].has(index))
    expect checker.gaps().count(gap => gap.starts_with("pid {pids[index]} "))
      == if birth.is_orphan and may_inherit { 1 } else { 0 }
  }
}
