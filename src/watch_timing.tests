// Watches that stall, start slowly or stop while a route is held.
import random
import sockets { FakeSignals }
import system { Disks, FakeDisk, FakeStdout }
import tasks
import unix { FakeProcess, FakeWatch }
import ./fake_proc { make_file }
import ./fake_workload { start_workload }
import ./watch { Checker, start_watch, watch_pids }

with Fs, Disk, FileInfo, FileControl, Disks = FakeDisk.new(), Process = FakeProcess.new()
with unix.Watch = FakeWatch.new(), Signals = FakeSignals.new(), Stdout = FakeStdout {}

test "a stall leaves a gap wherever it falls in a watch of one sample" {
  var rehearsal = start_watch()
  before = Process.read_clock.calls.size
  rehearsal.run_for(0s)
  readings = Process.read_clock.calls.size - before

  var checker = watch_pids([40, 41])
  now = Process.read_clock(:since_boot)
  for _ in 0..each(0..readings) { Process.read_clock.answer_next(now) }
  Process.time_asleep += 2s
  checker.run_for(0s)
  expect checker.evidence().gaps.size == 1
}

test "a slow start is part of the watch, and isn't taken out of its time limit" {
  start_workload()
  var checker = Checker.new([40])
  delay = each(500ms, 2s)
  _ = tasks.sleep(delay)
  checker.run_for(300ms)
  expect checker.evidence().end is some(end) and end.at * 1us >= delay + 300ms
  expect checker.gaps().count(gap => gap.starts_with("the watch stalled"))
    == if delay > 1s { 1 } else { 0 }
}

// Has each worker write a file that the next one reads, except for the reader at `broken_at`.
fn hold_route(pids: [Int], broken_at: Int?) {
  fake_proc.open(pids[0], 3, "/srv/acme/deal")
  for index in 1..pids.size {
    make_file("/srv/s{index}")
    fake_proc.open(pids[index - 1], 4, "/srv/s{index}", fake_proc.write_only)
    if broken_at != index { fake_proc.open(pids[index], 3, "/srv/s{index}") }
  }
}

type Stop = at_once | limit | signal
type RouteLength = Int where 2 <= it <= 9

test "a label reaches the end of any route that's held when the watch stops" (
  length: RouteLength,
  seed: u64,
) {
  var rng = random.new(seed), pids = List.filled_by(length, index => 50 + index)
  rng.shuffle(edit pids)
  broken_at = if rng.below(3) == 0 { some(1 + rng.below(length - 1)) } else { none }
  start_workload()
  for pid in pids { fake_proc.start(pid) }
  var checker = watch_pids(pids.sorted())

  stop = each(Stop.all)
  if stop is :at_once {
    hold_route(pids, broken_at)
    checker.run_for(0s)
  } else {
    // The route is made after the first sample, and the watch stops before the next is due.
    checker.set_interval(1m)
    if stop is :signal { Signals.after(30s, :int) }
    _ = tasks.all(
      () => checker.run_for(if stop is :limit { 30s } else { forever }),
      () => {
        _ = tasks.sleep(10s)
        hold_route(pids, broken_at)
      },
    )
  }

  expect pids.filter(pid => checker.has_label(pid, "acme")) == pids[..(broken_at else length)]
  expect checker.evidence().gaps.is_empty()
}
