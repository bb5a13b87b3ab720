// Samples a running workload, and writes the recording to standard output.
import io
import sockets
import unix
import ./catalog { Catalog }
import ./family { Change, Family, Member }
import ./handles { Handles }
import ./inheritance { Inheritance }
import ./observations { Fork, Look, Micros, ProcessId }
import ./policy { Policy }
import ./probe
import ./procfs { Status }
import ./recording { Begin, End, Entry, Evidence, Gap, ProcessName }

pub data NotRunning { pid: Int }

pub type Watch {
  pub readonly evidence: Evidence,
  catalog: Catalog,
  handles: Handles,
  family: Family = Family.new(),
  inheritance: Inheritance = Inheritance.new(),
  began: Int,  // in microseconds since boot, which is the clock that processes' starts are on
  samples: Size = 0,
  problems: Set<(ProcessId, Text)> = Set(),  // those that have been recorded
  lines: Size = 1,
  unwritten: Text,
}
  claim @evidence.tracker.history.ends_before(@lines + 1)
  claim @problems.is_empty() or not @evidence.gaps.is_empty()
  claim every method { @evidence.gaps.size >= old @evidence.gaps.size }

fn micros_since_boot() -> Int { Process.read_clock(:since_boot) / 1000 }

// The checker may have been started by the workload, and isn't part of it.
fn other_processes() -> Map<Int, Status> {
  var running = probe.running_processes()
  _ = running.swap_remove(Process.pid())
  running
}

// `roots` are the pids of the workload's first processes.
pub fn Watch.new(
  policy: Policy,
  take catalog: Catalog,
  take handles: Handles,
  roots: [Int],
) -> Watch {
  begin = Begin { time: Clock.now(), policy }
  var watch = Watch {
    evidence: Evidence.new(begin),
    catalog,
    handles,
    began: micros_since_boot(),
    unwritten: Entry.begin(begin).to_line(),
  }

  running = other_processes()
  listed = watch.now()
  for pid in roots {
    status = running.get(pid) else fail NotRunning { pid }
    if status.has_ended() { fail NotRunning { pid } }
  }

  for change in watch.family.join_roots(Set.of(roots), running) {
    watch.record_change(change, listed)
  }

  watch
}

fn Watch.now(self) -> Micros { micros_since_boot() - @began }

// Returns false if the entry told nothing new, and was left out.
fn Watch.record(edit self, entry: Entry) -> ignorable Bool {
  // An entry is written exactly when the evidence takes it, and on the line that findings will
  // cite.
  claim any Evidence.add(_, added, line) returned is_news {
    added == entry and line == old @lines + 1 and is_news == result
  }

  claim @lines == old @lines + if result { 1 } else { 0 }
  claim if result {
    @unwritten == old @unwritten + entry.to_line()
  } else {
    @unwritten == old @unwritten
  }

  if not @evidence.add(entry, @lines + 1) { return false }
  @lines += 1
  @unwritten.add(entry.to_line())
  true
}

pub fn Watch.record_gap(edit self, problem: Str) {
  claim not @evidence.gaps.is_empty()

  @record(:gap(Gap { at: @now(), problem }))
}

// `listed` is when the processes had been listed.
fn Watch.record_change(edit self, change: Change, listed: Micros) {
  :joined(member, _) | :renamed(member) = change
  status = member.status
  @record(:process(ProcessName { process: member.id, pid: status.pid, command: status.command }))

  :joined(_, parent) = change else return

  // Linux only says in which tick a process started. What its parent was seen with before that tick
  // surely came first. Before the watch, nothing was seen.
  tick = status.started * procfs.micros_per_tick - @began
  if parent is some(elder) and Micros.of(tick) is some(at) {
    @record(:fork(Fork { at, parent: elder, child: member.id }))
  }

  started_by = min(tick + procfs.micros_per_tick, listed)
  for fork in @inheritance.add_process(member.id, parent, started_by, listed) {
    @record(:unordered_fork(fork))
  }
}

// Returns true if it saw anything new.
fn Watch.look_at(edit self, member: Member) -> ignorable Bool {
  // Whatever couldn't be read leaves a gap.
  claim every probe.read_files(_, _) returned found {
    if found is some(reading) and not reading.problems.is_empty() { not @evidence.gaps.is_empty() }
  }

  began = @now()
  reading = probe.read_files(member.status, edit @handles) else return false
  at = @now()
  for problem in reading.problems {
    if not @problems.has((member.id, problem)) {
      @record_gap(problem)
      @problems.add((member.id, problem))
    }
  }

  (holds, names) = @catalog.identify(reading.files)
  for name in names { @record(:file(name)) }
  look = Look { at, process: member.id, holds }
  is_news = @record(:look(look))
  for fork in @inheritance.add_look(look, if reading.problems.is_empty() { began } else { none }) {
    @record(:unordered_fork(fork))
  }

  is_news
}

// Looks at each of the workload's processes. Returns false if they've all ended.
fn Watch.sample(edit self) -> Bool {
  running = other_processes()
  listed = @now()
  for change in @family.update(running) { @record_change(change, listed) }

  living = @family.members.values().filter(member => not member.status.has_ended())
  for member in living {
    // It takes two looks to show that files were held together, so don't wait for the next sample.
    if @look_at(member) { @look_at(member) }
  }

  @samples += 1
  not living.is_empty()
}

fn Watch.flush(edit self) {
  if @unwritten.is_empty() { return }
  io.write_stdout(@unwritten)
  @unwritten.clear()
}

// Samples until the workload ends, `limit` has passed or a signal arrives.
pub fn Watch.run(edit self, interval: Duration, limit: Duration, signals: sockets.SignalQueue) {
  loop {
    due = @now() * 1us + interval
    is_running = @sample()
    @flush()
    if @samples == 1 { Log.line("one-client: watching") }

    elapsed = @now() * 1us
    if not is_running or elapsed >= limit { break }
    if signals.next(wait: max(min(due, limit) - elapsed, 0s)) is not none { break }
  }

  @record(:end(End { at: @now(), samples: @samples }))
  @flush()
}
