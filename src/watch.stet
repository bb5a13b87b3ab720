// Samples a running workload, and writes the recording to standard output.
import sockets
import tasks
import unix
import ./absences { Time }
import ./arrivals { Arrivals }
import ./family { Family, Member }
import ./handles { Handles }
import ./intake { Event, Intake }
import ./observations { Client, Micros, Place, ProcessId }
import ./orphans { Orphans }
import ./pace { Pace }
import ./probe
import ./procfs { Status }
import ./raw_look { RawLook }
import ./recording { Begin, End, Evidence, Gap }
import ./roots { Roots }
import ./setup { Setup }
import ./stamps
import ./waypoints { Waypoints }

pub data NotRunning { pid: Int }

pub type Watch {
  intake: Intake,
  arrivals: Arrivals,
  handles: Handles,
  family: Family = Family.new(),
  pace: Pace,
  samples: Size = 0,
  problems: Set<(ProcessId, Text)> = Set(),  // those that have been recorded
  doubted: Set<Text> = Set(),                // the clients' folders that a gap has named
}
  claim (@problems.is_empty() and @doubted.is_empty()) or not @evidence().gaps.is_empty()
  claim every method { @evidence().gaps.size >= old @evidence().gaps.size }
  claim every method { (old self).is_starting() or not @is_starting() }

// The checker may have been started by the workload, and isn't part of it.
fn other_processes() -> Map<Int, Status> {
  var running = probe.running_processes()
  _ = running.swap_remove(Process.pid())
  running
}

// `pids` are those of the workload's first processes.
pub fn Watch.new(
  policy_file: Path,
  take handles: Handles,
  pids: [Int],
  interval: Duration,
) -> Watch {
  // These come first, so that whatever follows counts as part of the watch.
  (time, pace) = (Clock.now(), Pace.new(interval))
  running = other_processes()
  listed = pace.now()

  Setup { policy, folders, paths } = setup.load_policy(policy_file)
  var watch = Watch {
    intake: Intake.new(Begin { time, policy }, folders, pace.began),
    arrivals: Arrivals.follow(Roots.new(policy, Waypoints.new(paths, folders, time)), time),
    handles,
    pace,
  }

  for pid in pids {
    status = running.get(pid) else fail NotRunning { pid }
    if status.has_ended() { fail NotRunning { pid } }
  }

  for change in watch.family.join_roots(Set.of(pids), running) {
    watch.add(:changed(change, listed))
  }

  watch
}

pub fn Watch.evidence(self) -> read Evidence { @intake.evidence() }

fn Watch.record_gap(edit self, problem: Str) {
  claim not @evidence().gaps.is_empty()

  @intake.record_gap(Gap { at: @pace.now(), problem })
}

fn Watch.is_starting(self) -> Bool { @arrivals.is_listing() or not @intake.is_empty() }

// Queues an event, and records the oldest once the folders have been listed. Returns false if this
// one is known to have told nothing new.
fn Watch.add(edit self, take event: Event) -> ignorable Bool {
  @intake.push(event)
  if @arrivals.is_listing() { return true }

  is_news = @record_next()
  is_still_waiting = not @intake.is_empty()
  is_news or is_still_waiting
}

fn Watch.record_next(edit self) -> ignorable Bool {
  proved require not @arrivals.is_listing()

  @intake.record_next(edit @arrivals.doubts)
}

fn Watch.list_more(edit self) {
  arrived = @intake.index_originals(@arrivals.list_more(edit @handles))
  if not arrived.is_empty() { @add(:arrived(arrived)) }
}

spec fn Watch.has_doubts(self) -> Bool {
  any folder: Text { @arrivals.doubts.has(folder) }
}

// Leaves a gap for each client's folder whose files aren't all known, unless it has one.
fn Watch.record_doubts(edit self) {
  claim if @has_doubts() { not @evidence().gaps.is_empty() }

  for index, doubt in @arrivals.doubts.all() {
    invariant index == 0 or not @evidence().gaps.is_empty()

    if @doubted.has(doubt.folder) { continue }
    @record_gap("{doubt.folder} {doubt.problem}")
    @doubted.add(doubt.folder)
  }
}

// Returns true if it may have seen anything new.
fn Watch.look_at(edit self, member: Member) -> ignorable Bool {
  // Whatever couldn't be read leaves a gap.
  claim every probe.read_files(_, _) returned found {
    if found is some(reading) and not reading.problems.is_empty() {
      not @evidence().gaps.is_empty()
    }
  }

  // What's queued is just what was read.
  claim before Intake.push(_, event) {
    event is :looked(raw, _, _)
      and raw.process == member.id
      and last probe.read_files(member.status) returned found
      and found == raw.reading
  }

  look = RawLook.of(member, @pace, edit @handles) else return false
  for index, problem in look.reading.problems {
    invariant index == 0 or not @evidence().gaps.is_empty()

    if not @problems.has((member.id, problem)) {
      @record_gap(problem)
      @problems.add((member.id, problem))
    }
  }

  period = @arrivals.period
  arrived = @intake.index_originals(@arrivals.poll(edit @handles))
  @add(:looked(look, period, arrived))
}

// It takes two looks to show that files were held together, so don't wait for the next sample.
fn Watch.look_and_confirm(edit self, member: Member) {
  if @look_at(member) { @look_at(member) }
}

// Looks at a process again whenever there's news of a label at it, or at a file that it reads,
// until each label has got as far as it can. Just the files of the last sample count, so a workload
// can't keep this going by making new ones.
fn Watch.follow_held_routes(edit self, members: [Member]) {
  // `Inheritance` isn't told who reads a lock, whose labels are news once it stops being one.
  sources = members.map(member => {
    Set.of(
      @intake.recorder.inheritance.sources(member.id) + @evidence().tracker.latest_reads(member.id)
    ).keys()
  })

  var followed = members.map(_ => List<(Place, Client, Time)>())
  loop {
    var is_done = true
    @check_pace(@pace.now())
    for index, member in members {
      giving = sources[index].filter(place => not @evidence().tracker.kinds.is_lock(place))
      labels = @intake.recorder.inheritance.absences.labels_among(giving)
      if labels == followed[index] { continue }
      followed[index] = labels
      is_done = false
      @look_and_confirm(member)
    }

    if is_done { return }
  }
}

// Looks at each of the workload's processes. Returns false if they've all ended.
fn Watch.sample(edit self, is_last: Bool = false) -> Bool {
  running = other_processes()
  listed = @pace.now()
  changes = @family.update(running)
  for change in changes { @add(:changed(change, listed)) }
  orphans = Orphans.among(changes)

  living = @family.members.values().filter(member => not member.status.has_ended())
  for member in living { @look_and_confirm(member) }
  if is_last { @follow_held_routes(living) }

  // This comes after the looks, which may be the first to show an ancestor's label.
  if not orphans.is_empty() { @add(:orphaned(orphans, @pace.now())) }

  @arrivals.check_roots()
  @record_doubts()

  @samples += 1
  not living.is_empty()
}

// Starts the time of the next sample, and leaves a gap if it's late.
fn Watch.check_pace(edit self, now: Micros) {
  claim @pace.sample_began == now
  claim if (now - old @pace.sample_began) * 1us > @pace.interval + 1s {
    not @evidence().gaps.is_empty()
  }

  if @pace.begin_sample(now) is some(stall) { @record_gap(stall) }
}

// Lists the clients' folders, and then records what was seen meanwhile. It breaks off when a sample
// is due.
fn Watch.start_up(edit self, due: Duration) {
  proved require @is_starting()

  loop {
    if @arrivals.is_listing() { @list_more() } else { @record_next() }
    if not @is_starting() { break }
    if @pace.elapsed() >= due { return }
  }

  // Until then, a change to a file could be stamped with a time before the command.
  _ = tasks.sleep(@pace.time_until(stamps.clock_lag))
  for problem in copy @arrivals.doubts.unreadable { @record_gap(problem) }
}

// Samples until the workload ends, or just once more after `limit` has passed or a signal arrives.
// None of those counts until it has started up.
pub fn Watch.run(edit self, limit: Duration, signals: sockets.SignalQueue) {
  // Rule 6, for a doubt that arose at any time up to the end.
  claim if succeeds and @has_doubts() { not @evidence().gaps.is_empty() }

  // A client's folder that couldn't be read leaves a gap.
  claim if succeeds {
    @arrivals.doubts.unreadable.is_empty() or not @evidence().gaps.is_empty()
  }

  // It doesn't end before the folders have been listed, and all that it saw has been recorded.
  claim if succeeds { not @is_starting() }

  var due = stamps.clock_lag      // Small folders have been listed by then.
  var deadline: Duration? = none  // none until it has started up
  loop {
    invariant deadline is none or not @is_starting()

    if @is_starting() { @start_up(due) }
    has_just_started = deadline is none and not @is_starting()
    if has_just_started { deadline = @pace.elapsed() + limit }

    @check_pace(@pace.now())
    is_last = @pace.sample_began * 1us >= (deadline else forever)
    is_running = @sample(is_last)
    due = @pace.next_due(@is_starting())
    stop = deadline else continue

    @intake.flush()
    if has_just_started { Log.line("one-client: watching") }
    if is_last or not is_running { return @finish() }
    if signals.next(wait: @pace.time_until(min(due, stop))) is not none { deadline = 0s }
  }
}

fn Watch.finish(edit self) {
  claim if succeeds and @has_doubts() { not @evidence().gaps.is_empty() }

  @add(:arrived(@arrivals.finish(edit @handles).arrived))
  @record_doubts()
  ended = @pace.now()
  @check_pace(ended)
  @intake.record_end(End { at: ended, samples: @samples })
  @intake.flush()
}
