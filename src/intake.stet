// Queues what a watch sees, and records it in that order.
//
// Samples are taken while the clients' folders are still being listed. A file that's held by a hard
// link isn't known for a client's until then, so what those samples show has to wait here.
import ./catalog { Catalog }
import ./doubts { Doubts }
import ./family { Change }
import ./observations { ClientFile, Look, Micros }
import ./orphans { Orphans }
import ./policy { Folders }
import ./procfs
import ./raw_look { RawLook }
import ./recorder { Recorder }
import ./recording { Begin, End, Evidence, Gap, ProcessName }
import ./visits { Arrival, Finds, Period }

pub type Event =
  | changed(Change, listed: Micros)  // `listed` is when the processes had been listed
  // `arrived` is what had come into the clients' folders by the look's end.
  | looked(RawLook, Period, arrived: List<Arrival>)
  | arrived(List<Arrival>)
  | orphaned(Orphans, at: Micros)

pub type Intake {
  pub readonly recorder: Recorder,
  catalog: Catalog,
  waiting: Deque<Event> = Deque(),
  began: Int,  // when the watch did, in microseconds since boot
}
  claim every method { @evidence().gaps.size >= old @evidence().gaps.size }

pub fn Intake.new(begin: Begin, take folders: Folders, began: Int) -> Intake {
  Intake { recorder: Recorder.new(begin), catalog: Catalog.new(folders), began }
}

pub fn Intake.evidence(self) -> read Evidence { @recorder.transcript.evidence }

pub fn Intake.is_empty(self) -> Bool { @waiting.is_empty() }

pub fn Intake.push(edit self, take event: Event) {
  claim identical(@waiting.items(), (old @waiting).items() + [event])

  @waiting.push_back(event)
}

// Returns true for a look that told anything new.
pub fn Intake.record_next(edit self, edit doubts: Doubts) -> Bool {
  claim if succeeds and not (old self).is_empty() {
    identical(@waiting.items(), (old @waiting).items()[1..])
  }

  // The recorder gets the look that has waited longest. It only shows a process without a label if
  // it could read everything.
  claim before Recorder.add_look(_, look, whole_since) {
    (old @waiting).first() is some(:looked(raw, _, _))
      and look.process == raw.process
      and look.at == raw.at
      and whole_since == if raw.reading.problems.is_empty() { some(raw.began) } else { none }
  }

  match take (@waiting.pop_front() else return false) {
    :changed(change, listed) => @record_change(change, listed)
    :looked(raw, period, arrived) => return @record_look(raw, period, arrived, edit doubts)
    :arrived(files) => @record_owners(@catalog.index(files))
    :orphaned(orphans, at) => for gap in orphans.gaps(@recorder.transcript, at) { @record_gap(gap) }
  }

  false
}

// Those that were there when the watch began are a client's in every look. Returns the rest.
pub fn Intake.index_originals(edit self, take finds: Finds) -> List<Arrival> {
  @catalog.index(finds.originals)
  finds.arrived
}

fn Intake.record_change(edit self, change: Change, listed: Micros) {
  :joined(member, _) | :renamed(member) = change
  status = member.status
  @recorder.add_note(:process(ProcessName {
    process: member.id,
    pid: status.pid,
    command: status.command,
  }))

  :joined(_, parent) = change else return

  // Linux only says in which tick a process started, but it had by the time that it was listed.
  tick = min(status.started * procfs.micros_per_tick - @began, listed)
  started_by = min(tick + procfs.micros_per_tick, listed)
  @recorder.add_process(member.id, parent, tick, started_by, listed)
}

fn Intake.record_look(
  edit self,
  raw: RawLook,
  period: Period,
  arrived: [Arrival],
  edit doubts: Doubts,
) -> Bool {
  held = @catalog.identify(raw.process, raw.reading.files, period, arrived)
  doubts.add_held(held)
  for name in held.names { @recorder.add_note(:file(name)) }
  @record_owners(held.new_owners)
  whole_since: Micros? = if raw.reading.problems.is_empty() { raw.began } else { none }
  @recorder.add_look(Look { at: raw.at, process: raw.process, holds: held.holds }, whole_since)
}

// A lock or a log stops being one in a client's folder, even if nobody holds it again. Any file may
// be tried as one later, so this is recorded whatever its kind.
fn Intake.record_owners(edit self, new_owners: [ClientFile]) {
  for owned in new_owners { @recorder.add_note(:client_file(owned)) }
}

// A gap doesn't wait for the events before it.
pub fn Intake.record_gap(edit self, gap: Gap) {
  claim not @evidence().gaps.is_empty()

  @recorder.add_note(:gap(gap))
}

pub fn Intake.record_end(edit self, end: End) { @recorder.add_note(:end(end)) }

pub fn Intake.flush(edit self) { @recorder.flush() }
