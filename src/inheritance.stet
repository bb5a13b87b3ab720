// Finds the labels that a child inherits because its parent may have had them when it started.
//
// `Labels` knows when each label was first seen at a place. This follows the same routes to find
// when it was last seen not to be there. That takes every look, even those that aren't recorded.
import ./observations { Client, FileId, Look, Micros, Place, ProcessId, UnorderedFork }

// Microseconds since the watch began, which are negative before that.
type Time = Int

type Worker {
  started_by: Time,  // when it had surely started
  children: List<ProcessId> = [],
  last_look: Time,  // when its latest whole look began
  // The files that it hasn't been seen to let go, each with when it was last seen not to read or
  // write that one.
  reads: Map<FileId, Time> = Map(),
  writes: Map<FileId, Time> = Map(),
}

pub type Inheritance {
  workers: Map<ProcessId, Worker> = Map(),
  last_without: Map<Place, Map<Client, Time>> = Map(),
}

pub fn Inheritance.new() -> Inheritance { Inheritance {} }

// Whatever a new process has, it may have had before any process started that isn't surely older.
fn before_start(started_by: Time) -> Time { started_by - 1 }

fn Worker.inherits(self, parent_last_without: Time) -> Bool { parent_last_without < @started_by }

// Returns a fork for each label that the new process inherits so far.
pub fn Inheritance.add_process(
  edit self,
  process: ProcessId,
  parent: ProcessId?,
  started_by: Int,
  at: Micros,
) -> List<UnorderedFork> {
  worker = Worker { started_by, last_look: before_start(started_by) }
  @workers[process] = worker
  elder = parent else return []
  @workers[elder].children.push(process)

  var forks = List<UnorderedFork>()
  for client, time in @labels_at(:process(elder)) {
    if worker.inherits(time) {
      forks.push(UnorderedFork { at, parent: elder, child: process, client })
      @reach(:process(process), client, before_start(started_by))
    }
  }

  forks
}

// Returns the forks that pass on what this look showed, a parent's before its child's. `began` is
// none if the look couldn't see everything, since it then doesn't show the process without a label.
pub fn Inheritance.add_look(edit self, look: Look, began: Micros?) -> List<UnorderedFork> {
  (process, holds) = (look.process, look.holds)
  edit worker = @workers[process]
  previous = worker.last_look
  reads = still_held(worker.reads, holds.reads, previous, began is not none)
  writes = still_held(worker.writes, holds.writes, previous, began is not none)
  worker = Worker { ..worker, last_look: began else previous, reads, writes }

  // Writes come first, because what a process picks up in one look isn't written until the next.
  for client, time in @labels_at(:process(process)) {
    for file in holds.writes { @reach(:file(file), client, max(time, writes[file])) }
  }

  var forks = List<UnorderedFork>()
  for held in holds.client_files {
    forks.append(@pass_on(process, held.client, previous, look.at))
  }

  // A file may have had a label before its writer was looked at. The looks that showed this process
  // reading it meanwhile didn't show it without the label.
  for file in holds.reads {
    opened = reads[file]
    for client, time in @labels_at(:file(file)) {
      forks.append(@pass_on(process, client, min(max(time, opened), previous), look.at))
    }
  }

  forks
}

// Only a whole look shows that a file has been let go.
fn still_held(
  before: Map<FileId, Time>,
  shown: [FileId],
  previous: Time,
  is_whole: Bool,
) -> Map<FileId, Time> {
  var files: Map<FileId, Time> = if is_whole { Map() } else { before }
  for file in shown { files[file] = before.get(file) else previous }
  files
}

fn Inheritance.labels_at(self, place: Place) -> Map<Client, Time> {
  @last_without.get(place) else Map()
}

// Notes that a label may have reached a place at any time after this one. Returns true if that's
// earlier than any other route could have brought it.
fn Inheritance.reach(edit self, place: Place, client: Str, time: Time) -> ignorable Bool {
  edit labels = @last_without.get_or_insert(place, Map())
  if labels.get(client) is some(known) and known <= time { return false }
  labels[client] = time
  true
}

// Gives a label to a process that was last seen without it at `time`, and to those that inherit it.
fn Inheritance.pass_on(
  edit self,
  process: ProcessId,
  client: Str,
  time: Time,
  at: Micros,
) -> List<UnorderedFork> {
  var forks = List<UnorderedFork>(), pending: List<(ProcessId, Time)> = [(process, time)]
  while pending.pop() is some((parent, last_without)) {
    if not @reach(:process(parent), client, last_without) { continue }
    for child in @workers[parent].children {
      worker = @workers[child]
      if worker.inherits(last_without) {
        forks.push(UnorderedFork { at, parent, child, client })
        pending.push((child, before_start(worker.started_by)))
      }
    }
  }

  forks
}
