// Finds the labels that a child inherits because its parent may have had them when it started.
//
// `Labels` knows when each label was first seen at a place. This follows the same routes to find
// when it was last seen not to be there. That takes every look, even those that aren't recorded.
import ./absences { Absences, Time }
import ./observations { Client, FileId, Holds, Look, Micros, Place, ProcessId, UnorderedFork }

type Worker {
  started_by: Time,  // when it had surely started
  children: List<ProcessId> = [],
  last_look: Time,  // when its latest whole look began
  // The files that it hasn't been seen to let go, each with when it was last seen not to read or
  // write that one.
  reads: Map<FileId, Time> = Map(),
  writes: Map<FileId, Time> = Map(),
}

pub type Inheritance {
  workers: Map<ProcessId, Worker> = Map(),
  pub readonly absences: Absences = Absences.new(),
}

pub fn Inheritance.new() -> Inheritance { Inheritance {} }

// Whatever a new process has, it may have had before any process started that isn't surely older.
fn before_start(started_by: Time) -> Time { started_by - 1 }

fn Worker.inherits(self, parent_last_without: Time) -> Bool { parent_last_without < @started_by }

// Returns a fork for each label that the new process inherits so far.
pub fn Inheritance.add_process(
  edit self,
  process: ProcessId,
  parent: ProcessId?,
  started_by: Int,
  at: Micros,
) -> List<UnorderedFork> {
  require not @workers.has(process)

  worker = Worker { started_by, last_look: before_start(started_by) }
  var forks = List<UnorderedFork>()
  if parent is some(elder) {
    @workers[elder].children.push(process)
    for client, time in @absences.labels_at(:process(elder)) {
      if worker.inherits(time) {
        forks.push(UnorderedFork { at, parent: elder, child: process, client })
        @absences.reach(:process(process), client, before_start(started_by))
      }
    }
  }

  @workers[process] = worker
  forks
}

// Returns the forks that pass on what this look showed, a parent's before its child's. `began` is
// none if the look couldn't see everything, since it then doesn't show the process without a label.
pub fn Inheritance.add_look(edit self, look: Look, began: Micros?) -> List<UnorderedFork> {
  // Writes come first, because what a process picks up in one look isn't written until the next.
  @workers[look.process].write(look, edit @absences)
  arrivals = @workers[look.process].arrivals(look.holds, @absences)
  @workers[look.process].add_look(look.holds, began)

  var forks = List<UnorderedFork>()
  for client, time in arrivals { @pass_on(look.process, client, time, look.at, edit forks) }
  forks
}

// Gives the process's labels to the files that it can write.
fn Worker.write(self, look: Look, edit absences: Absences) {
  claim every place: Place, client: Text, by: Time {
    absences.may_have_had(place, client, by)
      == ((old absences).may_have_had(place, client, by)
        or (place is :file(file) and @may_have_written(look, old absences, file, client, by)))
  }

  labels = absences.labels_at(:process(look.process))
  for client, time in labels {
    invariant every place: Place, other: Text, by: Time {
      absences.may_have_had(place, other, by)
        == ((old absences).may_have_had(place, other, by)
          or (not _rest.has(other)
            and place is :file(file)
            and @may_have_written(look, old absences, file, other, by)))
    }

    spec before = absences
    for index, file in look.holds.writes {
      invariant every place: Place, other: Text, by: Time {
        absences.may_have_had(place, other, by)
          == (before.may_have_had(place, other, by)
            or (other == client
              and place is :file(done)
              and look.holds.writes[..index].has(done)
              and time < by
              and (@writes.get(done) else @last_look) < by))
      }

      absences.reach(:file(file), client, max(time, @writes.get(file) else @last_look))
    }
  }
}

spec fn Worker.may_have_written(
  self,
  look: Look,
  absences: Absences,
  file: FileId,
  client: Client,
  by: Time,
) -> Bool {
  look.holds.writes.has(file)
    and absences.may_have_had(:process(look.process), client, by)
    and (@writes.get(file) else @last_look) < by
}

// A file may have had a label before its writer was looked at. The looks that showed this process
// reading it meanwhile didn't show it without the label.
spec fn Worker.may_have_read(
  self,
  file: FileId,
  absences: Absences,
  client: Client,
  by: Time,
) -> Bool {
  (absences.has(:file(file), client) and @last_look < by)
    or (absences.may_have_had(:file(file), client, by) and (@reads.get(file) else @last_look) < by)
}

// Whether these files bring a label that no look showed the process without, at this time or later.
spec fn Worker.may_have_got(
  self,
  holds: Holds,
  absences: Absences,
  client: Client,
  by: Time,
) -> Bool {
  (holds.has_client(client) and @last_look < by)
    or any file in holds.reads { @may_have_read(file, absences, client, by) }
}

spec fn is_before(times: Map<Client, Time>, client: Client, by: Time) -> Bool {
  times.get(client) is some(time) and time < by
}

// Returns the labels that these files bring, each with when the process was last seen without it.
fn Worker.arrivals(self, holds: Holds, absences: Absences) -> Map<Client, Time> {
  claim every client: Text, by: Time {
    is_before(result, client, by) == @may_have_got(holds, absences, client, by)
  }

  var arrivals = Map<Client, Time>()
  for index, held in holds.client_files {
    invariant every client: Text {
      arrivals.get(client)
        == if any done in holds.client_files[..index] { done.client == client } {
          some(@last_look)
        } else {
          none
        }
    }

    arrivals[held.client] = @last_look
  }

  for index, file in holds.reads {
    invariant every client: Text, by: Time {
      is_before(arrivals, client, by)
        == ((holds.has_client(client) and @last_look < by)
          or any done in holds.reads[..index] { @may_have_read(done, absences, client, by) })
    }

    invariant every _, time in arrivals { time <= @last_look }

    opened = @reads.get(file) else @last_look
    spec before = arrivals
    labels = absences.labels_at(:file(file))
    for client, time in labels {
      invariant every other: Text, by: Time {
        is_before(arrivals, other, by)
          == (is_before(before, other, by)
            or (not _rest.has(other) and @may_have_read(file, absences, other, by)))
      }

      invariant every _, earliest in arrivals { earliest <= @last_look }

      arrivals[client] = min(max(time, opened), arrivals.get(client) else @last_look)
    }
  }

  arrivals
}

fn Worker.add_look(edit self, holds: Holds, began: Micros?) {
  @reads = still_held(@reads, holds.reads, @last_look, began is not none)
  @writes = still_held(@writes, holds.writes, @last_look, began is not none)
  @last_look = began else @last_look
}

// Only a whole look shows that a file has been let go.
fn still_held(
  before: Map<FileId, Time>,
  shown: [FileId],
  previous: Time,
  is_whole: Bool,
) -> Map<FileId, Time> {
  claim every file: FileId {
    result.get(file)
      == if shown.has(file) {
        some(before.get(file) else previous)
      } else if is_whole {
        none
      } else {
        before.get(file)
      }
  }

  var files: Map<FileId, Time> = if is_whole { Map() } else { copy before }
  for file in shown { files[file] = before.get(file) else previous }
  files
}

// Gives a label to a process that was last seen without it at `time`, and to those that inherit it.
fn Inheritance.pass_on(
  edit self,
  process: ProcessId,
  client: Str,
  time: Time,
  at: Micros,
  edit forks: List<UnorderedFork>,
) {
  var pending: List<(ProcessId, Time)> = [(process, time)]
  while pending.pop() is some((parent, last_without)) {
    if not @absences.reach(:process(parent), client, last_without) { continue }
    for child in @workers[parent].children {
      worker = @workers[child]
      if worker.inherits(last_without) {
        forks.push(UnorderedFork { at, parent, child, client })
        pending.push((child, before_start(worker.started_by)))
      }
    }
  }
}
