// Works out, for one process, how early each label may have passed between it and its files.
import ./absences { Absences, Time }
import ./observations { Client, FileId, Holds, Look, Micros, Place, ProcessId }

pub data Worker {
  started_by: Time,  // when it had surely started
  children: List<ProcessId> = [],
  last_look: Time,  // when its latest whole look began
  // The files that it hasn't been seen to let go, each with when it was last seen not to read or
  // write that one.
  reads: Map<FileId, Time> = Map(),
  writes: Map<FileId, Time> = Map(),
}

pub fn Worker.inherits(self, parent_last_without: Time) -> Bool {
  parent_last_without < @started_by
}

// Gives the process's labels to the files that it can write.
pub fn Worker.write(self, look: Look, edit absences: Absences) {
  claim every place: Place, client: Text, by: Int {
    absences.may_have_had(place, client, by)
      == ((old absences).may_have_had(place, client, by)
        or (place is :file(file) and @may_have_written(look, old absences, file, client, by)))
  }

  labels = absences.labels_at(:process(look.process))
  for client, time in labels {
    invariant every place: Place, other: Text, by: Int {
      absences.may_have_had(place, other, by)
        == ((old absences).may_have_had(place, other, by)
          or (not _rest.has(other)
            and place is :file(file)
            and @may_have_written(look, old absences, file, other, by)))
    }

    spec before = absences
    for index, file in look.holds.writes {
      invariant every place: Place, other: Text, by: Int {
        absences.may_have_had(place, other, by)
          == (before.may_have_had(place, other, by)
            or (other == client
              and place is :file(done)
              and look.holds.writes[..index].has(done)
              and time < by
              and (@writes.get(done) else @last_look) < by))
      }

      absences.reach(:file(file), client, max(time, @writes.get(file) else @last_look))
    }
  }
}

pub spec fn Worker.may_have_written(
  self,
  look: Look,
  absences: Absences,
  file: FileId,
  client: Client,
  by: Int,
) -> Bool {
  look.holds.writes.has(file)
    and absences.may_have_had(:process(look.process), client, by)
    and (@writes.get(file) else @last_look) < by
}

// A file may have had a label before its writer was looked at. The looks that showed this process
// reading it meanwhile didn't show it without the label.
spec fn Worker.may_have_read(
  self,
  file: FileId,
  absences: Absences,
  client: Client,
  by: Int,
) -> Bool {
  (absences.has(:file(file), client) and @last_look < by)
    or (absences.may_have_had(:file(file), client, by) and (@reads.get(file) else @last_look) < by)
}

// Whether these files bring a label that no look showed the process without, at this time or later.
pub spec fn Worker.may_have_got(
  self,
  holds: Holds,
  absences: Absences,
  client: Client,
  by: Int,
) -> Bool {
  (holds.has_client(client) and @last_look < by)
    or any file in holds.reads { @may_have_read(file, absences, client, by) }
}

pub spec fn is_before(times: Map<Client, Time>, client: Client, by: Int) -> Bool {
  times.get(client) is some(time) and time < by
}

// Returns the labels that these files bring, each with when the process was last seen without it.
pub fn Worker.labels_brought_by(self, holds: Holds, absences: Absences) -> Map<Client, Time> {
  claim every client: Text, by: Int {
    is_before(result, client, by) == @may_have_got(holds, absences, client, by)
  }

  var brought = Map<Client, Time>()
  for index, held in holds.client_files {
    invariant every client: Text {
      brought.get(client)
        == if any done in holds.client_files[..index] { done.client == client } {
          some(@last_look)
        } else {
          none
        }
    }

    brought[held.client] = @last_look
  }

  for index, file in holds.reads {
    invariant every client: Text, by: Int {
      is_before(brought, client, by)
        == ((holds.has_client(client) and @last_look < by)
          or any done in holds.reads[..index] { @may_have_read(done, absences, client, by) })
    }

    invariant every _, time in brought { time <= @last_look }

    opened = @reads.get(file) else @last_look
    spec before = brought
    labels = absences.labels_at(:file(file))
    for client, time in labels {
      invariant every other: Text, by: Int {
        is_before(brought, other, by)
          == (is_before(before, other, by)
            or (not _rest.has(other) and @may_have_read(file, absences, other, by)))
      }

      invariant every _, earliest in brought { earliest <= @last_look }

      brought[client] = min(max(time, opened), brought.get(client) else @last_look)
    }
  }

  brought
}

pub fn Worker.add_look(edit self, holds: Holds, began: Micros?) {
  @reads = still_held(@reads, holds.reads, @last_look, began is not none)
  @writes = still_held(@writes, holds.writes, @last_look, began is not none)
  @last_look = began else @last_look
}

// Only a whole look shows that a file has been let go.
pub fn still_held(
  before: Map<FileId, Time>,
  shown: [FileId],
  previous: Time,
  is_whole: Bool,
) -> Map<FileId, Time> {
  claim every file: FileId {
    result.get(file)
      == if shown.has(file) {
        some(before.get(file) else previous)
      } else if is_whole {
        none
      } else {
        before.get(file)
      }
  }

  var files: Map<FileId, Time> = if is_whole { Map() } else { copy before }
  for file in shown { files[file] = before.get(file) else previous }
  files
}
