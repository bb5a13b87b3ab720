// Finds the labels that a child inherits because its parent may have had them when it started.
//
// `Labels` knows when each label was first seen at a place. This follows the same routes to find
// when it was last seen not to be there. That takes every look, even those that aren't recorded.
import ./absences { Absences, Time }
import ./observations { Client, FileId, Look, Micros, Place, ProcessId, UnorderedFork }
import ./worker { Worker, is_before, still_held }

pub type Inheritance {
  workers: Map<ProcessId, Worker> = Map(),
  pub readonly absences: Absences = Absences.new(),
}
  // Rule 6: what a parent may have had when a child started, that child may have had from its
  // start.
  claim every parent: ProcessId, child: ProcessId, client: Text {
    if @inherits(parent, child, client) {
      @absences.may_have_had(:process(child), client, @started_by(child))
    }
  }

  claim every _, worker in @workers, child in worker.children { @workers.has(child) }

pub spec fn Inheritance.is_parent(self, parent: ProcessId, child: ProcessId) -> Bool {
  @workers.get(parent) is some(worker) and worker.children.has(child)
}

pub spec fn Inheritance.started_by(self, process: ProcessId) -> Time {
  @workers.get(process)?.started_by else 0
}

// The parent has the label, and wasn't seen without it once the child had surely started.
pub spec fn Inheritance.inherits(
  self,
  parent: ProcessId,
  child: ProcessId,
  client: Client,
) -> Bool {
  @is_parent(parent, child) and @absences.may_have_had(:process(parent), client, @started_by(child))
}

// Whether a look shows a file that's the client's, or that has their label and can be read.
pub spec fn Inheritance.brings(self, look: Look, client: Client) -> Bool {
  look.holds.has_client(client)
    or any file in look.holds.reads { @absences.has(:file(file), client) }
}

// Whether one of these forks gives the label to the process.
pub spec fn passes_to(forks: [UnorderedFork], process: ProcessId, client: Client) -> Bool {
  any fork in forks { fork.child == process and fork.client == client }
}

pub spec fn passes(
  forks: [UnorderedFork],
  parent: ProcessId,
  child: ProcessId,
  client: Client,
) -> Bool {
  any fork in forks {
    fork.parent == parent and fork.child == child and fork.client == client
  }
}

pub fn Inheritance.new() -> Inheritance { Inheritance {} }

// Returns the places whose labels the next look at a process would move, if it holds the same
// files.
pub fn Inheritance.sources(self, process: ProcessId) -> List<Place> {
  [Place.process(process)] + @workers[process].reads.map((file, _) => Place.file(file))
}

// Whatever a new process has, it may have had before any process started that isn't surely older.
fn before_start(started_by: Time) -> Time { started_by - 1 }

// Returns a fork for each label that the new process inherits so far.
pub fn Inheritance.add_process(
  edit self,
  process: ProcessId,
  parent: ProcessId?,
  started_by: Int,
  at: Micros,
) -> List<UnorderedFork> {
  require not @workers.has(process)
  claim @started_by(process) == started_by and @workers[process].last_look < started_by
  claim every other, known in old @workers {
    identical(@workers[other], Worker { ..known, children: @workers[other].children })
  }

  claim every elder: ProcessId, child: ProcessId {
    @is_parent(elder, child)
      == ((old self).is_parent(elder, child) or (parent == elder and child == process))
  }

  claim every fork in result {
    fork.at == at and parent == fork.parent and fork.child == process
  }

  claim every client: Text {
    passes_to(result, process, client)
      == (parent is some(elder)
        and (old @absences).may_have_had(:process(elder), client, started_by))
  }

  claim every place: Place, client: Text, by: Int {
    @absences.may_have_had(place, client, by)
      == ((old @absences).may_have_had(place, client, by)
        or (place == :process(process) and passes_to(result, process, client) and started_by <= by))
  }

  worker = Worker { started_by, last_look: before_start(started_by) }
  var forks = List<UnorderedFork>()
  if parent is some(elder) {
    labels = @absences.labels_at(:process(elder))
    for client, time in labels {
      invariant every label: Text {
        passes_to(forks, process, label)
          == (not _rest.has(label) and is_before(labels, label, started_by))
      }

      invariant every place: Place, label: Text, by: Int {
        @absences.may_have_had(place, label, by)
          == ((old @absences).may_have_had(place, label, by)
            or (place == :process(process)
              and passes_to(forks, process, label)
              and started_by <= by))
      }

      if worker.inherits(time) {
        forks.push(UnorderedFork { at, parent: elder, child: process, client })
        @absences.reach(:process(process), client, before_start(started_by))
      }
    }

    @workers[elder].children.push(process)
  }

  @workers[process] = worker
  forks
}

// Returns the forks that pass on what this look showed, a parent's before its child's. `began` is
// none if the look couldn't see everything, since it then doesn't show the process without a label.
pub fn Inheritance.add_look(edit self, look: Look, began: Micros?) -> List<UnorderedFork> {
  spec process = look.process
  spec worker = old @workers[look.process]

  // Rule 6: if no whole look at a parent came after its child's start, the child gets each label
  // that this look brings.
  claim every child in worker.children, client: Text {
    if worker.last_look < @started_by(child) and (old self).brings(look, client) {
      @inherits(process, child, client)
    }
  }

  // Rule 2: if one did, the label can only have been on its way through a file that was already
  // being read.
  claim every fork in result {
    if fork.parent == process
        and worker.last_look >= @started_by(fork.child)
        and not passes_to(result, process, fork.client) {
      any file in look.holds.reads {
        worker.reads.has(file)
          and (old @absences).may_have_had(:file(file), fork.client, @started_by(fork.child))
      }
    }
  }

  claim every parent: ProcessId, child: ProcessId, client: Text {
    if (old self).inherits(parent, child, client) { @inherits(parent, child, client) }
  }

  // The forks have all that's newly inherited, and nothing that isn't inherited.
  claim @is_news_of(old self, result)
  claim every index, fork in result {
    fork.at == look.at
      and @inherits(fork.parent, fork.child, fork.client)
      and ((fork.parent == process
          and worker.may_have_got(look.holds, old @absences, fork.client, @started_by(fork.child)))
        or passes_to(result[..index], fork.parent, fork.client))
  }

  // A label reaches just the files that are written, this process, and those that the forks name.
  claim every file: FileId, client: Text, by: Int {
    @absences.may_have_had(:file(file), client, by)
      == ((old @absences).may_have_had(:file(file), client, by)
        or worker.may_have_written(look, old @absences, file, client, by))
  }

  claim every other: ProcessId, client: Text, by: Int {
    @absences.may_have_had(:process(other), client, by)
      == ((old @absences).may_have_had(:process(other), client, by)
        or (other == process and worker.may_have_got(look.holds, old @absences, client, by))
        or (passes_to(result, other, client) and @started_by(other) <= by))
  }

  // Only a whole look at a process shows it without a label.
  claim every other, each_worker in @workers {
    each_worker.last_look
      == if other == process and began is some(time) {
        time
      } else {
        (old @workers)[other].last_look
      }
  }

  claim identical(
    @workers[process].reads,
    still_held(worker.reads, look.holds.reads, worker.last_look, began is not none),
  )
  claim identical(
    @workers[process].writes,
    still_held(worker.writes, look.holds.writes, worker.last_look, began is not none),
  )

  // What a process picks up in one look isn't written until the next.
  brought = @workers[look.process].labels_brought_by(look.holds, @absences)
  @workers[look.process].write(look, edit @absences)
  @workers[look.process].add_look(look.holds, began)
  @pass_on(look.process, brought, look.at)
}

// Gives a process these labels, each with when it was last seen without it, and passes them on to
// those that inherit them.
fn Inheritance.pass_on(
  edit self,
  process: ProcessId,
  brought: Map<Client, Time>,
  at: Micros,
) -> List<UnorderedFork> {
  claim identical(@workers, old @workers)
  claim every index, fork in result {
    fork.at == at and @follows(fork, result[..index], process, brought)
  }

  claim @is_news_of(old self, result)
  claim @has_passed_on(old @absences, process, brought, result)

  var forks = List<UnorderedFork>()
  for client, time in brought {
    invariant identical(@workers, old @workers)
    invariant every fork in forks { fork.at == at and @follows(fork, [], process, brought) }
    invariant @is_news_of(old self, forks)
    invariant every place: Place, label: Text, by: Int {
      @absences.may_have_had(place, label, by)
        == ((old @absences).may_have_had(place, label, by)
          or (place == :process(process)
            and not _rest.has(label)
            and is_before(brought, label, by)))
    }

    if @absences.reach(:process(process), client, time) {
      forks.append(heirs_of(@workers, process, client, time, at))
    }
  }

  var done = 0
  while done < forks.size {
    invariant 0 <= done <= forks.size and identical(@workers, old @workers)
    invariant every index, fork in forks {
      fork.at == at and @follows(fork, forks[..index], process, brought)
    }

    invariant @is_news_of(old self, forks)
    invariant @has_passed_on(old @absences, process, brought, forks[..done])

    spec earlier = forks
    (child, client) = (forks[done].child, copy forks[done].client)
    time = before_start(@workers[child].started_by)
    if @absences.reach(:process(child), client, time) {
      forks.append(heirs_of(@workers, child, client, time, at))
    }

    prove every fork in earlier { passes(forks, fork.parent, fork.child, fork.client) }
    done += 1
  }

  forks
}

// Whether a fork passes on one of these labels of the process, or one that an earlier fork passed
// on.
spec fn Inheritance.follows(
  self,
  fork: UnorderedFork,
  earlier: [UnorderedFork],
  process: ProcessId,
  brought: Map<Client, Time>,
) -> Bool {
  started_by = @started_by(fork.child)
  @is_parent(fork.parent, fork.child)
    and ((fork.parent == process and is_before(brought, fork.client, started_by))
      or (passes_to(earlier, fork.parent, fork.client) and @started_by(fork.parent) <= started_by))
}

// Whether there's a fork for all that's inherited now, and wasn't before.
pub spec fn Inheritance.is_news_of(self, before: Inheritance, forks: [UnorderedFork]) -> Bool {
  every parent: ProcessId, child: ProcessId, client: Text {
    if @inherits(parent, child, client) {
      before.inherits(parent, child, client) or passes(forks, parent, child, client)
    }
  }
}

spec fn Inheritance.has_passed_on(
  self,
  before: Absences,
  process: ProcessId,
  brought: Map<Client, Time>,
  forks: [UnorderedFork],
) -> Bool {
  every place: Place, client: Text, by: Int {
    @absences.may_have_had(place, client, by)
      == (before.may_have_had(place, client, by)
        or (place == :process(process) and is_before(brought, client, by))
        or (place is :process(heir) and passes_to(forks, heir, client) and @started_by(heir) <= by))
  }
}

// Returns a fork to each child that hadn't surely started when its parent was last seen without the
// label.
fn heirs_of(
  workers: Map<ProcessId, Worker>,
  parent: ProcessId,
  client: Client,
  last_without: Time,
  at: Micros,
) -> List<UnorderedFork> {
  claim every fork in result {
    fork.at == at and fork.parent == parent and fork.client == client
  }

  claim every child: ProcessId {
    passes(result, parent, child, client)
      == (workers[parent].children.has(child) and last_without < workers[child].started_by)
  }

  workers[parent].children
    .filter(child => workers[child].inherits(last_without))
    .map(child => UnorderedFork { at, parent, child, client })
}
