// Records what a watch sees, and with it each label that a child inherits.
import ./inheritance { Inheritance }
import ./observations { Citation, FileId, Fork, Look, Micros, Place, ProcessId, UnorderedFork }
import ./recording { Begin, Entry }
import ./transcript { Transcript }

pub type Recorder {
  pub readonly transcript: Transcript,
  pub readonly inheritance: Inheritance = Inheritance.new(),
  latest: Micros = 0,
}
  // Rule 6: a child has each label that its parent may have had when it started.
  claim every parent: ProcessId, child: ProcessId, client: Text {
    if @inheritance.inherits(parent, child, client) { @transcript.has(:process(child), client) }
  }

  // Rule 2: the recording says that the order wasn't seen of no other label.
  claim has_only_inherited(@transcript, @inheritance)
  claim every place: Place, client: Text {
    if @inheritance.absences.has(place, client) { @transcript.has(place, client) }
  }

  claim @transcript.ends_by(@latest)
  claim every method {
    @transcript.evidence.gaps.size >= old @transcript.evidence.gaps.size
  }

spec fn has_only_inherited(transcript: Transcript, inheritance: Inheritance) -> Bool {
  every line: Int {
    if transcript.evidence.tracker.history.lines.get(line) is some(:unordered_fork(fork)) {
      inheritance.inherits(fork.parent, fork.child, fork.client)
    }
  }
}

pub fn Recorder.new(begin: Begin) -> Recorder { Recorder { transcript: Transcript.new(begin) } }

// Records a name, an owner, a gap or the end.
pub fn Recorder.add_note(edit self, entry: Entry) {
  proved require entry is :process(_) | :file(_) | :client_file(_) | :gap(_) | :end(_)
  claim if entry is :gap(_) { not @transcript.evidence.gaps.is_empty() }

  @transcript.add(entry)
}

// Takes a process that started no sooner than `earliest` and by `started_by`, and was listed `at`.
pub fn Recorder.add_process(
  edit self,
  process: ProcessId,
  parent: ProcessId?,
  earliest: Int,
  started_by: Int,
  at: Micros,
) {
  require @latest <= at, earliest <= at
  claim if parent is some(elder) { @inheritance.is_parent(elder, process) }
  claim @inheritance.started_by(process) == started_by

  // What its parent was seen with before the earliest time surely came first. Before the watch,
  // nothing was seen.
  @latest = at
  if parent is some(elder) and Micros.of(earliest) is some(start) {
    @transcript.add(:fork(Fork { at: start, parent: elder, child: process }))
  }

  forks = @inheritance.add_process(process, parent, started_by, at)
  add_forks(edit @transcript, forks, at, proof_only(@inheritance))
}

// Returns true if the look told anything new. `began` is none if it couldn't see everything.
pub fn Recorder.add_look(edit self, look: Look, began: Micros?) -> Bool {
  require @latest <= look.at
  claim any Transcript.add(_, entry) returned is_news { entry == :look(look) and is_news == result }
  claim any Inheritance.add_look(_, added, whole_since) returned _ {
    @transcript.evidence.tracker.kinds.lacks_just_lock_reads(added, look) and whole_since == began
  }

  @latest = look.at
  is_news = @transcript.add(:look(look))
  carrying = @transcript.evidence.tracker.kinds.without_lock_reads(look)
  prove every client: Text {
    if @inheritance.brings(carrying, client) { @transcript.has(:process(look.process), client) }
  }

  prove every file in look.holds.writes, client: Text {
    if @inheritance.absences.has(:process(look.process), client) {
      @transcript.has(:file(file), client)
    }
  }

  prove every place: Place, client: Text {
    if @inheritance.absences.has(place, client) { @transcript.has(place, client) }
  }

  forks = @inheritance.add_look(carrying, began)
  prove every index, fork in forks {
    (fork.parent == look.process and (old @inheritance).brings(carrying, fork.client))
      or inheritance.passes_to(forks[..index], fork.parent, fork.client)
  }

  add_forks(edit @transcript, forks, look.at, proof_only(@inheritance))
  prove every file: FileId, client: Text {
    if @inheritance.absences.has(:file(file), client) { @transcript.has(:file(file), client) }
  }

  prove every other: ProcessId, client: Text {
    if @inheritance.absences.has(:process(other), client) {
      @transcript.has(:process(other), client)
    }
  }

  is_news
}

// A fork is only taken if its parent has the label by then, so their order matters.
fn add_forks(
  edit transcript: Transcript,
  forks: [UnorderedFork],
  at: Micros,
  chosen: ProofOnly<Inheritance>,
) {
  proved require transcript.ends_by(at), has_only_inherited(transcript, chosen)
  proved require every index, fork in forks {
    fork.at == at
      and chosen.inherits(fork.parent, fork.child, fork.client)
      and (transcript.has(:process(fork.parent), fork.client)
        or inheritance.passes_to(forks[..index], fork.parent, fork.client))
  }

  claim transcript.ends_by(at) and has_only_inherited(transcript, chosen)
  claim every fork in forks { transcript.has(:process(fork.child), fork.client) }
  claim every place: Place, client: Text {
    if (old transcript).has(place, client) { transcript.has(place, client) }
  }

  claim transcript.evidence.gaps == (old transcript).evidence.gaps
  claim identical(transcript.evidence.tracker.kinds, (old transcript).evidence.tracker.kinds)

  for index, fork in forks {
    invariant transcript.ends_by(at) and has_only_inherited(transcript, chosen)
    invariant identical(transcript.evidence.tracker.kinds, (old transcript).evidence.tracker.kinds)

    // An earlier fork's child may be this one's parent.
    invariant every done in forks[..index] { transcript.has(:process(done.child), done.client) }

    // Or the parent had the label all along.
    invariant every place: Place, client: Text {
      if (old transcript).has(place, client) { transcript.has(place, client) }
    }

    prove transcript.has(:process(fork.parent), fork.client)
    prove transcript.evidence.tracker.labels.had_before(
      :process(fork.parent),
      fork.client,
      Citation { at, line: transcript.lines + 1 },
    )
    transcript.add(:unordered_fork(fork))
    prove transcript.has(:process(fork.child), fork.client)
  }
}

pub fn Recorder.flush(edit self) { @transcript.flush() }
