// Finds the places where conflicting labels meet.
import ./custody { Custody, Overlap, Sighting }
import ./history { History, Observation }
import ./kinds { Kind, Kinds }
import ./labels { Labels, Step }
import ./observations {
  Citation, Client, FileId, Fork, Holds, Look, Place, ProcessId, UnorderedFork,
}
import ./policy { Conflict }

// How two labels came together. The kinds are listed from the most direct to the least.
pub type Meeting =
  | at_once(again: Citation)  // a process held both clients' files, and still did at `again`
  | in_one_look               // only single looks showed both, so it was at once or in quick turn
  | in_turn                   // a process held both clients' files, and no look showed both
  | carried                   // a label reached a process through a file or from its parent
  | in_file

pub data Finding {
  place: Place,
  conflict: Conflict,
  meeting: Meeting,
  first: List<Step>,  // how the label of `conflict.first` could have arrived
  second: List<Step>,
}

pub type Tracker {
  pub readonly conflicts: Set<Conflict>,
  pub readonly labels: Labels = Labels.new(),
  pub readonly kinds: Kinds = Kinds.new(),
  custody: Map<ProcessId, Custody> = Map(),
  pub readonly history: ProofOnly<History> = proof_only(History.empty()),
}
  // Whatever a finding could cite is shown by its line.
  claim every place: Place, client: Text {
    if @labels.step(place, client) is some(step) { @history.shows(step) }
  }

  // No recorded observation leaves a label behind.
  claim @history.is_applied(@labels)

  // Rule 9: a file that any look showed as a client's is never a lock or a log again.
  claim every look in @history.looks, held in look.holds.client_files {
    @kinds.known.get(held.file) == :scratch
  }

  claim every process, custody in @custody { is_shown(custody, process, @history) }
  claim every process, custody in @custody {
    every client, _ in custody.first_held { @labels.has(:process(process), client) }
  }

  claim every process: ProcessId {
    looks = @history.looks_at(process)
    if @custody.get(process) is some(custody) {
      sums_up(custody, looks, @conflicts)
    } else {
      looks.size == 0
    }
  }

spec fn sums_up(custody: Custody, looks: [Look], conflicts: Set<Conflict>) -> Bool {
  looks.size > 0
    and custody.holds == looks[looks.size - 1].holds
    and (every client: Text {
      custody.first_held.has(client) == history.held(looks, client)
    })
    and every conflict in conflicts {
      custody.overlaps.has(conflict) == history.held_in_one_look(looks, conflict)
        and custody.held_at_once(conflict) == history.held_at_once(looks, conflict)
    }
}

spec fn is_shown(custody: Custody, process: ProcessId, history: History) -> Bool {
  history.lines.get(custody.since.line) is some(:look(look, _))
    and look.at == custody.since.at
    and look.process == process
    and look.holds == custody.holds
    and (every client, sighting in custody.first_held {
      history.shows_held(sighting.seen, process, sighting.file, client)
    })
    and every conflict, overlap in custody.overlaps {
      shows_both(history, overlap.seen, process, overlap, conflict)
        and if overlap.again is some(again) {
          overlap.seen.line < again.line and shows_both(history, again, process, overlap, conflict)
        }
    }
}

spec fn shows_both(
  history: History,
  seen: Citation,
  process: ProcessId,
  overlap: Overlap,
  conflict: Conflict,
) -> Bool {
  history.shows_held(seen, process, overlap.first, conflict.first)
    and history.shows_held(seen, process, overlap.second, conflict.second)
}

pub fn Tracker.new(take conflicts: Set<Conflict>) -> Tracker { Tracker { conflicts } }

pub spec fn Tracker.is_same_but_for_kinds(self, other: Tracker) -> Bool {
  identical(@conflicts, other.conflicts)
    and identical(@labels, other.labels)
    and identical(@custody, other.custody)
    and identical(@history, other.history)
}

pub fn Tracker.add_kind(edit self, file: FileId, kind: Kind) { @kinds.add(file, kind) }

// Returns false if the look told nothing new. Then nothing will cite it, and it needn't be
// recorded.
pub fn Tracker.add_look(edit self, look: Look, line: Int) -> ignorable Bool {
  proved require @history.ends_before(line)
  claim result or identical(self, old self)
  claim if result {
    identical(@history, (old @history).and_then(line, :look(look, @kinds)))
  }

  claim Observation.look(look, @kinds).is_applied(line, @labels)
  claim @labels.adds_to(old @labels, Citation { at: look.at, line })

  claim every file: FileId {
    @kinds.known.get(file)
      == if any held in look.holds.client_files { held.file == file } {
        some(Kind.scratch)
      } else {
        (old @kinds).known.get(file)
      }
  }

  // A process that has never held a file has no custody yet, and needs none.
  if look.holds == Holds {} and not @custody.has(look.process) { return false }

  seen = Citation { at: look.at, line }
  edit custody = @custody.get_or_insert(look.process, Custody.new(seen))
  changed_custody = custody.add_look(look.holds, seen, @conflicts)
  changed_kind = @kinds.add_client_files(look.holds.client_files)
  moved_label = @labels.add_look(@kinds.without_lock_reads(look), line)
  proof history.stays_applied(@history, old @labels, @labels, seen)
  prove Observation.look(look, @kinds).is_applied(line, @labels)
  is_news = changed_custody or changed_kind or moved_label
  if is_news {
    @history = proof_only(@history.and_then(line, :look(look, @kinds)))
  }

  prove is_shown(@custody[look.process], look.process, @history)  // This shortens the search.
  is_news
}

pub fn Tracker.add_fork(edit self, fork: Fork, line: Int) {
  proved require @history.ends_before(line)
  claim identical(@history, (old @history).and_then(line, :fork(fork)))
  claim Observation.fork(fork).is_applied(line, @labels)
  claim @labels.adds_to(old @labels, Citation { at: fork.at, line })

  @labels.add_fork(fork, line)
  proof history.stays_applied(@history, old @labels, @labels, Citation { at: fork.at, line })
  @history = proof_only(@history.and_then(line, :fork(fork)))
}

// Returns false if it told nothing new.
pub fn Tracker.add_unordered_fork(edit self, fork: UnorderedFork, line: Int) -> ignorable Bool {
  proved require @history.ends_before(line)
  claim result or identical(self, old self)
  claim if result {
    identical(@history, (old @history).and_then(line, :unordered_fork(fork)))
  }

  claim Observation.unordered_fork(fork).is_applied(line, @labels)
  claim @labels.adds_to(old @labels, Citation { at: fork.at, line })

  if not @labels.add_unordered_fork(fork, line) { return false }
  proof history.stays_applied(@history, old @labels, @labels, Citation { at: fork.at, line })
  @history = proof_only(@history.and_then(line, :unordered_fork(fork)))
  true
}

// Returns the files that a process could read at its latest look.
pub fn Tracker.latest_reads(self, process: ProcessId) -> List<Place> {
  custody = @custody.get(process) else return []
  custody.holds.reads.map(file => Place.file(file))
}

// Returns the finding for a process that held a file of each client itself.
fn Tracker.direct_finding(self, process: ProcessId, conflict: Conflict) -> Finding? {
  custody = try @custody.get(process)
  (meeting, first, second) = if custody.overlaps.get(conflict) is some(overlap) {
    (
      if overlap.again is some(again) { Meeting.at_once(again) } else { Meeting.in_one_look },
      Sighting { file: overlap.first, seen: overlap.seen },
      Sighting { file: overlap.second, seen: overlap.seen },
    )
  } else {
    (
      Meeting.in_turn,
      try custody.first_held.get(conflict.first),
      try custody.first_held.get(conflict.second),
    )
  }

  place = Place.process(process)
  Finding {
    place,
    conflict,
    meeting,
    first: [held_step(place, conflict.first, first)],
    second: [held_step(place, conflict.second, second)],
  }
}

fn held_step(place: Place, client: Client, sighting: Sighting) -> Step {
  Step { place, client, route: :held(sighting.file), seen: sighting.seen }
}

// Whether a finding's kind agrees with what the process held, and its chains are the labels' own.
pub spec fn Tracker.supports(self, finding: Finding) -> Bool {
  (place, conflict) = (finding.place, finding.conflict)
  was_at_once = place is :process(process)
    and @custody.get(process) is some(custody)
    and custody.held_at_once(conflict)
  was_in_one_look = place is :process(process)
    and @custody.get(process) is some(custody)
    and custody.overlaps.has(conflict)
  match finding.meeting {
    :at_once(_) => was_at_once
    :in_one_look => was_in_one_look and not was_at_once
    :in_turn => not was_in_one_look
    :carried | :in_file => not was_in_one_look
      and finding.first == @labels.chain(place, conflict.first)
      and finding.second == @labels.chain(place, conflict.second)
  }
}

// Whether each line that a finding cites shows what it's cited for.
pub spec fn Finding.is_shown_by(self, history: History) -> Bool {
  (every step in @first { step.client == @conflict.first and history.shows(step) })
    and (every step in @second { step.client == @conflict.second and history.shows(step) })
    and if @meeting is :at_once(again) {
      every step in @first + @second {
        step.seen.line < again.line and history.shows(Step { ..step, seen: again })
      }
    }
}

// Whether each chain leads from a client's own file to the place, and in one step if the process
// held both.
pub spec fn Finding.has_whole_chains(self) -> Bool {
  leads_to(@first, @place) and leads_to(@second, @place) and match @meeting {
    :at_once(_) | :in_one_look =>
      @first.size == 1 and @second.size == 1 and @first[0].seen == @second[0].seen
    :in_turn => @first.size == 1 and @second.size == 1
    :carried | :in_file => true
  }
}

spec fn leads_to(chain: [Step], place: Place) -> Bool {
  chain.size > 0 and chain[0].source() is none and chain[chain.size - 1].place == place
}

// Whether a finding is of the most direct kind that the recorded looks show.
pub spec fn Finding.has_right_kind(self, recorded: History) -> Bool {
  :process(process) = @place else return @meeting is :in_file
  looks = recorded.looks_at(process)
  if history.held_at_once(looks, @conflict) { return @meeting is :at_once(_) }
  if history.held_in_one_look(looks, @conflict) { return @meeting is :in_one_look }
  if history.held(looks, @conflict.first) and history.held(looks, @conflict.second) {
    return @meeting is :in_turn
  }

  @meeting is :carried
}

fn Tracker.finding(self, place: Place, conflict: Conflict) -> Finding {
  claim if @conflicts.has(conflict) { result.has_right_kind(@history) }
  claim result.place == place and result.conflict == conflict and @supports(result)
  claim result.is_shown_by(@history)
  claim if @labels_meet(place, conflict) { result.has_whole_chains() }

  if place is :process(process) and @direct_finding(process, conflict) is some(direct) {
    return direct
  }

  // A chain is made of the labels' own steps.
  prove every step in @labels.chain(place, conflict.first) { @history.shows(step) }
  prove every step in @labels.chain(place, conflict.second) { @history.shows(step) }
  Finding {
    place,
    conflict,
    meeting: if place is :file(_) { :in_file } else { :carried },
    first: @labels.chain(place, conflict.first),
    second: @labels.chain(place, conflict.second),
  }
}

// Labels that are together in a lock or a log don't count as meeting.
pub spec fn Tracker.labels_meet(self, place: Place, conflict: Conflict) -> Bool {
  @conflicts.has(conflict)
    and @labels.has(place, conflict.first)
    and @labels.has(place, conflict.second)
    and if place is :file(file) { @kinds.of(file) is :scratch }
}

// Returns one finding for each conflict at each process or scratch file that has both of its
// labels.
pub fn Tracker.findings(self) -> List<Finding> {
  claim every finding in result { finding.has_right_kind(@history) }
  claim every finding in result { finding.is_shown_by(@history) }
  claim every finding in result { finding.has_whole_chains() }
  claim every finding in result {
    @labels_meet(finding.place, finding.conflict) and @supports(finding)
  }

  claim every place: Place, conflict: Conflict {
    if @labels_meet(place, conflict) {
      any finding in result { finding.place == place and finding.conflict == conflict }
    }
  }

  // Rule 9: whatever is declared, a worker that held both clients' files has a finding.
  claim every conflict in @conflicts, process: ProcessId {
    spec looks = @history.looks_at(process)
    if history.held(looks, conflict.first) and history.held(looks, conflict.second) {
      any finding in result {
        finding.place == :process(process) and finding.conflict == conflict
      }
    }
  }

  proof held_gives_label(self)
  var findings = List<Finding>()
  for place, _ in @labels.steps {
    invariant every done: Place, conflict: Conflict {
      if not _rest.has(done) and @labels_meet(done, conflict) {
        any finding in findings { finding.place == done and finding.conflict == conflict }
      }
    }

    findings.append(@findings_at(place))
  }

  findings
}

proof fn held_gives_label(tracker: Tracker) {
  claim every process: ProcessId, client: Text {
    if history.held(tracker.history.looks_at(process), client) {
      tracker.labels.has(:process(process), client)
    }
  }
}

fn Tracker.findings_at(self, place: Place) -> List<Finding> {
  claim every finding in result { finding.has_right_kind(@history) }
  claim every finding in result { finding.is_shown_by(@history) }
  claim every finding in result { finding.has_whole_chains() }
  claim every finding in result {
    @labels_meet(finding.place, finding.conflict) and @supports(finding)
  }

  claim every conflict in @conflicts {
    if @labels_meet(place, conflict) {
      any finding in result { finding.place == place and finding.conflict == conflict }
    }
  }

  if place is :file(file) and @kinds.of(file) is :lock | :log { return [] }
  steps = @labels.steps.get(place) else return []
  if steps.size < 2 { return [] }
  @conflicts
    .filter(conflict => steps.has(conflict.first) and steps.has(conflict.second))
    .map(conflict => @finding(place, conflict))
}
