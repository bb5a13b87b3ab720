// The recording, which has one JSON object on each line, and the evidence that it adds up to.
import json { Json }
import ./findings { Tracker }
import ./history { Observation }
import ./kinds { Kind, Kinds }
import ./observations {
  Citation, Client, ClientFile, FileId, Fork, Look, Micros, Place, ProcessId, UnorderedFork,
}
import ./omissions { Omissions }
import ./policy { Policy, Trial }

pub type Entry =
  | begin(Begin)
  | process(ProcessName)
  | file(FileName)
  | client_file(ClientFile)  // a file became a client's, which no look need ever show
  | fork(Fork)
  | unordered_fork(UnorderedFork)
  | look(Look)
  | gap(Gap)
  | end(End)

pub Entry is Json {
  tag = :member("type")
  is_saved = true
}

pub spec fn Entry.observation(self, kinds: Kinds) -> Observation? {
  match self {
    :look(look) => :look(look, kinds)
    :fork(fork) => :fork(fork)
    :unordered_fork(fork) => :unordered_fork(fork)
    else => none
  }
}

pub spec fn Entry.shows_owner_of(self, file: FileId) -> Bool {
  match self {
    :client_file(owned) => owned.file == file
    :look(look) => any owned in look.holds.client_files { owned.file == file }
    else => false
  }
}

pub data Begin { time: Moment, policy: Policy }

// A process or a file is named before it's mentioned, and again whenever its name changes.
pub data ProcessName { process: ProcessId, pid: Int, command: Text }

// A file has no path if it was only seen after it was removed, or never had one.
pub data FileName { file: FileId, path: Text?, device: Int, inode: Int }

// Something that the checker wasn't able to see.
pub data Gap { at: Micros, problem: Text }

pub data End { at: Micros, samples: Size }

type Naming { line: Int, name: Text }

pub type Evidence {
  pub readonly begin: Begin,
  pub readonly trial: Trial,
  pub readonly tracker: Tracker,
  pub readonly gaps: List<(Int, Gap)> = [],  // each with its line
  pub readonly end: End? = none,
  pub readonly clients_seen: Set<Client> = Set(),
  names: Map<Place, List<Naming>> = Map(),
  only_mapped: Set<(FileId, Int)> = Set(),  // each with the line that says so
  latest_look: Micros = 0,
}
  claim every client: Text {
    @clients_seen.has(client) == history.held(@tracker.history.looks, client)
  }

  // The findings are about just the conflicts that the policy lists, either way round.
  claim every conflict in @tracker.conflicts { @begin.policy.lists(conflict) }
  claim every (one, other) in @begin.policy.conflicts {
    any conflict in @tracker.conflicts { conflict.is_between(one, other) }
  }

  // If nothing is declared or tried, nothing is hidden.
  claim if @begin.policy.locks.is_empty() and @begin.policy.logs.is_empty() and @trial.is_empty() {
    every file: FileId { @tracker.kinds.of(file) is :scratch }
  }

pub fn Evidence.new(take begin: Begin, take trial: Trial = Trial {}) -> Evidence {
  Evidence { tracker: Tracker.new(begin.policy.conflict_set()), begin, trial }
}

// Returns false if the entry tells nothing new, so that it can be left out of the recording.
pub fn Evidence.add(edit self, entry: Entry, line: Int) -> ignorable Bool {
  proved require @tracker.history.ends_before(line)

  // The findings are held against just the observations that are kept, each on its own line.
  claim if result and entry.observation(@tracker.kinds) is some(observation) {
    identical(@tracker.history, (old @tracker.history).and_then(line, observation))
  } else {
    @tracker.is_same_but_for_kinds(old @tracker)
  }

  // A file's kind goes by its recorded names and owners, and by nothing else.
  claim every file: FileId {
    spec before = old @tracker.kinds
    @tracker.kinds.known.get(file)
      == if entry.shows_owner_of(file) {
        some(Kind.scratch)
      } else if entry is :file(name) and name.file == file {
        some(before.after(file, @begin.policy.kind_for(name.path, @trial)))
      } else {
        before.known.get(file)
      }
  }

  // Even an observation that's left out has moved every label that it could.
  claim if entry.observation(@tracker.kinds) is some(observation) {
    observation.is_applied(line, @tracker.labels)
      and @tracker.labels.adds_to(old @tracker.labels, Citation { at: observation.at(), line })
  }

  // No gap is lost, and only an end says that the recording is whole.
  claim result or entry is :look(_) | :unordered_fork(_)
  claim @gaps == if entry is :gap(gap) { old @gaps + [(line, gap)] } else { old @gaps }
  claim if entry is :end(end) { @end == end } else { @end == old @end }

  // What's left out changes nothing that a report is made from, now or after any later entry.
  claim result or identical(self, Evidence { ..old self, latest_look: @latest_look })

  match entry {
    :begin(_) => panic("a recording begins only once")
    :process(name) => @add_name(:process(name.process), "pid {name.pid} ({name.command})", line)
    :file(name) => {
      text = name.path else "an unnamed file (device {name.device}, inode {name.inode})"
      @add_name(:file(name.file), text, line)
      @tracker.add_kind(name.file, @begin.policy.kind_for(name.path, @trial))
    }
    :client_file(owned) => @tracker.add_kind(owned.file, :scratch)
    :fork(fork) => @tracker.add_fork(fork, line)
    :unordered_fork(fork) => return @tracker.add_unordered_fork(fork, line)
    :look(look) => {
      @latest_look = look.at
      if not @tracker.add_look(look, line) { return false }
      @clients_seen.extend(look.holds.client_files.map(held => held.client))
      for file in look.holds.only_mapped { @only_mapped.add((file, line)) }
    }
    :gap(gap) => @gaps.push((line, gap))
    :end(end) => @end = end
  }

  true
}

fn Evidence.add_name(edit self, place: Place, take name: Text, line: Int) {
  @names.get_or_insert(place, []).push(Naming { line, name })
}

// Returns what a place that was mentioned on this line was called then.
pub fn Evidence.name(self, place: Place, line: Int) -> Text {
  naming = @names.get(place)?.last_where(each_name => each_name.line <= line)
  naming?.name else panic("a place is named before it's mentioned")
}

pub fn Evidence.was_only_mapped(self, file: FileId, line: Int) -> Bool {
  @only_mapped.has((file, line))
}

pub fn Evidence.process_count(self) -> Int { @names.count((place, _) => place is :process(_)) }

// Counts the files that have had a name that matches. What stands in for a name has no folder.
pub fn Evidence.match_count(self, pattern: Str) -> Int {
  @names.count((place, namings) => {
    place is :file(_) and namings.any(naming => policy.matches(pattern, naming.name))
  })
}

// Says why an entry can't come next in a recording that a watch made, if it can't.
fn Evidence.objection(self, entry: Entry) -> Str? {
  if @end is not none { return "the recording has already ended" }
  match entry {
    :begin(_) => return "the recording has already begun"
    :client_file(owned) => {
      if not @names.has(:file(owned.file)) { return "a file hasn't been named" }
      if not @begin.policy.clients.has(owned.client) { return "a client isn't in the policy" }
    }
    :fork(fork) => return @objection_to_fork(fork.parent, fork.child)
    :unordered_fork(fork) => {
      if not @begin.policy.clients.has(fork.client) { return "a client isn't in the policy" }
      return @objection_to_fork(fork.parent, fork.child)
    }
    :look(look) => return @objection_to_look(look)
    :process(_) | :file(_) | :gap(_) | :end(_) => {}
  }

  none
}

fn Evidence.objection_to_fork(self, parent: ProcessId, child: ProcessId) -> Str? {
  if @names.has(:process(parent)) and @names.has(:process(child)) { return none }
  "a process hasn't been named"
}

fn Evidence.objection_to_look(self, look: Look) -> Str? {
  holds = look.holds
  if look.at < @latest_look { return "time goes backward" }
  if not @names.has(:process(look.process)) { return "a process hasn't been named" }
  files = holds.reads + holds.writes + holds.client_files.map(held => held.file)
  if not files.all(file => @names.has(:file(file))) { return "a file hasn't been named" }
  if not holds.client_files.all(held => @begin.policy.clients.has(held.client)) {
    return "a client isn't in the policy"
  }

  none
}

pub data Damaged { line: Int, problem: Text }

// Reads a recording from `next_line`, which leaves each line's newline on. A last line that has
// none is where the watch was killed, and is left out. `visit` gets each entry after the first.
pub fn replay<E>(next_line: fn() -> List<u8>? fails E, trial: Trial, visit: fn(Entry)) -> Evidence {
  claim if succeeds { result.trial == trial }

  // A route that may have been left out of the recording leaves a gap.
  claim if succeeds {
    any Omissions.gaps(_, _) returned doubts { doubts.is_empty() or not result.gaps.is_empty() }
  }

  :begin(begin) = parse(next_line() else [], 1)
    else fail Damaged { line: 1, problem: "this isn't the beginning of a recording" }

  begin.policy.check() catch e { fail Damaged { line: 1, problem: "{e}" } }
  trial.check(begin.policy)
  var evidence = Evidence.new(begin, trial), line = 1
  var left_out = Omissions.new(begin)
  while next_line() is some(text) and text.ends_with("\n") {
    invariant evidence.tracker.history.ends_before(line + 1)
    invariant left_out.watched.tracker.history.ends_before(line + 1)

    line += 1
    entry = parse(text, line)
    if evidence.objection(entry) is some(problem) { fail Damaged { line, problem } }
    evidence.add(entry, line)
    if not trial.is_empty() { left_out.add(entry, line, evidence.tracker.kinds) }
    visit(entry)
  }

  evidence.gaps.append(left_out.gaps(evidence))
  evidence
}

fn parse(text: [u8], line: Int) -> Entry {
  json.decode_strict<Entry>(text) catch e { fail Damaged { line, problem: "{e}" } }
}

pub fn Entry.to_line(self) -> Text { json.encode(self) + "\n" }
