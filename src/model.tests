// Compares the tracker with a slow model of the spec, on generated workloads. The model searches
// the whole history for every answer, and calls none of the tracker's code.
import random
import ./findings { Finding, Meeting, Tracker }
import ./kinds { Kind }
import ./labels { Step }
import ./observations { Citation, ClientFile, FileId, Fork, Look, Place, ProcessId, UnorderedFork }
import ./policy { Conflict }
import ./samples

type Event =
  | look(Look)
  | fork(Fork)
  | unordered_fork(UnorderedFork)
  | name(FileId, Kind)  // a file was seen under the name of a lock, of a log or of neither

const clients: List<Text> = ["acme", "globex", "initech"]
const files: List<Int> = [1, 2, 3, 4, 5, 6, 11]

const conflicts: List<Conflict> = [
  Conflict { first: "acme", second: "globex" },
  Conflict { first: "globex", second: "initech" },
]

// Times often tie, looks often repeat, and a child is often found some time after it started.
fn workload(seed: u64) -> List<Event> {
  var rng = random.new(seed), events = List<Event>(), now = 0
  var latest = [samples.look(0, 0), samples.look(0, 1)] + List<Look>()
  for _ in 0..rng.below(20) {
    now += rng.below(3)
    process = rng.below(latest.size)
    kind = rng.below(6)
    if kind == 0 {
      events.push(:fork(samples.fork(max(now - rng.below(4), 0), process, latest.size)))
      if rng.below(2) == 0 {
        (parent, child) = (ProcessId(process), ProcessId(latest.size))
        client = clients[rng.below(clients.size)]
        events.push(:unordered_fork(UnorderedFork { at: now, parent, child, client }))
      }

      latest.push(samples.look(now, latest.size))
      continue
    }

    if kind > 2 {
      var reads = List<Int>(), writes = List<Int>()
      for file in files {
        odds = if 4 <= file <= 6 { 4 } else { 12 }
        if rng.below(odds) == 0 { reads.push(file) }
        if file != samples.template and rng.below(odds) == 0 { writes.push(file) }
      }

      latest[process] = samples.look(now, process, reads, writes)
    }

    events.push(:look(Look { ..latest[process], at: now }))
  }

  events
}

// Gives the files names of any kind, at first and now and then. File 6 may become globex's.
fn with_declarations(events: [Event], seed: u64) -> List<Event> {
  var rng = random.new(~seed), is_claimed = false
  var named = files.map(file => Event.name(FileId(file), Kind.all[rng.below(4) % 3]))
  for event in events {
    if rng.below(3) == 0 {
      named.push(:name(FileId(files[rng.below(files.size)]), Kind.all[rng.below(3)]))
    }

    if rng.below(20) == 0 { is_claimed = true }
    var next = event
    if is_claimed
        and edit next is :look(look)
        and (look.holds.reads + look.holds.writes).has(FileId(6)) {
      look.holds.client_files.push(ClientFile { file: FileId(6), client: "globex" })
    }

    named.push(next)
  }

  named
}

fn kind_after(events: [Event], file: FileId) -> Kind {
  names =
    events.filter_map(event => if event is :name(id, kind) and id == file { kind } else { none })
  is_clients = events.any(event => {
    event is :look(look) and look.holds.client_files.any(held => held.file == file)
  })

  if is_clients or names.is_empty() or names.has(:scratch) { return :scratch }
  if names.has(:log) { :log } else { :lock }
}

fn time_of(event: Event) -> Int? {
  match event {
    :name(_, _) => none
    :look(look) => look.at
    :fork(fork) => fork.at
    :unordered_fork(fork) => fork.at
  }
}

fn holds_file_of(look: Look, client: Str) -> Bool {
  look.holds.client_files.any(held => held.client == client)
}

// Whether the label could have been at the place by this time, going by these events.
fn could_reach(events: [Event], place: Place, client: Str, time: Int) -> Bool {
  for index, event in events {
    at = time_of(event) else continue
    if at > time { continue }
    earlier = events[..index]
    is_reached = match (event, place) {
      (:fork(fork), :process(process)) =>
        fork.child == process and could_reach(earlier, :process(fork.parent), client, at)
      (:unordered_fork(fork), :process(process)) => fork.child == process
        and fork.client == client
        and could_reach(earlier, :process(fork.parent), client, at)
      (:fork(_) | :unordered_fork(_), :file(_)) | (:name(_, _), _) => false
      (:look(look), :process(process)) => look.process == process
        and (holds_file_of(look, client) or look.holds.reads.any(file => {
          kind_after(events[..index + 1], file) != :lock
            and could_reach(earlier, :file(file), client, at)
        }))
      (:look(look), :file(file)) => look.holds.client_files.any(
        held => held.file == file and held.client == client
      )
        or (look.holds.writes.has(file)
          and could_reach(earlier, :process(look.process), client, at))
    }

    if is_reached { return true }
  }

  false
}

fn expected_kind(events: [Event], place: Place, conflict: Conflict) -> Str {
  :process(process) = place else return "in file"
  looks = events.filter_map(event => {
    if event is :look(look) and look.process == process { look } else { none }
  })

  for index in 1..looks.size {
    keeps = [conflict.first, conflict.second].all(client => {
      looks[index].holds.client_files.any(held => {
        held.client == client
          and looks[index - 1].holds.client_files.any(was => was.file == held.file)
      })
    })

    if keeps { return "at once" }
  }

  if looks.any(
    look => holds_file_of(look, conflict.first) and holds_file_of(look, conflict.second)
  ) {
    return "in one look"
  }

  held_both =
    [conflict.first, conflict.second].all(client => looks.any(look => holds_file_of(look, client)))
  if held_both { "in turn" } else { "carried" }
}

table kind(meeting: Meeting) -> Str {
  :at_once(_)  => "at once"
  :in_one_look => "in one look"
  :in_turn     => "in turn"
  :carried     => "carried"
  :in_file     => "in file"
}

// Whether the line that a step cites says what the step does.
fn is_shown(recorded: [Event], step: Step) -> Bool {
  event = recorded.get(step.seen.line) else return false
  time_of(event) == step.seen.at and match (event, step.place, step.route) {
    (:fork(fork), :process(child), :inherited(parent)) =>
      fork.child == child and fork.parent == parent
    (:unordered_fork(fork), :process(child), :maybe_inherited(parent)) =>
      fork.child == child and fork.parent == parent and fork.client == step.client
    (:look(look), :process(process), :held(file)) => look.process == process
      and look.holds.client_files.any(held => held.file == file and held.client == step.client)
    (:look(look), :file(file), :owned) =>
      look.holds.client_files.any(held => held.file == file and held.client == step.client)
    (:look(look), :process(process), :read_from(file)) => look.process == process
      and look.holds.reads.has(file)
      and kind_after(recorded[..step.seen.line + 1], file) != :lock
    (:look(look), :file(file), :written_by(process)) =>
      look.process == process and look.holds.writes.has(file)
    else => false
  }
}

fn check_chain(recorded: [Event], chain: [Step], place: Place, client: Str) {
  expect chain[0].route is :held(_) | :owned
  expect chain[chain.size - 1].place == place
  for index, step in chain {
    expect step.client == client and is_shown(recorded, step)
    if index == 0 { continue }
    before = chain[index - 1]
    expect before.seen.at <= step.seen.at and before.seen.line < step.seen.line
    expect match step.route {
      :read_from(file) => before.place == :file(file)
      :written_by(process) | :inherited(process) | :maybe_inherited(process) =>
        before.place == :process(process)
      :held(_) | :owned => false
    }
  }
}

// Tracks a workload as a watch does, and returns just the events that it would record.
fn track(events: [Event]) -> (List<Finding>, List<Event>) {
  var tracker = Tracker.new(Set.of(conflicts)), recorded = List<Event>()
  for event in events {
    match event {
      :name(file, kind) => tracker.add_kind(file, kind)
      :fork(fork) => tracker.add_fork(fork, recorded.size)
      :unordered_fork(fork) => if not tracker.add_unordered_fork(fork, recorded.size) { continue }
      :look(look) => if not tracker.add_look(look, recorded.size) { continue }
    }

    recorded.push(event)
  }

  (tracker.findings(), recorded)
}

// Returns the kinds of finding that the workload had.
fn check_workload(events: [Event]) -> List<Text> {
  (found, recorded) = track(events)
  expect track(recorded) == (found, recorded)

  var places = files.map(number => samples.file(number)), expected = Set<(Place, Conflict, Text)>()
  for number in 0..events.size + 2 { places.push(samples.process(number)) }
  for place in places {
    if place is :file(file) and kind_after(events, file) != :scratch { continue }
    for conflict in conflicts {
      if [conflict.first, conflict.second].all(
        client => could_reach(events, place, client, Int.max_value())
      ) {
        expected.add((place, conflict, expected_kind(events, place, conflict)))
      }
    }
  }

  expect found.size == expected.size
  for finding in found {
    expect expected.swap_remove((finding.place, finding.conflict, copy kind(finding.meeting)))
    expect finding.place != samples.file(samples.template)
    check_chain(recorded, finding.first, finding.place, finding.conflict.first)
    check_chain(recorded, finding.second, finding.place, finding.conflict.second)
    if finding.meeting is :at_once(again) {
      for step in [finding.first[0], finding.second[0]] {
        expect step.seen.line < again.line and is_shown(recorded, Step { ..step, seen: again })
      }
    }
  }

  found.map(finding => copy kind(finding.meeting))
}

test "the findings are the model's, and the recording shows each step" (seed: u64) {
  _ = check_workload(workload(seed))
}

test "the generated workloads have every kind of finding" {
  var kinds = Set<Text>()
  for seed in 0..500 { kinds.extend(check_workload(workload(u64(seed)))) }
  expect kinds.size == 5
}

// Returns the kinds of finding that the declarations hid.
fn check_declarations(seed: u64) -> List<Text> {
  events = with_declarations(workload(seed), seed)
  _ = check_workload(events)
  (found, _) = track(events)
  (undeclared, _) = track(events.filter(event => event is not :name(_, _)))
  undeclared
    .filter(
      finding => found.all(kept => (kept.place, kept.conflict) != (finding.place, finding.conflict))
    )
    .map(finding => copy kind(finding.meeting))
}

test "the findings are the model's when some files are locks or logs" (seed: u64) {
  _ = check_declarations(seed)
}

test "declarations hide some findings, but never a worker that held both clients' files" {
  var hidden = Set<Text>()
  for seed in 0..500 { hidden.extend(check_declarations(u64(seed))) }
  expect hidden.keys().sorted() == ["carried", "in file"]
}
