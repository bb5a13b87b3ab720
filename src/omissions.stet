// Finds where labels may have met, under tried patterns, in what a watch left out of its recording.
//
// A watch leaves out a look or an inheritance that moves no label under its own policy. It may move
// one under a trial: the place may only have had that label from a tried lock, or a declared lock
// may be tried as a log. So this carries each label along every route that wasn't seen to close.
import ./kinds { Kinds }
import ./observations { Citation, Client, FileId, Look, Place, ProcessId }
import ./recording { Begin, Entry, Evidence, Gap }

// A label may have arrived at any time after the sample that has the line `since`. `seen` is the
// line that first made it possible.
type PossibleLabel { since: Int, seen: Citation }

type Move { to: Place, client: Client, since: Int, is_read: Bool = false }

pub type Omissions {
  pub readonly watched: Evidence,  // as the watch judged it, with nothing tried
  possible: Map<Place, Map<Client, PossibleLabel>> = Map(),
  // From each place to others, with the line that a file may have been held since, or that listed a
  // child.
  routes: Map<Place, Map<Place, Int>> = Map(),
  held: Map<ProcessId, List<(Place, Place)>> = Map(),  // the routes of each process's latest look
  listed: Map<ProcessId, Int> = Map(),
  just_listed: ProcessId? = none,
  // The lines of the latest looks, leaving out any that came before a look at a younger process.
  looks: List<(ProcessId, Int)> = [],
  held_back: Set<Place> = Set(),  // the locks that a label has reached
  unlocked: Set<FileId> = Set(),  // the declared locks that the trial made logs
  now: Citation = Citation { at: 0, line: 1 },
}

// A recording needn't give the parent of a process that started before the watch. This stands for
// any that it may have had.
const unknown_parent = Place.process(ProcessId(-1))

pub fn Omissions.new(begin: Begin) -> Omissions { Omissions { watched: Evidence.new(begin) } }

// Takes each entry that a replay accepts, and the kinds that files then have under the trial.
pub fn Omissions.add(edit self, entry: Entry, line: Int, kinds: Kinds) {
  proved require @watched.tracker.history.ends_before(line)
  claim @watched.tracker.history.ends_before(line + 1)

  @watched.add(entry, line)
  @now.line = line
  if @just_listed.take() is some(process) and entry is not :fork(_) {
    @add_route(unknown_parent, :process(process), @listed[process], kinds)
  }

  match entry {
    :process(name) => if not @listed.has(name.process) {
      @listed[name.process] = line
      @just_listed = name.process
    }
    :file(name) => {
      if @watched.tracker.kinds.of(name.file) is :lock and kinds.of(name.file) is :log {
        @unlocked.add(name.file)
      }

      @release(name.file, kinds)
    }
    :client_file(owned) => @release(owned.file, kinds)
    :fork(fork) => @add_child(fork.parent, fork.child, kinds)
    :unordered_fork(fork) => @add_child(fork.parent, fork.child, kinds)
    :look(look) => @add_look(look, kinds)
    :begin(_) | :gap(_) | :end(_) => {}
  }
}

fn Omissions.add_child(edit self, parent: ProcessId, child: ProcessId, kinds: Kinds) {
  @add_route(:process(parent), :process(child), @listed[child], kinds)
}

fn Omissions.add_look(edit self, look: Look, kinds: Kinds) {
  @now.at = look.at
  worker = Place.process(look.process)
  since = @last_look(look.process)
  held = look.holds.reads.map(file => (Place.file(file), worker))
    + look.holds.writes.map(file => (worker, Place.file(file)))
  kept = Set.of(held)
  for (from, to) in replace(edit @held.get_or_insert(look.process, []), held) {
    if not kept.has((from, to)) { _ = @routes[from].swap_remove(to) }
  }

  for owned in look.holds.client_files {
    for to in [worker, :file(owned.file)] {
      @spread([Move { to, client: owned.client, since }], kinds)
    }

    @release(owned.file, kinds)
  }

  for (from, to) in held { @add_route(from, to, since, kinds) }
  @looks.truncate(@looks.partition_point(((other, _)) => other > look.process))
  @looks.push((look.process, @now.line))
}

// Returns a line of the latest sample that surely looked at a process. Each sample looks at them in
// the order of their numbers, so a recorded look at a younger one will do.
fn Omissions.last_look(self, process: ProcessId) -> Int {
  count = @looks.partition_point(((other, _)) => other >= process)
  if count == 0 { 0 } else { @looks[count - 1].1 }
}

fn Omissions.has_route(self, from: Place, to: Place) -> Bool {
  @routes.get(from) is some(routes) and routes.has(to)
}

fn Omissions.add_route(edit self, from: Place, to: Place, line: Int, kinds: Kinds) {
  if @has_route(from, to) { return }
  @routes.get_or_insert(from, Map()).put(to, line)
  if kinds.is_lock(from) { return }
  labels = @possible.get(from) else return
  @spread(labels.filter_map((client, _) => @crossing(from, to, client)), kinds)
}

// Passes on what a file gathered as a lock, if it has stopped being one.
fn Omissions.release(edit self, file: FileId, kinds: Kinds) {
  place = Place.file(file)
  if kinds.is_lock(place) or not @held_back.swap_remove(place) { return }
  @spread(@possible[place].keys().flat_map(client => @moves_from(place, client)), kinds)
}

// Returns none for a child that was listed before its parent was last seen without the label.
fn Omissions.crossing(self, from: Place, to: Place, client: Client) -> Move? {
  (arrived, opened) = (@possible[from][client].since, @routes[from][to])
  since = match (from, to) {
    (:process(_), :process(_)) => if arrived < opened { 0 } else { return none }
    (:file(_), :process(reader)) => min(max(arrived, opened), @last_look(reader))
    (_, :file(_)) => max(arrived, opened)
  }

  Move { to, client, since, is_read: from is :file(_) }
}

fn Omissions.moves_from(self, place: Place, client: Client) -> List<Move> {
  routes = @routes.get(place) else return []
  routes.filter_map((to, _) => @crossing(place, to, client))
}

fn Omissions.spread(edit self, take moves: List<Move>, kinds: Kinds) {
  while moves.pop() is some(move) {
    edit labels = @possible.get_or_insert(move.to, Map())
    known = copy labels.get(move.client)
    if known is some(earlier) and earlier.since <= move.since { continue }
    labels[move.client] = PossibleLabel { since: move.since, seen: known?.seen else @now }
    if kinds.is_lock(move.to) {
      @held_back.add(move.to)
    } else {
      moves.append(@moves_from(move.to, move.client))
    }

    // What a parent holds itself is passed on before its child's first look, and so is recorded.
    if move.is_read and @has_route(unknown_parent, move.to) {
      moves.push(Move { ..move, to: unknown_parent })
    }
  }
}

// Returns a gap, with its line, for each finding that the trial may lack.
pub fn Omissions.gaps(self, tried: Evidence) -> List<(Int, Gap)> {
  // A label gets no further than it did in the watch, unless the trial lets it out of a lock.
  var let_out = Set<Client>()
  for file in @unlocked {
    if @possible.get(:file(file)) is some(labels) { let_out.extend(labels.keys()) }
  }

  var gaps = List<(Int, Gap)>()
  for place, labels in @possible {
    if labels.size < 2 or place == unknown_parent { continue }
    if place is :file(file) and tried.tracker.kinds.of(file) is :lock | :log { continue }
    for conflict in tried.tracker.conflicts {
      (some(first), some(second)) =
        (labels.get(conflict.first), labels.get(conflict.second)) else continue
      clients = [conflict.first, conflict.second]
      if clients.all(client => tried.tracker.labels.has(place, client)) { continue }
      if clients.all(client => let_out.has(client) or @watched.tracker.labels.has(place, client)) {
        seen = if first.seen.line < second.seen.line { second.seen } else { first.seen }
        name = tried.name(place, seen.line)
        problem = "material of {clients.join(" and ")} may have reached {name} in looks that weren't recorded"
        gaps.push((seen.line, Gap { at: seen.at, problem }))
      }
    }
  }

  gaps.sorted_by(((line, _)) => line)
}
