// Follows the changes to the clients' folders, and identifies each new or listed name's file.
//
// inotify only gives a name, which may be another file's by the time that it's looked up. So what's
// found there only counts once the next changes show that nothing happened to the name meanwhile.
import file_details
import io
import system
import unix { Change }
import ./doubts { Doubts }
import ./handles { Handles }
import ./listing { Listing, Unreadable }
import ./observations { Client }
import ./probe { File }
import ./roots { Roots }
import ./stamps
import ./trees { FolderEntry, Trees }
import ./visits { Arrival, Finds, Period, Visit, listed }

// A file or a folder whose name is all that's known so far.
type Unknown {
  visits: List<Visit>,  // a known file that was only renamed has none, so it can't be lost
  presence: Presence = :here,
  found: Found? = none,
}

// inotify reports a swap of two names as a rename each way, so a name may outlast its rename.
type Presence =
  | here
  | renamed
  | renamed_back  // something unknown came and went straight back, so it may well be here

type Found { path: Text, file: File? }

// What a name led to until it was renamed or removed.
type Departure { entry: FolderEntry, client: Client, visits: List<Visit>, watched_folder: Int? }

pub type Arrivals {
  trees: Trees,
  unknown: Map<FolderEntry, Unknown> = Map(),
  pub readonly period: Period,
  roots: Roots,
  listing: Listing,
  pub doubts: Doubts,
}
  claim every method { @listing.is_done or not old @listing.is_done }

pub fn Arrivals.follow(take roots: Roots, began: Moment) -> Arrivals {
  var trees = Trees.open(), doubts = Doubts.new(began, roots.all)
  roots.watch(edit trees, edit doubts)
  Arrivals { listing: Listing.new(trees), trees, period: Period.first(began), roots, doubts }
}

pub fn Arrivals.is_listing(self) -> Bool { not @listing.is_done }

// Takes a short step in the listing, and polls.
pub fn Arrivals.list_more(edit self, edit handles: Handles) -> Finds {
  names = @listing.step(edit @roots, edit @trees, edit @doubts)
  for (entry, visit) in take names { @add_visit(entry, visit) }
  finds = @poll(edit handles)
  @listing.try_to_end(@pending_visits(), edit @doubts)
  finds
}

pub fn Arrivals.check_roots(edit self) { @roots.check(edit @trees, edit @doubts) }

// Returns the files that have come since the last call, and are still there.
pub fn Arrivals.poll(edit self, edit handles: Handles) -> Finds {
  @read_changes()
  if @unknown.is_empty() { return Finds {} }
  unreadable = @look_up_unknown(edit handles)
  found = @take_confirmed()
  if @is_listing() { return listing.sort_out(found, unreadable, edit @doubts) }
  Finds { arrived: found.map(((file, visits)) => Arrival.new(file, visits)) }
}

// Polls for the last time. Whatever is still unknown when the watch ends is lost.
pub fn Arrivals.finish(edit self, edit handles: Handles) -> ignorable Finds {
  finds = @poll(edit handles)
  @doubts.lose(@pending_visits())
  @unknown.clear()
  finds
}

fn Arrivals.add_visit(edit self, entry: FolderEntry, take visit: Visit) {
  @unknown.get_or_insert(entry, Unknown { visits: [] }).visits.push(visit)
}

fn Arrivals.pending_visits(self) -> List<Visit> {
  @unknown.values().flat_map(unknown => unknown.visits)
}

fn Arrivals.take_confirmed(edit self) -> List<(File, List<Visit>)> {
  @read_changes()
  var files = List<(File, List<Visit>)>()
  for entry, unknown in replace(edit @unknown, Map()) {
    if unknown.found is some(found) and @trees.path_of(entry) == found.path {
      files.push((found.file else continue, unknown.visits))
    } else {
      @unknown[entry] = Unknown { ..unknown, found: none }
    }
  }

  files
}

fn Arrivals.visit_to(self, folder: Int) -> Visit {
  Visit { source: @trees.folders[folder].source(), origin: :came(@period) }
}

// No folder's place is known after a change is lost. Starting again would hold up the samples, for
// a check that can no longer pass.
fn Arrivals.give_up(edit self) {
  @roots.lose_all("some changes to the clients' folders were lost", edit @doubts)
  @trees.close()
  @unknown.clear()
}

fn Arrivals.read_changes(edit self) {
  next = @period.next(Clock.now())
  @apply(@trees.changes())
  @period = next
}

fn Arrivals.apply(edit self, changes: [Change]) {
  renames =
    Set.of(changes.filter(change => change.kind is :moved_here).map(change => change.move_id))
  var moving = Map<Int, Departure>(), renamed_to = Set<FolderEntry>()
  for change in changes {
    match change.kind {
      :created => {
        @arrive(@entry_of(change) else continue, change, none)

        // A file may come and go before a new folder has a watch, and leave no trace.
        if change.is_folder { @doubts.lose([@visit_to(change.id)]) }
      }
      :moved_here => {
        entry = @entry_of(change) else continue
        @arrive(entry, change, moving.swap_remove(change.move_id))
        renamed_to.add(entry)
      }
      :removed => @drop(@depart(@entry_of(change) else continue))
      :moved_away => {
        entry = @entry_of(change) else continue
        departure = @depart(entry)

        // In a swap, what was just moved to this name has stayed, and it's the other that has left.
        is_gone =
          not renamed_to.has(entry) or (change.is_folder and departure.watched_folder is not none)
        visits: List<Visit> = if is_gone { [] } else { [@visit_to(change.id)] }
        @unknown[entry] = Unknown { visits, presence: :renamed }
        if renames.has(change.move_id) {
          moving[change.move_id] = departure
        } else {
          @drop(departure)
        }
      }
      :watch_ended => if @trees.tops.has(change.id) {
        @roots.lose_top(change.id, edit @trees, edit @doubts)
      }
      :events_lost => return @give_up()
      :written | :closed_after_write | :metadata_changed | :unreadable => {}
    }
  }

  for _, departure in moving { @drop(departure) }
}

// Returns none if the folder has left the clients' folders.
fn Arrivals.entry_of(self, change: Change) -> FolderEntry? {
  if not @trees.folders.has(change.id) { return none }
  FolderEntry { folder: change.id, name: system.decode_file_name(change.name) }
}

fn Arrivals.depart(edit self, entry: FolderEntry) -> Departure {
  // A listed name is followed through renames just as a new one is.
  if @listing.remove(entry) is some(visit) { @add_visit(entry, visit) }
  unknown = @unknown.swap_remove(entry)

  // If a folder has only just been found by this name, it may have been another.
  if unknown is not none { @trees.forget_subfolder(entry) }
  Departure {
    entry,
    client: copy @trees.folders[entry.folder].root.client,
    visits: unknown?.visits else [],
    watched_folder: @trees.detach(entry),
  }
}

fn Arrivals.drop(edit self, departure: Departure) {
  @doubts.lose(departure.visits)
  if departure.watched_folder is some(id) { @trees.forget(id) }
}

// `from` is none if it's new to the clients' folders.
fn Arrivals.arrive(edit self, entry: FolderEntry, change: Change, from: Departure?) {
  presence = @unknown.get(entry)?.presence else Presence.here
  replaced = @depart(entry)
  if presence is :here or (presence is :renamed_back and change.kind is :moved_here) {
    @drop(replaced)
  }

  may_be_swap = presence is not :here
  if may_be_swap and from is some(source) and not source.visits.is_empty() {
    if edit @unknown.get(source.entry) is some(left) { left.presence = :renamed_back }

    // It isn't known which of the two files was the listed one.
    @doubts.lose(listed(source.visits))
  }

  // A watched folder keeps its watches, if it's surely the one that's here now.
  is_rename = from?.client == replaced.client
  if from?.watched_folder is some(id) {
    was_vacant = replaced.visits.is_empty() and replaced.watched_folder is none
    if is_rename and change.is_folder and was_vacant { return @trees.attach(id, entry) }
    @trees.forget(id)
  }

  var visits: List<Visit> = from?.visits else []
  visit = @visit_to(entry.folder)
  is_new = change.is_folder or not is_rename
  if is_new and visits.all(earlier => earlier.source.root != visit.source.root) {
    visits.push(visit)
  }

  @unknown[entry] = Unknown { visits }
  if may_be_swap { @lose_if_mixed(entry) }
}

// A swapped file, or one in a folder that was moved, needn't have been wherever its name was. So if
// that took in another client's folder, it isn't known what was whose.
fn Arrivals.lose_if_mixed(edit self, entry: FolderEntry) {
  client = copy @trees.folders[entry.folder].root.client
  if @unknown[entry].visits.all(visit => visit.source.root.client == client) { return }
  @doubts.lose(@unknown[entry].visits)
  @unknown[entry].visits.retain(visit => visit.source.root.client == client)
}

// Returns what couldn't be read. A missing name stays unknown until a change accounts for it.
fn Arrivals.look_up_unknown(edit self, edit handles: Handles) -> List<Unreadable> {
  var waiting = @unknown.keys(), unreadable = List<Unreadable>()
  while waiting.pop() is some(entry) {
    path = @trees.path_of(entry) else {
      if @unknown.swap_remove(entry) is some(unknown) { @doubts.lose(unknown.visits) }
      continue
    }

    waiting.append(@look_up(entry, path, edit handles) catch e {
      has_moved = trees.has_moved(e)
      if not has_moved {
        problem = Unreadable { root: @trees.folders[entry.folder].root, reason: e.unquoted() }
        @doubts.lose_track(problem.root, problem.reason)
        unreadable.push(problem)
      }

      may_be_told = has_moved and @trees.folders[entry.folder].refusal is none
      if not may_be_told or @unknown[entry].presence is not :here { _ = @depart(entry) }
      continue
    })
  }

  unreadable
}

// Returns a folder's entries, which are unknown in turn.
fn Arrivals.look_up(
  edit self,
  entry: FolderEntry,
  name: Str,
  edit handles: Handles,
) -> List<FolderEntry> {
  path = system.any_path(name)
  @trees.forget_subfolder(entry)
  metadata = file_details.metadata(path, follow: false) else fail io.error(path, :missing)
  var found = Found { path: name, file: none }, contents = List<FolderEntry>()
  if metadata.kind is :file {
    found.file = probe.inspect(path, edit handles)
    if found.file?.path != name { fail io.error(path, :changed) }
  } else if metadata.kind is :folder {
    @lose_if_mixed(entry)
    visits = copy @unknown[entry].visits
    folder = @trees.add_subfolder(entry)
    @doubts.check_watched(@trees.folders[folder])
    if @listing.covers(visits) {
      @listing.add(folder, @trees.folders[folder], edit @doubts)
    } else {
      contents = @add_contents(folder, visits)

      // Something may have left it since it came.
      modified = probe.metadata_at(path).modified
      @doubts.lose(visits.filter(visit => {
        visit.origin is :came(period) and stamps.may_be_after(modified, period.earliest_stamp)
      }))
    }
  }

  @unknown[entry].found = found
  contents
}

// Lists a folder that has just come, and been given a watch.
fn Arrivals.add_contents(edit self, folder: Int, visits: List<Visit>) -> List<FolderEntry> {
  entries = io.list(system.any_path(@trees.folders[folder].path))
    .map(item => FolderEntry { folder, name: item.name })
  for entry in entries { @unknown[entry] = Unknown { visits } }
  entries
}
