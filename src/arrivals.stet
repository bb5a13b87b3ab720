// Finds each file that's in a client's folder as a watch begins, or comes into one during it, and
// notes those that got away.
//
// inotify only gives a name, which may be another file's by the time that it's looked up. So what's
// found there only counts once the next changes show that nothing happened to the name meanwhile.
import file_details
import io
import system
import unix { Change }
import ./doubts { Doubts }
import ./handles { Handles }
import ./listing { Listing }
import ./observations { Client }
import ./probe { File }
import ./roots { Roots }
import ./stamps
import ./trees { FolderEntry, Root, Source, Trees }
import ./visits { Period, Visit, listed }

// A file that's in a client's folder, with each client whose folder it has just come into.
pub data NewFile {
  file: File,
  clients: List<Client>,
  is_original: Bool,  // it was surely there when the watch began
}

// A file or a folder whose name is all that's known so far.
type Arrival {
  visits: List<Visit>,  // a known file that was only renamed has none, so it can't be lost
  presence: Presence = :here,
  found: Found? = none,
}

// inotify reports a swap of two names as a rename each way, so a name may outlast its rename.
type Presence =
  | here
  | renamed
  | renamed_back  // something unknown came and went straight back, so it may well be here

type Found { path: Text, file: File? }

// What a name led to until it was renamed or removed.
type Departure { entry: FolderEntry, client: Client, visits: List<Visit>, watched_folder: Int? }

pub type Arrivals {
  roots: Roots,
  trees: Trees,
  pub readonly period: Period,
  pub readonly is_listing: Bool = true,
  listing: Listing = Listing.new(),
  unlisted_tops: Deque<Int> = Deque(),
  retries: Size = 0,
  unknown: Map<FolderEntry, Arrival> = Map(),
  pub doubts: Doubts,
}
  claim every method { old @is_listing or not @is_listing }

// Call `list_more` next, until it's no longer listing.
pub fn Arrivals.follow(take roots: Roots, began: Moment) -> Arrivals {
  var trees = Trees.open(), doubts = Doubts.new(began, roots.all), unlisted_tops = Deque<Int>()
  roots.watch(edit trees, edit doubts)
  for top in trees.tops { unlisted_tops.push_back(top) }
  Arrivals { roots, trees, doubts, unlisted_tops, period: Period.first(began) }
}

// Takes a short step in the listing, and polls. A listed name is followed through renames just as a
// new one is. It fails if one of the policy's own folders can't be read.
pub fn Arrivals.list_more(edit self, edit handles: Handles) -> List<NewFile> {
  @listing.read_more(edit @doubts) catch e {
    if not trees.has_moved(e.error) { @add_unreadable(e.root, e.error) }
  }

  if @listing.has_room() {
    if @unlisted_tops.pop_front() is some(top) {
      @list_top(top)
    } else {
      for (entry, source) in @listing.next_names() { @add_listed(entry, source) }
    }
  }

  files = @poll(edit handles)
  if @unlisted_tops.is_empty() and @listing.is_empty() { @try_to_end_listing() }
  files
}

fn Arrivals.list_top(edit self, top: Int) {
  @listing.add(top, @trees.folders.get(top) else return, edit @doubts) catch e {
    if not trees.has_moved(e) { fail e }
    @roots.lose_top(top, edit @trees, edit @doubts)
  }
}

fn Arrivals.add_listed(edit self, entry: FolderEntry, source: Source) {
  visit = Visit { source, origin: :listed }
  @unknown.get_or_insert(entry, Arrival { visits: [] }).visits.push(visit)
}

// How often to look again for listed names that were on the move. One may never be found.
const max_retries = 20

fn Arrivals.try_to_end_listing(edit self) {
  pending = @unknown.values().flat_map(arrival => listed(arrival.visits))
  if not pending.is_empty() and @retries < max_retries {
    @retries += 1
    return
  }

  @doubts.lose(pending)
  @is_listing = false
  @listing = Listing.new()
}

// Returns the files that have come since the last call, and are still there.
pub fn Arrivals.poll(edit self, edit handles: Handles) -> List<NewFile> {
  @read_changes()
  if @unknown.is_empty() { return [] }
  @look_up_unknown(edit handles)
  @take_confirmed()
}

// Polls for the last time. Whatever is still unknown when the watch ends is lost.
pub fn Arrivals.finish(edit self, edit handles: Handles) -> ignorable List<NewFile> {
  files = @poll(edit handles)
  for _, arrival in replace(edit @unknown, Map()) { @doubts.lose(arrival.visits) }
  files
}

fn Arrivals.take_confirmed(edit self) -> List<NewFile> {
  @read_changes()
  var files = List<NewFile>()
  for entry, arrival in replace(edit @unknown, Map()) {
    if arrival.found is some(found) and @trees.path_of(entry) == found.path {
      files.push(@new_file(found.file else continue, arrival.visits))
    } else {
      @unknown[entry] = Arrival { ..arrival, found: none }
    }
  }

  files
}

fn Arrivals.new_file(edit self, file: File, visits: [Visit]) -> NewFile {
  is_original =
    visits is [only] and only.origin is :listed and not @doubts.unlisted.has_loss(only.source)
  if @is_listing and not is_original {
    @doubts.lose(listed(visits))
    @doubts.unlisted.add_latecomer(file)
  }

  NewFile { file, clients: visits.map(visit => visit.source.root.client), is_original }
}

fn Arrivals.visit_to(self, folder: Int) -> Visit {
  Visit { source: @trees.folders[folder].source(), origin: :came(@period) }
}

fn Arrivals.add_unreadable(edit self, root: Root, error: io.Error) {
  @doubts.lose_track(root, error.unquoted())
  if @is_listing { @doubts.add_unreadable(root, error.unquoted()) }
}

pub fn Arrivals.check_roots(edit self) { @roots.check(edit @trees, edit @doubts) }

// No folder's place is known after a change is lost. Starting again would hold up the samples, for
// a check that can no longer pass.
fn Arrivals.give_up(edit self) {
  @roots.lose_all("some changes to the clients' folders were lost", edit @doubts)
  @trees.close()
  @unknown.clear()
}

fn Arrivals.read_changes(edit self) {
  next = @period.next(Clock.now())
  @apply(@trees.changes())
  @period = next
}

fn Arrivals.apply(edit self, changes: [Change]) {
  renames =
    Set.of(changes.filter(change => change.kind is :moved_here).map(change => change.move_id))
  var moving = Map<Int, Departure>(), renamed_to = Set<FolderEntry>()
  for change in changes {
    match change.kind {
      :created => {
        @arrive(@entry_of(change) else continue, change, none)

        // A file may come and go before a new folder has a watch, and leave no trace.
        if change.is_folder { @doubts.lose([@visit_to(change.id)]) }
      }
      :moved_here => {
        entry = @entry_of(change) else continue
        @arrive(entry, change, moving.swap_remove(change.move_id))
        renamed_to.add(entry)
      }
      :removed => @drop(@depart(@entry_of(change) else continue))
      :moved_away => {
        entry = @entry_of(change) else continue
        departure = @depart(entry)

        // In a swap, what was just moved to this name has stayed, and it's the other that has left.
        is_gone =
          not renamed_to.has(entry) or (change.is_folder and departure.watched_folder is not none)
        visits: List<Visit> = if is_gone { [] } else { [@visit_to(change.id)] }
        @unknown[entry] = Arrival { visits, presence: :renamed }
        if renames.has(change.move_id) {
          moving[change.move_id] = departure
        } else {
          @drop(departure)
        }
      }
      :watch_ended => if @trees.tops.has(change.id) {
        @roots.lose_top(change.id, edit @trees, edit @doubts)
      }
      :events_lost => return @give_up()
      :written | :closed_after_write | :metadata_changed | :unreadable => {}
    }
  }

  for _, departure in moving { @drop(departure) }
}

// Returns none if the folder has left the clients' folders.
fn Arrivals.entry_of(self, change: Change) -> FolderEntry? {
  if not @trees.folders.has(change.id) { return none }
  FolderEntry { folder: change.id, name: system.decode_file_name(change.name) }
}

fn Arrivals.depart(edit self, entry: FolderEntry) -> Departure {
  if @listing.remove(entry) is some(source) { @add_listed(entry, source) }
  arrival = @unknown.swap_remove(entry)

  // If a folder has only just been found by this name, it may have been another.
  if arrival is not none { @trees.forget_subfolder(entry) }
  Departure {
    entry,
    client: copy @trees.folders[entry.folder].root.client,
    visits: arrival?.visits else [],
    watched_folder: @trees.detach(entry),
  }
}

fn Arrivals.drop(edit self, departure: Departure) {
  @doubts.lose(departure.visits)
  if departure.watched_folder is some(id) { @trees.forget(id) }
}

// `from` is none if it's new to the clients' folders.
fn Arrivals.arrive(edit self, entry: FolderEntry, change: Change, from: Departure?) {
  presence = @unknown.get(entry)?.presence else Presence.here
  replaced = @depart(entry)
  if presence is :here or (presence is :renamed_back and change.kind is :moved_here) {
    @drop(replaced)
  }

  may_be_swap = presence is not :here
  if may_be_swap and from is some(source) and not source.visits.is_empty() {
    if edit @unknown.get(source.entry) is some(left) { left.presence = :renamed_back }

    // It isn't known which of the two files was the listed one.
    @doubts.lose(listed(source.visits))
  }

  // A watched folder keeps its watches, if it's surely the one that's here now.
  is_rename = from?.client == replaced.client
  if from?.watched_folder is some(id) {
    was_vacant = replaced.visits.is_empty() and replaced.watched_folder is none
    if is_rename and change.is_folder and was_vacant { return @trees.attach(id, entry) }
    @trees.forget(id)
  }

  var visits: List<Visit> = from?.visits else []
  visit = @visit_to(entry.folder)
  is_new = change.is_folder or not is_rename
  if is_new and visits.all(earlier => earlier.source.root != visit.source.root) {
    visits.push(visit)
  }

  @unknown[entry] = Arrival { visits }
  if may_be_swap { @lose_if_mixed(entry) }
}

// A swapped file, or one in a folder that was moved, needn't have been wherever its name was. So if
// that took in another client's folder, it isn't known what was whose.
fn Arrivals.lose_if_mixed(edit self, entry: FolderEntry) {
  client = copy @trees.folders[entry.folder].root.client
  if @unknown[entry].visits.all(visit => visit.source.root.client == client) { return }
  @doubts.lose(@unknown[entry].visits)
  @unknown[entry].visits.retain(visit => visit.source.root.client == client)
}

// One that's missing stays unknown, until a change says what became of it.
fn Arrivals.look_up_unknown(edit self, edit handles: Handles) {
  var waiting = @unknown.keys()
  while waiting.pop() is some(entry) {
    path = @trees.path_of(entry) else {
      if @unknown.swap_remove(entry) is some(arrival) { @doubts.lose(arrival.visits) }
      continue
    }

    waiting.append(@look_up(entry, path, edit handles) catch e {
      has_moved = trees.has_moved(e)
      if not has_moved { @add_unreadable(@trees.folders[entry.folder].root, e) }
      may_be_told = has_moved and @trees.folders[entry.folder].refusal is none
      if not may_be_told or @unknown[entry].presence is not :here { _ = @depart(entry) }
      continue
    })
  }
}

// Returns a folder's entries, which are unknown in turn.
fn Arrivals.look_up(
  edit self,
  entry: FolderEntry,
  name: Str,
  edit handles: Handles,
) -> List<FolderEntry> {
  path = system.any_path(name)
  @trees.forget_subfolder(entry)
  metadata = file_details.metadata(path, follow: false) else fail io.error(path, :missing)
  var found = Found { path: name, file: none }, contents = List<FolderEntry>()
  if metadata.kind is :file {
    found.file = probe.inspect(path, edit handles)
    if found.file?.path != name { fail io.error(path, :changed) }
  } else if metadata.kind is :folder {
    @lose_if_mixed(entry)
    visits = copy @unknown[entry].visits
    folder = @trees.add_subfolder(entry)
    @doubts.check_watched(@trees.folders[folder])
    if @is_listing and visits.any(visit => visit.origin is :listed) {
      @listing.add(folder, @trees.folders[folder], edit @doubts)
    } else {
      contents = @add_contents(folder, visits)

      // Something may have left it since it came.
      modified = probe.metadata_at(path).modified
      @doubts.lose(visits.filter(visit => {
        visit.origin is :came(period) and stamps.may_be_after(modified, period.earliest_stamp)
      }))
    }
  }

  @unknown[entry].found = found
  contents
}

// Lists a folder that has just come, and been given a watch.
fn Arrivals.add_contents(edit self, folder: Int, visits: List<Visit>) -> List<FolderEntry> {
  entries = io.list(system.any_path(@trees.folders[folder].path))
    .map(item => FolderEntry { folder, name: item.name })
  for entry in entries { @unknown[entry] = Arrival { visits } }
  entries
}
