// Finds each file that comes into a client's folder during a watch.
//
// inotify only gives a name, which may be another file's by the time that it's looked up. So what's
// found there only counts once the next changes show that nothing happened to the name meanwhile.
import file_details
import io
import system
import unix { Change }
import ./handles { Handles }
import ./observations { Client }
import ./policy { Policy }
import ./probe { File }
import ./trees { Entry, Root, Trees }

// A file that's in a client's folder, with each client whose folder it has just come into.
pub data NewFile { file: File, clients: List<Client> }

// A file or a folder whose name is all that's known so far.
type Arrival {
  roots: List<Root> = [],  // those that it came into, which are none if it was only renamed
  is_old: Bool = false,    // a folder from before the watch, whose files `setup` finds
  has_left: Bool = false,  // it was renamed, but two names that are swapped look just like that
  found: Found? = none,
}

type Found { path: Text, file: File? }

// What a name led to until it was renamed or removed.
type Departure { root: Root, arrival: Arrival?, folder: Int? }

// If that was half of a swap, this name and the other may each lead to either file.
fn Departure.left_behind(self) -> Arrival {
  var arrival = @arrival else Arrival {}
  arrival.roots.retain(root => root.client == @root.client)
  Arrival { ..arrival, has_left: true }
}

pub type Arrivals {
  roots: List<Root>,
  trees: Trees,
  unknown: Map<Entry, Arrival> = Map(),
  pub readonly untracked: Map<Text, Text> = Map(),  // the roots that it lost track of, and why
}

// Call this before listing the clients' files, so that none comes in between.
pub fn Arrivals.follow(policy: Policy, edit handles: Handles) -> Arrivals {
  var arrivals = Arrivals { roots: outermost_roots(policy), trees: Trees.open() }
  for root in copy arrivals.roots {
    arrivals.add_contents(arrivals.trees.add_root(root), Arrival { is_old: true }) catch e {
      arrivals.lose_track(root, e.unquoted())
      continue
    }
  }

  arrivals.look_up_unknown(edit handles)
  arrivals
}

// A client may list one of their folders twice, or one inside another.
fn outermost_roots(policy: Policy) -> List<Root> {
  var roots = List<Root>()
  for client, paths in policy.clients {
    for path in Set.of(paths) {
      if not paths.any(other => path.starts_with("{other}/")) { roots.push(Root { client, path }) }
    }
  }

  roots
}

// Returns the files that have come since the last call, and are still there.
pub fn Arrivals.poll(edit self, edit handles: Handles) -> List<NewFile> {
  @read_changes()
  if @unknown.is_empty() { return [] }
  @look_up_unknown(edit handles)
  @read_changes()

  var files = List<NewFile>()
  for entry, arrival in replace(edit @unknown, Map()) {
    if arrival.found is some(found) and @trees.path_of(entry) == found.path {
      file = found.file else continue
      files.push(NewFile { file, clients: arrival.roots.map(root => root.client) })
    } else {
      @unknown[entry] = Arrival { ..arrival, found: none }
    }
  }

  files
}

fn Arrivals.lose_track(edit self, root: Root, reason: Str) {
  if not @untracked.has(root.path) { @untracked[root.path] = reason }
}

// No folder's place is known after a change is lost. Starting again would hold up the samples, for
// a check that can no longer pass.
fn Arrivals.give_up(edit self) {
  for root in copy @roots {
    @lose_track(root, "some changes to the clients' folders were lost")
  }

  @trees.close()
  @unknown.clear()
}

fn Arrivals.read_changes(edit self) {
  changes = @trees.changes()
  renames =
    Set.of(changes.filter(change => change.kind is :moved_here).map(change => change.move_id))
  var moving = Map<Int, Departure>()
  for change in changes {
    match change.kind {
      :created | :moved_here => {
        entry = @entry_of(change) else continue
        @arrive(entry, moving.swap_remove(change.move_id))
      }
      :removed => @drop(@depart(@entry_of(change) else continue))
      :moved_away => {
        entry = @entry_of(change) else continue
        departure = @depart(entry)
        @unknown[entry] = departure.left_behind()
        if renames.has(change.move_id) {
          moving[change.move_id] = departure
        } else {
          @drop(departure)
        }
      }
      :events_lost => return @give_up()
      :written | :closed_after_write | :metadata_changed | :watch_ended | :unreadable => {}
    }
  }

  for _, departure in moving { @drop(departure) }
}

// Returns none if the folder has left the clients' folders.
fn Arrivals.entry_of(self, change: Change) -> Entry? {
  if not @trees.folders.has(change.id) { return none }
  Entry { folder: change.id, name: system.decode_file_name(change.name) }
}

fn Arrivals.depart(edit self, entry: Entry) -> Departure {
  root = copy @trees.folders[entry.folder].root
  arrival = @unknown.swap_remove(entry)
    else return Departure { root, arrival: none, folder: @trees.detach(entry) }

  // If a folder was found by this name, it may have been another.
  @trees.forget_subfolder(entry)
  Departure { root, arrival: Arrival { roots: arrival.roots }, folder: none }
}

fn Arrivals.drop(edit self, departure: Departure) {
  if departure.folder is some(id) { @trees.forget(id) }
}

// `from` is none if it's new to the clients' folders.
fn Arrivals.arrive(edit self, entry: Entry, from: Departure?) {
  may_be_swap = @unknown.get(entry)?.has_left == true
  if may_be_swap { _ = @depart(entry) }
  replaced = @depart(entry)
  @drop(replaced)

  // A watched folder keeps its watches, if it's surely the one that's here now.
  is_rename = from?.root.client == replaced.root.client
  if from?.folder is some(id) {
    if is_rename and not may_be_swap { return @trees.attach(id, entry) }

    @trees.forget(id)
  }

  var arrival = from?.arrival else Arrival {}
  if not is_rename { arrival.roots.push_unique(replaced.root) }
  @unknown[entry] = arrival
  if may_be_swap { @drop_other_clients(entry) }
}

// For when what's at this name may not be just what came through other clients' folders.
fn Arrivals.drop_other_clients(edit self, entry: Entry) {
  client = copy @trees.folders[entry.folder].root.client
  @unknown[entry].roots.retain(root => root.client == client)
}

// One that's missing stays unknown, until a change says what became of it.
fn Arrivals.look_up_unknown(edit self, edit handles: Handles) {
  var waiting = @unknown.keys().filter(entry => @unknown[entry].found is none)
  while waiting.pop() is some(entry) {
    path = @trees.path_of(entry) else {
      _ = @unknown.swap_remove(entry)
      continue
    }

    waiting.append(@look_up(entry, path, edit handles) catch e {
      has_moved = e.reason is :missing | :not_folder | :changed
      if not has_moved { @lose_track(@trees.folders[entry.folder].root, e.unquoted()) }
      if not has_moved or @unknown[entry].has_left { _ = @depart(entry) }
      continue
    })
  }
}

// Returns a folder's entries, which are unknown in turn.
fn Arrivals.look_up(edit self, entry: Entry, name: Str, edit handles: Handles) -> List<Entry> {
  path = system.any_path(name)
  @trees.forget_subfolder(entry)
  metadata = file_details.metadata(path, follow: false) else fail io.error(path, :missing)
  var found = Found { path: name, file: none }, contents = List<Entry>()
  if metadata.kind is :file {
    found.file = probe.inspect(path, edit handles)
    if found.file?.path != name { fail io.error(path, :changed) }
  } else if metadata.kind is :folder {
    @drop_other_clients(entry)
    arrival = Arrival { roots: @unknown[entry].roots, is_old: @unknown[entry].is_old }
    contents = @add_contents(@trees.add_subfolder(entry), arrival)
  }

  @unknown[entry].found = found
  contents
}

// Lists a folder that has just been given a watch.
fn Arrivals.add_contents(edit self, folder: Int, arrival: Arrival) -> ignorable List<Entry> {
  entries = io.list(system.any_path(@trees.folders[folder].path))
    .filter(listed => listed.stat.kind is :folder or not arrival.is_old)
    .map(listed => Entry { folder, name: listed.name })
  for entry in entries { @unknown[entry] = arrival }
  entries
}
