// Numbers the files that are seen, and remembers whose they are.
import ./names { Mention, Names }
import ./observations { Client, ClientFile, FileId, Holds, ProcessId }
import ./policy { Folders }
import ./probe { File, HeldFile }
import ./procfs { FileKey, Handle }
import ./recording { FileName }
import ./stamps
import ./visits { Arrival, Period }

// A file stays a client's once it has been seen in their folder, whatever it's called afterward.
type Known {
  handle: Handle?,
  owners: List<Client> = [],
  id: FileId? = none,             // none until a process holds it
  found_at: Text? = none,         // where it was last found, until it has a number
  first_held: FirstHold? = none,  // only kept while it's nobody's
  last_look: LookId? = none,
  may_be_another: Bool = false,  // a new file may have passed for it since `handle` was read
  has_sure_owner: Bool = false,  // it can't have got all its owners from a removed file
}

// A process, and how many looks at it came earlier.
type LookId = (ProcessId, Int)

type FirstHold { period: Period, handle: Handle? }

// Here it would err toward passing to take a reused inode for the same file.
fn FirstHold.is_surely_of(self, file: File) -> Bool {
  (@handle is not none and @handle == file.handle)
    or not stamps.may_be_after(file.changed, @period.earliest_stamp)
}

// A held file, with its number in the recording and the clients whose it is.
type Numbered { held: read HeldFile, id: FileId, owners: List<Client> }

// What one look's files turned out to be.
pub data Identified {
  holds: Holds,
  names: List<FileName>,         // those that the recording needs before it has the holds
  new_owners: List<ClientFile>,  // of files that were held before, and have just arrived
  owners: List<(read File, List<Client>)>,
  // The files that may be nobody's, each with the period in which it was first surely seen.
  unowned: List<(File, Size)>,
}

pub type Catalog {
  folders: Folders,
  files: Map<FileKey, Known> = Map(),
  names: Names = Names.new(),
  looks: Map<ProcessId, Int> = Map(),
}

pub fn Catalog.new(take folders: Folders) -> Catalog { Catalog { folders } }

// Without both handles, a reused inode passes for the same file. So it keeps that file's labels,
// and `Catalog.doubt` sees that it gets none of its excuses.
fn is_another_file(known: Known, file: File) -> Bool {
  known.handle is some(then)
    and file.handle is some(now)
    and then != now
    and not known.may_be_another
}

// Whether it's known if this is the last file that was seen with its inode.
fn Catalog.can_tell(self, file: File, previous_look: LookId) -> Bool {
  known = @files.get(file.key()) else return true
  if (file.handle is not none and file.handle == known.handle) or is_another_file(known, file) {
    return true
  }

  name: Str? = if known.id is some(id) { @names.of(id) } else { known.found_at }
  file.path == name and (known.last_look == previous_look or @owner_by_name(file) is not none)
}

fn Catalog.owner_by_name(self, file: File) -> Client? { @folders.owner(try file.path) }

// Marks the files of a look that may only have taken a known one's inode. Returns those that it
// shows by no name, which mustn't go by that of a removed lock or log.
fn Catalog.doubt(edit self, files: [HeldFile], previous_look: LookId) -> Set<FileKey> {
  var doubted = Set<FileKey>()
  for held in files {
    if not @can_tell(held.file, previous_look) { doubted.add(held.file.key()) }
  }

  if doubted.is_empty() { return doubted }

  // A descriptor may show what a mapping of the same file doesn't, or the other way round.
  for held in files {
    if @can_tell(held.file, previous_look) { doubted.swap_remove(held.file.key()) }
  }

  for key in doubted {
    edit known = @files[key]
    known.may_be_another = true
    known.has_sure_owner = false
  }

  for held in files {
    if held.file.path is not none { doubted.swap_remove(held.file.key()) }
  }

  doubted
}

// Notes files that are in a client's folder, so that they're recognized under another name or none.
// Returns the owners of those that were held while they were nobody's.
pub fn Catalog.index(edit self, arrivals: [Arrival]) -> ignorable List<ClientFile> {
  var new_owners = List<ClientFile>()
  for Arrival { file, clients } in arrivals {
    was_nobodys = @files.get(file.key())?.owners.is_empty() == true
    @learn(file)
    edit known = @files[file.key()]
    for client in clients { known.add_owner(client) }
    if known.id is none { known.found_at = file.path }
    if was_nobodys and known.id is some(id) {
      new_owners.append(known.owners.map(client => ClientFile { file: id, client }))
    }
  }

  new_owners
}

fn Known.add_owner(edit self, client: Client) {
  @owners.push_unique(client)
  @has_sure_owner = true
}

fn Catalog.learn(edit self, file: File) {
  edit known = @files.get_or_insert(file.key(), Known { handle: file.handle })
  if is_another_file(known, file) { known = Known { handle: file.handle } }
  if file.handle is not none {
    known.handle = file.handle
    known.may_be_another = false
  }

  if file.path is some(path) and @folders.owner(path) is some(client) { known.add_owner(client) }
}

// Says which files a process held and whose they are. `arrived` had come by the end of the look.
pub fn Catalog.identify(
  edit self,
  process: ProcessId,
  files: [HeldFile],
  period: Period,
  arrived: [Arrival] = [],
) -> Identified {
  from files

  @index(held_among(arrived, files))
  (holds, names) = @number(process, files)
  var owners = List<(read File, List<Client>)>()
  for held in files { owners.push((held.file, @files[held.file.key()].owners)) }
  unowned = @unowned(files, period)

  // The other arrivals come last. One may have taken the inode of a file that was held, and mustn't
  // be forgotten in its favor.
  Identified { holds, names, owners, unowned, new_owners: @index(arrived) }
}

fn held_among(arrived: [Arrival], files: [HeldFile]) -> List<Arrival> {
  if arrived.is_empty() { return [] }
  held = Set.of(files.map(each_file => (each_file.file.key(), each_file.file.handle)))
  arrived.filter(new => held.has((new.file.key(), new.file.handle)))
}

fn Catalog.number(edit self, process: ProcessId, files: [HeldFile]) -> (Holds, List<FileName>) {
  looks = @looks.get(process) else 0
  @looks[process] = looks + 1
  nameless = @doubt(files, (process, looks - 1))
  var mentions = List<Mention>(), numbered = List<Numbered>()
  for held in files {
    key = held.file.key()
    @learn(held.file)
    edit known = @files[key]
    is_first = known.id is none
    id = known.id else @names.add(known.found_at.take())
    known.id = id
    known.last_look = (process, looks)

    loses_name = nameless.has(key) and known.owners.is_empty()
    mentions.push(Mention { id, file: held.file, is_first, loses_name })
    numbered.push(Numbered { held, id, owners: known.owners })
  }

  (holds_of(numbered), @names.update(process, mentions))
}

fn Catalog.unowned(edit self, files: [HeldFile], period: Period) -> List<(File, Size)> {
  var unowned = Map<FileKey, (File, Size)>()
  for held in files {
    file = held.file
    edit known = @files[file.key()]

    // A mapping may show less of a file than its descriptor has.
    if known.has_sure_owner or (held.is_mapped and unowned.has(file.key())) { continue }
    var first = FirstHold { period, handle: file.handle }
    if known.first_held is some(earlier) and earlier.is_surely_of(file) { first = earlier }
    known.first_held = first
    unowned[file.key()] = (file, first.period.number)
  }

  unowned.values()
}

// The same files give the same holds, in whatever order they come.
fn holds_of(files: [Numbered]) -> Holds {
  var holds = Holds {}, open = Set<FileId>()
  for Numbered { held, id, owners } in files {
    if not held.is_mapped { open.add(id) }
    if held.access.reads { holds.reads.push(id) }
    if held.access.writes { holds.writes.push(id) }
    for client in owners { holds.client_files.push(ClientFile { file: id, client }) }
  }

  holds.only_mapped = holds.client_files.map(owned => owned.file).filter(id => not open.has(id))
  sort_ids(edit holds.reads)
  sort_ids(edit holds.writes)
  sort_ids(edit holds.only_mapped)
  holds.client_files.sort_by(held => (held.file, held.client[..]))
  holds.client_files.dedup()
  holds
}

fn sort_ids(edit ids: List<FileId>) {
  ids.sort()
  ids.dedup()
}
