// Numbers the files that are seen, and remembers whose they are.
import ./known { Known, LookId }
import ./names { Mention, Names }
import ./observations { Client, ClientFile, FileId, Holds, ProcessId }
import ./policy { Folders }
import ./probe { File, HeldFile }
import ./procfs { FileKey }
import ./recording { FileName }
import ./visits { Arrival, Period }

// A held file, with its number in the recording and the clients whose it is.
type Numbered { held: read HeldFile, id: FileId, is_first: Bool, owners: List<Client> }

// What one look's files turned out to be.
pub data Identified {
  holds: Holds,
  names: List<FileName>,         // those that the recording needs before it has the holds
  new_owners: List<ClientFile>,  // of files that were held before, and have just arrived
  owners: List<(read File, List<Client>)>,
  // The files that may be nobody's, each with the period in which it was first surely seen.
  unowned: List<(read File, Size)>,
}

pub type Catalog {
  folders: Folders,
  files: Map<FileKey, Known> = Map(),
  names: Names = Names.new(),
  looks: Map<ProcessId, Int> = Map(),
}

pub fn Catalog.new(take folders: Folders) -> Catalog { Catalog { folders } }

// Notes files that are in a client's folder, so that they're recognized under another name or none.
// Returns the owners of those that were held while they were nobody's.
pub fn Catalog.index(edit self, arrivals: [Arrival]) -> ignorable List<ClientFile> {
  var new_owners = List<ClientFile>()
  for Arrival { file, clients } in arrivals {
    was_nobodys = @files.get(file.key())?.owners.is_empty() == true
    @learn(file, clients)
    edit known = @files[file.key()]
    match known.standing {
      :unheld(_) => known.standing = :unheld(file.path)
      :held(id, _) => if was_nobodys {
        new_owners.append(known.owners.map(client => ClientFile { file: id, client }))
      }
    }
  }

  new_owners
}

fn Catalog.learn(edit self, file: File, clients: [Client] = []) {
  edit known = @files.get_or_insert(file.key(), Known.new())
  known.learn(file)
  if file.path is some(path) and @folders.owner(path) is some(client) { known.add_owner(client) }
  for client in clients { known.add_owner(client) }
}

fn Catalog.owner_by_name(self, file: File) -> Str? { @folders.owner(try file.path) }

// Says which files a process held and whose they are. `arrived` had come by the end of the look.
pub fn Catalog.identify(
  edit self,
  process: ProcessId,
  files: [HeldFile],
  period: Period,
  arrived: [Arrival] = [],
) -> Identified {
  from files

  @index(held_among(arrived, files))
  look = @next_look(process)
  uncertain = @uncertain_among(files, look)
  for key in uncertain { @files[key].doubt() }

  numbered = @number(files, look)
  names = @names.update(process, mentions(numbered, uncertain))
  owners = @owners_of(files)
  unowned = @add_unowned_holds(files, period)

  // The other arrivals come last. One may have taken the inode of a file that was held, and mustn't
  // be forgotten in its favor.
  Identified { holds: holds_of(numbered), names, owners, unowned, new_owners: @index(arrived) }
}

fn held_among(arrived: [Arrival], files: [HeldFile]) -> List<Arrival> {
  if arrived.is_empty() { return [] }
  held = Set.of(files.map(each_file => (each_file.file.key(), each_file.file.handle)))
  arrived.filter(new => held.has((new.file.key(), new.file.handle)))
}

fn Catalog.next_look(edit self, process: ProcessId) -> LookId {
  number = @looks.get(process) else 0
  @looks[process] = number + 1
  LookId { process, number }
}

// Returns the files that may only have taken a known one's inode.
fn Catalog.uncertain_among(self, files: [HeldFile], look: LookId) -> Set<FileKey> {
  var uncertain = Set<FileKey>()
  for held in files {
    if not @can_tell(held.file, look) { uncertain.add(held.file.key()) }
  }

  if uncertain.is_empty() { return uncertain }

  // A descriptor may show what a mapping of the same file doesn't, or the other way round.
  for held in files {
    if @can_tell(held.file, look) { uncertain.swap_remove(held.file.key()) }
  }

  uncertain
}

// Whether it's known if this is the last file that was seen with its inode.
fn Catalog.can_tell(self, file: File, look: LookId) -> Bool {
  known = @files.get(file.key()) else return true
  if known.can_tell_by_handle(file) { return true }
  match known.standing {
    :unheld(found_at) => file.path == found_at and @owner_by_name(file) is not none
    :held(id, last_look) => {
      is_still_held = last_look == LookId { ..look, number: look.number - 1 }
      file.path == @names.of(id) and (is_still_held or @owner_by_name(file) is not none)
    }
  }
}

fn Catalog.number(edit self, files: [HeldFile], look: LookId) -> List<Numbered> {
  from files

  var numbered = List<Numbered>()
  for held in files {
    @learn(held.file)
    edit known = @files[held.file.key()]
    (id, is_first) = match known.standing {
      :unheld(found_at) => (@names.add(found_at), true)
      :held(earlier, _) => (earlier, false)
    }

    known.standing = :held(id, look)
    numbered.push(Numbered { held, id, is_first, owners: known.owners })
  }

  numbered
}

// An uncertain file that the look shows by no name mustn't go by that of a removed lock or log.
fn mentions(files: [Numbered], uncertain: Set<FileKey>) -> List<Mention> {
  from files

  var nameless = copy uncertain
  for Numbered { held, .. } in files {
    if held.file.path is not none { nameless.swap_remove(held.file.key()) }
  }

  files.map((Numbered { held, id, is_first, owners }) => {
    loses_name = owners.is_empty() and nameless.has(held.file.key())
    Mention { id, file: held.file, is_first, loses_name }
  })
}

fn Catalog.owners_of(self, files: [HeldFile]) -> List<(read File, List<Client>)> {
  from files

  var owners = List<(read File, List<Client>)>()
  for held in files { owners.push((held.file, @files[held.file.key()].owners)) }
  owners
}

fn Catalog.add_unowned_holds(
  edit self,
  files: [HeldFile],
  period: Period,
) -> List<(read File, Size)> {
  from files

  var unowned = Map<FileKey, (read File, Size)>()
  for held in files {
    file = held.file
    edit known = @files[file.key()]

    // A mapping may show less of a file than its descriptor has.
    if known.has_sure_owner or (held.is_mapped and unowned.has(file.key())) { continue }
    unowned[file.key()] = (file, known.add_unowned_hold(file, period))
  }

  unowned.values()
}

// The same files give the same holds, in whatever order they come.
fn holds_of(files: [Numbered]) -> Holds {
  var holds = Holds {}, open = Set<FileId>()
  for Numbered { held, id, owners, .. } in files {
    if not held.is_mapped { open.add(id) }
    if held.access.reads { holds.reads.push(id) }
    if held.access.writes { holds.writes.push(id) }
    for client in owners { holds.client_files.push(ClientFile { file: id, client }) }
  }

  holds.only_mapped = holds.client_files.map(owned => owned.file).filter(id => not open.has(id))
  sort_ids(edit holds.reads)
  sort_ids(edit holds.writes)
  sort_ids(edit holds.only_mapped)
  holds.client_files.sort_by(held => (held.file, held.client[..]))
  holds.client_files.dedup()
  holds
}

fn sort_ids(edit ids: List<FileId>) {
  ids.sort()
  ids.dedup()
}
