import system { FileTime }
import ./observations { Look }
import ./policy { Policy, Trial }
import ./procfs { Access, Handle }
import ./recording { Begin, Entry, Evidence }

const worker = ProcessId(0)

fn new_catalog() -> Catalog {
  clients: Map<Client, List<Text>> = Map.of_pairs([("acme", ["/a"]), ("globex", ["/g"])])
  Catalog.new(Folders.new(clients))
}

fn file(path: Text?, inode: Int = 1, handle: Handle? = "1") -> File {
  File { device: 1, inode, handle, path }
}

fn held(file: File, writes: Bool = false) -> HeldFile {
  HeldFile { file, access: Access { reads: true, writes } }
}

const first_period = Period.first(Moment.from_ms(1000))

fn arrival(file: File) -> Arrival { Arrival { file, clients: [] } }

fn Catalog.look(edit self, files: [HeldFile], process: ProcessId = worker) -> Identified {
  from files

  @identify(process, files, first_period)
}

// Returns a file's number, its owners, and any name that has to be recorded for it.
fn Catalog.see(edit self, file: File) -> (Int, List<Client>, List<Text>) {
  Identified { holds, names, .. } = @look([held(file)])
  (
    Int(holds.reads[0]),
    holds.client_files.map(each_file => each_file.client),
    names.map(name => name.path else "unnamed"),
  )
}

test "a client's file stays theirs when it's moved or removed" {
  var catalog = new_catalog()
  expect catalog.see(file("/tmp/draft")) == (0, [], ["/tmp/draft"])
  expect catalog.see(file("/a/deal")) == (0, ["acme"], ["/a/deal"])
  expect catalog.see(file("/tmp/draft")) == (0, ["acme"], ["/tmp/draft"])
  expect catalog.see(file(none)) == (0, ["acme"], [])
}

test "a file that was indexed is recognized by a hard link, or after it's removed" {
  var catalog = new_catalog()
  catalog.index([arrival(file("/a/deal"))])
  catalog.index([arrival(file("/g/bid", inode: 2))])
  expect catalog.see(file(none, inode: 2)) == (0, ["globex"], ["/g/bid"])
  expect catalog.see(file("/tmp/link")) == (1, ["acme"], ["/tmp/link"])
}

test "a new file isn't the one whose inode and name it was given" {
  var catalog = new_catalog()
  catalog.index([arrival(file("/a/deal"))])
  expect catalog.see(file("/tmp/s", handle: "2")) == (0, [], ["/tmp/s"])
  expect catalog.see(file("/tmp/s", handle: "3")) == (1, [], ["/tmp/s"])
  expect catalog.see(file(none, handle: "4")) == (2, [], ["unnamed"])
}

test "a file is still itself when its handle can't be read" {
  var catalog = new_catalog()
  for handle in [none, some("1"), none] {
    expect catalog.see(file("/tmp/s", handle: handle)).0 == 0
  }

  expect catalog.see(file("/tmp/s", handle: "2")).0 == 1
}

test "the same files give the same holds, however many times and in whatever order they're held" {
  var catalog = new_catalog()
  deal = held(file("/a/deal"))
  bid = held(file("/g/bid", inode: 2), writes: true)
  expect catalog.look([deal, bid]).holds == catalog.look([bid, deal, bid]).holds
}

test "a client's file is only mapped once its last descriptor is closed" {
  var catalog = new_catalog()
  open = held(file("/a/deal"))
  mapped = HeldFile { ..open, is_mapped: true }
  expect catalog.look([open, mapped]).holds.only_mapped.is_empty()
  expect catalog.look([mapped]).holds.only_mapped == [FileId(0)]
}

test "a memfd stays itself beside a System V segment whose id is its inode" {
  var catalog = new_catalog()
  memfd = file(none, inode: 56)
  segment = file("/SYSV00000000", inode: 56, handle: "2")
  expect [memfd, segment, memfd, segment].map(seen => catalog.see(seen).0) == [0, 1, 0, 1]
}

test "a file only counts as seen before if it can't be a new one with the same inode" {
  var catalog = new_catalog()
  (handle, changed_ms, first_seen) = each((some("1"), 1500, 1), (none, 500, 1), (none, 1500, 2))
  open =
    held(File { ..file(none, handle: handle), changed: FileTime.of(Moment.from_ms(changed_ms)) })
  files = [open, HeldFile { ..held(file(none, handle: none)), is_mapped: true }]
  _ = catalog.look(files)
  expect catalog.identify(worker, files, first_period.next(Moment.from_ms(2000))).unowned
    == [(open.file, first_seen)]
}

test "a removed file that's both open and mapped is never recorded as unnamed" {
  var catalog = new_catalog()
  mapped = HeldFile { ..held(file("/dev/shm/sem.a")), is_mapped: true }
  Identified { names, .. } = catalog.look([held(file(none)), held(file(none, inode: 2)), mapped])
  expect names.map(name => name.path else "unnamed") == ["unnamed", "/dev/shm/sem.a"]
}

test "a file's owner is recorded once, and only if it was held while it was nobody's" {
  var catalog = new_catalog()
  (was_held, is_held_again) = (each(true, false), each(true, false))
  if was_held { _ = catalog.see(file("/ci.log")) }
  out = file("/g/out")
  files: List<HeldFile> = if is_held_again { [held(out)] } else { [] }
  new_owners = catalog.identify(worker, files, first_period, [arrival(out)]).new_owners
  expect new_owners.map(owned => owned.client).join(" ")
    == if was_held and not is_held_again { "globex" } else { "" }
  expect catalog.index([arrival(out)]).is_empty()
}

test "a file that only passes for a client's by its inode may be one that a folder lost" {
  var catalog = new_catalog()
  catalog.index([arrival(file("/a/deal"))])
  (path, handle) =
    (each(some("/a/deal"), some("/a/done"), some("/tmp/job"), none), each(some("1"), none))
  files = [held(file(path, handle: handle))]
  is_sure = handle is not none or path?.starts_with("/a/") == true
  expect catalog.look(files).unowned.is_empty() == is_sure
}

test "a removed file keeps its name just if its handle shows that it's the same" {
  var catalog = new_catalog()
  (first, second) = (each(some("1"), none), each(some("1"), none))
  _ = catalog.see(file("/pool.lock", handle: first))
  _ = catalog.look([held(file("/pool.lock", handle: none))], ProcessId(1))
  is_sure = first is not none and second is not none
  expect catalog.see(file(none, handle: second)).2.join(" ") == if is_sure { "" } else { "unnamed" }
  expect catalog.see(file(none, handle: second)) == (0, [], [])
}

test "a file that's held with and without its name doesn't keep being renamed" {
  var catalog = new_catalog()
  for round in 0..4 {
    for index, path in [some("/pool.lock"), none] {
      names = catalog.look([held(file(path, handle: none))], ProcessId(index)).names
      expect round < 2 or names.is_empty()
    }
  }
}

test "a file that passed for a removed one stays itself when its handle is seen" {
  var catalog = new_catalog()
  _ = catalog.look([held(file(none))], ProcessId(1))
  expect catalog.see(file(none, handle: none)).0 == catalog.see(file(none, handle: "2")).0
}

// The rest has workers hold files that exist one after another, with and without reusing an inode.

type Ending = lock | log | draft
type Use { shows_handle: Bool, shows_name: Bool, is_for_acme: Bool, writes: Bool }
type Uses = List<Use> where 1 <= it.size <= 3
type Life { ending: Ending, uses: Uses }
type Lives = List<Life> where 2 <= it.size <= 3

fn has_finding(lives: [Life], reuses_inode: Bool, is_tried: Bool) -> Bool {
  patterns = Trial { locks: ["/*.lock"], logs: ["/*.log"] }
  (declared, trial) = if is_tried { (Trial {}, patterns) } else { (patterns, Trial {}) }
  rules = Policy {
    clients: Map(),
    conflicts: [("acme", "globex")],
    locks: declared.locks,
    logs: declared.logs,
  }

  var evidence = Evidence.new(Begin { time: Moment.epoch(), policy: rules }, trial)
  var catalog = new_catalog(), line = 1
  for index, life in lives {
    for use in life.uses {
      shown = file(
        if use.shows_name { "/{index}.{life.ending}" } else { none },
        if reuses_inode { 10 } else { 10 + index },
        if use.shows_handle { "{index}" } else { none },
      )
      document = if use.is_for_acme { file("/a/deal") } else { file("/g/bid", inode: 2) }
      process = ProcessId(line)
      Identified { holds, names, .. } =
        catalog.look([held(document), held(shown, use.writes)], process)
      look = Entry.look(Look { at: 0, process, holds })
      for entry in names.map(name => Entry.file(name)) + [look, look] {
        line += 1
        evidence.add(entry, line)
      }
    }
  }

  not evidence.tracker.findings().is_empty()
}

test "a reused inode never hides a finding" (lives: Lives, is_tried: Bool) {
  expect has_finding(lives, true, is_tried) or not has_finding(lives, false, is_tried)
}
