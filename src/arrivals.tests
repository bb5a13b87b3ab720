import system { Disks, FakeDisk }
import tasks
import unix { FakeWatch }
import ./catalog { Identified }
import ./fake_proc { inode_of, make_file }
import ./observations { Client, Holds }
import ./policy { Folders, Policy }
import ./waypoints { Waypoints }

with Fs, Disk, FileInfo, FileControl, Disks = FakeDisk.new(), Watch = FakeWatch.new()

fn begin_to_follow(clients: Map<Client, List<Text>>) -> Arrivals {
  waypoints = Waypoints.new([], Folders.new(clients), Clock.now())
  Arrivals.follow(Roots.new(Policy { clients, conflicts: [] }, waypoints), Clock.now())
}

fn follow(acme: List<Text> = ["/srv/a"]) -> Arrivals {
  fake_proc.read_changes_at_once()
  for path in ["/srv/a/old/deal", "/srv/g/bid", "/proc/self/mounts"] { make_file(path) }
  clients: Map<Client, List<Text>> = Map.of_pairs([("acme", acme), ("globex", ["/srv/g"])])
  var handles = Handles.without_inotify()
  var arrivals = begin_to_follow(clients)
  while arrivals.is_listing() { _ = arrivals.list_more(edit handles) }
  _ = tasks.sleep(stamps.clock_lag)
  arrivals
}

fn Arrivals.new_files(edit self) -> List<Arrival> {
  var handles = Handles.without_inotify()
  @poll(edit handles).arrived
}

fn Arrivals.new_paths(edit self) -> List<Text> { @new_files().map(new => new.file.path else "") }

fn Arrivals.has_loss(edit self) -> Bool {
  device = probe.metadata_at("/srv/a").device
  file = File { device, inode: 0, handle: none, path: none }
  unowned: List<(read File, Size)> = [(file, @period.number)]
  @doubts.add_held(Identified { holds: Holds {}, names: [], new_owners: [], owners: [], unowned })
  @doubts.all().any(doubt => doubt.problem.contains("too briefly"))
}

// Has whatever is done next come between the next poll's first changes and its lookups.
fn Arrivals.read_early(self) {
  Watch.read.answer_next(:ok(@trees.changes()))
  Watch.read.answer_next(:canceled)
}

test "a new file is found once, however the policy lists its folder" {
  var arrivals = follow(["/srv/a/old", "/srv/a", "/srv/a"])
  path = each("/srv/a/job", "/srv/a/old/job", "/srv/a/1/2/3/4/5/job")
  make_file(path)
  expect arrivals.new_paths() == [path]
  expect arrivals.new_paths().is_empty() and arrivals.doubts.all().is_empty()
}

test "a folder with more names than one step reads is listed whole" {
  for number in 0..1200 { Fs.files["/srv/a/{number}"] = [] }
  fake_proc.read_changes_at_once()
  clients: Map<Client, List<Text>> = Map.of_pairs([("acme", ["/srv/a"])])
  var arrivals = begin_to_follow(clients)
  var handles = Handles.without_inotify(), inodes = Set<Int>()
  while arrivals.is_listing() {
    finds = arrivals.list_more(edit handles)
    inodes.extend((finds.originals + finds.arrived).map(new => new.file.inode))
  }

  expect inodes.size == 1200
}

test "a new symbolic link brings nothing in" {
  var arrivals = follow()
  make_file("/srv/work/draft")
  file_details.make_symlink(system.any_path(each("/srv/work", "/srv/work/draft")), "/srv/a/link")
  expect arrivals.new_paths().is_empty() and arrivals.unknown.is_empty()
}

test "a file isn't taken for the one that had its name just before it was looked up" {
  var arrivals = follow()
  (name, below, clients) = each(("job", "", "acme globex"), ("matter", "/job", "globex"))
  make_file("/srv/a/{name}{below}")
  io.rename("/srv/a/{name}", "/srv/g/{name}")
  arrivals.read_early()
  io.rename("/srv/g/{name}", "/srv/g/claimed")
  make_file("/srv/g/{name}{below}")

  found = arrivals.new_files() + arrivals.new_files()
  expect Map.of(found, new => (new.file.inode, new.clients.join(" "))) == Map.of_pairs([
    (inode_of("/srv/g/claimed{below}"), clients),
    (inode_of("/srv/g/{name}{below}"), "globex"),
  ])
}

test "a file isn't a client's because its folder was once theirs" {
  var arrivals = follow()
  io.make_folders("/srv/g/matter")
  io.rename("/srv/g/matter", "/srv/a/matter")
  make_file("/srv/a/matter/job")
  expect arrivals.new_files() is [new] and new.clients == ["acme"]
}

test "a folder that has left is no longer watched" {
  var arrivals = follow()
  io.rename("/srv/a/old", "/srv/gone")
  make_file("/srv/gone/draft")
  expect arrivals.new_paths().is_empty() and Fs.watch_count_() == 2
}

test "a folder that's moved in is a loss just if something may have left it since" {
  make_file("/srv/staged/in/job")
  _ = tasks.sleep(3s)
  var arrivals = follow()
  io.rename("/srv/staged", "/srv/a/matter")
  is_claimed = each(true, false)
  if is_claimed { io.rename("/srv/a/matter/in/job", "/srv/job") }
  _ = arrivals.new_files()
  expect arrivals.has_loss() == is_claimed
}

test "a name that's still unknown at the end is a loss" {
  var arrivals = follow(), handles = Handles.without_inotify()
  Watch.read.answer_next(:ok([Change { id: 1, kind: :created, name: "job".bytes }]))
  expect arrivals.new_files().is_empty() and not arrivals.has_loss()
  arrivals.finish(edit handles)
  expect arrivals.has_loss()
}

test "no run of renames within a client's folder loses a file or folder that's known" {
  first = each("/srv/a/old/deal", "/srv/a/old")
  var arrivals = follow(), name = first
  for _ in 0..4 {
    next = each(first, "/srv/a/busy", "/srv/a/done")
    io.rename(system.any_path(name), system.any_path(next))
    name = next
  }

  _ = arrivals.new_files()
  expect not arrivals.has_loss()
}
