// Whose a watch takes each file to be, and when one that got away leaves a gap.
import file_details
import io
import random
import sockets { FakeSignals }
import system { Disks, FakeDisk, FakeStdout }
import tasks
import unix { FakeProcess, FakeWatch }
import ./fake_proc { make_file }
import ./fake_workload { client_files, start_workload }
import ./watch { Checker, interval, start_watch, watch_pids }

with Fs, Disk, FileInfo, FileControl, Disks = FakeDisk.new(), Process = FakeProcess.new()
with unix.Watch = FakeWatch.new(), Signals = FakeSignals.new(), Stdout = FakeStdout {}

// These check whose each file is against where it has really been, as files and folders are moved
// about. Each file also has a link in /srv/kept, by which a worker can hold it at the end.

type Shuffle {
  rng: random.Rng,
  inodes: List<Int> = [],
  visited: Set<(Int, Text)> = Set(),  // each file, with each client whose folder it has been in
  sampled: Set<(Int, Text)> = Set(),  // those that were there during a sample
}

fn entries_below(folder: Str) -> List<io.WalkEntry> { io.walk("/srv/{folder}", _ => true) }

fn files_of_clients() -> List<(Int, Text)> {
  client_files.flat_map(((client, _)) => {
    entries_below(client)
      .filter(entry => entry.stat.kind is :file)
      .map(entry => (entry.stat.inode, client))
  })
}

fn swap_names(one: Path, other: Path) {
  :ok(from) = take FileInfo.open_parent(one, :manage) else return
  :ok(to) = take FileInfo.open_parent(other, :manage) else return
  _ = FileControl.swap_in(from, last_name(one), to, last_name(other))
}

fn last_name(path: Path) -> Text {
  io.real_path(path).cut_last('/').1 else panic("it's absolute")
}

// Makes, renames, swaps, links or removes a file or a folder, if that can be done.
fn Shuffle.act(edit self) {
  var folders = List<Text>(), names = List<Text>()
  for top in ["acme", "globex", "work"] {
    folders.push("/srv/{top}")
    for entry in entries_below(top) {
      names.push("/srv/{top}/{entry.name}")
      if entry.stat.kind is :folder { folders.push("/srv/{top}/{entry.name}") }
    }
  }

  from = system.any_path(@rng.choice(names) else "/srv/nothing")
  to = system.any_path("{folders[@rng.below(folders.size)]}/{@rng.below(3)}")
  {
    match @rng.below(10) {
      0 | 1 => {
        _ = io.create_new(to, replacing: none)
        inode = io.stat(to)?.inode else panic("it was made")
        file_details.make_hard_link(to, "/srv/kept/{inode}")
        @inodes.push(inode)
      }
      2 | 3 => io.make_folders(to)
      4 => file_details.make_hard_link(from, to)
      5 => io.remove_tree(from)
      6 => swap_names(from, to)
      else => io.rename(from, to)
    }
  } catch _ {}

  @visited.extend(files_of_clients())
}

// Returns what happened, and the watch that sampled it now and then.
fn shuffle_files(seed: u64) -> (Shuffle, Checker) {
  fake_proc.read_changes_at_once()
  start_workload()
  for folder in ["work", "kept"] { io.make_folders("/srv/{folder}") }
  var shuffle = Shuffle { rng: random.new(seed) }
  for _ in 0..6 { shuffle.act() }

  var checker = watch_pids([40])
  shuffle.visited = Set.of(files_of_clients())
  shuffle.sampled = shuffle.visited
  for _ in 0..6 {
    for _ in 0..shuffle.rng.below(12) { shuffle.act() }
    checker.sample_after(interval)
    shuffle.sampled.extend(files_of_clients())
  }

  (shuffle, checker)
}

// Starts a worker that holds the file, and returns its pid.
fn hold_kept(inode: Int) -> Int {
  pid = 10_000 + inode
  fake_proc.start(pid, parent: 40)
  fake_proc.open(pid, 3, "/srv/kept/{inode}")
  pid
}

fn check_owners(seed: u64) {
  var (shuffle, checker) = shuffle_files(seed)
  pids = shuffle.inodes.map(inode => hold_kept(inode))
  checker.sample_after(interval)
  for index, inode in shuffle.inodes {
    for (client, _) in client_files {
      if checker.has_label(pids[index], client) {
        expect shuffle.visited.has((inode, client))
      } else {
        expect not shuffle.sampled.has((inode, client))
      }
    }
  }
}

test "a file is a client's if a sample found it in their folder, and not if it was never there" (
  seed: u64,
) {
  check_owners(seed)
}

test "a file that's put in a folder that came through another client's isn't theirs" {
  check_owners(15)
}

fn check_losses(seed: u64) {
  var (shuffle, checker) = shuffle_files(seed)
  pids = shuffle.inodes.map(inode => hold_kept(inode))
  for inode in shuffle.inodes { file_details.chmod("/srv/kept/{inode}", 0o600) }
  checker.sample_after(interval)
  for index, inode in shuffle.inodes {
    if client_files.any(((client, _)) => checker.has_label(pids[index], client)) { continue }
    for (client, _) in client_files {
      if shuffle.visited.has((inode, client)) {
        expect checker.doubted_folders().count(folder => folder == "/srv/{client}") == 1
      }
    }
  }
}

test "a changed file that has been in a client's folder is somebody's or leaves a gap" (seed: u64) {
  check_losses(seed)
}

test "a changed file is somebody's or leaves a gap after swaps that look like renames" {
  check_losses(each(2280, 9654, 27951, 35118))
}

type Suspect = new | changed | seen_after | seen_before | unchanged | on_another_disk | globexs
type Fate = removed | moved_out | replaced | left_new_folder | left_with_folder | renamed | stayed

fn Fate.befall_job(self) {
  folder = if self is :left_new_folder { "new" } else { "in" }
  job: Path = "/srv/acme/{folder}/job"
  make_file("/srv/acme/{folder}/job")
  match self {
    :removed | :left_new_folder => io.remove(job)
    :moved_out => io.rename(job, "/srv/job")
    :replaced => io.rename("/srv/acme/deal", job)
    :left_with_folder => io.rename("/srv/acme/in", "/srv/out")
    :renamed => {
      io.rename(job, "/srv/acme/in/done")
      io.rename("/srv/acme/in", "/srv/acme/out")
    }
    :stayed => {}
  }
}

test "a loss leaves a gap just if a file is held that could have been the lost one" {
  fake_proc.read_changes_at_once()
  (suspect, fate) = (each(Suspect.all), each(Fate.all))
  _ = tasks.sleep(1500ms)  // A time on a whole second passes for one that the disk has rounded.
  io.make_folders("/srv/acme/in")
  var checker = start_watch()
  path = match suspect {
    :new | :seen_after | :seen_before => "/srv/new"
    :changed | :unchanged => "/srv/scratch"
    :on_another_disk => "/tmp/new"
    :globexs => "/srv/globex/new"
  }

  if suspect is not :unchanged { io.append_lines(system.any_path(path), "text\n") }
  if suspect is :seen_before { fake_proc.open(41, 3, path) }

  // With no handles, a file is only known again if it hasn't changed since well before it was seen.
  for _ in 0..2 { checker.sample_after(50ms) }
  fate.befall_job()
  if suspect is :seen_after { checker.sample_after(interval) }
  fake_proc.open(40, 3, path)
  for _ in 0..2 { checker.sample_after(interval) }

  is_doubtful = fate is not (:renamed | :stayed) and suspect is :new | :changed | :seen_after
  expect checker.doubted_folders().join(" ") == if is_doubtful { "/srv/acme" } else { "" }
}
