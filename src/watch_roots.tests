// Clients' folders that a watch can't read or follow, or whose paths come to lead elsewhere.
import file_details
import io
import sockets { FakeSignals }
import system { Disks, FakeDisk, FakeStdout }
import tasks
import unix { FakeProcess, FakeWatch }
import ./fake_proc { make_file }
import ./fake_workload { start_workload }
import ./watch { Checker, interval, start_watch, watch_pids }

with Fs, Disk, FileInfo, FileControl, Disks = FakeDisk.new(), Process = FakeProcess.new()
with unix.Watch = FakeWatch.new(), Signals = FakeSignals.new(), Stdout = FakeStdout {}

test "a client's folder or file that can't be read is a problem" {
  start_workload()
  make_file("/srv/acme/old/deal")
  is_folder = each(true, false)
  if is_folder { file_details.chmod("/srv/acme/old", 0) }
  var checker = Checker.new([40])
  if not is_folder { Fs.denied = ["/srv/acme/old/deal"] }
  checker.run_for(0s)
  path = if is_folder { "/srv/acme/old" } else { "/srv/acme/old/deal" }
  expect checker.gaps().count(gap => gap == "{path}: access is denied") == 1
}

test "a folder of the policy's that can't be read is trouble, and leaves no recording" {
  start_workload()
  file_details.chmod("/srv/globex", 0o100)
  var checker = Checker.new([40])
  expect checker.run_for(0s) fails io.Error { reason: :denied, .. }
  expect checker.transcript().unwritten.starts_with(`{"type":"begin"`)
}

test "a client's folder that can't be followed leaves one gap" {
  fake_proc.read_changes_at_once()
  is_from_start = each(true, false)
  Fs.max_watches = if is_from_start { 1 } else { 2 }
  var checker = start_watch()
  for name in ["m", "n"] {
    io.make_folders("/srv/globex/{name}")
    checker.sample_after(interval)
  }

  expect checker.gaps() is [gap] and gap.starts_with("/srv/globex couldn't be followed")
}

test "a client's files are still known if their folders can't be watched" {
  Fs.max_watches = each(0, 2)
  make_file("/srv/acme/old/deal")
  file_details.make_hard_link("/srv/acme/old/deal", "/srv/link")
  var checker = start_watch()
  fake_proc.open(40, 3, "/srv/link")
  checker.sample_after(interval)
  expect checker.has_label(40, "acme") and checker.doubted_folders().has("/srv/acme")
}

type Mishap = removed | made_again | moved | parent_replaced | mounted_on | mounted_in | unmounted

fn mount_at(path: Str) {
  io.append_lines("/proc/self/mounts", "tmpfs {path} tmpfs rw 0 0\n")
}

test "a client's folder leaves one gap if its name comes to lead anywhere else" {
  fake_proc.read_changes_at_once()
  start_workload()
  mount_at("/srv/acme/old")
  var checker = watch_pids([40])
  mount_at("/srv/acme2")
  checker.sample_after(interval)
  expect checker.gaps().is_empty()

  mishap = each(Mishap.all)
  match mishap {
    :removed | :made_again => io.remove_tree("/srv/acme")
    :moved => io.rename("/srv/acme", "/srv/old")
    :parent_replaced => io.rename("/srv", "/old")
    :mounted_on => mount_at("/srv/acme")
    :mounted_in => mount_at(`/srv/acme/a\040b`)
    :unmounted => io.save("/proc/self/mounts", "")
  }

  if mishap is :made_again | :parent_replaced { io.make_folders("/srv/acme") }
  for _ in 0..2 { checker.sample_after(interval) }
  expect checker.doubted_folders().join(" ")
    == if mishap is :parent_replaced { "/srv/acme /srv/globex" } else { "/srv/acme" }
}

fn link(target: Str, at: Str) {
  file_details.make_symlink(system.any_path(target), system.any_path(at))
}

// The way from /site/policy to acme's folder. Each name has a twin that ends in 2, and leads to
// another folder.
const way_to_acme: List<Text> = [
  "/site", "/srv", "/srv/live", "/links", "/links/now", "/disk", "/disk/v", "/disk/v/acme",
]

fn start_linked_watch() -> Checker {
  fake_proc.read_changes_at_once()
  start_workload()
  for folder in [
    "/disk/v/acme", "/disk/v/acme2", "/disk/v2/acme", "/disk2/v/acme", "/links2/now/acme",
    "/srv2/live/acme", "/links",
  ] {
    io.make_folders(system.any_path(folder))
  }

  for (target, at) in [
    ("/srv", "/site"),
    ("/links/now", "/srv/live"),
    ("../disk/v", "/links/now"),
  ] {
    for twin in ["", "2"] { link(target + twin, at + twin) }
  }

  // The folder may be inside another of acme's.
  folders = each(`["live/acme"]`, `["/disk/v", "live/acme"]`)
  io.save("/srv/policy", io.read_text("/srv/policy").replace(`["acme"]`, folders))
  _ = tasks.sleep(2500ms)
  var checker = watch_pids([40], "/site/policy")
  checker.sample_after(interval)
  checker
}

type Switch = replaced | taken_away | replaced_and_restored

test "a path in the policy that leads elsewhere leaves a gap, whichever name on its way is switched" {
  var checker = start_linked_watch()
  (name, switch) = (way_to_acme[each(0..way_to_acme.size)], each(Switch.all))
  (path, twin) = (system.any_path(name), system.any_path("{name}2"))
  io.rename(path, "/aside")
  if switch is not :taken_away { io.rename(twin, path) }
  if switch is :replaced_and_restored {
    io.rename(path, twin)
    io.rename("/aside", path)
  }

  for _ in 0..2 { checker.sample_after(interval) }
  expect checker.doubted_folders().count(folder => folder == "/disk/v/acme") == 1
}

test "other changes along a path in the policy leave no gap" {
  var checker = start_linked_watch()
  for name in way_to_acme {
    make_file("{name}/new")
    io.rename(system.any_path("{name}2"), system.any_path("{name}3"))
  }

  checker.sample_after(100ms)
  for name in way_to_acme {
    file_details.chmod(system.any_path(io.real_path(system.any_path(name))), 0o700)
  }

  checker.sample_after(interval)
  expect checker.gaps() == []
}

test "changes that were lost leave a gap for each client's folder" {
  fake_proc.read_changes_at_once()
  var checker = start_watch()
  unix.Watch.read.answer_next(:ok([unix.Change { id: -1, kind: :events_lost }]))
  checker.sample_after(interval)
  expect checker.doubted_folders() == ["/srv/acme", "/srv/globex"]
}
