// Watches whose policy declares locks and logs.
import file_details
import io
import sockets { FakeSignals }
import system { Disks, FakeDisk, FakeStdout }
import tasks
import unix { FakeProcess, FakeWatch }
import ./fake_proc { make_file, read_write }
import ./fake_workload { client_files, start_workload }
import ./setup
import ./watch { Checker, interval, this_tick, watch_pids }

with Fs, Disk, FileInfo, FileControl, Disks = FakeDisk.new(), Process = FakeProcess.new()
with unix.Watch = FakeWatch.new(), Signals = FakeSignals.new(), Stdout = FakeStdout {}

test "a pattern's folder is resolved, though its real name has a star" {
  start_workload()
  io.make_folders("/srv/a*")
  file_details.make_symlink("/srv/a*", "/srv/link")
  lists = `, "locks": ["link/*.lock", "acme/../ci.*"]}`
  io.save("/srv/policy", io.read_text("/srv/policy").trim_suffix("}") + lists)
  expect setup.load_policy("/srv/policy").policy.locks == ["/srv/a*/*.lock", "/srv/ci.*"]
}

// Starts a watch whose policy declares /srv/pool.lock a lock, and /srv/ci.log a log.
fn start_declared_watch() -> Checker {
  fake_proc.read_changes_at_once()
  start_workload()
  for path in ["/srv/pool.lock", "/srv/ci.log"] { make_file(path) }
  lists = `, "locks": ["*.lock"], "logs": ["ci.*"]}`
  io.save("/srv/policy", io.read_text("/srv/policy").trim_suffix("}") + lists)
  watch_pids([40, 41])
}

test "a look at a parent that reads a lock shows it without the lock's label" {
  var checker = start_declared_watch()
  fake_proc.open(40, 3, "/srv/pool.lock")
  fake_proc.open(41, 3, "/srv/acme/deal")
  fake_proc.open(41, 4, "/srv/pool.lock", read_write)
  checker.sample_after(1s)
  fake_proc.start(50, parent: 40, started: this_tick())
  checker.sample_after(1s)
  expect not checker.has_label(40, "acme")

  _ = tasks.sleep(1s)
  fake_proc.start(51, parent: 40, started: this_tick())
  file_details.make_hard_link("/srv/pool.lock", "/srv/link")

  // Pid 40 is looked at first, so the file is still a lock then if only pid 41 shows its new name.
  holder = each(40, 41)
  fake_proc.open(holder, 5, "/srv/link")
  checker.sample_after(0s)
  checker.sample_after(1s)
  expect checker.has_label(40, "acme") and not checker.has_label(50, "acme")
  expect checker.has_label(51, "acme") == (holder == 40)
}

test "a route is followed through a file that stops being a lock in the last sample" {
  var checker = start_declared_watch()
  fake_proc.open(40, 3, "/srv/pool.lock")
  fake_proc.open(41, 3, "/srv/acme/deal")
  fake_proc.open(41, 4, "/srv/pool.lock", read_write)
  name = each("/srv/other.lock", "/srv/ci.out", "/srv/link")
  file_details.make_hard_link("/srv/pool.lock", system.any_path(name))
  fake_proc.open(41, 5, name)
  checker.run_for(0s)
  expect checker.has_label(40, "acme") == (name != "/srv/other.lock")
}

test "labels meet in a lock or a log that's given to a client, though nobody holds it again" {
  var checker = start_declared_watch()
  name = each("/srv/pool.lock", "/srv/ci.log")
  for index, pid in [40, 41] {
    fake_proc.open(pid, 3, client_files[index].1)
    fake_proc.open(pid, 4, name, fake_proc.write_only)
  }

  checker.sample_after(interval)
  expect checker.headlines().is_empty()

  has_ended = each(true, false)
  for pid in [40, 41] {
    if has_ended { io.remove_tree("/proc/{pid}") } else { fake_proc.close(pid, 4) }
  }

  file_details.make_hard_link(system.any_path(name), "/srv/globex/out")
  checker.run_for(0s)
  expect checker.headlines() == ["material of acme and globex could have met in {name}"]
}
