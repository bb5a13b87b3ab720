// Builds a /proc on a fake disk.
import file_details
import io
import sim
import system

pub const read_only = "0100000"
pub const write_only = "0100001"
pub const read_write = "0100002"

pub fn inode_of(path: Str) -> Int {
  file_details.metadata(system.any_path(path), true)?.inode else panic("no such file")
}

pub fn make_file(path: Str) {
  io.make_folders(system.any_path(path.cut_last('/').0))
  io.save(system.any_path(path), "")
}

pub fn set_status(
  pid: Int,
  parent: Int = 1,
  started: Int = 0,
  flags: Int = 0,
  threads: Int = 1,
  session: Int = 1,
) {
  io.save(
    "/proc/{pid}/stat",
    "{pid} (worker) S {parent} 1 {session} 0 -1 {flags} 0 0 0 0 0 0 0 0 20 0 {threads} 0 {started} 0 0\n",
  )
}

pub fn start(pid: Int, parent: Int = 1, started: Int = 0, session: Int = 1) {
  io.make_folders("/proc/{pid}/fd")
  io.make_folders("/proc/{pid}/fdinfo")
  io.save("/proc/{pid}/maps", "")
  set_status(pid, parent, started, session: session)
}

pub fn open(pid: Int, number: Int, path: Str, flags: Str = read_only) {
  file_details.make_symlink(system.any_path(path), system.any_path("/proc/{pid}/fd/{number}"))
  io.save("/proc/{pid}/fdinfo/{number}", "flags:\t{flags}\nino:\t{inode_of(path)}\n")
}

pub fn close(pid: Int, number: Int) { io.remove("/proc/{pid}/fd/{number}") }

pub fn map(pid: Int, path: Str, permissions: Str, inode: Int) {
  io.append_lines("/proc/{pid}/maps", "1000-2000 {permissions} 0 00:07 {inode} {path}\n")
}

// A read of inotify never waits while there's a change to read, but the fake's would.
pub fn read_changes_at_once() { sim.set_max_delay(0ms) }
