#!/usr/bin/env python3
"""A workload can't tell that it's being watched, and its files are left as they were."""
import ctypes
import os
import struct
from pathlib import Path
from harness import case, wait_until

# Linux sends SIGIO, which kills, to the holder of a write lease when anyone else opens the file.
LEASE = "import fcntl; fcntl.fcntl({}, fcntl.F_SETLEASE, fcntl.F_WRLCK)"
STILL_LEASED = "assert fcntl.fcntl({}, fcntl.F_GETLEASE) == fcntl.F_WRLCK"


@case
def lease_on_a_clients_file_before_the_watch(check):
    check.one.run("deal = open('acme/deal', 'r+');" + LEASE.format("deal"))
    check.start()
    check.step(check.one, "bid = open('globex/bid')")
    check.one.run(STILL_LEASED.format("deal"))
    assert check.finish()[1][0] == "ONE held files of acme and globex at once"


@case
def leased_and_mapped_scratch_file_still_carries_a_label(check):
    check.one.run("deal = open('acme/deal')")
    check.two.run("bid = open('globex/bid')")
    check.start()
    check.step(check.one, "out = open('scratch', 'r+'); view = mmap.mmap(out.fileno(), 1);" + LEASE.format("out"))
    check.one.run(STILL_LEASED.format("out") + "; view.close(); out.close()")
    check.step(check.two, "draft = open('scratch')")
    assert check.finish() == (1, ["material of acme and globex could have been carried to TWO"])


@case
def leases_that_come_and_go(check):
    """Looking for a lease before opening a file would fail this. So would refusing the worker one.

    Each lease is on a new file. Even listing /proc/PID/fd can keep a closed descriptor alive for an
    instant, and a worker that reopened the file just then would break its own lease.
    """
    check.one.run("deal = open('acme/deal')")
    check.two.run("bid = open('globex/bid')")
    check.start("--every", "0s")
    check.one.run("end = time.time() + 2")
    check.one.run("while time.time() < end: fd = os.open('new', os.O_RDWR | os.O_CREAT); os.write(fd, b'x');"
                  + LEASE.format("fd") + "; os.remove('new'); os.close(fd)")
    assert check.finish() == (0, [])


def events(inotify):
    """Returns the mask and the name of each event that's waiting."""
    found = []
    while True:
        try:
            data = os.read(inotify, 1 << 16)
        except BlockingIOError:
            return found
        while data:
            _, mask, _, size = struct.unpack_from("iIII", data)
            found.append((mask, data[16:16 + size].rstrip(b"\0")))
            data = data[16 + size:]


@case
def no_file_is_opened_or_changed_and_no_worker_is_woken(check):
    all_events, is_folder = 0xfff, 0x40000000
    os.mkdir("work")
    check.one.run("deal = open('acme/deal'); out = open('work/out', 'w'); map_only('template')")
    check.two.run("bid = open('globex/bid'); map_only('scratch', writes=True)")
    files = ["acme/deal", "globex/bid", "work/out", "template", "scratch"]
    libc = ctypes.CDLL(None)
    inotify = libc.inotify_init1(os.O_NONBLOCK)
    for name in files + ["acme", "globex", "work"]:
        assert libc.inotify_add_watch(inotify, name.encode(), all_events) >= 0

    def state():
        # A worker that's stopped, traced or signaled is scheduled, which adds to these counts.
        switches = [
            line for worker in [check.one, check.two]
            for line in Path(f"/proc/{worker.pid}/status").read_text().splitlines() if "ctxt_switches" in line]
        return switches, [(s.st_mode, s.st_size, s.st_atime_ns, s.st_mtime_ns, s.st_ctime_ns) for s in map(os.stat, files)]

    for worker in [check.one, check.two]:
        wait_until(lambda: ") S " in Path(f"/proc/{worker.pid}/stat").read_text())
    before = state()
    check.start()
    check.settle()
    assert check.finish() == (0, [])
    assert state() == before
    assert [event for event in events(inotify) if not event[0] & is_folder] == []
    os.close(inotify)
