#!/usr/bin/env python3
"""Checks what a recording says of each file against what really happened to it."""
import itertools
import json
import os
import time
from harness import can_follow_mappings, case

OPEN = ["kept.append(open(path))", "kept.append(open(path, 'a'))"]
MAP = ["map_only(path)"]

# None of these takes a file to another folder.
KEEP = ["pass", "os.rename(path, path + '.done')"]
REMOVE = [
    "os.remove(path)",
    "open(path + '.new', 'w').close(); os.rename(path + '.new', path)",
    "os.remove(path); open(path + ' (deleted)', 'w').close()",
    "os.remove(path); os.rmdir(os.path.dirname(path))",
]


def make_file(path):
    os.makedirs(os.path.dirname(path))
    with open(path, "w") as file:
        file.write("text")
    return os.stat(path).st_ino


def recorded(kind):
    return [entry for entry in map(json.loads, open("run")) if entry["type"] == kind]


def check_owners(check, uses, are_new, stay=False):
    """Has a worker hold a file in each way, and rename or remove it before it can be seen."""
    names = itertools.product(["acme", "globex", "work"], ["deal", "deal (deleted)"], uses)
    files = [(folder, f"{folder}/{number}/{name}", use) for number, (folder, name, use) in enumerate(names)]
    check.one.run("kept = []")
    if are_new:
        check.start()
    inodes = [make_file(path) for _, path, _ in files]
    if not are_new:
        check.start()
    if stay:
        check.settle()
    with check.paused():
        for _, path, (hold, fate) in files:
            check.one.run(f"path = {path!r}; {hold}; {fate}")
    check.finish()

    inode_of = {entry["file"]: entry["inode"] for entry in recorded("file")}
    holds = [look["holds"] for look in recorded("look") if look["process"] == 0][-1]
    owners = {inode_of[file]: [] for file in holds["reads"] + holds["writes"]}
    for held in holds["client_files"]:
        owners[inode_of[held["file"]]].append(held["client"])
    for inode, (folder, path, use) in zip(inodes, files):
        assert owners[inode] == ([] if folder == "work" else [folder]), (path, use, owners[inode])


@case
def owners_of_files_from_before_the_watch(check):
    check_owners(check, itertools.product(OPEN + MAP, KEEP + REMOVE), are_new=False)


@case
def owners_of_new_files_that_stayed(check):
    check_owners(check, itertools.product(OPEN + MAP, KEEP + REMOVE), are_new=True, stay=True)


@case
def owners_of_new_files(check):
    """One that's removed at once, and is only open, has no name that Stet can read."""
    check_owners(check, [*itertools.product(OPEN, KEEP), *itertools.product(MAP, KEEP + REMOVE)], are_new=True)


@case
def files_that_never_had_a_name_are_nobodys(check):
    uses = ["pass", "kept.append(mmap.mmap(fd, 1))"] + [
        f"map_only(f'/proc/self/fd/{{fd}}', {writes}, mmap.{flags}); os.close(fd)"
        for writes in [False, True] for flags in ["MAP_SHARED", "MAP_PRIVATE"]]
    folders = ["acme", "acme/in", "globex", "."]
    os.mkdir("acme/in")
    check.one.run("kept = []")
    check.start()
    with check.paused():
        for folder, use in itertools.product(folders, uses):
            check.one.run(f"fd = os.open({folder!r}, os.O_TMPFILE | os.O_RDWR); os.write(fd, b'x'); {use}")
    check.finish()

    owned = [held for look in recorded("look") for held in look["holds"]["client_files"]]
    assert not owned, f"{len({held['file'] for held in owned})} files were taken for a client's"
    assert sum(file.get("path") is None for file in recorded("file")) == len(folders) * len(uses)


# Each job has a new scratch file, which is given the inode of one that either worker has removed.
JOBS = """
import random
libc.munmap.argtypes = [ctypes.c_void_p, ctypes.c_size_t]
def run_jobs(name, may_map, end):
    while time.time() < end:
        is_mapped = may_map and random.random() < 0.7
        is_open, is_named = not is_mapped or random.random() < 0.5, random.random() < 0.5
        fd = os.open(name, os.O_RDWR | os.O_CREAT)
        if not is_named: os.remove(name)
        if is_mapped: view = libc.mmap(None, ctypes.c_size_t(1), 3, mmap.MAP_SHARED, fd, ctypes.c_long(0))
        if not is_open: os.close(fd)
        time.sleep(random.random() / 1000)
        if is_mapped: libc.munmap(view, 1)
        if is_open: os.close(fd)
        if is_named: os.remove(name)
        time.sleep(random.random() / 1000)
"""


@case
def two_workers_scratch_files_are_never_taken_for_one(check):
    check.one.run("deal = open('acme/deal')")
    check.two.run("bid = open('globex/bid')")
    check.start("--every", "0s")
    for worker, name in [(check.one, "one"), (check.two, "two")]:
        worker.run(f"exec({JOBS!r})")
        worker.run(f"threading.Thread(target=run_jobs, args=['{name}', {can_follow_mappings()}, time.time() + 3]).start()")
    time.sleep(3)
    result = check.finish()

    written = [
        {file for look in recorded("look") if look["process"] == process for file in look["holds"]["writes"]}
        for process in [0, 1]]
    assert all(written) and not written[0] & written[1], f"{len(written[0] & written[1])} files were taken for another"
    assert result == (0, [])
