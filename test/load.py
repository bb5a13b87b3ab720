#!/usr/bin/env python3
"""Workloads that are large, or that change faster than they can be read."""
import json
import os
import resource
import subprocess
import time
from harness import PROGRAM, case, wait_until, write_policy

_, most_files = resource.getrlimit(resource.RLIMIT_NOFILE)
resource.setrlimit(resource.RLIMIT_NOFILE, (most_files, most_files))


def repeat(worker, statement):
    """Has a worker run a statement as fast as it can, for two seconds."""
    worker.run("end = time.time() + 2")
    worker.run(f"threading.Thread(target=exec, args=[{'while time.time() < end: ' + statement!r}, globals()]).start()")


@case
def descriptor_passed_between_a_template_and_a_scratch_file(check):
    check.one.run("deal = open('acme/deal')")
    check.two.run("bid = open('globex/bid'); template = open('template')")
    check.start("--every", "0s")
    repeat(check.one, "os.close(os.open('template', os.O_RDONLY)); os.close(os.open('scratch', os.O_RDWR))")
    time.sleep(2)
    assert check.finish() == (0, [])


@case
def descriptor_passed_between_a_template_and_a_clients_file(check):
    """The template mustn't be given the name of the client's file, and with it their label."""
    check.one.run("deal = open('acme/deal')")
    check.two.run("bid = open('globex/bid'); template = open('template')")
    check.start("--every", "0s")
    repeat(check.one, "os.close(os.open('template', os.O_RDONLY)); os.close(os.open('acme/deal', os.O_RDONLY))")
    time.sleep(2)
    assert check.finish() == (0, [])


@case
def descriptor_and_mapping_that_come_and_go(check):
    check.one.run("deal = open('acme/deal')")
    check.two.run("bid = open('globex/bid')")
    check.start("--every", "0s")
    repeat(check.one, "file = open('scratch', 'r+'); mmap.mmap(file.fileno(), 1).close(); file.close()")
    time.sleep(2)
    assert check.finish() == (0, [])


@case
def children_that_end_while_they_are_read(check):
    check.one.run("deal = open('acme/deal')")
    check.two.run("bid = open('globex/bid')")
    check.start("--every", "0s")
    for worker in [check.one, check.two]:
        repeat(worker, "os.system('/bin/true')")
    time.sleep(2)
    assert check.finish() == (0, [])


@case
def many_workers_and_files(check):
    for number in range(20_000):
        open(f"acme/{number}", "w").close()
    check.one.run("[os.fork() or (time.sleep(300), os._exit(0)) for _ in range(200)]")
    check.two.run(f"files = [open(f'acme/{{n}}') for n in range({min(10_000, most_files - 100)})]")
    check.two.run("bid = open('globex/bid')")
    check.start()
    assert check.finish() == (1, ["TWO held files of acme and globex at once"])
    assert "Watched 203 processes" in check.report


@case
def many_workers_and_locks(check):
    write_policy(locks=["*.lock"])
    count = min(10_000, most_files - 100)
    check.clock.run("lock = open('0.lock', 'w+'); [os.fork() or (time.sleep(300), os._exit(0)) for _ in range(200)]")
    for worker, document in [(check.one, "acme/deal"), (check.two, "globex/bid")]:
        worker.run(f"files = [open('{document}')] + [open(f'{{n}}.lock', 'w+') for n in range({count})]")
    check.start("--every", "1m")
    assert check.finish() == (0, [])
    assert f"Declared lock *.lock: matched {count:,} files." in check.report
    shared = subprocess.check_output([PROGRAM, "shared", "run"], text=True).splitlines()
    paths = [json.loads(line).get("path", "") for line in open("run")]
    holders = {path: 203 if path.endswith("/0.lock") else 2 for path in paths if path.endswith(".lock")}
    assert len(shared) == count
    assert shared == [f"{path}: lock, {n} writers, {n} readers, labels acme, globex" for path, n in holders.items()]


@case
def many_workers_and_tried_locks(check):
    count = min(10_000, most_files - 100)
    check.clock.run("lock = open('0.lock', 'w+'); [os.fork() or (time.sleep(300), os._exit(0)) for _ in range(200)]")
    for worker, document in [(check.one, "acme/deal"), (check.two, "globex/bid")]:
        worker.run(f"files = [open('{document}')] + [open(f'{{n}}.lock', 'w+') for n in range({count})]")
    check.start("--every", "1m")
    assert check.finish()[0] == 1
    report = subprocess.check_output([PROGRAM, "report", "run", "--lock", f"{os.getcwd()}/*.lock"], text=True)
    assert f"/*.lock: matched {count:,} files." in report


@case
def long_route_that_is_held_when_the_watch_stops(check):
    """Each reader is looked at before its writer."""
    count = 200
    for number in range(count + 1):
        open(f"s{number}", "w").close()
    check.one.run("bid = open('globex/bid'); draft = open('s0')")
    check.two.run(f"deal = open('acme/deal'); out = open('s{count}', 'w')")
    check.clock.run("[os.fork() or (open(f's{n + 1}'), open(f's{n}', 'w'), os.mkdir(f'ticks/{n}'), time.sleep(300), os._exit(0))"
                    f" for n in range({count})]")
    wait_until(lambda: len(os.listdir("ticks")) == count)
    check.start("--every", "1m")
    assert check.finish() == (1, ["material of acme and globex could have been carried to ONE"])
    assert check.report.count("could read") == count + 1


@case
def new_files_and_children_do_not_keep_a_watch_from_stopping(check):
    check.one.run("deal = open('acme/deal')")
    check.two.run("bid = open('globex/bid')")
    job = "while True: fd = os.open('.', os.O_TMPFILE | os.O_RDWR); time.sleep(0.0002); os.close(fd)"
    for worker in [check.one, check.two]:
        for loop in [job, "while True: os.system('exec sleep 0.01')"]:
            worker.run(f"threading.Thread(target=exec, args=[{loop!r}, globals()]).start()")
    check.start()
    check.settle()
    stopped = time.monotonic()
    assert check.finish() == (0, [])
    assert time.monotonic() - stopped < 2


@case
def writes_and_renames_that_never_stop_lose_nothing(check):
    os.mkdir("globex/a")
    check.one.run("deal = open('acme/deal', 'wb', 0)")
    check.two.run("bid = open('globex/bid')")
    check.start()
    repeat(check.one, "deal.write(b'x')")
    repeat(check.two, "[os.rename(f'globex/{a}', f'globex/{b}') for a, b in [('bid', 'busy'), ('busy', 'bid'), 'ab', 'ba']]; time.sleep(0.001)")
    for number in range(10):
        check.step(check.clock, f"out = open('new{number}', 'w')")
    assert check.finish() == (0, [])


@case
def job_in_one_of_many_folders(check):
    for number in range(5_000):
        os.makedirs(f"acme/{number % 50}/{number}")
    check.one.run("bid = open('globex/bid')")
    check.start()
    open("acme/49/4999/job", "w").close()
    os.rename("acme/49", "acme/open")
    check.settle()
    check.step(check.one, "os.rename('acme/open/4999/job', 'job'); job = open('job')")
    assert check.finish() == (1, ["ONE held files of acme and globex at once"])


@case
def more_changes_than_inotify_keeps(check):
    check.one.run("deal = open('acme/deal')")
    check.two.run("bid = open('globex/bid')")
    check.start()
    with check.paused():
        for _ in range(int(open("/proc/sys/fs/inotify/max_queued_events").read())):
            os.utime("acme/deal")
            os.utime("globex/bid")
    assert check.finish() == (3, [])
    assert "acme couldn't be followed" in check.report


@case
def long_chain(check):
    """One label is handed on through 50,000 workers and as many scratch files."""
    count = 50_000
    policy = {"clients": {"a": ["/a"], "b": ["/b"]}, "conflicts": [["a", "b"]]}
    with open("long", "w") as file:
        def record(kind, **fields):
            print(json.dumps({"type": kind, **fields}), file=file)

        record("begin", time="2027-01-07T09:00:00Z", policy=policy)
        record("file", file=0, device=1, inode=0)
        for n in range(count):
            record("process", process=n, pid=n, command="worker")
            record("file", file=n + 1, device=1, inode=n + 1)
            owned = {0: [{"file": 0, "client": "a"}], count - 1: [{"file": count, "client": "b"}]}
            last = n == count - 1
            holds = {"reads": [n, n + 1], "writes": [] if last else [n + 1], "client_files": owned.get(n, [])}
            for _ in range(2):
                record("look", at=n, process=n, holds=holds)

    result = subprocess.run([PROGRAM, "report", "long"], text=True, capture_output=True)
    assert result.returncode == 1 and "Found 1 possible exposure." in result.stdout
    assert result.stdout.count("could read") == count - 1
    tried = subprocess.run([PROGRAM, "report", "long", "--lock", "/*"], text=True, capture_output=True)
    assert tried.stdout.replace("Tried lock /*: matched 0 files.\n", "") == result.stdout
