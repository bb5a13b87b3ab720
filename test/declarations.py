#!/usr/bin/env python3
"""Policies that declare locks and logs, and patterns that are tried on a recording."""
import os
import re
import subprocess
from harness import PROGRAM, ShellRun, acme, case, globex, python, run_tests, write_policy

DECLARED = {"locks": ["*.lock", "/dev/shm/sem.*"], "logs": ["ci.*"]}


def watch(*commands, declared=DECLARED, **settings):
    return ShellRun("; ".join(commands), files=["sub/other"], declared=declared, **settings)


def carried(run):
    return f"material of acme and globex could have been carried to pid {run.last_pid} "


def expect_carried(run):
    assert run.code == 1 and len(run.headlines) == 1 and run.headlines[0].startswith(carried(run)), run.report


def log_that_both_write():
    run = watch(acme("4>>ci.log"), globex("4>>ci.log"))
    assert run.code == 0, run.report
    assert run.report.splitlines()[1:4] == [
        "Declared lock *.lock: matched 0 files.",
        "Declared lock /dev/shm/sem.*: matched 0 files.",
        "Declared log ci.*: matched 1 file."], run.report
    assert run.shared == ["ci.log: log, 2 writers, 0 readers, labels acme, globex"], run.shared


def log_that_is_not_declared():
    run = watch(acme("4>>ci.log"), globex("4>>ci.log"), declared={})
    assert (run.code, run.headlines) == (1, ["material of acme and globex could have met in ci.log"]), run.report
    assert run.shared == ["ci.log: scratch, 2 writers, 0 readers, labels acme, globex"], run.shared


def lock_that_is_read():
    run = watch(acme("4>pool.lock"), globex("4<pool.lock"))
    assert run.code == 0, run.report
    assert run.shared == ["pool.lock: lock, 1 writer, 1 reader, labels acme"], run.shared


def other_files_that_are_read():
    for name in ["ci.log", "ci.lock", "sub/pool.lock"]:
        expect_carried(watch(acme(f"4>{name}"), globex(f"4<{name}")))


def lock_that_is_renamed():
    run = watch(acme("4>pool.lock"), "mv pool.lock draft", globex("4<draft"))
    expect_carried(run)
    assert re.findall(r"could ((?:read|write) .*)", run.report) == ["write pool.lock", "read draft"], run.report


def scratch_file_that_is_renamed():
    run = watch(acme("4>draft"), "mv draft pool.lock", globex("4<pool.lock"))
    expect_carried(run)
    assert run.shared == ["pool.lock: scratch, 1 writer, 1 reader, labels acme"], run.shared


def lock_that_is_renamed_under_its_reader():
    run = watch(acme("4>pool.lock"), "sleep 2 3<globex/bid.docx 4<pool.lock & sleep 1", "mv pool.lock draft", "wait")
    reader = re.search(r"pid (\d+) \S+ had globex/bid.docx open", run.report)[1]
    assert run.code == 1, run.report
    assert run.headlines == [f"material of acme and globex could have been carried to pid {reader} (sleep)"], run.report
    [moved] = [line for line, entry in enumerate(run.entries, 1) if entry.get("path", "").endswith("/draft")]
    assert int(re.search(r"line (\d+) .* could read draft", run.report)[1]) > moved, run.report


def clients_file_with_a_locks_name():
    run = watch("ln acme/deal.docx deal.lock", globex("4<deal.lock"))
    run.expect_held_both("at once")
    assert "Declared lock *.lock: matched 1 file." in run.report, run.report


def lock_that_becomes_a_clients():
    run = watch(acme("4>pool.lock"), "ln pool.lock globex/out", "sleep .5", globex("4<pool.lock"))
    assert run.code == 1 and run.headlines[0].startswith(carried(run)), run.report
    assert run.headlines[1:] == ["material of acme and globex could have met in pool.lock"], run.report


def log_that_is_left_to_a_client():
    run = watch(acme("4>>ci.log"), globex("4>>ci.log"), "mv ci.log globex/out")
    assert (run.code, run.headlines) == (1, ["material of acme and globex could have met in ci.log"]), run.report


def lock_that_a_clients_folder_lost():
    run = watch(acme(), ": > acme/job", "mv acme/job job.lock", globex("4<job.lock"))
    assert run.code == 1 or (run.code == 3 and [gap.split()[0] for gap in run.gaps] == ["acme"]), run.report


POOL = """
import multiprocessing

def job(path):
    with open(path):
        print("drafting", path, flush=True)
        time.sleep(0.2)
    time.sleep(0.1)

with multiprocessing.get_context("fork").Pool({}) as pool:
    pool.map(job, ["acme/deal.docx", "globex/bid.docx"] * 3, chunksize=1)
"""


def watch_pool(options, **settings):
    return watch(python(POOL.format(options)) + " >> ci.log 2>&1", **settings)


def pool_with_a_fresh_process_for_each_job():
    run = watch_pool("2, maxtasksperchild=1")
    assert run.code == 0, run.report


def pool_whose_mappings_cannot_be_followed():
    run = watch_pool("2, maxtasksperchild=1", follows_mappings=False)
    assert run.code == 0, run.report


# Another test's file may take the lock's inode first, and some file systems never reuse one.
HEIR_OF_A_LOCK = """
import ctypes
for attempt in range(5):
    with open("pool.lock", "w") as lock:
        inode = os.fstat(lock.fileno()).st_ino
        time.sleep(0.3)
    os.unlink("pool.lock")
    time.sleep(0.3)
    fd = os.open(".", os.O_TMPFILE | os.O_RDWR)
    if os.fstat(fd).st_ino == inode or attempt == 4:
        break
    os.close(fd)
os.ftruncate(fd, 4096)
ctypes.CDLL(None).mmap(None, ctypes.c_size_t(4096), 3, 1, fd, ctypes.c_long(0))
os.close(fd)
for path in "acme/deal.docx", "globex/bid.docx":
    if not os.fork():
        document = open(path)
        time.sleep(0.3)
        os._exit(0)
    os.wait()
"""


def unnamed_file_that_takes_a_locks_inode():
    command = python(HEIR_OF_A_LOCK)
    undeclared = watch(command, declared={}, follows_mappings=False)
    for run in [watch(command, follows_mappings=False), undeclared.tried("--lock", "/demo/*.lock")]:
        assert run.code == 1 and len(run.headlines) == 3, run.report
        worker, parent, file = run.headlines
        assert worker.startswith(carried(run)) and "carried to" in parent and "met in an unnamed file" in file, run.report


def pool_that_reuses_its_worker():
    run = watch_pool("1")
    run.expect_held_both("in turn")


def pattern_lines(run):
    return run.report.partition("Watched ")[2].splitlines()[1:-1]


def log_that_is_tried():
    run = watch(acme("4>>ci.log"), globex("4>>ci.log"), declared={})
    tried = run.tried("--log", "/demo/ci.*")
    assert (run.code, tried.code, pattern_lines(tried)) == (1, 0, ["Tried log ci.*: matched 1 file."]), tried.report
    assert tried.shared == ["ci.log: log, 2 writers, 0 readers, labels acme, globex"], tried.shared
    assert run.tried("--log", "/demo/ci.*", cut_short=True).code == 3


def lock_that_is_tried():
    run = watch(acme("4>pool.lock"), globex("4<pool.lock"), declared={})
    assert run.tried("--lock", "/demo/*.lock").code == 0
    for options, lines in [
        (["--log", "/demo/pool.lock", "--lock", "/demo/*.lock"],
         ["Tried lock *.lock: matched 1 file.", "Tried log pool.lock: matched 1 file."]),
        (["--lock", "/missing/*"], ["Tried lock /missing/*: matched 0 files."]),
    ]:
        tried = run.tried(*options)
        expect_carried(tried)
        assert pattern_lines(tried) == lines, tried.report


def declared_lock_that_is_tried_as_a_log():
    run = watch(acme("4>pool.lock"), globex("4<pool.lock"), declared={"locks": ["*.lock"]})
    assert run.code == 0, run.report
    tried = run.tried("--log", "/demo/pool.lock")
    expect_carried(tried)
    assert pattern_lines(tried) == [
        "Declared lock *.lock: matched 1 file.", "Tried log pool.lock: matched 1 file."], tried.report


def tried_lock_that_is_renamed():
    run = watch(acme("4>pool.lock"), "mv pool.lock draft", globex("4<draft"), declared={})
    expect_carried(run.tried("--lock", "/demo/*.lock"))


def clients_file_with_a_tried_locks_name():
    run = watch("ln acme/deal.docx deal.lock", globex("4<deal.lock"), declared={})
    run.tried("--lock", "/demo/*.lock").expect_held_both("at once")


def tried_file_that_is_left_to_a_client():
    run = watch(acme("4>>ci.log"), globex("4>>ci.log"), "mv ci.log globex/out", declared={})
    for option in ["--lock", "--log"]:
        tried = run.tried(option, "/demo/ci.*")
        assert (tried.code, tried.headlines) == (1, ["material of acme and globex could have met in ci.log"]), tried.report


POOL_TRIAL = ["--lock", "/dev/shm/sem.*", "--log", "/demo/ci.*"]


def safe_pool_that_is_tried():
    run = watch_pool("2, maxtasksperchild=1", declared={})
    tried = run.tried(*POOL_TRIAL)
    assert (run.code, tried.code) == (1, 0), tried.report
    assert pattern_lines(tried) == [
        "Tried lock /dev/shm/sem.*: matched 6 files.", "Tried log ci.*: matched 1 file."], tried.report


def reused_worker_that_is_tried():
    watch_pool("1", declared={}).tried(*POOL_TRIAL).expect_held_both("in turn")


def expect_reader_in_doubt(check, option):
    result = subprocess.run([PROGRAM, "report", "run", option, f"{os.getcwd()}/pool.lock"], text=True, capture_output=True)
    doubted = re.findall(r"Not seen: .* material of acme and globex may have reached pid (\d+)", result.stdout)
    assert (result.returncode, result.stdout.count("Not seen"), doubted) == (3, 1, [str(check.two.pid)]), result.stdout


@case
def route_that_a_tried_lock_kept_out_of_the_recording(check):
    check.start()
    check.step(check.one, "deal = open('acme/deal'); lock = open('pool.lock', 'w')")
    check.step(check.two, "bid = open('globex/bid'); lock = open('pool.lock'); draft = open('scratch')")
    check.step(check.one, "draft = open('scratch', 'w')")
    assert check.finish()[0] == 1
    expect_reader_in_doubt(check, "--lock")


@case
def route_that_a_declared_lock_kept_out_of_the_recording(check):
    write_policy(**DECLARED)
    open("pool.lock", "w").close()
    check.start()
    check.step(check.two, "bid = open('globex/bid'); lock = open('pool.lock')")
    check.step(check.one, "deal = open('acme/deal'); lock = open('pool.lock', 'w')")
    assert check.finish() == (0, [])
    expect_reader_in_doubt(check, "--log")


@case
def wrong_patterns(check):
    os.symlink("acme", "link")
    for kind in DECLARED:
        for pattern in ["", "/dev/shm/", "*/x.lock", "missing/x.lock", "acme/*.lock", "link/*.lock"]:
            write_policy(**{kind: [pattern]})
            command = [PROGRAM, "watch", "policy.json", "--for", "0s", f"--pid={check.one.pid}"]
            result = subprocess.run(command, text=True, capture_output=True)
            assert (result.returncode, result.stdout) == (2, "") and f'"{pattern}"' in result.stderr, result


run_tests()
