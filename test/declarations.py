#!/usr/bin/env python3
"""Policies that declare locks and logs."""
import json
import os
import re
import shlex
import subprocess
import sys
from harness import PROGRAM, ShellRun, case, side_by_side

DECLARED = {"locks": ["*.lock", "/dev/shm/sem.*"], "logs": ["ci.*"]}


def acme(files=""):
    return f"sleep 1 3<acme/deal.docx {files} & wait"


def globex(files):
    return f"sleep 1 3<globex/bid.docx {files} & wait"


def watch(*commands, declared=DECLARED):
    return ShellRun("; ".join(commands), files=["sub/other"], declared=declared)


def carried(run):
    return f"material of acme and globex could have been carried to pid {run.last_pid} "


def expect_carried(run):
    assert run.code == 1 and len(run.headlines) == 1 and run.headlines[0].startswith(carried(run)), run.report


def log_that_both_write():
    run = watch(acme("4>>ci.log"), globex("4>>ci.log"))
    assert run.code == 0, run.report
    assert run.report.splitlines()[1:4] == [
        "Declared lock *.lock: matched 0 files.",
        "Declared lock /dev/shm/sem.*: matched 0 files.",
        "Declared log ci.*: matched 1 file."], run.report
    assert run.shared == ["ci.log: log, 2 writers, 0 readers, labels acme, globex"], run.shared


def log_that_is_not_declared():
    run = watch(acme("4>>ci.log"), globex("4>>ci.log"), declared={})
    assert (run.code, run.headlines) == (1, ["material of acme and globex could have met in ci.log"]), run.report
    assert run.shared == ["ci.log: scratch, 2 writers, 0 readers, labels acme, globex"], run.shared


def lock_that_is_read():
    run = watch(acme("4>pool.lock"), globex("4<pool.lock"))
    assert run.code == 0, run.report
    assert run.shared == ["pool.lock: lock, 1 writer, 1 reader, labels acme"], run.shared


def other_files_that_are_read():
    for name in ["ci.log", "ci.lock", "sub/pool.lock"]:
        expect_carried(watch(acme(f"4>{name}"), globex(f"4<{name}")))


def lock_that_is_renamed():
    run = watch(acme("4>pool.lock"), "mv pool.lock draft", globex("4<draft"))
    expect_carried(run)
    assert re.findall(r"could ((?:read|write) .*)", run.report) == ["write pool.lock", "read draft"], run.report


def scratch_file_that_is_renamed():
    run = watch(acme("4>draft"), "mv draft pool.lock", globex("4<pool.lock"))
    expect_carried(run)
    assert run.shared == ["pool.lock: scratch, 1 writer, 1 reader, labels acme"], run.shared


def lock_that_is_renamed_under_its_reader():
    run = watch(acme("4>pool.lock"), "sleep 2 3<globex/bid.docx 4<pool.lock & sleep 1", "mv pool.lock draft", "wait")
    reader = re.search(r"pid (\d+) \S+ had globex/bid.docx open", run.report)[1]
    assert run.code == 1, run.report
    assert run.headlines == [f"material of acme and globex could have been carried to pid {reader} (sleep)"], run.report
    [moved] = [line for line, entry in enumerate(run.entries, 1) if entry.get("path", "").endswith("/draft")]
    assert int(re.search(r"line (\d+) .* could read draft", run.report)[1]) > moved, run.report


def clients_file_with_a_locks_name():
    run = watch("ln acme/deal.docx deal.lock", globex("4<deal.lock"))
    assert run.code == 1 and len(run.headlines) == 1, run.report
    assert re.fullmatch(rf"pid {run.last_pid} \S+ held files of acme and globex at once", run.headlines[0]), run.report
    assert "Declared lock *.lock: matched 1 file." in run.report, run.report


def lock_that_becomes_a_clients():
    run = watch(acme("4>pool.lock"), "ln pool.lock globex/out", "sleep .5", globex("4<pool.lock"))
    assert run.code == 1 and run.headlines[0].startswith(carried(run)), run.report
    assert run.headlines[1:] == ["material of acme and globex could have met in pool.lock"], run.report


def log_that_is_left_to_a_client():
    run = watch(acme("4>>ci.log"), globex("4>>ci.log"), "mv ci.log globex/out")
    assert (run.code, run.headlines) == (1, ["material of acme and globex could have met in ci.log"]), run.report


def lock_that_a_clients_folder_lost():
    run = watch(acme(), ": > acme/job", "mv acme/job job.lock", globex("4<job.lock"))
    assert run.code == 1 or (run.code == 3 and [gap.split()[0] for gap in run.gaps] == ["acme"]), run.report


POOL = """
import multiprocessing, time

def job(path):
    with open(path):
        print("drafting", path, flush=True)
        time.sleep(0.2)
    time.sleep(0.1)

with multiprocessing.get_context("fork").Pool({}) as pool:
    pool.map(job, ["acme/deal.docx", "globex/bid.docx"] * 3, chunksize=1)
"""


def watch_pool(options):
    return watch(shlex.join([sys.executable, "-B", "-c", POOL.format(options)]) + " >> ci.log 2>&1")


def pool_with_a_fresh_process_for_each_job():
    run = watch_pool("2, maxtasksperchild=1")
    assert run.code == 0, run.report


def pool_that_reuses_its_worker():
    run = watch_pool("1")
    assert run.code == 1 and len(run.headlines) == 1, run.report
    assert re.fullmatch(rf"pid {run.last_pid} \S+ held files of acme and globex in turn", run.headlines[0]), run.report


@case
def wrong_patterns(check):
    os.symlink("acme", "link")
    policy = json.load(open("policy.json"))
    for kind in DECLARED:
        for pattern in ["", "/dev/shm/", "*/x.lock", "missing/x.lock", "acme/*.lock", "link/*.lock"]:
            with open("policy.json", "w") as file:
                json.dump({**policy, kind: [pattern]}, file)
            command = [PROGRAM, "watch", "policy.json", "--for", "0s", f"--pid={check.one.pid}"]
            result = subprocess.run(command, text=True, capture_output=True)
            assert (result.returncode, result.stdout) == (2, "") and f'"{pattern}"' in result.stderr, result


side_by_side(
    other_files_that_are_read,
    log_that_both_write,
    log_that_is_not_declared,
    lock_that_is_read,
    lock_that_is_renamed,
    scratch_file_that_is_renamed,
    lock_that_is_renamed_under_its_reader,
    clients_file_with_a_locks_name,
    lock_that_becomes_a_clients,
    log_that_is_left_to_a_client,
    lock_that_a_clients_folder_lost,
    pool_with_a_fresh_process_for_each_job,
    pool_that_reuses_its_worker,
)
