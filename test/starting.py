#!/usr/bin/env python3
"""Workloads that don't wait for the checker to list the clients' folders."""
import os
import tempfile
import time
from harness import READY, ShellRun, acme, globex, run_tests

STORE = tempfile.TemporaryDirectory(dir=".")
ARCHIVE = f"{STORE.name}/archive"


def fill(folder, count):
    for number in range(count):
        if number % 100 == 0:
            os.makedirs(f"{folder}/{number // 100}")
        os.mknod(f"{folder}/{number // 100}/{number}")


def job_folder_that_moves_within_a_clients():
    def prepare(folder):
        (folder / "acme/active").mkdir()
        (folder / "acme/inbox/job").mkdir(parents=True)
        (folder / "acme/inbox/job/draft").touch()
        fill(folder / "acme/closed", 20_000)

    for delay in [.1, .2, .3]:
        run = ShellRun(f"sleep {delay}; mv acme/inbox/job acme/active/job; {READY}; {acme()};"
                       f"mv acme/active/job/draft draft; {globex('4<draft')}", waits=False, prepare=prepare)
        run.expect_held_both("at once")


def watch_large(script, **settings):
    """Lends acme the archive, which takes longer to make than to watch."""
    def lend(folder):
        os.rename(ARCHIVE, folder / "acme/archive")
        os.link(folder / "acme/archive/999/99999", folder / "link")

    def take_back(folder):
        os.rename(folder / "acme/archive", ARCHIVE)

    return ShellRun(script, waits=False, prepare=lend, afterward=take_back, **settings)


def both_held_during_the_listing():
    for document in ["acme/deal.docx", "link"]:
        run = watch_large(f"sleep 1; sleep 1 3<{document} 4<globex/bid.docx & wait; {READY}; {acme()}; {globex()}")
        run.expect_held_both("at once", by_last_worker=False)


def safe_during_the_listing():
    run = watch_large(f"sleep 1; {acme('4>s1')}; {READY}; {acme('4>s1')}; {globex('4>s2')}")
    assert run.code == 0, run.report


def ended_during_the_listing():
    run = watch_large(f"sleep .5; {acme('4>s1')}; {globex('4>s2')}")
    assert run.code == 0, run.report


def signaled_during_the_listing():
    def terminate(checker):
        time.sleep(.5)
        checker.terminate()

    run = watch_large("sleep 8 3<acme/deal.docx 4<globex/bid.docx & wait", early=terminate)
    run.expect_held_both("at once")
    assert not run.gaps and run.entries[-1]["type"] == "end", run.report


def job_claimed_during_the_listing():
    run = watch_large(f"sleep 1; mv globex/job job; {READY}; {acme('4<job')}; {globex()}", files=["globex/job"])
    assert run.code == 1 or (run.code == 3 and [gap.split()[0] for gap in run.gaps] == ["globex"]), run.report


def job_claimed_after_the_listing():
    run = watch_large(f"{READY}; mv globex/job job; {acme('4<job')}; {globex()}", files=["globex/job"])
    run.expect_held_both("at once", by_last_worker=False)


fill(ARCHIVE, 100_000)
run_tests(at_a_time=1)  # They take turns with the archive.
STORE.cleanup()
