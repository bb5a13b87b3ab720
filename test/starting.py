#!/usr/bin/env python3
"""Workloads that don't wait for the checker to list the clients' folders."""
import os
from harness import READY, ShellRun, acme, globex


def fill(folder, count):
    for number in range(count):
        if number % 100 == 0:
            os.makedirs(f"{folder}/{number // 100}")
        os.mknod(f"{folder}/{number // 100}/{number}")


def job_folder_that_moves_within_a_clients(delay):
    def prepare(folder):
        (folder / "acme/active").mkdir()
        (folder / "acme/inbox/job").mkdir(parents=True)
        (folder / "acme/inbox/job/draft").touch()
        fill(folder / "acme/closed", 20_000)

    run = ShellRun(f"sleep {delay}; mv acme/inbox/job acme/active/job; {READY}; {acme()};"
                   f"mv acme/active/job/draft draft; {globex('4<draft')}", prepare=prepare)
    run.expect_one_at_once()
    assert run.headlines[0].startswith(f"pid {run.last_pid} "), run.report


for delay in [.1, .2, .3]:
    job_folder_that_moves_within_a_clients(delay)
