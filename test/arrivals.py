#!/usr/bin/env python3
"""Files that come into a client's folder during the watch."""
import shlex
import sys
from harness import ShellRun, side_by_side

ACME = "sleep .3 3<acme/deal.docx & wait"
BOTH = "sleep 1 3<job 4<globex/bid.docx & wait"


def python(code):
    return shlex.join([sys.executable, "-B", "-c", f"import os, time\n{code}"])


def expect_both_at_once(script):
    run = ShellRun(f"{ACME}; {script}")
    assert run.code == 1 and len(run.headlines) == 1 and not run.gaps, run.report
    assert run.headlines[0].startswith(f"pid {run.last_pid} "), run.report
    assert run.headlines[0].endswith("held files of acme and globex at once"), run.report


def moved_out():
    expect_both_at_once(f": > acme/job; sleep .5; mv acme/job job; {BOTH}")


def linked_out():
    expect_both_at_once(f": > acme/job; sleep .5; ln acme/job job; {BOTH}")


def moved_out_of_a_new_folder():
    expect_both_at_once(f"mkdir -p acme/m/in; : > acme/m/in/job; sleep .5; mv acme/m/in/job job; {BOTH}")


def opened_and_removed():
    worker = python("kept = open('globex/bid.docx'), open('acme/job'); os.remove('acme/job'); time.sleep(1)")
    expect_both_at_once(f": > acme/job; sleep .5; {worker} & wait")


side_by_side(
    moved_out,
    linked_out,
    moved_out_of_a_new_folder,
    opened_and_removed,
)
