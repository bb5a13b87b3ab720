#!/usr/bin/env python3
"""Watches that stall."""
import re
import signal
import time
from harness import ShellRun, side_by_side

APART = "sleep 6 3<acme/deal.docx & sleep 6 3<globex/bid.docx & wait"


def steady():
    run = ShellRun(APART)
    assert run.code == 0, run.report


def slow_on_purpose():
    run = ShellRun(APART, "--every", "3s")
    assert run.code == 0, run.report


def stalled():
    def stall(checker):
        time.sleep(2)
        checker.send_signal(signal.SIGSTOP)
        time.sleep(2.5)
        checker.send_signal(signal.SIGCONT)

    run = ShellRun(APART, meanwhile=stall)
    assert run.code == 3 and len(run.gaps) == 1, run.report
    length, since = re.fullmatch(r"the watch stalled: no sample began for (.*)s after \+(.*)s", run.gaps[0]).groups()
    assert 2.4 < float(length) < 3.5 and 1.5 < float(since) < 3, run.report


side_by_side(steady, slow_on_purpose, stalled)
