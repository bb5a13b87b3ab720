#!/usr/bin/env python3
"""Watches that stall, or that are stopped early."""
import re
import signal
import time
from harness import ShellRun, run_tests

APART = "sleep 6 3<acme/deal.docx & sleep 6 3<globex/bid.docx & wait"


def steady():
    run = ShellRun(APART)
    assert run.code == 0, run.report


def slow_on_purpose():
    run = ShellRun(APART, "--every", "3s")
    assert run.code == 0, run.report


def stalled():
    def stall(checker):
        time.sleep(2)
        checker.send_signal(signal.SIGSTOP)
        time.sleep(2.5)
        checker.send_signal(signal.SIGCONT)

    run = ShellRun(APART, meanwhile=stall)
    assert run.code == 3 and len(run.gaps) == 1, run.report
    length, since = re.fullmatch(r"the watch stalled: no sample began for (.*)s after \+(.*)s", run.gaps[0]).groups()
    assert 2.4 < float(length) < 3.5 and 1.5 < float(since) < 3, run.report


ROUTE = ("sleep 5 3<globex/bid.docx 4<s2 & sleep .1; sleep 5 3<s1 4>s2 & sleep .1;"
         "sleep 5 3<acme/deal.docx 4>s1 & wait")


def route_in_a_short_watch():
    run = ShellRun(ROUTE, "--for", "0s", files=["s1", "s2"], waits=False, head_start=1)
    assert run.code == 1, run.report
    reader = re.search(r"(pid \d+ \(sleep\)) had globex/bid.docx open", run.report)[1]
    assert run.headlines == [f"material of acme and globex could have been carried to {reader}"], run.report
    assert re.findall(r"could (\w+ s\d)", run.report) == ["write s1", "read s1", "write s2", "read s2"], run.report


def broken_route_in_a_short_watch():
    run = ShellRun(ROUTE.replace("3<s1", ""), "--for", "0s", files=["s1", "s2"], waits=False, head_start=1)
    assert run.code == 0, run.report


run_tests()
