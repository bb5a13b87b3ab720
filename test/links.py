#!/usr/bin/env python3
"""Policies that reach a client's folder through a symbolic link."""
from harness import ShellRun, acme, globex, run_tests, shell

LINKED = shell("mv acme v1; cp -a v1 v2; ln -s v1 acme")


def link_that_is_left_alone():
    run = ShellRun(f"{acme()}; {globex()}", prepare=LINKED)
    assert run.code == 0, run.report


def link_in_proc_that_is_left_alone():
    clients = {"acme": ["/proc/self/cwd/acme"], "globex": ["globex"]}
    run = ShellRun(f"{acme()}; {globex()}", declared={"clients": clients}, prepare=LINKED)
    assert run.code == 0, run.report


def link_that_is_switched_back_between_samples():
    worker = "(exec 3<globex/bid.docx 4<acme/deal.docx; ln -sfn v1 acme; sleep 3)"
    run = ShellRun(f"sleep 3 3<acme/deal.docx & sleep .1; ln -sfn v2 acme; {worker}", "--every", "1s", prepare=LINKED)
    assert (run.code, [gap.split()[0] for gap in run.gaps]) == (3, ["v1"]), run.report


def link_that_is_switched():
    run = ShellRun(f"{acme()}; ln -sfn v2 acme; sleep 1; {globex('4<acme/deal.docx')}", prepare=LINKED)
    assert (run.code, [gap.split()[0] for gap in run.gaps]) == (3, ["v1"]), run.report


def link_that_is_made_again_with_the_same_target():
    run = ShellRun(f"{acme()}; ln -sfn v1 acme; {globex()}", prepare=LINKED)
    assert (run.code, run.gaps) == (3, ["v1 couldn't be followed: acme may have come to lead elsewhere"]), run.report


def policy_that_is_a_link():
    run = ShellRun("sleep .3 3<site/globex/bid.docx 4<site/acme/deal.docx & wait",
                   prepare=shell("mkdir site; mv acme globex policy.json site; ln -s site/policy.json ."))
    run.expect_held_both("at once")
    assert not run.gaps, run.report


def link_further_up_that_is_switched():
    script = f"{acme()}; {globex()}; ln -sfn v2 current; sleep 1; {globex('4<acme/deal.docx')}"
    run = ShellRun(
        script.replace("<", "<current/"),
        declared={"clients": {"acme": ["current/acme"], "globex": ["current/globex"]}},
        prepare=shell("mkdir v1; mv acme globex v1; cp -a v1 v2; ln -s v1 current"))
    assert (run.code, [gap.split()[0] for gap in run.gaps]) == (3, ["v1/acme", "v1/globex"]), run.report


run_tests()
