#!/usr/bin/env python3
"""Policies that reach a client's folder through a symbolic link."""
import subprocess
from harness import ShellRun, acme, globex, run_tests


def shell(script):
    return lambda folder: subprocess.run(script, shell=True, cwd=folder, check=True)


LINKED = shell("mv acme v1; cp -a v1 v2; ln -s v1 acme")


def link_that_is_left_alone():
    run = ShellRun(f"{acme()}; {globex()}", prepare=LINKED)
    assert run.code == 0, run.report


def link_in_proc_that_is_left_alone():
    clients = {"acme": ["/proc/self/cwd/acme"], "globex": ["globex"]}
    run = ShellRun(f"{acme()}; {globex()}", declared={"clients": clients}, prepare=LINKED)
    assert run.code == 0, run.report


def link_that_is_switched_back_between_samples():
    worker = "(exec 3<globex/bid.docx 4<acme/deal.docx; ln -sfn v1 acme; sleep 3)"
    run = ShellRun(f"sleep 3 3<acme/deal.docx & sleep .1; ln -sfn v2 acme; {worker}", "--every", "1s", prepare=LINKED)
    assert (run.code, [gap.split()[0] for gap in run.gaps]) == (3, ["v1"]), run.report


def link_that_is_switched():
    run = ShellRun(f"{acme()}; ln -sfn v2 acme; sleep 1; {globex('4<acme/deal.docx')}", prepare=LINKED)
    assert (run.code, [gap.split()[0] for gap in run.gaps]) == (3, ["v1"]), run.report


def link_further_up_that_is_switched():
    script = f"{acme()}; {globex()}; ln -sfn v2 current; sleep 1; {globex('4<acme/deal.docx')}"
    run = ShellRun(
        script.replace("<", "<current/"),
        declared={"clients": {"acme": ["current/acme"], "globex": ["current/globex"]}},
        prepare=shell("mkdir v1; mv acme globex v1; cp -a v1 v2; ln -s v1 current"))
    assert (run.code, [gap.split()[0] for gap in run.gaps]) == (3, ["v1/acme", "v1/globex"]), run.report


run_tests()
