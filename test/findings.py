#!/usr/bin/env python3
"""Which findings there are with a third client, and for files that are linked, delivered, emptied or sealed."""
import re
from harness import ShellRun, acme, globex, python, run_tests, shell

AT_ONCE = "LAST held files of acme and globex at once"
CARRIED = "material of acme and globex could have been carried to"
MET = "material of acme and globex could have met in"


def expect_findings(run, expected):
    """LAST stands for the last worker, and OTHER for any other process."""
    headlines = run.headlines
    for pattern, name in [(rf"pid {run.last_pid} \S+", "LAST"), (r"pid \d+ \S+", "OTHER"), (r" \(device .*", "")]:
        headlines = [re.sub(pattern, name, headline) for headline in headlines]
    assert (run.code, headlines, run.gaps) == (1 if expected else 0, expected, []), run.report


def watch_three_clients(script):
    return ShellRun(script, files=["initech/memo"], declared={
        "clients": {client: [client] for client in ["acme", "globex", "initech"]},
        "conflicts": [["acme", "globex"], ["initech", "acme"]]})


def worker_in_two_conflicts():
    run = watch_three_clients(acme("4<globex/bid.docx 5<initech/memo"))
    expect_findings(run, [AT_ONCE, "LAST held files of acme and initech at once"])


def client_that_is_never_seen():
    run = watch_three_clients(f"{acme()}; {globex()}")
    expect_findings(run, [])
    assert "No files were seen of: initech." in run.report.splitlines(), run.report


def file_in_both_clients_folders():
    run = ShellRun(acme(), prepare=shell("ln acme/deal.docx globex/copy"))
    expect_findings(run, [AT_ONCE, f"{MET} acme/deal.docx"])


MISDELIVERED = f"{globex('4>out')}; mv out acme/out; sleep .3"


def misdelivered_draft_that_is_left_alone():
    expect_findings(ShellRun(f"{MISDELIVERED}; {acme()}"), [])


def misdelivered_draft_that_is_held_again():
    expect_findings(ShellRun(f"{MISDELIVERED}; {acme('4<acme/out')}"), [f"{CARRIED} LAST", f"{MET} acme/out"])


def scratch_file_that_is_emptied():
    expect_findings(ShellRun(f"{acme('4>s')}; truncate -s 0 s; {globex('4<s')}"), [f"{CARRIED} LAST"])


SEALED_TEMPLATE = """
import fcntl
fd = os.memfd_create("template", os.MFD_ALLOW_SEALING)
os.write(fd, b"text")
fcntl.fcntl(fd, fcntl.F_ADD_SEALS, fcntl.F_SEAL_WRITE)
{before_forking}
for path in "acme/deal.docx", "globex/bid.docx":
    if not os.fork():
        document = open(path)
        time.sleep(0.3)
        os._exit(0)
    os.wait()
"""


def sealed_template_that_is_open_for_writing():
    run = ShellRun(python(SEALED_TEMPLATE.format(before_forking="")))
    expect_findings(run, [f"{CARRIED} LAST", f"{CARRIED} OTHER", f"{MET} an unnamed file"])


def sealed_template_that_is_reopened_to_read():
    reopen = "template = open(f'/proc/self/fd/{fd}'); os.close(fd)"
    expect_findings(ShellRun(python(SEALED_TEMPLATE.format(before_forking=reopen))), [])


run_tests()
