#!/usr/bin/env python3
"""Files that come into a client's folder during the watch."""
from harness import ShellRun, acme, python, run_tests

BOTH = "sleep 1 3<job 4<globex/bid.docx & wait"


def expect_job_to_be_acmes(script):
    run = ShellRun(f"{acme()}; {script}")
    run.expect_held_both("at once")
    assert not run.gaps, run.report


def moved_out():
    expect_job_to_be_acmes(f": > acme/job; sleep .5; mv acme/job job; {BOTH}")


def linked_out():
    expect_job_to_be_acmes(f": > acme/job; sleep .5; ln acme/job job; {BOTH}")


def moved_out_of_a_new_folder():
    expect_job_to_be_acmes(f"mkdir -p acme/m/in; : > acme/m/in/job; sleep .5; mv acme/m/in/job job; {BOTH}")


def opened_and_removed():
    worker = python("kept = open('globex/bid.docx'), open('acme/job'); os.remove('acme/job'); time.sleep(1)")
    expect_job_to_be_acmes(f": > acme/job; sleep .5; {worker} & wait")


def gone_at_once(fate):
    worker = python(f"kept = open('globex/bid.docx'), os.open('acme/job', os.O_CREAT); {fate}; time.sleep(1)")
    run = ShellRun(f"{acme()}; {worker} & wait")
    assert run.code == 1 or (run.code == 3 and [gap.split()[0] for gap in run.gaps] == ["acme"]), run.report


def removed_at_once():
    gone_at_once("os.remove('acme/job')")


def moved_out_at_once():
    gone_at_once("os.rename('acme/job', 'job')")


def expect_safe_jobs(job, setup="pass"):
    workers = [
        python(f"client = {client!r}; kept = [open('{client}/{name}')]\n{setup}\n"
               f"for n in range(5): {job}; time.sleep(.1)")
        for client, name in [("acme", "deal.docx"), ("globex", "bid.docx")]]
    run = ShellRun(" & ".join(workers) + " & wait", files=["template"])
    assert run.code == 0, run.report


def renamed_into_place():
    """Each job waits to be seen, since an output that's replaced before any sample really is lost."""
    expect_safe_jobs("open(f'{client}/t', 'w').write('text'); os.rename(f'{client}/t', f'{client}/out');"
                     "kept.append(open(f'{client}-{n}', 'w+')); wait_until_recorded(f'/{client}-{n}')",
                     setup="def wait_until_recorded(name):\n  while name not in open('run').read(): time.sleep(.01)")


def lock_files():
    expect_safe_jobs("open(f'{client}/lock', 'w').close(); os.remove(f'{client}/lock')", "kept.append(open('template'))")


def folder_made_again():
    run = ShellRun(f"{acme()}; rm -r acme; mkdir acme; : > acme/job; sleep .5; mv acme/job job; {BOTH}")
    assert run.code == 3 and run.gaps == ["acme couldn't be followed: it was moved or removed"], run.report


run_tests()
