#!/usr/bin/env python3
"""Each route that a label can take, and those that it mustn't, on real processes."""
import os
import signal
import subprocess
import time
from harness import PROGRAM, case, wait_until

CLEAN = (0, [])
AT_ONCE = (1, ["ONE held files of acme and globex at once"])
IN_TURN = (1, ["ONE held files of acme and globex in turn"])
CARRIED = (1, ["material of acme and globex could have been carried to TWO"])


def start_apart(check):
    check.one.run("deal = open('acme/deal')")
    check.two.run("bid = open('globex/bid')")
    check.start()
    check.settle()


@case
def both_open(check):
    start_apart(check)
    check.step(check.one, "bid = open('globex/bid')")
    assert check.finish() == AT_ONCE


@case
def closed_first(check):
    start_apart(check)
    check.step(check.one, "deal.close()")
    check.step(check.one, "bid = open('globex/bid')")
    assert check.finish(signal.SIGTERM) == IN_TURN


@case
def closed_but_still_mapped(check):
    check.one.run("map_only('acme/deal')")
    check.start()
    check.step(check.one, "bid = open('globex/bid')")
    assert check.finish() == AT_ONCE
    assert "ONE had globex/bid open" in check.report and "ONE had acme/deal mapped" in check.report


@case
def shared_template(check):
    start_apart(check)
    for worker in [check.one, check.two]:
        check.step(worker, "template = open('template'); map_only('template')")
        check.step(worker, "map_only('template', writes=True, flags=mmap.MAP_PRIVATE)")
        check.step(worker, "import select; others = os.eventfd(0), select.epoll(), open('/dev/null', 'w+')")
    assert check.finish() == CLEAN


@case
def scratch_file_renamed_on_the_way(check):
    start_apart(check)
    check.step(check.one, "out = open('scratch', 'w')")
    check.step(check.one, "out.close(); os.rename('scratch', 'done')")
    check.step(check.two, "draft = open('done')")
    assert check.finish() == CARRIED
    assert "ONE could write scratch" in check.report and "TWO could read done" in check.report


@case
def scratch_file_given_its_old_name_back(check):
    start_apart(check)
    check.step(check.one, "out = open('scratch', 'w')")
    check.step(check.one, "os.rename('scratch', 'busy')")
    check.step(check.one, "out.close(); os.rename('busy', 'scratch')")
    check.step(check.two, "draft = open('scratch')")
    assert check.finish() == CARRIED
    assert "TWO could read scratch" in check.report


@case
def scratch_file_mapped_and_removed(check):
    start_apart(check)
    check.two.run("map_only('scratch')")
    check.step(check.one, "map_only('scratch', writes=True); os.remove('scratch')")
    assert check.finish() == CARRIED


@case
def scratch_file_read_before_it_was_written(check):
    start_apart(check)
    check.step(check.two, "draft = open('scratch')")
    check.step(check.two, "draft.close()")
    check.step(check.one, "out = open('scratch', 'w')")
    assert check.finish() == CLEAN


@case
def scratch_file_made_again(check):
    start_apart(check)
    check.step(check.one, "out = open('scratch', 'w')")
    check.step(check.one, "out.close()")
    check.step(check.two, "os.remove('scratch'); draft = open('scratch', 'w+')")
    assert check.finish() == CLEAN


@case
def old_files_removed_and_their_inodes_reused(check):
    """The checker remembers the handles of files that haven't changed for two seconds."""
    time.sleep(2.1)
    start_apart(check)
    check.step(check.one, "out = open('scratch', 'a')")
    check.step(check.one, "out.close(); deal.close()")
    check.step(check.two, "os.remove('scratch'); os.remove('acme/deal'); drafts = open('a', 'w+'), open('b', 'w+')")
    assert check.finish() == CLEAN


@case
def unnamed_scratch_files_in_turn(check):
    start_apart(check)
    for worker in [check.one, check.two]:
        check.step(worker, "fd = os.open('.', os.O_TMPFILE | os.O_RDWR)")
        check.step(worker, "os.close(fd)")
    assert check.finish() == CLEAN


@case
def unnamed_scratch_file_mapped_in_the_other_clients_folder(check):
    start_apart(check)
    check.step(check.two, "fd = os.open('acme', os.O_TMPFILE | os.O_RDWR); os.write(fd, b'x'); view = mmap.mmap(fd, 1)")
    assert check.finish() == CLEAN


@case
def shared_log(check):
    start_apart(check)
    for worker in [check.one, check.two]:
        check.step(worker, "log = open('scratch', 'a')")
    assert check.finish() == (1, ["material of acme and globex could have met in scratch"])


@case
def grandchild(check):
    check.start()
    check.step(check.two, "deal = open('acme/deal')")
    for line in ["deal.close()", "fork()", "fork()", "bid = open('globex/bid')"]:
        check.step(check.two, line)
    assert check.finish() == CARRIED
    assert check.report.count("had started") == 2


@case
def child_that_started_first(check):
    check.start()
    check.step(check.one, "os.fork() or (open('globex/bid'), time.sleep(300), os._exit(0))")
    check.step(check.one, "deal = open('acme/deal')")
    assert check.finish() == CLEAN


def expect_orphan_to_be_watched(check):
    check.step(check.one, "os.system('(exec sleep 300 3<acme/deal 4<globex/bid) &')")
    wait_until(lambda: '"sleep"' in open("run").read())
    check.settle()
    code, [headline] = check.finish()
    assert code == 1 and headline.endswith("held files of acme and globex at once")


@case
def orphan(check):
    check.start()
    expect_orphan_to_be_watched(check)


@case
def orphan_after_the_launcher_has_ended(check):
    check.start()
    check.step(check.one, "os.fork() and os._exit(0)")
    check.one.process.wait()
    check.settle()
    expect_orphan_to_be_watched(check)


@case
def converter_put_in_the_background_by_a_shell_that_was_not_seen(check):
    start_apart(check)
    with check.paused():
        check.one.run("os.system('sleep 300 4>scratch &')")
    check.step(check.two, "draft = open('scratch')")
    assert check.finish() == (3, [])
    assert "lost its parent before it was seen" in check.report


@case
def hard_link_and_removed_file(check):
    os.link("acme/deal", "link")
    check.start()
    with check.paused():
        check.one.run("deal = open('link'); bid = open('globex/bid'); os.remove('globex/bid')")
    assert check.finish() == AT_ONCE


@case
def new_file_with_an_awkward_name(check):
    start_apart(check)
    check.step(check.one, r"new = open(b'globex/a\nb\xff (deleted)', 'w')")
    code, headlines = check.finish()
    assert headlines == AT_ONCE[1] + [
        "material of acme and globex could have met in globex/a\ufffdb\ufffd (deleted)"]


@case
def first_thread_has_ended(check):
    check.one.run("files = open('acme/deal'), open('globex/bid')")
    check.one.run("threading.Thread(target=time.sleep, args=[300]).start()")
    print("libc.pthread_exit(None)", file=check.one.process.stdin, flush=True)
    wait_until(lambda: ") Z " in open(f"/proc/{check.one.pid}/stat").read())
    check.start()
    assert check.finish() == AT_ONCE


@case
def workload_ends(check):
    start_apart(check)
    for worker in check.workers:
        worker.process.stdin.close()
    assert check.finish(stop=None) == CLEAN


@case
def checker_is_killed(check):
    start_apart(check)
    check.checker.kill()
    check.checker.wait()
    assert subprocess.run([PROGRAM, "report", "run"], capture_output=True).returncode == 3
