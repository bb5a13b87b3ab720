#!/usr/bin/env python3
"""Shell workers that start a converter just after they open a client's file, or well before."""
import re
from harness import ShellRun, acme, globex, run_tests

READER = "sleep 1 3<globex/bid.docx 4<scratch & wait"
CARRIED = "material of acme and globex could have been carried to"


class Run(ShellRun):
    def acme_chain(self):
        """Checks the one finding at the last sleep, and returns its acme steps without their pids."""
        assert self.code == 1 and len(self.headlines) == 1, self.report
        assert self.headlines[0].startswith(f"{CARRIED} pid {self.last_pid} "), self.report
        steps = re.findall(r"\+(\d+)\.(\d+)s  line (\d+)  (.*)", self.report.split("  globex:")[0])
        times = [int(seconds + micros) for seconds, micros, _, _ in steps]
        assert times == sorted(times) == [self.entries[int(step[2]) - 1]["at"] for step in steps], self.report
        return [re.sub(r"pid \d+ \(.*?\)", "P", step[3]) for step in steps]

    def expect_chain(self, forks):
        """A sample can happen to fall between an open and a start, so the order may have been seen."""
        expected = ["P had acme/deal.docx open", *["P had started P"] * forks, "P could write scratch", "P could read scratch"]
        assert [step.split(",")[0] for step in self.acme_chain()] == expected, self.report


def expect_inherited(*options):
    Run(f"(exec 3<acme/deal.docx; sleep 1 3<&- 4>scratch & wait); {READER}", *options).expect_chain(forks=1)


def started_at_once():
    expect_inherited()


def started_at_once_between_slow_samples():
    expect_inherited("--every", "300ms")


def started_well_after_the_open():
    run = Run(f"(exec 3<acme/deal.docx; sleep 0.5 & wait; sleep 1 3<&- 4>scratch & wait); {READER}")
    run.expect_chain(forks=1)
    assert run.acme_chain()[1] == "P had started P" and "wasn't seen" not in run.report, run.report


def started_well_before_the_open():
    run = Run(f"(sleep 1 4>scratch & sleep 0.5; exec 3<acme/deal.docx; wait); {READER}")
    assert run.code == 0, run.report


def grandchild():
    Run(f"(exec 3<acme/deal.docx; (sleep 1 4>scratch & wait) 3<&- & wait); {READER}").expect_chain(forks=2)


def each_client_has_its_own():
    run = Run("(exec 3<acme/deal.docx; sleep 1 3<&- 4>s1 & wait); (exec 3<globex/bid.docx; sleep 1 3<&- 4>s2 & wait) & wait")
    assert run.code == 0, run.report


def converter_opens_the_other_clients_file():
    run = Run("(exec 3<acme/deal.docx; sleep 1 3<&- 4<globex/bid.docx & wait) & wait")
    assert run.code == 1 and len(run.headlines) == 1 and f"pid {run.last_pid} " in run.headlines[0], run.report


def converter_left_behind_by_an_orphan():
    run = ShellRun("sleep .1; ( (exec 3<acme/deal.docx; (sleep 1 3<&- 4>scratch &); exec sleep 1) & ); sleep 2;"
                   + globex("4<scratch"), setsid=True)
    assert run.code == 1 or (run.code == 3 and run.gaps and all("lost its parent" in gap for gap in run.gaps)), run.report


def orphan_from_before_any_label():
    run = ShellRun(f"(sleep 2 &); sleep .3; {acme()}; {globex()}", setsid=True)
    assert run.code == 0, run.report


run_tests()
