"""Runs the built checker on real processes, which a test directs one step at a time."""
import contextlib
import copy
import inspect
import json
import os
import re
import select
import shlex
import signal
import subprocess
import sys
import tempfile
import time
from concurrent.futures import ThreadPoolExecutor
from pathlib import Path

PROGRAM = os.environ["PROGRAM"]

# A worker runs each line of Python that it's sent, and then answers. After `fork()`, it's the
# child that takes the lines.
WORKER = """
import ctypes, mmap, os, sys, threading, time
libc = ctypes.CDLL(None)
libc.mmap.restype = ctypes.c_void_p

def map_only(path, writes=False, flags=mmap.MAP_SHARED):
    # Python's own mmap would keep a descriptor open.
    fd = os.open(path, os.O_RDWR if writes else os.O_RDONLY)
    protection = mmap.PROT_READ | (mmap.PROT_WRITE if writes else 0)
    libc.mmap(None, ctypes.c_size_t(1), protection, flags, fd, ctypes.c_long(0))
    os.close(fd)

def fork():
    if child := os.fork():
        os.waitpid(child, 0)
        os._exit(0)

while line := sys.stdin.readline():
    exec(line)
    print(os.getpid(), flush=True)
"""


def wait_until(condition):
    deadline = time.monotonic() + 60
    while not condition():
        assert time.monotonic() < deadline, "timed out"
        time.sleep(0.002)


def write_policy(folder=".", **declared):
    """Writes README.md's first policy, with these members added or replaced."""
    policy = {"clients": {"acme": ["acme"], "globex": ["globex"]}, "conflicts": [["acme", "globex"]], **declared}
    Path(folder, "policy.json").write_text(json.dumps(policy))


class Worker:
    def __init__(self):
        self.process = subprocess.Popen(
            [sys.executable, "-c", WORKER], text=True, start_new_session=True,
            stdin=subprocess.PIPE, stdout=subprocess.PIPE, stderr=subprocess.DEVNULL)
        self.run("pass")

    def run(self, line):
        print(line, file=self.process.stdin, flush=True)
        self.pid = int(self.process.stdout.readline())


class Check:
    """A new folder of files, two workers, and a checker that's watching them."""

    def __enter__(self):
        self.folder = tempfile.TemporaryDirectory(dir=".")
        self.previous = os.getcwd()
        os.chdir(self.folder.name)
        for folder in ["acme", "globex", "ticks"]:
            os.mkdir(folder)
        for name in ["acme/deal", "globex/bid", "scratch", "template"]:
            with open(name, "w") as file:
                file.write("text")
        write_policy()

        self.one, self.two, self.clock = self.workers = [Worker(), Worker(), Worker()]
        self.checker = None
        self.ticks = 0
        return self

    def start(self, *options):
        pids = [f"--pid={worker.process.pid}" for worker in self.workers]
        self.checker = subprocess.Popen(
            [PROGRAM, "watch", "policy.json", "--for", "5m", *pids, *options],
            text=True, stdout=open("run", "w"), stderr=subprocess.PIPE)
        assert select.select([self.checker.stderr], [], [], 60)[0], "timed out"
        assert (line := self.checker.stderr.readline()) == "one-client: watching\n", line

    def settle(self):
        """Waits until whole samples have been taken, however slow the machine is."""
        for _ in range(4):
            self.ticks += 1
            name = f"ticks/{self.ticks}"
            self.clock.run(f"tick = open('{name}', 'w')")
            wait_until(lambda: f'{name}"' in open("run").read())

    def step(self, worker, line):
        worker.run(line)
        self.settle()

    @contextlib.contextmanager
    def paused(self):
        """Has all that's done inside it happen between two samples."""
        self.checker.send_signal(signal.SIGSTOP)
        os.waitid(os.P_PID, self.checker.pid, os.WSTOPPED)
        yield
        self.checker.send_signal(signal.SIGCONT)
        self.settle()

    def finish(self, stop=signal.SIGINT):
        """Returns the exit code and each finding's headline, with its names made short."""
        if stop:
            self.checker.send_signal(stop)
        self.report = self.checker.stderr.read()
        self.checker.wait()
        again = subprocess.run([PROGRAM, "report", "run"], text=True, capture_output=True)
        assert (again.returncode, again.stdout) == (self.checker.returncode, self.report)

        self.report = self.report.replace(os.getcwd() + "/", "")
        for name, worker in [("ONE", self.one), ("TWO", self.two)]:
            self.report = re.sub(rf"pid {worker.pid} \(.*?\)", name, self.report)
        headlines = re.findall(r"^Possible exposure \d+: (.*)", self.report, re.MULTILINE)
        return self.checker.returncode, headlines

    def __exit__(self, kind, error, trace):
        if error:
            print(getattr(self, "report", ""))
        if self.checker:
            self.checker.kill()
            self.checker.wait()
        for worker in self.workers:
            os.killpg(worker.process.pid, signal.SIGKILL)
            worker.process.wait()
        os.chdir(self.previous)
        self.folder.cleanup()


def case(test):
    """Runs a test as soon as it's defined, with a Check of its own."""
    print(test.__name__, flush=True)
    with Check() as check:
        test(check)


def can_follow_mappings():
    """That takes CAP_SYS_ADMIN or CAP_CHECKPOINT_RESTORE."""
    return os.path.exists("/proc/self/map_files/" + os.listdir("/proc/self/map_files")[0])


def last_worker(entries):
    """Returns the pid of the last process to join the watch, of those that were seen holding a file.

    A sample may list a command that has just ended, such as `mv`, after the worker that followed it.
    The command has no files by then.
    """
    pids = {entry["process"]: entry["pid"] for entry in entries if entry["type"] == "process"}
    return pids[max(entry["process"] for entry in entries if entry["type"] == "look" and entry["holds"]["reads"])]


def do_nothing(_):
    pass


READY = "read go"  # In a ShellRun's script, this waits for `one-client: watching`.


class ShellRun:
    """Watches a script in README.md's folders, and checks that the recording gives the same report.

    If `waits`, the script begins with a READY, so that it's all watched however slow the machine is.
    Otherwise it may have a `head_start` of some seconds on the checker. `prepare` and `afterward` are called
    with the folder. `early` is called with the checker's process as it starts, and `meanwhile` once it's watching.
    `declared` is added to the policy. Unless `follows_mappings`, the checker lacks the capabilities for that, as
    in a container.
    """

    def __init__(self, script, *options, files=(), declared={}, waits=True, head_start=0, setsid=False,
                 follows_mappings=True, prepare=do_nothing, early=do_nothing, meanwhile=do_nothing,
                 afterward=do_nothing):
        with tempfile.TemporaryDirectory(dir=".") as name:
            folder = Path(name).resolve()
            for file in ["acme/deal.docx", "globex/bid.docx", *files]:
                (folder / file).parent.mkdir(exist_ok=True)
                (folder / file).touch()
            write_policy(folder, **declared)
            prepare(folder)

            workload = subprocess.Popen(
                ["sh", "-c", f"{READY}; {script}" if waits else script], cwd=folder,
                start_new_session=setsid, process_group=None if setsid else 0,
                stdin=subprocess.PIPE, stdout=subprocess.DEVNULL, stderr=subprocess.DEVNULL)
            try:
                time.sleep(head_start)
                limit = [] if "--for" in options else ["--for", "1m"]
                must_drop = can_follow_mappings() and not follows_mappings
                launcher = ["setpriv", "--bounding-set", "-sys_admin,-checkpoint_restore"] if must_drop else []
                checker = subprocess.Popen(
                    [*launcher, PROGRAM, "watch", "policy.json", *limit, f"--pid={workload.pid}", *options],
                    cwd=folder, text=True, stdout=open(folder / "run", "w"), stderr=subprocess.PIPE)
                early(checker)
                assert (line := checker.stderr.readline()) == "one-client: watching\n", line
                workload.stdin.close()
                meanwhile(checker)
                report = checker.stderr.read()
                code = checker.wait()
            finally:
                os.killpg(workload.pid, signal.SIGKILL)
                workload.wait()

            afterward(folder)
            self.folder = f"{folder}/"
            self.lines = open(folder / "run").readlines()

        self.entries = [json.loads(line) for line in self.lines]
        self.last_pid = last_worker(self.entries)
        self.judge()
        assert (self.code, self.output) == (code, report)

    def judge(self, *options):
        """Runs `report` and `shared` on a copy of the recording, whose folders are gone by now."""
        options = [option.replace("/demo/", self.folder) for option in options]
        with tempfile.NamedTemporaryFile("w", dir=".") as file:
            file.writelines(self.lines)
            file.flush()
            result = subprocess.run([PROGRAM, "report", file.name, *options], text=True, capture_output=True)
            shared = subprocess.check_output([PROGRAM, "shared", file.name, *options], text=True)
            assert open(file.name).readlines() == self.lines

        self.code, self.output = result.returncode, result.stdout
        self.shared = shared.replace(self.folder, "").splitlines()
        self.report = self.output.replace(self.folder, "")
        self.headlines = re.findall(r"^Possible exposure \d+: (.*)", self.report, re.MULTILINE)
        self.gaps = re.findall(r"^Not seen: \S+  line \d+  (.*)", self.report, re.MULTILINE)

    def expect_held_both(self, how, by_last_worker=True):
        """Checks that the only finding is of a worker that held both clients' files."""
        pid = self.last_pid if by_last_worker else r"\d+"
        assert self.code == 1 and len(self.headlines) == 1, self.report
        assert re.fullmatch(rf"pid {pid} \S+ held files of acme and globex {how}", self.headlines[0]), self.report

    def tried(self, *options, cut_short=False):
        """Returns the run as it's judged with these options, in which /demo stands for its folder."""
        run = copy.copy(self)
        if cut_short:
            run.lines = self.lines[:-1]
        run.judge(*options)
        return run


def acme(files=""):
    return f"sleep .3 3<acme/deal.docx {files} & wait"


def globex(files=""):
    return f"sleep .3 3<globex/bid.docx {files} & wait"


def shell(script):
    """Returns a ShellRun's `prepare` that runs this."""
    return lambda folder: subprocess.run(script, shell=True, cwd=folder, check=True)


def python(code):
    return shlex.join([sys.executable, "-B", "-c", f"import os, time\n{code}"])


def run_tests(at_a_time=4):
    """Runs each of the script's functions that has no parameters, so that no test can be left off a list."""
    def run(test):
        print(test.__name__, flush=True)
        test()

    tests = [
        function for function in vars(sys.modules["__main__"]).values()
        if inspect.isfunction(function) and function.__module__ == "__main__"
        and not inspect.signature(function).parameters]
    assert tests
    with ThreadPoolExecutor(at_a_time) as pool:
        list(pool.map(run, tests))
