# Reviews

Bugs 1 to 5 have been fixed since these were written. Bugs 6 and 7 are open.

## 2027-01-08, at cc9f901

Three bugs were found. Each passes a workload in which two clients' labels met.

**Tried.** 300 random workloads of real processes, which open, map, rename, link, remove and fork, were
compared with a model of my own. Each was watched under three policies, with patterns tried on two of
the recordings. Every fully declared watch agreed, and every trial agreed or had a "Not seen" line. Also
tried: pools under fork, spawn and forkserver; anonymous and System V memory; names that aren't UTF-8,
have a newline, are 250 bytes long or end in " (deleted)"; odd patterns, policies and times; a recording
that's cut at every seventh byte, doubled, or piped into `report`; a full disk; SIGINT; 24,000 short
children; 2,000 clients; and 200,000 files in a client's folder. Not tried: other users, mounts, and
file systems other than ext4 and tmpfs.

The cases use README.md's example folders and first policy. A(X) stands for
`sleep .3 3<acme/deal.docx X & wait`, and G(X) for `sleep .3 3<globex/bid.docx X & wait`.

### Bug 1: with large client folders, the first seconds go unwatched and the check passes

Put 100,000 empty files in `acme`, a hundred to a folder. Then start a watch as README.md does:

```sh
sh -c 'sleep 1; sleep 1 3<acme/deal.docx 4<globex/bid.docx & wait
       sleep 6 3<acme/deal.docx & sleep 6 3<globex/bid.docx & wait' > /dev/null 2>&1 &
one-client watch policy.json --pid $! > run.jsonl
```

**Right answer:** exit code 1, since a worker held both clients' files for a second while the command
ran. Or else 3, with a "Not seen" line. README.md says that a wait of over `--every` plus one second is
a stall, and "That goes for the time before the first sample". Rules 6 and 9 rule out a pass too.

**What it did:** "No conflicting labels met" and exit code 0, with no "Not seen" line, in 6 runs of 6.
The first sample came 2.5 to 3.5 s after the command started, or 5 s with 200,000 files. The report
gives that later time as the watch's start. With 20,000 files, the finding is reported.

A job that's claimed in those seconds is also nobody's for the whole watch. With `globex/job` made
beforehand, this exits 0 in 3 runs of 3, though the samples show the worker holding both files:

```sh
sh -c 'sleep 1; mv globex/job job; sleep 6 3<job 4<acme/deal.docx & sleep 6 3<globex/bid.docx & wait'
```

A test that waits for `one-client: watching` isn't affected. README.md offers that, but doesn't require
it, and none of its examples does it.

### Bug 2: a new scratch file is excused as the removed lock whose inode it took

Add `"locks": ["*.lock"]` to the policy, and use ext4. Run the checker without CAP_SYS_ADMIN and
CAP_CHECKPOINT_RESTORE, as in most containers. I used root, with
`setpriv --bounding-set -sys_admin,-checkpoint_restore one-client watch ...`. Watch this:

```python
import ctypes, os, time
time.sleep(1)
with open("pool.lock", "w"): time.sleep(0.3)
os.unlink("pool.lock"); time.sleep(0.3)
fd = os.open(".", os.O_TMPFILE | os.O_RDWR); os.ftruncate(fd, 4096)
ctypes.CDLL(None).mmap(None, ctypes.c_size_t(4096), 3, 1, fd, ctypes.c_long(0))  # shared, writable
os.close(fd)
for path in "acme/deal.docx", "globex/bid.docx":
    if not os.fork():
        document = open(path); time.sleep(0.3); os._exit(0)
    os.wait()
```

**Right answer:** exit code 1, with three findings: carried to the second worker, carried to the parent,
and met in the unnamed file. README.md says that an `O_TMPFILE` file is scratch wherever it's made, and
rule 12 lets a declaration hide only a lock's own routes. README.md gives reused inodes just as a way
to report too much.

**What it did:** exit code 0, in each run where the new file got the lock's inode. `shared` prints
`/demo/pool.lock: lock, 3 writers, 3 readers, labels acme, globex`, though neither worker ever held
`pool.lock`. Trying `--lock '/demo/*.lock'` on an undeclared recording passes too. With another inode,
or with those capabilities, it gives the three findings.

### Bug 3: an orphan of an orphan can lose its label with no "Not seen" line, depending on the pids

Put this in `w.sh`. A background worker opens acme's file and leaves a converter behind:

```sh
sleep 1.1
( (exec 3<acme/deal.docx; (sleep 1 3<&- 4>scratch &); exec sleep 1) & )
sleep 2
sleep 1 3<globex/bid.docx 4<scratch & wait
```

Arrange that new pids come after all the machine's others when sorted as text, say by forking until they
pass 9000. Then:

```sh
setsid sh w.sh > /dev/null 2>&1 &
one-client watch policy.json --pid $! > run.jsonl
```

**Right answer:** exit code 3, with a "Not seen" line for the converter. README.md says of an orphan under
`setsid` that "once an earlier process has a label, the check can't pass". The worker started earlier, and
was seen with acme's file. Rules 6 and 8 rule out a pass too.

**What it did:** "No conflicting labels met" and exit code 0, in 12 runs of 12, at the usual interval and
at 300 ms. The recording names the converter before the worker. With pids that didn't sort last, it named
the worker first and exited 3, in 24 runs of 24.

### For the owner to decide

README.md or NOTES.md names each of these gaps, so none is counted as a bug. These exit 0, with no "Not
seen" line:

1. **A draft that's delivered to the wrong client.** `G(4>out); mv out acme/out; sleep .3; A()` leaves
   globex's label on one of acme's files, and passes unless somebody holds it again. Writing straight
   to `acme/out` is a finding. Only NOTES.md says so.
2. **A symbolic link in a client's folder.** With `acme/m` a link to `../store`, a worker can hold
   `acme/m/x` beside globex's bid, after `A()`. A link to a file does the same. Only NOTES.md says so.
3. **Orphans.** After `sh -c 'converter &'`, a converter that holds both clients' files for a second is
   missed, unless the workload was started with `setsid`, which no example does. One that's started by
   `setsid -f` is missed even then. One that a watched subreaper adopts loses its parent's label.
4. **A quick read.** A worker that reads each client's small file whole and closes it, as a generator
   well might, is missed. The check passes if other workers were seen with those clients' files.
5. **A conflict that was never exercised.** With a third client that conflicts with acme and is never
   seen, the report lists that client and still passes.
6. **A pipe** from acme's worker to globex's.
7. **A lock that's renamed to `draft`,** and then opened and at once removed by globex's worker, stays a
   lock. And `"locks": ["*"]` excuses every scratch file in the folder.
8. **A folder that passes through acme's** between two samples leaves its unchanged files nobody's.
9. **A tried pattern on an older recording.** `A(4>p.lock); G(4>>p.lock); mv p.lock acme/` exits 1 with
   `--lock '/demo/*.lock'`, but 0 without the `client_file` line that an older watch didn't write.

These safe workloads exit 3:

10. `A(); mkdir acme/out; sleep .3; G(4>s2)`, since a new folder counts as a loss.
11. Two workers that each write their own client's file as fast as they can, under `--every 1s`, since
    inotify drops changes. At the usual interval they pass.
12. `exec 9<>p.lock; A(); G(4<s); A(4>s)` with `--lock '/demo/*.lock'`, since the recording doesn't say
    that the reader had ended. With the pattern declared, it passes.

## 2027-01-08, again, at 1f81faa

Four more bugs were found. Three pass a worker that held both clients' files at once. The program hasn't
changed since the review above, so its bugs are still open. The numbers, A(X) and G(X) go on from there.

**Tried.** This review looked at the clients' folders, at kinds of descriptor, and at how the checker is
started. Over 3,000 random runs made, renamed, swapped and removed files and folders under a real watch,
and then checked which folders were followed, or whose each file was. None panicked, and five lost files,
which led to bug 6. These all held up: eventfd, epoll, pidfd, timerfd, io_uring, AIO, message queues,
secret memory, and files in /proc and /sys; removed files with long names, or whose folder became a file;
a path of 6,000 bytes; 60,000 mappings; 30,000 execs from a second thread; 1,500 workers that end with
threads running; reopening templates as fast as possible; and 72,000 samples, in a steady 3 MB.
Not tried: other users, mounts, other file systems, and shared memory that's named by `PR_SET_VMA`,
which this kernel lacks. README.md's list of what's proved wasn't checked again.

### Bug 4: a job's folder that moves within a client's folder as the watch starts becomes nobody's

Make `acme/active` and `acme/inbox/job/draft`, and put 20,000 empty files in `acme/closed`, a hundred to
a folder. Put this in `w.sh`:

```sh
sleep .2; mv acme/inbox/job acme/active/job
until grep -q watching err; do sleep .1; done
sleep 1 3<acme/deal.docx & wait
mv acme/active/job/draft draft
sleep 1 3<draft 4<globex/bid.docx & wait
```
```sh
: > err; sh w.sh > /dev/null 2>&1 &
one-client watch policy.json --pid $! > run.jsonl 2> err
```

**Right answer:** exit code 1, since the last worker held both at once. README.md says that a file is a
client's "if it's in their folder, at any depth, when the watch starts", and from then on under any name.
The draft was in `acme` from before the command until a second after `one-client: watching`.

**What it did:** "No conflicting labels met" and exit code 0, with no "Not seen" line, in 7 runs of 7.
So did each first wait that I tried from 0.08 to 0.3 s. The first sample came at up to 0.6 s. With the
folder moved after `watching`, it gives the finding, in 6 runs of 6. Unlike bug 1, this needs no delay
long enough to be a stall, and nothing is opened or leaves the client's folder before `watching`.

### Bug 5: a client's folder that's replaced by switching a link passes unnoticed

Run `mv acme v1; cp -a v1 v2; ln -s v1 acme` beforehand, and watch:

```sh
sleep 1; A(); ln -sfn v2 acme; sleep 1; G(4<acme/deal.docx)
```

**Right answer:** exit code 1, or else 3 with a "Not seen" line. The policy names `acme`, and the last
worker opened `acme/deal.docx` and `globex/bid.docx` by those names. README.md says that a check can't
pass if it loses track of a client's folder. Neither it nor NOTES.md says that a link in the policy is
followed only once. With a real folder, `mv acme v1; mv v2 acme` gives the finding and a "Not seen" line.

**What it did:** "No conflicting labels met" and exit code 0, with no "Not seen" line, in 3 runs of 3.
It's the same with the link above the folders, as when the policy has `current/acme` and `current/globex`,
and a deployment or a test's reset switches `current`. Item 2 above is about a link inside a folder.

### Bug 6: a document that's saved by a swap is nobody's if its folder is renamed straight afterward

Make `acme/N/doc` beforehand, for each N below 1,000, and watch:

```python
import ctypes, os, time
libc = ctypes.CDLL(None)
time.sleep(1)
for n in range(1000):
    open(f"acme/{n}/new", "w").close()
    libc.renameat2(-100, b"acme/%d/new" % n, -100, b"acme/%d/doc" % n, 2)  # RENAME_EXCHANGE
    os.rename(f"acme/{n}", f"acme/done{n}")
time.sleep(1)
for n in range(1000): os.rename(f"acme/done{n}/doc", f"doc{n}")
if not os.fork():
    held = [open(f"doc{n}") for n in range(1000)]; time.sleep(0.5); os._exit(0)
os.wait()
```

Then have it read the recording so far, and start a worker that holds `globex/bid.docx` for half a second,
beside a document that's in no look's `client_files`, or `doc0` if there's none.

**Right answer:** all 1,000 are acme's, and the exit code is 1. Each was in `acme` for a second, and
README.md says that a file is a client's if it "comes into it and stays for a few samples". Rule 10 rules
out a pass too.

**What it did:** in 7 runs of 10, one to three documents were nobody's, and it exited 0 with no "Not seen"
line. With a plain rename in place of the swap, it was right in 10 runs of 10. In the random runs, a whole
subfolder was lost, so that files made in it afterward were nobody's too.

### Bug 7: a checker that inherits an inotify descriptor can't identify the clients' files

Start the checker from a program that watches a folder and leaves that descriptor open, as a runner that
repeats tests on each change may:

```sh
sh -c 'sleep 1; sleep .3 3<acme/deal.docx 4<globex/bid.docx & wait' > /dev/null 2>&1 &
python3 -c 'import ctypes, os, sys; c = ctypes.CDLL(None)
c.inotify_add_watch(c.inotify_init(), b".", 2); os.execvp(sys.argv[1], sys.argv[1:])' \
  one-client watch policy.json --pid $! > run.jsonl
```

**Right answer:** exit code 1, with that worker's finding. Every file could be read, and none changed.

**What it did:** exit code 3 and no finding, in 3 runs of 3. Each client's file gets a "Not seen" line
such as `/demo/acme/deal.docx: it has changed since it was read`, which is false. The safe workload
`A(); G()` exits 3 as well, with "No files were seen of: acme, globex."

### For the owner to decide

README.md or NOTES.md allows each of these, so none is counted as a bug. These exit 0, with no "Not seen"
line:

13. **A job that was claimed before the watch.** A worker opens `acme/job` and removes it, and then the
    watch starts. Its child holds that beside globex's bid, though /proc still gives the folder.
14. **An orphan from before the watch,** under `setsid`, whose grandparent held acme's file all along.
    It then opens globex's. Started during the watch, the same orphan makes the check exit 3.
15. **A staged job that's claimed quickly.** `A(); sleep .3 3>job & wait; mv job acme/; mv acme/job .;
    G(4<job)` passes under `--every 100ms`, because the job had been seen before it came.
16. **A thread with descriptors of its own** that holds both clients' files for half a second.
17. **A descriptor that's waiting in a socket.** A worker queues acme's file on its own socket, closes
    it and opens globex's.
18. **A shared mapping that's made writable only for each write,** by `mprotect`, in both clients' workers.

These exit 1:

19. **A template in a sealed memfd.** A parent fills one, seals it with `F_SEAL_WRITE`, and forks a worker
    for each client. There are three findings, though nobody can write it. README.md goes by how a file
    is opened, but SPEC.md says that read-only templates never carry a label. Reopened read-only, it passes.
20. **A template that's hard-linked into one client's folder.** After `ln t acme/t`, `A(4<t); G(4<t)` says
    that the second worker held both at once.
21. **A report that grows with the square of the jobs.** Each job reads `state` and replaces it with a new
    file, and just the first two are for acme and globex. With 1,000 jobs the report has 330 MB. With 2,000,
    it has 1.3 GB, and takes 12 s and 4 GB of memory, for a recording of 1.4 MB.
