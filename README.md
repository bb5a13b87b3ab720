# One Client per Worker

`one-client` checks that document workers let go of one client's files before they open another's. You
give it the clients' folders, the pairs of clients that conflict, and a running test. It samples the
files that a running Linux workload has open or mapped, and carries each client's label forward
through workers, their children and the files that they can write. It reports each place where
conflicting labels meet, with a timed chain of observations. A chain shows how material could have
passed, and never that it did.

## Try it

Build it with `stet release -o out/one-client`, and put `out` on your PATH. Then run this in an empty
folder. The output here is from `/demo`, and your pids, times and line numbers will differ.

```sh
mkdir acme globex
touch acme/deal.docx globex/bid.docx
echo '{"clients": {"acme": ["acme"], "globex": ["globex"]}, "conflicts": [["acme", "globex"]]}' > policy.json

# One worker drafts for acme in a scratch file. Then another reads that, while working for globex.
sh -c 'sleep 1; sleep 1 3<acme/deal.docx 4>scratch & wait
       sleep 1 3<globex/bid.docx 4<scratch & wait' > /dev/null 2>&1 &
one-client watch policy.json --pid $! > run.jsonl
```
```text
one-client: watching
Possible exposure 1: material of acme and globex could have been carried to pid 11254 (sleep)
  acme:
    +1.011981s  line 31  pid 11253 (sleep) had /demo/acme/deal.docx open
    +1.012133s  line 32  pid 11253 (sleep) could write /demo/scratch
    +2.014208s  line 37  pid 11254 (sleep) could read /demo/scratch
  globex:
    +2.014208s  line 37  pid 11254 (sleep) had /demo/globex/bid.docx open

Watched 4 processes from 2027-01-07T15:23:10.182426Z, for 3.012441s, in 316 samples.
Found 1 possible exposure. A chain shows how material could have passed, and not that it did.
```

## Read the result

| Exit code | Meaning |
|-|-|
| 0 | The check passed. No conflicting labels met. |
| 1 | There are findings. |
| 2 | An option, a pattern, the policy or a pid is wrong, or the recording can't be written or read. |
| 3 | There are no findings, but too little was seen to rely on that. |

A check exits with 3 if its report has a "Not seen" line, if its recording was cut short, or if it
didn't see files of both clients of any conflict. The line "No files were seen of" lists the clients
that it never saw. If you didn't expect one there, check the policy's folders and the pid.

Each finding names a process or a file, and says how the two labels came together there.

| A finding says | When |
|-|-|
| at once | Two looks in a row at a process showed the same file of each client |
| at once or in quick turn | Only single looks showed both, so it may have been caught handing over |
| in turn | The process held files of both, and no look showed them together |
| carried to | A label reached the process through a file, or from its parent |
| met in | Both labels reached one file that isn't a lock or a log, as when both clients' workers can write it |

Below it is a chain for each client. Each step gives its time since the watch began, and the line of
the recording that shows it. `one-client report run.jsonl` prints the report again.

## Write a workload that can pass

- **Use both clients of a conflict,** and hold each file for a few samples, which are 10 ms apart by
  default. A file that's opened and closed between two samples isn't seen.
- **Give each client's jobs their own processes.** Holding two clients' files in turn is a finding,
  since a reused worker keeps its memory. Children inherit labels, so keep the clients' files out of
  the parent that starts the workers.
- **Give each job a new scratch file.** Emptying a file doesn't clear its labels. Removing it and making
  a new one does.
- **Open templates read-only.** It's how a file is opened that counts, so even a sealed memfd is
  writable if it's open for writing. Reopen it read-only, and close the first descriptor, before you fork.
- **Declare the locks and logs that workers share,** as in [Check a pool](#check-a-pool). Otherwise
  labels meet in them, even in a log that's only the workers' standard output.
- **Make the clients' folders and subfolders beforehand,** and leave them and any links to them in place.
- **Wait for `one-client: watching` before you change a client's folder.** A safe workload may exit
  with 3 if it changes a folder before that's listed.
- **Have each process wait for its children.** Start the workload with `setsid`, so that any orphan is
  still watched.

## If the report has a "Not seen" line

Such a line says what the checker may have missed, and the check can't pass while there is one. Any
findings still count. Remove the cause, and watch again.

| The line says | What happened | What to do |
|-|-|-|
| A path and an error, such as "access is denied" | A process, a file or a folder couldn't be read. | Run the checker as the workload's user or as root, in its container if it has one. |
| "the watch stalled" | A sample began more than a second late. | Give a longer `--every`, or use a less busy machine. |
| "may have had a file too briefly to identify" | A file passed quickly through a client's folder, or a folder was made there. | Leave each new file there for a few samples, and make folders beforehand. |
| "it changed before it had been listed" | A client's folder changed while the checker was starting. | Wait for `one-client: watching`. |
| "moved or removed", "mounted or unmounted" or "may have come to lead elsewhere" | A client's folder, or the way to it, changed. | Make that change before the watch. |
| "some changes to the clients' folders were lost" | There were more changes than inotify keeps. | Give a shorter `--every`, or raise `fs.inotify.max_queued_events`. |
| "couldn't be followed", for another reason | A folder couldn't be read or watched. | Check its permissions, and raise `fs.inotify.max_user_watches` if there are many folders. |
| "lost its parent before it was seen" | An orphan may have inherited a label. | Have its parent wait for it. |
| "in looks that weren't recorded" | The recording has too little to judge a tried pattern. | Declare the pattern in the policy. |

## Check a pool

A pool's workers share its semaphores, and often a log, so even a safe one has findings at first.
`shared` shows which files those are. In the same folder:

```sh
cat > pool.py <<'END'
import multiprocessing, time

def job(path):
    with open(path):
        time.sleep(0.2)
    time.sleep(0.1)

time.sleep(1)
with multiprocessing.get_context("fork").Pool(2, maxtasksperchild=1) as pool:
    pool.map(job, ["acme/deal.docx", "globex/bid.docx"] * 3, chunksize=1)
END
python3 pool.py >> ci.log 2>&1 &
one-client watch policy.json --pid $! > run.jsonl 2> /dev/null
one-client shared run.jsonl
```
```text
/demo/ci.log: scratch, 9 writers, 0 readers, labels acme, globex
/dev/shm/sem.pvTBO8: scratch, 7 writers, 7 readers, labels acme, globex
/dev/shm/sem.fItCkb: scratch, 7 writers, 7 readers, labels acme, globex
...
```

Try them as locks and a log, on that same recording:

```sh
one-client report run.jsonl --lock '/dev/shm/sem.*' --log "$(pwd -P)/ci.*"
```
```text
Watched 18 processes from 2027-01-08T00:32:19.613138Z, for 2.067805s, in 217 samples.
Tried lock /dev/shm/sem.*: matched 6 files.
Tried log /demo/ci.*: matched 1 file.
No conflicting labels met. Files that were held only between samples aren't seen.
```

Then say what they are in the policy, for later watches:

```sh
echo '{"clients": {"acme": ["acme"], "globex": ["globex"]}, "conflicts": [["acme", "globex"]],
       "locks": ["/dev/shm/sem.*"], "logs": ["ci.*"]}' > policy.json
python3 pool.py >> ci.log 2>&1 &
one-client watch policy.json --pid $! > run.jsonl
```
```text
one-client: watching
Watched 14 processes from 2027-01-07T23:57:21.375991Z, for 2.053696s, in 215 samples.
Declared lock /dev/shm/sem.*: matched 6 files.
Declared log /demo/ci.*: matched 1 file.
No conflicting labels met. Files that were held only between samples aren't seen.
```

With `Pool(1)`, which reuses its worker, there's one finding: that worker held both in turn.

**A declaration is taken on trust.** The checker never looks inside a file. If workers do pass material
through one that's declared a lock, that route isn't reported. So keep patterns narrow.

## Known bugs

- **A document that's saved by a swap can be missed.** If two names in a client's folder are swapped
  with `RENAME_EXCHANGE`, and their folder is renamed straight afterward, the document is now and then
  taken for nobody's. A whole subfolder can be lost in that way, with the files that are made there
  later. If such a file is then moved out and held, the check can pass with no "Not seen" line. A plain
  rename doesn't cause this.
- **A checker that inherits an inotify descriptor can't identify the clients' files.** A runner that
  repeats tests on each change may leave one open. Each client's file then gets a false "Not seen" line
  that says "it has changed since it was read", and the check exits with 3 and misses its findings.
  Close that descriptor before you start the checker.

## Commands

    one-client watch POLICY --pid PID [--pid PID ...] [--every 10ms] [--for TIME] > RECORDING
    one-client report RECORDING [--lock PATTERN ...] [--log PATTERN ...]
    one-client shared RECORDING [--lock PATTERN ...] [--log PATTERN ...]

`watch` follows those processes and their descendants until they end, the time is up, or it gets
SIGINT or SIGTERM. It writes the recording to standard output, and at the end it prints the report on
standard error. Run it as the workload's user or as root, in the workload's container if it has one.

The watch begins when the command starts, and its first sample is due two hundredths of a second later.
It lists the clients' folders between samples, which takes about 3 s for 100,000 files. After the next
sample it says `one-client: watching` on standard error, so that a test can wait for that. `--for` counts
from the end of the listing, and no watch stops before then, even for a signal.

When the time is up or a signal comes, `watch` takes a last sample, and then looks at workers again
until it has followed every route whose files are still held. So it may run a little over.

If two samples in a row begin more than `--every` plus one second apart, the watch has stalled, and the
check can't pass. That goes for the time before the first sample and after the start of the last too.
So give a longer `--every` for a workload that takes over a second to sample, as one may that brings
tens of thousands of files into the clients' folders at once.

`report` prints the report that a recording gave, even if an earlier version made it. The recording's
lines are the ones that findings cite, and each is a JSON object. It has the names of clients' files,
and none of their contents. It keeps the policy, with its declarations.

Each finding prints its whole chains, so a report can grow with the square of a chain of jobs. If each
of 1,000 jobs hands both labels to the next in a new file, the report has 330 MB. With 2,000 jobs it has
1.3 GB, and takes 4 GB of memory.

`shared` lists each file that was never recorded as a client's, got a label, and was held by two or
more processes, together or not. They come in the order first recorded, with their last name and kind.
The counts are of processes, and one may be both a writer and a reader. It exits with 0 whatever it
lists, even for a recording that was cut short, or with 2 where `report` would.

## The policy

The policy lists each client's folders, and the pairs of clients that conflict. A relative folder
starts at the policy's own. Templates and scratch files needn't be listed, since it's how a file is
opened that decides whether it can carry a label. A file that never had a name, as with `O_TMPFILE`,
is a scratch file wherever it's made.

### Locks and logs

The policy may also list patterns, under `locks` and `logs`. A pattern matches files directly in one
folder, which is resolved as a client's is. In its last part, each `*` matches any run of characters,
even none. Nothing else is special. A pattern is refused if its last part is empty, or its folder is
written with a `*`, can't be reached, isn't a folder, or is a client's or inside one. The report counts
the files that had a recorded name that matches each, whatever their kind.

| Kind of file | Its name matches | Gathers its writers' labels | Gives them to a reader | Can have a finding |
|-|-|-|-|-|
| lock | just `locks` | yes | no | no |
| log | `logs` | yes | yes | no |
| scratch | neither | yes | yes | yes |

A file goes by the names that the recording gives it, so a removed one keeps its last, and an unnamed
one is scratch. So is one that the checker can't tell from a removed lock or log whose inode it has,
unless it's shown by a declared or tried name itself. A new name can only move a file down that table.
So a lock that's seen under an undeclared name is scratch from then on, with every label that it
gathered, also for a reader that still holds it. A client's file is never a lock or a log, and one that
becomes a client's stops being either. A declared file can still be the one that a client's folder
lost, as below.

### Trying a pattern

`--lock` and `--log` try a pattern: the recording is judged with it added to its policy's list, and the
report has a "Tried" line for it. It isn't looked up on disk, but compared as written with the recorded
names. It's refused if it doesn't begin with `/`, has a part that's empty, `.` or `..`, or its folder
has a `*`, or is a client's in the recording or inside one.

A watch leaves out the looks that move no label under its own policy, and under a tried pattern they
might have moved one. Wherever that could hide a finding, a "Not seen" line says that both labels may
have reached that place, and the check can't pass. The line that it cites is the first that makes that
possible. To settle it, declare the pattern and watch again. `shared` goes by the recorded looks alone.

## Whose a file is

A file is a client's if it's in their folder, at any depth, when the watch starts, or comes into it
and stays for a few samples. From then on it's theirs under any name or none, whether or not a worker
held it there. A symbolic link in a client's folder doesn't make its target theirs.

A file that was held and then comes into a client's folder is recorded as theirs, but only gets their
label once it's held again. So a draft that's renamed into the other client's folder isn't reported
unless it's held again.

### Files that come and go

A file may be gone before the checker can tell which file it was. If a worker is then seen holding a
file that's nobody's and could have been that one, the check can't pass, and a "Not seen" line names the
client's folder, once. Any file could have been that one, unless it was seen before that one came, is
on another file system, or hasn't changed since the watch began. A rename within the client's folder
isn't a loss. Making a folder there counts as one, since a file can pass through it before the checker
follows it. So does moving one in that has just been changed.

The listing can't know what a folder had if that folder changed before it was listed, or if a file
there was removed, replaced or moved out before its turn. Then the check can't pass if a worker is seen
holding a file that could have been there, and a "Not seen" line names the client's folder. That's any
file on the same file system that isn't that client's, unless it has just one name, and neither it nor
a folder that could have carried it has changed.

### Folders that can't be followed

The check can't pass if the checker can't follow a client's folder, or loses track of one. That
happens when it can't read a folder there, when inotify runs out of watches or drops changes, when the
client's folder or one above it is moved or removed, and when something is mounted or unmounted there.
It also happens when a path in the policy stops leading to the client's folder that it led to at the start,
as when a link on the way is switched. The "Not seen" line names that folder, and then the path. A link
that's made again counts even if it has the same target, since it may have had another in between.

## What a child inherits

A child inherits each label of its parent, however the parent got it, unless the parent was seen
still without that label after the child had surely started. That goes for grandchildren too. Where
the samples don't show which came first, that step of the chain says that the order wasn't seen. It
cites the line on which the label was passed on, which is later than the child's start.

## What sampling can't see

The checker misses these things:

- Anything from before the watch, or a file or a process that comes and goes between two samples.
  A label can also take a sample or two to cross each file, and only then reaches the reader's
  children. So have a test workload hold its files for a few samples, or until the watch has stopped.
  The report says how many were taken.
- A file that leaves a client's folder in the command's first two hundredths of a second, if that folder
  hasn't been listed yet. Linux may stamp the change with a time before the command.
- Pipes, sockets and threads that have descriptors of their own.
- A child whose parent ended before the child was seen, as after `sh -c 'converter &'`. Start the
  workload with `setsid` to have such orphans watched. What one inherited isn't known, so once an
  earlier process has a label, the check can't pass. Of two that started in the same hundredth of a
  second, either may be the earlier, unless the samples show which. An orphan that starts a session of
  its own, as a daemon does, is still missed. One that a watched process adopts, as a container's init
  does, passes for that process's child, and gets only its labels.
- That a real folder on the way to a client's was moved away and back between two samples, if a name in
  it is also added or removed before the next. A link is always noticed, unless it's in /proc.
- That a worker replaced a file between two looks, if the new one has the same inode and name, or none,
  and shows no handle. What's written to it is then lost if it's later seen with a handle.
- Processes that `hidepid` hides.
- A file's arrival that inotify doesn't report, as from another machine on a network file system.
- That a file passed through a client's folder between two samples, if it had been seen before that,
  is another client's, or came and went unchanged inside a folder. File systems are told apart by their
  device numbers, so that's also missed on an overlay that gives its files and folders different ones.
- In a recording from before patterns could be tried, that an undeclared file came into a client's
  folder after it was last held. There a tried pattern treats it as nobody's.

## What it can report wrongly

A child that's started just before its parent opens a file may be given that file's label. That happens
with no sample between the two, or with both before the watch. A worker that closes and reopens the
same two files between two looks passes for one that kept them. And a new file passes for the removed
one whose inode it took, where inotify shows no handle that tells them apart. That's so for a file that
this user can't read, and on some file systems, such as FUSE and probably overlayfs before Linux 6.6.
It's also so for one that's removed and only mapped, unless the checker has CAP_SYS_ADMIN or
CAP_CHECKPOINT_RESTORE, which root in a container usually lacks. Such a file has the removed one's
labels, and passes them on to the next with that inode whose handle is seen. It's recorded as unnamed
if it's shown by no name, and doesn't count as seen before a lost one came, if it may have changed
since it was seen. Under a tried pattern, a child keeps a label that the watch passed on for want of an
order, if its parent still has it by then.

## What the workload can notice

The checker never opens a worker's or a client's file, so it breaks no lease. It lists the clients'
folders, and takes an inotify watch from its user's allowance for each folder in them, and one more.
But any reader of /proc/PID/fd can keep a closed descriptor alive for an instant. So a worker that
closes a file and reopens it straight away may be refused a lease, or may break its own if it didn't
give that up before closing.

## What's proved, and what's tested

A *look* is one reading of one process's files, and a *place* is a process or a file. The proofs start
from the looks and the children's starts that were recorded, and end at the findings and the verdict.
They don't show that the recording has all that the workload did.

These are proved:

- A label only comes from a place that had it on an earlier line, and no later in time.
- Each look moves every label that it could have, and only through the files that it shows. Reading a
  lock moves none. A file that's nobody's and is only read gets none.
- A child inherits just the labels that its parent had by its recorded start, and those that the watch
  passes on because the order wasn't seen.
- The watch passes a label on unless the parent was seen without it after the child had surely started.
  That goes for grandchildren too. Even then the label may pass, but only if the parent inherited it, or
  was already reading a file that it may have reached.
- Only a look that noted nothing unreadable shows a parent without a label. That holds from the reading
  of its files to the recording, however long the look waited for the listing.
- A file's kind only changes with a recorded name or owner, and only from lock toward scratch. Once
  it's recorded as a client's, it's neither a lock nor a log. With nothing declared or tried, no file is.
- A tried pattern gives a name the same kind as a declared one would.
- A look that's left out of the recording would have moved no label under the watch's own policy. Every
  other look is added on the line that findings cite.
- A place has a finding for a conflict exactly when both labels reached it, and it isn't a lock or a log
  at the end. A worker that was recorded holding both clients' files has one, whatever is declared or
  tried.
- A finding is of the first kind in the table above that the recorded looks fit. So it says "at once"
  exactly when two of them in a row showed the same file of each client. It never says "in turn" if one
  showed both, or "carried to" if they show the process holding both itself.
- A finding has a chain for each label, which starts at the client's own file, runs forward in time
  with no break, and ends at its place. Every step cites a line that has its time and shows it. So does
  the second look of an "at once".
- The verdict is an exposure exactly when there's a finding. `watch` and `report` exit with 0 exactly
  when there's no finding, nothing was noted as not seen, the recording has an end, and it shows a file
  of each client of some conflict. One conflict is enough: clients that were never seen are only listed.
- A watch records no look until it has finished listing the clients' folders, and doesn't end with one
  still waiting.
- A check can't pass once a look, or the listing of the clients' folders, has found something
  unreadable, or once a client's folder has been noted as not followed.
- Nor can it pass once the watch has noted both that a client's folder lost a file, and that a worker
  held one that could be it: one on the same device that hadn't been seen before.

The compiler checks that the program signals no process, and that it opens a file only to read a
recording, to read a file whole or to list folders. Its limits let it write no file, run no program
and use no network. A watch checks as it runs that time never goes backward, and panics if it does.

The rest is only tested:

- Reading /proc, noticing what couldn't be read, and telling files and their owners apart.
- That a look is recorded whenever it could change a finding's kind, as from "in turn" to "at once".
- Following the clients' folders: listing them while they change, finding new files, and noting lost
  files, folders that can't be followed, and the held files that could be a lost one.
- Noticing that a path in the policy has come to lead elsewhere.
- Resolving, refusing and matching patterns, and recording that a file became a client's while nobody
  held it.
- That trying a pattern gives a finding or a "Not seen" line wherever a watch that declared it would
  have a finding.
- Sampling during the listing, and recording each of those looks afterward with the files that it showed.
- Noticing stalls, and following the routes that are held when a watch stops.
- Following descendants, noticing orphans, telling which processes are earlier than one, and timing
  their starts and each look.
- That the watch knows of all of a parent's labels when it decides which to pass on. It's only proved
  to invent none.
- That the only files that are read whole are the policy and the kernel's own in /proc, and that a
  worker isn't woken and keeps its leases.
- Writing the recording out and reading it back, the report's words and counts, and what `shared`
  lists.

The tests compare the findings with a slow model on generated workloads, compare who's watched, what
children inherit and whose each file is with what really happened in others, and run the built program
on real processes, up to 200 workers, 5,000 folders, 100,000 clients' files and 10,000 open files.
