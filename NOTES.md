# Notes

## Rules that must always hold
1. Every place where conflicting clients' labels met in the samples is reported, unless it's a lock or a log,
   and no other.
2. A label only travels forward in time. What a worker was seen to pick up only after a child had
   started never reaches that child by inheritance, and what it picks up later never reaches a file
   that it had already let go.
3. A template that workers only read never carries a label from one to another.
4. A worker is said to hold both clients' files at once only if it was seen doing so, and is never
   said to hold them in turn if it was.
5. Every step of a finding cites a line of the recording that shows it, and a finding claims only
   possible exposure.
6. A check that couldn't see all of the workload never passes. So it never passes because:
   - it couldn't tell whether a worker got a label before or after starting a child.
   - the watch stalled, or stopped before following a route that was still held.
   - it couldn't tell whether a held file had come from a client's folder.
   - a path in the policy came to lead somewhere else.
   - something happened while the checker was starting. The limit is that a change in the command's first
     tick of the disk's clock, at most two hundredths of a second, may go unseen.
   - processes or files happened to get certain numbers. The limit is that a file that's replaced between
     two looks, with the same inode and name and no handle, counts as the same file.
7. The checker changes no file, opens none of the workload's, and never pauses or signals it.
8. The program has no trusted code, and stays inside what the compiler checks.
9. A declared or tried pattern hides only findings in a lock or log itself, and routes that read a file while
   it's a lock. It never excuses a client's file, or a worker that held both clients' files. In a recording
   from before patterns could be tried, that covers the files that it shows as a client's.
10. Trying a pattern never changes the recording, and a report that was made with one always says so.

## Other rules
- A finding in a file that was once a lock or a log calls it what it was called when the labels met.
- A recording doesn't say when a process ended. So in judging what was left out of it, a process may
  still hold the files of its last recorded look.
- `shared` orders labels without regard to the case of A to Z. It writes counts as the report does,
  with commas from 1,000 up.
- A process keeps its labels for life, even when it runs another program. A child's never go back to
  its parent, except through a file.
- Holding a client's file in any way gives a process that label. It picks up another file's labels
  only if it can read it, and leaves its own only if it can write it. A private mapping doesn't write.
- Only regular files count, including memfds and shared memory. Folders, devices and `O_PATH`
  descriptors don't.
- A label that a process picks up in one look isn't written anywhere until the next. When a look
  shows anything new, the next is taken at once.
- While the clients' folders are being listed, each sample looks at each process twice, and nothing is
  written to the recording yet. Slow samples are spaced out to leave time for the listing.
- A file that comes into a client's folder during the listing is theirs from when it's found. Once something
  has changed there unlisted, that goes for all that's found afterward, and an earlier look at such a file
  under another name leaves a gap.
- On a disk that keeps whole seconds, a folder that changed up to two seconds before the command counts as
  having changed before it was listed.
- The looks that follow held routes at the end aren't counted as samples. Each round of them gets as
  long as a sample does before it's a stall.
- Linux times a process's start to a hundredth of a second. A child has surely started once that
  hundredth is over, or once a sample has listed it. A step of a chain says that the order wasn't
  seen unless the parent was seen with the label before that hundredth.
- A look shows a parent without a label after a child's start only if it began after that. It doesn't
  count if the parent could read a file that the label may already have reached, through a writer that
  hadn't been looked at yet. It does count if that file was a lock then, even if it stops being one.
- Children that were running before the watch inherit as others do, even if `--pid` names them. An orphan
  that was running then inherits nothing, and leaves no gap.
- A file that's hard-linked into two clients' folders is both of theirs. So is a new file that's renamed
  from one's folder to the other's, however quickly.
- After the listing, only a file that may be nobody's can be one that a client's folder lost. So one that's
  made in acme's folder, linked into globex's and removed from acme's, all between two samples, is just
  globex's. A client's file may be nobody's if it's held outside their folders, and only its inode is known.
- A move between two folders of one client isn't a loss. Anything else that goes unidentified is, even
  if it was only a symbolic link, and so may be a file whose name is swapped with another's.
- A file that's held by several of its names goes by the one that was last recorded. It's unnamed if its
  name leads to another file, or to none, from where the checker runs. But one that was removed before it
  was first seen has the name that Linux lists for its mapping, if the process that it's first seen in has one.
- Once a link to a client's folder is switched, the old folder is still followed, and the new one's files are
  nobody's. The way to a relative folder takes in the path that the policy was given by, unless the policy's
  file is itself a link. A pattern's folder is only resolved once.
- A folder above a client's counts as moved if its mode, owner or times are set just as the one above it changes.
- Conflicts go both ways, and aren't transitive. A policy is refused if it lists none, or if one
  client's folder is inside another's.
- A place gets one finding for each conflict, of the most direct kind, with one chain for each label.
  Findings are listed by kind, and then in the order that they arose.
- The checker never counts itself as part of the workload.
