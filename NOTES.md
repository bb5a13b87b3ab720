# Notes

## Open questions about the spec
- **Is holding two clients' files in turn a failure?** The spec's first line asks only that a worker
  lets go first, but it also asks for each place where labels meet. A reused worker keeps its
  memory, so this is reported as a finding of its own kind, and fails the check.
- **Is a shared log a place where labels meet?** A checker can't tell a log from a scratch file. So a
  file that both clients' workers can write is reported, even if it's only their standard output.
- **Does emptying a scratch file clear its labels?** Samples can't show that every byte is gone, so
  it doesn't. Removing the file and making a new one does.

## Rules that must always hold
1. Every place where conflicting clients' labels met in the samples is reported, and no other.
2. A label only travels forward in time. What a worker picks up later never reaches a child that it
   had already started, or a file that it had already let go.
3. A template that workers only read never carries a label from one to another.
4. A worker is said to hold both clients' files at once only if it was seen doing so, and is never
   said to hold them in turn if it was.
5. Every step of a finding cites a line of the recording that shows it, and a finding claims only
   possible exposure.
6. A check that couldn't see all of the workload never passes as clean.
7. The checker changes no file, and never pauses the workload.

## Other rules
- A process keeps its labels for life, even when it runs another program. A child's never go back to
  its parent, except through a file.
- Holding a client's file in any way gives a process that label. It picks up another file's labels
  only if it can read it, and leaves its own only if it can write it. A private mapping doesn't write.
- Only regular files count, including memfds and shared memory. Folders, devices and `O_PATH`
  descriptors don't.
- A label that a process picks up in one look isn't written anywhere until the next. When a look
  shows anything new, the next is taken at once.
- Linux times a process's start to a hundredth of a second. A child doesn't inherit a label that its
  parent was first seen with in that same hundredth.
- A file that's in a client's folder when the watch starts, or is seen there later, stays that
  client's under any name. So one that's hard-linked into two clients' folders is both of theirs.
- A symbolic link in a client's folder doesn't make its target theirs.
- Conflicts go both ways, and aren't transitive. A policy is refused if it lists none, or if one
  client's folder is inside another's.
- A place gets one finding for each conflict, of the most direct kind, with one chain for each label.
  Findings are listed by kind, and then in the order that they arose.
- A look that changes nothing is left out of the recording.
- The checker never counts itself as part of the workload.
