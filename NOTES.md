# Notes

## Open questions about the spec
- **Is holding two clients' files in turn a failure?** The spec's first line asks only that a worker
  lets go first, but it also asks for each place where labels meet. A reused worker keeps its
  memory, so this is reported as a finding of its own kind, and fails the check.
- **Is a shared log a place where labels meet?** A checker can't tell a log from a scratch file. So a
  file that both clients' workers can write is reported, even if it's only their standard output.
- **Does emptying a scratch file clear its labels?** Samples can't show that every byte is gone, so
  it doesn't. Removing the file and making a new one does.

## Rules that must always hold
1. Every place where conflicting clients' labels met in the samples is reported, and no other.
2. A label only travels forward in time. What a worker picks up later never reaches a child that it
   had already started, or a file that it had already let go.
3. A template that workers only read never carries a label from one to another.
4. A worker is said to hold both clients' files at once only if it was seen doing so, and is never
   said to hold them in turn if it was.
5. Every step of a finding cites a line of the recording that shows it, and a finding claims only
   possible exposure.
6. A check that couldn't see all of the workload never passes as clean.
7. The checker changes nothing but its own recording.
