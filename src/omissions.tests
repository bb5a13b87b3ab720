import random
import ./observations { ClientFile }
import ./policy { Policy, Trial }
import ./recorder { Recorder }
import ./recording { FileName, ProcessName }
import ./samples { acme_file, globex_file, scratch }

const lock = 6
const as_lock = Trial { locks: ["/6"] }

// Records as a watch does. Files are named after their numbers, and the clock ticks at each event.
type Scene { recorder: Recorder, looks: List<Look> = [], now: Int = 0 }

fn Scene.new(locks: List<Text> = [], logs: List<Text> = []) -> Scene {
  clients: Map<Client, List<Text>> = Map.of_pairs([("acme", ["/a"]), ("globex", ["/g"])])
  declared = Policy { clients, conflicts: [("acme", "globex")], locks, logs }
  var scene = Scene { recorder: Recorder.new(Begin { time: Moment.epoch(), policy: declared }) }
  for file in 1..=7 { scene.name(file, "/{file}") }
  scene
}

fn Scene.name(edit self, file: Int, path: Str) {
  @recorder.add_note(:file(FileName { file: FileId(file), path, device: 1, inode: file }))
}

// Lists a new process, which holds nothing yet, and returns its number.
fn Scene.start(edit self, parent: Int? = none, is_before_watch: Bool = false) -> ignorable Int {
  pid = @looks.size
  @now += 1
  @recorder.add_note(:process(ProcessName { process: ProcessId(pid), pid, command: "sh" }))
  earliest = if is_before_watch { -1 } else { @now }
  @recorder.add_process(ProcessId(pid), parent.map(elder => ProcessId(elder)), earliest, @now, @now)
  @looks.push(samples.look(0, pid))
  pid
}

fn Scene.hold(edit self, pid: Int, reads: [Int] = [], writes: [Int] = []) {
  @looks[pid] = samples.look(0, pid, reads, writes)
}

fn Scene.look_at(edit self, pid: Int) -> ignorable Bool {
  @now += 1
  @recorder.add_look(Look { ..@looks[pid], at: @now }, @now)
}

fn Scene.settle(edit self) {
  for _ in 0..3 {
    for pid in 0..@looks.size {
      if @look_at(pid) { @look_at(pid) }
    }
  }
}

fn Scene.step(edit self, pid: Int, reads: [Int] = [], writes: [Int] = []) {
  @hold(pid, reads, writes)
  @settle()
}

fn Scene.tried(self, trial: Trial) -> Evidence {
  var lines = @recorder.transcript.unwritten.lines().map(line => concat([line, "\n"])).reversed()
  recording.replay(() => lines.pop(), trial, _ => {})
}

// Returns the places that are in doubt, in a trial that has no findings.
fn Scene.doubts(self, trial: Trial) -> List<Text> {
  evidence = @tried(trial)
  expect evidence.tracker.findings().is_empty()
  evidence.gaps.map(((_, gap)) => {
    copy gap.problem.trim_prefix("material of acme and globex may have reached ")
      .trim_suffix(" in looks that weren't recorded")
  })
}

test "a reader that had a label from a lock may also have had it from a file that it still held" {
  var scene = Scene.new()
  (writer, reader) = (scene.start(), scene.start())
  scene.step(writer, reads: [acme_file], writes: [lock])
  scene.step(reader, reads: [globex_file, scratch, lock])
  lets_go = each(true, false)
  if lets_go { scene.step(reader, reads: [globex_file, lock]) }
  scene.step(writer, writes: [scratch])
  expect scene.doubts(as_lock).join("") == if lets_go { "" } else { "pid 1 (sh)" }
}

test "a job's output may have its label, though the look that wrote it was left out" {
  var scene = Scene.new()
  (first, second, reader) = (scene.start(), scene.start(), scene.start())
  scene.step(first, reads: [acme_file], writes: [lock])
  scene.step(second, reads: [lock])
  scene.step(second, reads: [acme_file], writes: [scratch])
  scene.step(second)
  scene.step(reader, reads: [globex_file, scratch])
  expect scene.doubts(as_lock) == ["pid 2 (sh)"]
  expect scene.tried(as_lock).gaps[0].0 == scene.recorder.transcript.lines
}

test "a declared lock's reader is in doubt just if that's tried as a log" {
  var scene = Scene.new(locks: ["/6"])
  (writer, reader) = (scene.start(), scene.start())
  scene.step(reader, reads: [globex_file, lock])
  scene.step(writer, reads: [acme_file], writes: [lock])
  expect scene.doubts(Trial { logs: ["/6"] }) == ["pid 1 (sh)"]
  expect scene.doubts(Trial { locks: ["/*"], logs: ["/4"] }).is_empty()
}

test "a child that had a label from a lock may also have inherited it, unless that came later" {
  var scene = Scene.new()
  parent = scene.start()
  other = scene.start()
  child = scene.start(parent, is_before_watch: each(true, false))
  is_later = each(true, false)
  scene.hold(other, reads: [acme_file], writes: [scratch, lock])
  scene.hold(child, reads: [globex_file, lock])
  if is_later { scene.settle() }
  scene.step(parent, reads: [scratch])
  expect scene.doubts(as_lock).join("") == if is_later { "" } else { "pid 2 (sh)" }
}

test "workers that were already running pass, if each keeps to its own scratch file" {
  var scene = Scene.new()
  for (document, own) in [(acme_file, 4), (globex_file, 5), (acme_file, 7)] {
    pid = scene.start()
    scene.hold(pid, reads: [document, own, lock], writes: [own, lock])
  }

  scene.settle()
  expect scene.doubts(as_lock).is_empty()
}

test "a tried lock that becomes a client's may pass on its labels" {
  var scene = Scene.new()
  (writer, reader) = (scene.start(), scene.start())
  scene.step(writer, reads: [acme_file], writes: [lock])
  scene.step(reader, reads: [globex_file, lock])
  owned = ClientFile { file: FileId(lock), client: "acme" }
  if each(true, false) {
    scene.recorder.add_note(:client_file(owned))
  } else {
    scene.looks[writer].holds.client_files.push(owned)
    scene.look_at(writer)
  }

  expect scene.doubts(as_lock) == ["pid 1 (sh)"]
}

test "a child isn't in doubt once its parent has been looked at since it was listed" {
  var scene = Scene.new(locks: ["/6"])
  (writer, parent) = (scene.start(), scene.start())
  scene.step(writer, reads: [acme_file])
  scene.step(parent, reads: [globex_file, lock])
  scene.start(parent)
  was_seen = each(true, false)
  if was_seen {
    scene.hold(parent, reads: [lock])
    scene.look_at(parent)
  }

  scene.hold(writer)
  scene.look_at(writer)
  scene.hold(writer, writes: [lock])
  scene.look_at(writer)
  expect scene.doubts(Trial { logs: ["/6"] }).has("pid 2 (sh)") == not was_seen
}

// The rest compares a trial with a second watch of the same generated workload, which declares the
// tried patterns.

// File 7 may become globex's.
type Workload { rng: random.Rng, living: List<Int> = [], is_claimed: Bool = false }

fn Workload.start(edit self, edit scene: Scene, is_before_watch: Bool) {
  var parent = @rng.choice(@living)
  if is_before_watch and @rng.below(2) == 0 { parent = none }
  pid = scene.start(parent, is_before_watch)
  @living.push(pid)
  for _ in 0..@rng.below(6) { @change(edit scene, pid) }
}

// Has a process open or close one file.
fn Workload.change(edit self, edit scene: Scene, pid: Int) {
  holds = scene.looks[pid].holds
  var reads = holds.reads.map(file => Int(file)), writes = holds.writes.map(file => Int(file))
  file = [acme_file, globex_file, 4, 5, 6, 6, 7][@rng.below(7)]
  edit files = if file > 3 and @rng.below(2) == 0 { writes } else { reads }
  if files.has(file) { files.retain(other => other != file) } else { files.push(file) }
  scene.hold(pid, reads, writes)
}

fn Workload.look_at(edit self, edit scene: Scene, pid: Int) {
  while @rng.below(4) == 0 { @change(edit scene, pid) }
  edit holds = scene.looks[pid].holds
  if @is_claimed and (holds.reads + holds.writes).has(FileId(7)) {
    holds.client_files.push_unique(ClientFile { file: FileId(7), client: "globex" })
  }

  scene.look_at(pid)
}

fn watch_workload(seed: u64, locks: List<Text>, logs: List<Text>) -> Scene {
  var scene = Scene.new(locks, logs), workload = Workload { rng: random.new(seed) }
  for _ in 0..=workload.rng.below(4) { workload.start(edit scene, is_before_watch: true) }
  for _ in 0..=workload.rng.below(8) {
    for pid in copy workload.living {
      // Whether a look is news depends on the policy, and mustn't change the workload.
      for _ in 0..=workload.rng.below(2) { workload.look_at(edit scene, pid) }
    }

    edit rng = workload.rng
    match rng.below(12) {
      0..=3 => workload.start(edit scene, is_before_watch: false)
      4 if workload.living.size > 1 => _ = workload.living.remove(rng.below(workload.living.size))
      5 => scene.name(4 + rng.below(4), "/{4 + rng.below(4)}")
      6 => workload.is_claimed = true
      else => {}
    }
  }

  scene
}

type Outcome = clean | found | rightly_doubted | needlessly_doubted

fn check_trial(seed: u64) -> ignorable Outcome {
  var rng = random.new(~seed)
  names: List<Text> = ["/4", "/5", "/6", "/7"]
  declared = names.filter(_ => rng.below(4) == 0)
  trial = Trial {
    locks: as_lock.locks + names.filter(_ => rng.below(4) == 0),
    logs: names.filter(_ => rng.below(6) == 0),
  }

  first = watch_workload(seed, declared, [])
  second = watch_workload(seed, declared + trial.locks, trial.logs).recorder.transcript.evidence
  tried = first.tried(trial)
  found = tried.tracker.findings().map(finding => finding.place)
  missed = second.tracker.findings().filter(finding => not found.has(finding.place))
  for finding in missed {
    expect finding.meeting is :carried | :in_file
    expect tried.gaps.any(((line, gap)) => gap.problem.contains(match finding.place {
      :process(pid) => "pid {Int(pid)} "
      :file(_) => tried.name(finding.place, line)
    }))
  }

  // Patterns that give no file another kind change nothing.
  same = first.tried(Trial { locks: declared, logs: ["/missing/*"] })
  expect same.gaps.is_empty()
  expect same.tracker.findings() == first.recorder.transcript.evidence.tracker.findings()

  if not missed.is_empty() { return :rightly_doubted }
  if not found.is_empty() {
    :found
  } else if tried.gaps.is_empty() {
    :clean
  } else {
    :needlessly_doubted
  }
}

test "a trial has a finding or a gap wherever a second watch has a finding" (seed: u64) {
  check_trial(seed)
}

test "the generated trials end in every way, and few safe ones are doubted" {
  outcomes = List.filled_by(1000, seed => check_trial(u64(seed)))
  expect Set.of(outcomes).size == Outcome.all.size
  expect outcomes.count(outcome => outcome is :needlessly_doubted) * 10
    < outcomes.count(outcome => outcome is :clean)
}
