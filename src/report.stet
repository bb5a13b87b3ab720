// Words the findings for the workload's developers.
import printf
import ./findings { Finding, Meeting }
import ./history
import ./labels { Step }
import ./observations { Citation, seconds }
import ./recording { Evidence }

pub table Verdict | exit_code: u8 {
  clean           | 0
  exposure        | 1
  inconclusive    | 3
}

pub data Report { verdict: Verdict, text: Text }

pub fn report(evidence: Evidence) -> Report {
  claim (result.verdict is :exposure) == not evidence.tracker.findings().is_empty()
  claim if result.verdict is :clean { evidence.end is not none and evidence.gaps.is_empty() }

  // A check passes just when it saw a file of each client of some conflict, and nothing's wrong.
  claim (result.verdict is :clean)
    == (evidence.tracker.findings().is_empty()
      and evidence.end is not none
      and evidence.gaps.is_empty()
      and any (one, other) in evidence.begin.policy.conflicts {
        history.held(evidence.tracker.history.looks, one)
          and history.held(evidence.tracker.history.looks, other)
      })

  findings =
    evidence.tracker.findings().sorted_by(finding => (rank(finding.meeting), met_on(finding)))
  var lines = List<Text>()
  for index, finding in findings {
    lines.push("Possible exposure {index + 1}: {headline(evidence, finding)}")
    lines.append(chain_lines(evidence, finding.conflict.first, finding.first))
    lines.append(chain_lines(evidence, finding.conflict.second, finding.second))
    if finding.meeting is :at_once(again) {
      lines.append(["  both:", "    {cite(again)}  it still held the two files"])
    }

    lines.push("")
  }

  lines.append(coverage(evidence))
  verdict = verdict_on(evidence, findings)
  lines.push(conclusion(verdict, findings.size))

  // The workload chooses its names, and mustn't be able to forge a line with them.
  Report { verdict, text: lines.map(line => printf.replace_control_chars(line) + "\n").join("") }
}

fn verdict_on(evidence: Evidence, findings: [Finding]) -> Verdict {
  if not findings.is_empty() { return :exposure }
  is_complete = evidence.end is not none and evidence.gaps.is_empty()
  if is_complete and saw_both_sides(evidence) { :clean } else { :inconclusive }
}

// If not, then the folders or the pid may be wrong, and finding nothing shows nothing.
fn saw_both_sides(evidence: Evidence) -> Bool {
  seen = evidence.clients_seen
  evidence.begin.policy.conflicts.any(((one, other)) => seen.has(one) and seen.has(other))
}

table rank(meeting: Meeting) -> Int {
  :at_once(_)  => 0
  :in_one_look => 1
  :in_turn     => 2
  :carried     => 3
  :in_file     => 4
}

// Returns the line on which the second label arrived.
fn met_on(finding: Finding) -> Int {
  (finding.first + finding.second).map(step => step.seen.line).max()
    else panic("a finding has steps")
}

fn headline(evidence: Evidence, finding: Finding) -> Text {
  place = evidence.name(finding.place, met_on(finding))
  clients = "{finding.conflict.first} and {finding.conflict.second}"
  match finding.meeting {
    :at_once(_) => "{place} held files of {clients} at once"
    :in_one_look => "{place} held files of {clients}, either at once or in quick turn"
    :in_turn => "{place} held files of {clients} in turn"
    :carried => "material of {clients} could have been carried to {place}"
    :in_file => "material of {clients} could have met in {place}"
  }
}

fn chain_lines(evidence: Evidence, client: Str, chain: [Step]) -> List<Text> {
  ["  {client}:"] + chain.map(step => "    {cite(step.seen)}  {describe(evidence, step)}")
}

// Says only what was observed. That a file was open doesn't show that it was read or written.
fn describe(evidence: Evidence, step: Step) -> Text {
  line = step.seen.line
  place = evidence.name(step.place, line)
  match step.route {
    :held(file) => {
      how = if evidence.was_only_mapped(file, line) { "mapped" } else { "open" }
      "{place} had {evidence.name(:file(file), line)} {how}"
    }
    :owned => "{place} was held, and is one of {step.client}'s files"
    :read_from(file) => "{place} could read {evidence.name(:file(file), line)}"
    :written_by(process) => "{evidence.name(:process(process), line)} could write {place}"
    :inherited(parent) => "{evidence.name(:process(parent), line)} had started {place}"
    :maybe_inherited(parent) => {
      started = "{evidence.name(:process(parent), line)} had started {place}"
      "{started}, but the order wasn't seen: the parent may have got the label before or after"
    }
  }
}

fn cite(seen: Citation) -> Text { "+{seconds(seen.at)}  line {seen.line}" }

// Says what was watched, what was declared or tried, and what wasn't seen.
fn coverage(evidence: Evidence) -> List<Text> {
  // Rule 10: each pattern that was tried has its line.
  claim every pattern in evidence.trial.locks {
    result.has(pattern_line(evidence, "Tried lock", pattern))
  }

  claim every pattern in evidence.trial.logs {
    result.has(pattern_line(evidence, "Tried log", pattern))
  }

  processes = evidence.process_count().with_noun("process", "processes")
  watched = "Watched {processes} from {evidence.begin.time}"
  var lines: List<Text> = [
    if evidence.end is some(end) {
      "{watched}, for {seconds(end.at)}, in {end.samples.with_noun("sample", "samples")}."
    } else {
      "{watched}. The recording was cut short."
    },
  ]

  policy = evidence.begin.policy
  for pattern in policy.locks { lines.push(pattern_line(evidence, "Declared lock", pattern)) }
  for pattern in policy.logs { lines.push(pattern_line(evidence, "Declared log", pattern)) }
  for pattern in evidence.trial.locks { lines.push(pattern_line(evidence, "Tried lock", pattern)) }
  for pattern in evidence.trial.logs { lines.push(pattern_line(evidence, "Tried log", pattern)) }

  for (line, gap) in evidence.gaps {
    lines.push("Not seen: {cite(Citation { at: gap.at, line })}  {gap.problem}")
  }

  unseen = policy.clients.keys().filter(client => not evidence.clients_seen.has(client))
  if not unseen.is_empty() { lines.push("No files were seen of: {unseen.join(", ")}.") }
  lines
}

fn pattern_line(evidence: Evidence, role: Str, pattern: Str) -> Text {
  "{role} {pattern}: matched {evidence.match_count(pattern).with_noun("file", "files")}."
}

fn conclusion(verdict: Verdict, count: Int) -> Text {
  match verdict {
    :exposure => {
      found = count.with_noun("possible exposure", "possible exposures")
      "Found {found}. A chain shows how material could have passed, and not that it did."
    }
    :clean => "No conflicting labels met. Files that were held only between samples aren't seen."
    :inconclusive =>
      "Inconclusive: no conflicting labels met, but too little was seen to rely on that."
  }
}
