const beginning = """
  \{"type":"begin","time":"2027-01-07T09:00:00Z","policy":\{"clients":\{"a":["/a"],"b":["/b"]},"conflicts":[["a","b"]]}}
  """

const named = [
  `{"type":"process","process":0,"pid":40,"command":"sh"}`,
  `{"type":"file","file":0,"path":"/a/deal","device":1,"inode":2}`,
]

const holding = `{"type":"look","at":9,"process":0,"holds":{"reads":[0],"writes":[],"client_files":[{"file":0,"client":"a"}],"only_mapped":[]}}`

const unordered = `{"type":"unordered_fork","at":9,"parent":0,"child":0,"client":"a"}`

const given = `{"type":"client_file","file":0,"client":"a"}`

fn replay_text(text: Str) -> Evidence {
  var rest = text
  replay(
    () => {
      if rest.is_empty() { return none }
      size = if rest.find('\n') is some(at) { at + 1 } else { rest.size }
      line = copy rest[..size].bytes
      rest = rest[size..]
      line
    },
    Trial {},
    _ => {},
  )
}

// Replays these lines as the fourth and later ones of a recording.
fn replay_more(lines: [Str]) -> Evidence {
  replay_text("{beginning}\n{named.join("\n")}\n{lines.join("\n")}\n")
}

test "an entry is written as it's read" {
  line = each(named[0], named[1], holding, unordered, given)
  expect parse(line, 1).to_line() == "{line}\n"
}

test "a process is called what it was called on the line that's cited" {
  evidence = replay_more([holding, named[0].replace("sh", "pandoc")])
  expect evidence.name(:process(ProcessId(0)), 4) == "pid 40 (sh)"
  expect evidence.name(:process(ProcessId(0)), 6) == "pid 40 (pandoc)"
  expect evidence.clients_seen.keys() == ["a"] and evidence.process_count() == 1
}

test "a line that a kill cut short is left out" {
  evidence = replay_text("{beginning}\n{named[0]}\n{holding[..20]}")
  expect evidence.process_count() == 1 and evidence.end is none
}

test "a recording that no watch could have made is refused" {
  expect replay_text(each("", "hello\n", "{holding}\n")) fails Damaged { line: 1, .. }
  expect replay_text(beginning.replace(`["a","b"]`, "") + "\n") fails Damaged { line: 1, .. }

  wrong = each(
    holding[..20],
    beginning,
    holding.replace(`"at":9`, `"at":8`),
    holding.replace(`"at":9`, `"at":-1`),
    holding.replace(`"process":0`, `"process":1`),
    holding.replace(`"writes":[]`, `"writes":[1]`),
    holding.replace(`"file":0`, `"file":1`),
    holding.replace(`"a"`, `"c"`),
    `{"type":"fork","at":9,"parent":0,"child":1}`,
    unordered.replace(`"parent":0`, `"parent":1`),
    unordered.replace(`"child":0`, `"child":1`),
    unordered.replace(`"a"`, `"c"`),
    given.replace(`"file":0`, `"file":1`),
    given.replace(`"a"`, `"c"`),
  )

  expect replay_more([holding, wrong]) fails Damaged { line: 5, .. }
  expect replay_more([`{"type":"end","at":9,"samples":1}`, holding]) fails Damaged { line: 5, .. }
}

fn naming(file: Int, path: Text?) -> Text {
  json.encode(Entry.file(FileName { file: FileId(file), path, device: 1, inode: file }))
}

test "a pattern counts each file that has had a name that matches, once" {
  evidence = replay_more([
    naming(0, "/deal.lock"),
    naming(1, "/a.lock"),
    naming(1, "/b.lock"),
    naming(1, "/draft"),
    naming(2, none),
  ])

  expect ["/*.lock", "/*", "/a*", "/c*"].map(pattern => evidence.match_count(pattern))
    == [2, 2, 1, 0]
}

test "a new name only moves a file from lock to log to scratch" {
  declared = beginning.replace("]]", `]],"locks":["/*.lock"],"logs":["/ci.*"]`)
  names: List<(Text?, Int)> = [
    ("/a.lock", 0),
    ("/ci.log", 1),
    ("/ci.lock", 1),
    ("/a", 2),
    (none, 2),
  ]
  (first, second) = (each(names), each(names))
  evidence = replay_text("{declared}\n{naming(0, first.0)}\n{naming(0, second.0)}\n")
  expect evidence.tracker.kinds.of(FileId(0)).name
    == ["lock", "log", "scratch"][max(first.1, second.1)]
}
