// These tests run the real main on a simulated machine.
import sim
import server/scenarios { CommandResult, run_command, start_command, write_file }

const routes: [u8] = embed "../testdata/routes.jsonl"
const routes_report: [u8] = embed "../testdata/routes.txt"

fn with_tool(scene: fn()) { scenarios.run(main, autostart: false, scene) }

fn routes_lines(numbers: [Int]) -> Text {
  lines = routes.utf8_lossy().lines().map(line => "{line}\n")
  numbers.map(number => lines[number - 1]).join("")
}

// Reports on a recording that has just these lines of routes.jsonl, and then `more`.
fn report_on(numbers: [Int], more: Str = "") -> CommandResult {
  write_file("run", routes_lines(numbers) + more)
  run_command("report run")
}

const gap = `{"type":"gap","at":20000,"problem":"no access"}` + "\n"
const end = `{"type":"end","at":30000,"samples":3}` + "\n"
const apart = [1, 2, 3, 4, 5, 6, 7, 11]  // Each worker holds one client's file.

test "each kind of finding is reported with its chains, the most direct first" with scenarios {
  with_tool(() => {
    write_file("run", routes)
    expect run_command("report run")
      == CommandResult { exit_code: 1, stdout: routes_report.utf8_lossy() }
  })
}

// Pid 42 started before its parent was first seen with acme's file, and then holds globex's.
const late_look = [1, 2, 3, 5, 7, 8]
const early_fork = `{"type":"fork","at":0,"parent":0,"child":2}` + "\n"

const unordered_fork =
  `{"type":"unordered_fork","at":1100,"parent":0,"child":2,"client":"acme"}` + "\n"

const child_look = `{"type":"look","at":1200,"process":2,"holds":{"reads":[1],"client_files":[{"file":1,"client":"globex"}]}}`
  + "\n"

test "a step whose order wasn't seen says so" with scenarios {
  with_tool(() => {
    result = report_on(late_look, early_fork + unordered_fork + child_look + end)
    expect result.exit_code == 1
    expect result.stdout.lines()[1..4] == [
      "  acme:",
      "    +0.001000s  line 5  pid 40 (worker) had /srv/acme/deal.docx open",
      "    +0.001100s  line 8  pid 40 (worker) had started pid 42 (pdf\u{fffd}Found 0), but the order wasn't seen: the parent may have got the label before or after",
    ]
  })
}

test "a recording from before unordered forks were recorded keeps its verdict" with scenarios {
  with_tool(() => {
    expect report_on(late_look, early_fork + child_look + end).exit_code == 0
  })
}

test "workers that stay apart pass" with scenarios {
  with_tool(() => {
    expect report_on(apart, end) == CommandResult {
      stdout: """
        Watched 2 processes from 2027-01-07T09:00:00.000Z, for 0.030000s, in 3 samples.
        No conflicting labels met. Files that were held only between samples aren't seen.

        """,
    }
  })
}

test "a check that saw too little doesn't pass" with scenarios {
  with_tool(() => {
    for (result, reason) in [
      (report_on(apart), "The recording was cut short."),
      (report_on(apart, gap + end), "Not seen: +0.020000s  line 9  no access"),
      (report_on(apart[..7], end), "No files were seen of: globex."),
    ] {
      expect result.exit_code == 3 and result.stdout.contains(reason)
    }
  })
}

test "a check doesn't pass if the only clients that it saw don't conflict" with scenarios {
  with_tool(() => {
    begin = `{"type":"begin","time":"2027-01-07T09:00:00Z","policy":{"clients":{"acme":["/a"],"globex":["/g"],"initech":["/i"]},"conflicts":[["acme","initech"],["initech","globex"]]}}`
    write_file("run", "{begin}\n" + routes_lines(apart[1..]) + end)
    result = run_command("report run")
    expect result.exit_code == 3 and result.stdout.contains("No files were seen of: initech.")
  })
}

test "a finding counts even if the recording was cut short" with scenarios {
  with_tool(() => { expect report_on([1, 2, 3, 5, 7, 12], gap).exit_code == 1 })
}

test "a recording that can't be read is trouble" with scenarios {
  with_tool(() => {
    expect run_command("report nothing")
      == CommandResult { exit_code: 2, stderr: "one-client: \"nothing\": no such file or folder\n" }
    expect report_on([1, 7]) == CommandResult {
      exit_code: 2,
      stderr: "one-client: line 2 of the recording: a process hasn't been named\n",
    }
  })
}

test "a damaged recording is refused or reported on, and never panics" (position: u16, digit: u8)
    with scenarios {
  // Changing a digit leaves valid JSON, so it reaches the tracker and the report.
  digits = List.filled_by(routes.size, at => at).filter(at => routes[at].is_digit())
  var damaged = copy routes
  damaged[digits[Int(position) % digits.size]] = '0' + digit % 10
  with_tool(() => {
    write_file("run", damaged)
    code = run_command("report run").exit_code
    expect code is 1 | 2
    expect run_command("report run --lock '/srv/*'").exit_code == code
    expect run_command("shared run").exit_code == if code == 2 { 2 } else { 0 }
  })
}

const good_policy = `{"clients": {"a": ["a"], "b": ["b"]}, "conflicts": [["a", "b"]]}`

fn worker_status(flags: Int = 0) -> Text {
  "40 (worker) S 1 1 1 0 -1 {flags} 0 0 0 0 0 0 0 0 20 0 1 0 0 0 0\n"
}

// Sets up a policy with its two folders, and an idle process whose pid is 40.
fn with_workload(scene: fn()) {
  files = [
    ("policy", good_policy),
    ("a/deal", ""),
    ("b/bid", ""),
    ("/proc/40/stat", worker_status()),
    ("/proc/40/fd/0/folder", ""),
    ("/proc/40/maps", ""),
    ("/proc/self/mounts", ""),
  ]

  scenarios.run(main, autostart: false, files: files.map(x => (x.0, x.1.bytes)), scene)
}

test "a watch samples for as long as it's told, and its recording gives the same report"
    with scenarios {
  with_workload(() => {
    watched = run_command("watch policy --pid 40 --every 100ms --for 1s")
    write_file("run", watched.stdout)
    reported = run_command("report run")
    expect reported.exit_code == 3 and reported.stdout.contains("in 11 samples")
    expect watched.exit_code == 3 and watched.stderr == "one-client: watching\n{reported.stdout}"
  })
}

// In tenths of a second.
type Tenths = Int where 0 <= it <= 40

test "a stall leaves one gap, whenever it comes and however the watch ends" (
  every_tenths: Tenths,
  stall_tenths: Tenths,
  after_tenths: Tenths,
) with scenarios {
  interval = (every_tenths + 1) * 100ms
  stall = stall_tenths * 100ms
  start = after_tenths * 100ms + 50ms
  ending = each("limit", "signal", "workload", "later")
  with_workload(() => {
    sim.set_max_delay(0ms)  // Each sample has to begin when it's due.
    limit = if ending == "limit" { start + 10ms } else { start + stall + 2 * interval }
    watcher = start_command("watch policy --pid 40 --every {interval} --for {limit}")
    scenarios.wait(start)
    scenarios.main_host().pause(stall)
    if ending == "signal" { watcher.signal(:int) }
    if ending == "workload" { write_file("/proc/40/stat", worker_status(flags: 4)) }
    expect watcher.wait_for_exit(1m) == 3

    since_sample = start.ms() % interval.ms() * 1ms
    is_late = since_sample + stall > interval + 1s
    expect watcher.stderr().count("Not seen") == if is_late { 1 } else { 0 }
  })
}

test "a watch that can't start says why, and leaves no recording" with scenarios {
  with_workload(() => {
    for (text, options, message) in [
      (good_policy, "--pid 41", "no process 41 is running"),
      (good_policy, "", "--pid"),
      (good_policy, "--pid 40 --lock /x", "--lock"),
      (good_policy, "--pid 40 --log /x", "--log"),
      (good_policy, "--pid 40 --every=-1s", "has to be a length of time"),
      (good_policy.replace(`["b"]`, `["c"]`), "--pid 40", "no such file or folder"),
      (good_policy.replace(`["b"]`, `["b/bid"]`), "--pid 40", "folder"),
      (good_policy.replace(`["b"]`, `["b/.."]`), "--pid 40", "would belong to both"),
      (good_policy.replace("conflicts", "conflict"), "--pid 40", "in the policy"),
    ] {
      write_file("policy", text)
      result = run_command("watch policy {options}")
      expect result.exit_code == 2 and result.stderr.contains(message)
      expect result.stdout == ""
    }
  })
}

test "a watch that can't record reports nothing" with scenarios {
  with_workload(() => {
    watcher = start_command("watch policy --pid 40 --for 1s", has_piped_output: true)
    watcher.close_output()
    expect watcher.wait_for_exit(1m) == 2
  })
}

fn declaring(lists: Str) -> Text { good_policy.trim_suffix("}") + ", {lists}}" }

test "the report gives each pattern as it was resolved, with locks first" with scenarios {
  with_workload(() => {
    write_file("/srv/run/pool.lock", "")
    write_file("policy", declaring(`"logs": ["/ci.*"], "locks": ["/srv//run/*", "/srv/run/../a"]`))
    watched = run_command("watch policy --pid 40 --for 0s")
    write_file("run", watched.stdout)
    reported = run_command("report run")
    expect watched.stderr == "one-client: watching\n{reported.stdout}"
    expect reported.stdout.lines()[1..4] == [
      "Declared lock /srv/run/*: matched 0 files.",
      "Declared lock /srv/a: matched 0 files.",
      "Declared log /ci.*: matched 0 files.",
    ]
  })
}

test "a wrong pattern is quoted, and leaves no recording" with scenarios {
  with_workload(() => {
    write_file("*/x.lock", "")
    write_file("a/old/deal", "")
    list = each("locks", "logs")
    for (pattern, problem) in [
      ("", "has an empty last part"),
      ("/proc/", "has an empty last part"),
      ("*/x.lock", "has a * in its folder"),
      ("missing/x.lock", "has no folder"),
      ("policy/x.lock", "has no folder"),
      ("a/*.lock", "is in a folder of the client a"),
      ("b/../a/old/x", "is in a folder of the client a"),
    ] {
      write_file("policy", declaring("\"{list}\": [\"{pattern}\"]"))
      result = run_command("watch policy --pid 40")
      expect result.exit_code == 2 and result.stdout == ""
      expect result.stderr.contains("the pattern \"{pattern}\" {problem}")
    }
  })
}

test "shared lists an old recording's files, even if it was cut short" with scenarios {
  with_tool(() => {
    write_file("run", routes[..routes.size - each(0, 10)])
    expect run_command("shared run") == CommandResult {
      stdout: "an unnamed file (device 1, inode 12): scratch, 1 writer, 1 reader, labels acme\n",
    }
  })
}

test "shared passes with nothing to list, and has trouble where report does" with scenarios {
  with_tool(() => {
    write_file("run", routes_lines(apart))
    expect run_command("shared run") == CommandResult {}
    expect run_command("shared nothing") == run_command("report nothing")
    expect report_on([1, 7]) == run_command("shared run")
  })
}

// Pid 42 writes acme's label to /srv/pool.lock, which pid 41 reads while it holds globex's file.
fn through_a_file() -> Text {
  routes_lines([1, 2, 3, 4, 5, 6, 7, 8, 9, 10, 11])
    .replace(`"file":2,`, `"file":2,"path":"/srv/pool.lock",`)
}

test "a pattern is tried on an old recording, though its folders are gone" with scenarios {
  with_tool(() => {
    is_whole = each(true, false)
    recorded = through_a_file() + if is_whole { end } else { end[..10] }
    write_file("run", recorded)
    for (options, kind) in [
      ("--lock '/srv/*.lock'", "lock"),
      ("--log '/srv/*.lock'", "log"),
      ("--log /srv/pool.lock --lock '/srv/*'", "log"),
      ("--lock '/*' --log '/missing/*'", "scratch"),
    ] {
      expect run_command("report run {options}").exit_code
        == if kind != "lock" { 1 } else if is_whole { 0 } else { 3 }
      expect run_command("shared run {options}")
        == CommandResult { stdout: "/srv/pool.lock: {kind}, 1 writer, 1 reader, labels acme\n" }
    }

    expect scenarios.read_file("run") == recorded
  })
}

test "each tried pattern gets a line after the declared ones, with locks first" with scenarios {
  with_tool(() => {
    write_file("run", through_a_file().replace("]]", `]],"logs":["/srv/*"]`) + gap)
    result = run_command("report --log '/srv/*' run --lock /z --lock '/a\nb' --lock /z")
    expect result.stdout.lines().last_items(8)[..7] == [
      "Watched 3 processes from 2027-01-07T09:00:00.000Z. The recording was cut short.",
      "Declared log /srv/*: matched 1 file.",
      "Tried lock /z: matched 0 files.",
      "Tried lock /a\u{fffd}b: matched 0 files.",
      "Tried lock /z: matched 0 files.",
      "Tried log /srv/*: matched 1 file.",
      "Not seen: +0.020000s  line 12  no access",
    ]
  })
}

test "a pattern that can't be tried is quoted, and nothing is printed" with scenarios {
  with_tool(() => {
    write_file("run", routes)
    (name, usual_code) = each(("report", 1), ("shared", 0))
    command = "{name} run --lock /x {each("--lock", "--log")}"
    for (patterns, problem) in [
      (",ci.*,srv/x", "doesn't begin with /"),
      (
        "/,/dev/shm/,//x,/srv//x,/srv/acme/../x,/./x,/srv/.,/..",
        `has a part that's empty, "." or ".."`,
      ),
      ("/*/x,/a*/b/x", "has a * in its folder"),
      ("/srv/acme/*.lock,/srv/acme/gone/x", "is in a folder of the client acme"),
      ("/srv/globex/x", "is in a folder of the client globex"),
    ] {
      for pattern in patterns.split(',') {
        expect run_command("{command} '{pattern}'") == CommandResult {
          exit_code: 2,
          stderr: "one-client: the pattern \"{pattern}\" {problem}\n",
        }
      }
    }

    for pattern in ["/srv/acme2/x", "/srv/acme", "/srv/acme*", "/*", "/.../..x"] {
      expect run_command("{command} '{pattern}'").exit_code == usual_code
    }
  })
}
