// These tests run the real main on a simulated machine.
import server/scenarios { CommandResult, run_command, write_file }

const routes: [u8] = embed "../testdata/routes.jsonl"
const routes_report: [u8] = embed "../testdata/routes.txt"

fn with_tool(scene: fn()) { scenarios.run(main, autostart: false, scene) }

// Reports on a recording that has just these lines of routes.jsonl, and then `more`.
fn report_on(numbers: [Int], more: Str = "") -> CommandResult {
  lines = routes.utf8_lossy().lines().map(line => "{line}\n")
  write_file("run", numbers.map(number => lines[number - 1]).join("") + more)
  run_command("report run")
}

const gap = `{"type":"gap","at":20000,"problem":"no access"}` + "\n"
const end = `{"type":"end","at":30000,"samples":3}` + "\n"
const apart = [1, 2, 3, 4, 5, 6, 7, 11]  // Each worker holds one client's file.

test "each kind of finding is reported with its chains, the most direct first" with scenarios {
  with_tool(() => {
    write_file("run", routes)
    expect run_command("report run")
      == CommandResult { exit_code: 1, stdout: routes_report.utf8_lossy() }
  })
}

test "workers that stay apart pass" with scenarios {
  with_tool(() => {
    expect report_on(apart, end) == CommandResult {
      stdout: """
        Watched 2 processes from 2027-01-07T09:00:00.000Z, for 0.030000s, in 3 samples.
        No conflicting labels met. Files that were held only between samples aren't seen.

        """,
    }
  })
}

test "a check that saw too little doesn't pass" with scenarios {
  with_tool(() => {
    for (result, reason) in [
      (report_on(apart), "The recording was cut short."),
      (report_on(apart, gap + end), "Not seen: +0.020000s  line 9  no access"),
      (report_on(apart[..7], end), "No files were seen of: globex."),
    ] {
      expect result.exit_code == 3 and result.stdout.contains(reason)
    }
  })
}

test "a finding counts even if the recording was cut short" with scenarios {
  with_tool(() => { expect report_on([1, 2, 3, 5, 7, 12], gap).exit_code == 1 })
}

test "a recording that can't be read is trouble" with scenarios {
  with_tool(() => {
    expect run_command("report nothing")
      == CommandResult { exit_code: 2, stderr: "one-client: \"nothing\": no such file or folder\n" }
    expect report_on([1, 7]) == CommandResult {
      exit_code: 2,
      stderr: "one-client: line 2 of the recording: a process hasn't been named\n",
    }
  })
}

test "a damaged recording is refused or reported on, and never panics" (position: u16, digit: u8)
    with scenarios {
  // Changing a digit leaves valid JSON, so it reaches the tracker and the report.
  digits = List.filled_by(routes.size, at => at).filter(at => routes[at].is_digit())
  var damaged = copy routes
  damaged[digits[Int(position) % digits.size]] = '0' + digit % 10
  with_tool(() => {
    write_file("run", damaged)
    expect run_command("report run").exit_code is 1 | 2
  })
}
