import cli
import io
import streams
import system
import ./recording { Damaged, Evidence }
import ./report

// Checks that document workers let go of one client's files before they open another's.
type Command =
  | report(recording: cli.File)  // print the findings in an earlier recording

Command is cli.Cli

const trouble: u8 = 2

fn read_recording(path: Path) -> Evidence {
  file = io.open(path)
  var lines = streams.LineReader.new(system.no_limit)
  recording.replay(() => if file.next_line(edit lines) {
    copy lines.line_with_ending()
  } else {
    none
  })
}

fn run(command: Command) -> u8 {
  evidence = match command {
    :report(file) => read_recording(file.path())
  }

  result = report.report(evidence)
  io.write_stdout(result.text)
  result.verdict.exit_code
}

fn main() -> u8 {
  command = cli.read<Command>("one-client") catch e { return cli.report(e) }
  run(command) catch failure {
    match failure {
      io.Error(e) => io.report(trouble, "one-client: {e}")
      Damaged(e) => io.report(
        trouble,
        "one-client: line {e.line} of the recording: {system.unquoted_line(e.problem)}",
      )
    }
  }
}
