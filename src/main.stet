import cli
import io
import json
import sockets
import streams
import system
import ./handles { Handles }
import ./intake { Intake }
import ./policy { PolicyError, RefusedTrial, Trial }
import ./recorder { Recorder }
import ./recording { Damaged, Entry, Evidence }
import ./report
import ./sharing { Sharing }
import ./watch { NotRunning, Watch }

// The workload is left alone: no process is signaled, and no file is opened just to identify it.
// `io.read` is for the policy and the kernel's own files in /proc.
claim never uses Disk.open except [read_recording, io.read, io.Folder.open_to_read]
claim never uses programs

// A look has no way to the recorder but through the queue, once the folders have been listed.
claim never uses Recorder.add_look except [Intake.record_next]
claim never uses Intake.record_next except [Watch.record_next]

// Checks that document workers let go of one client's files before they open another's.
type Command =
  // record to standard output, then report to standard error
  | watch(policy: cli.File, WatchOptions)
  | report(recording: cli.File, Trial)  // print the findings in an earlier recording
  | shared(recording: cli.File, Trial)  // list its labeled files that several processes held

data WatchOptions {
  pids: Pids,  // a process to watch, with its descendants. Give it again for each other one
  interval: Duration = 10ms,  // the time from one sample to the next
  limit: Duration?,  // stop after this long, even if the workload is still running
}

type Pids = List<Int> where not it.is_empty(), "name at least one process"

Command is cli.Cli

WatchOptions is cli.Cli {
  pids as "--pid PID"
  interval as "--every TIME"
  limit as "--for TIME"
}

const trouble: u8 = 2

fn watch_workload(policy_file: Path, options: WatchOptions) -> Evidence {
  var session = Watch.new(policy_file, Handles.open(), options.pids, options.interval)
  sockets.receive_signals([:int, :term], signals => {
    session.run(options.limit else forever, signals)
  })

  session.evidence()
}

fn read_recording(path: Path, trial: Trial, visit: fn(Entry)) -> Evidence {
  file = io.open(path)
  var lines = streams.LineReader.new(system.no_limit)
  recording.replay(
    () => if file.next_line(edit lines) { copy lines.line_with_ending() } else { none },
    trial,
    visit,
  )
}

fn run(command: Command) -> u8 {
  claim if succeeds and command is :shared(_, _) { result == 0 }
  claim if succeeds and command is not :shared(_, _) {
    any report.report(_) returned reported { (result == 0) == (reported.verdict is :clean) }
  }

  match command {
    :watch(policy_file, options) => {
      result = report.report(watch_workload(policy_file.path(), options))
      io.print_error(result.text.trim_end())
      result.verdict.exit_code
    }
    :report(file, trial) => {
      result = report.report(read_recording(file.path(), trial, _ => {}))
      io.write_stdout(result.text)
      result.verdict.exit_code
    }
    :shared(file, trial) => {
      var files = Sharing.new()
      evidence = read_recording(file.path(), trial, entry => files.add(entry))
      io.write_stdout(files.listing(evidence))
      0
    }
  }
}

fn main() -> u8 {
  command = cli.read<Command>("one-client") catch e { return cli.report(e) }
  run(command) catch failure {
    message: LogLine = match failure {
      io.Error(e) => "{e}"
      json.Error(e) => "in the policy, {e}"
      PolicyError(e) => "in the policy, {e}"
      RefusedTrial(e) => "{e.reason}"
      NotRunning(e) => "no process {e.pid} is running"
      Damaged(e) => "line {e.line} of the recording: {system.unquoted_line(e.problem)}"
    }

    io.report(trouble, "one-client: {message}")
  }
}
