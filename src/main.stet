// predict FILE...
//
// Loads a recording, and then runs an experiment for each line of settings. Its main promise, that
// nothing sees the future, is stated and proved in foresight.stet.
import cli
import io
import screen_io { Interrupted }
import system
import terminal
import ./dialog
import ./foresight  // No code calls it, but its proofs are part of the program.
import ./recording { Recording }
import ./recording_csv { FileReader, Problem }
import ./report
import ./run_settings { Refusal }
import ./session { Session }

// A pipe's reader, such as tee, may write to the terminal at any time, and raw mode would garble
// that. So only a prompt changes the terminal's mode, and only if the output goes straight to it.
claim before terminal.prompt(_) { Terminal.is_terminal(:output) returned true }
claim never uses Terminal.set_input_mode except [terminal.prompt, screen_io.ScreenIo]

// Tests whether the shape of an order book predicts the next move of its mid-price. Takes CSV files
// of snapshots, oldest first, and then asks for the settings of each run.
data Options { files: Files }
type Files = List<cli.File> where it.size > 0

Options is cli.Cli { files as "FILE" }

data BadFile { name: Text, reason: Text }

fn load_file(file: cli.File, edit into: Recording) {
  var reader = FileReader.new()
  {
    io.reader(file.path()).each_line(line => reader.add_line(line, edit into))
    reader.finish()
  } catch Problem(problem) {
    fail BadFile { name: file.text(), reason: reader.explain(problem) }
  }
}

fn load(files: [cli.File]) -> Recording {
  var recorded = Recording.new()
  for file in files { load_file(file, edit recorded) }
  recorded
}

// Prints the message on standard error, with any control characters escaped, and returns the code.
fn report_error(exit_code: u8, message: Str) -> u8 {
  io.report(exit_code, "predict: {system.unquoted_line(message)}")
}

fn run(options: Options) -> u8 {
  recorded = load(options.files)
  period = recorded.period() else return report_error(2, "every snapshot is crossed or one-sided")
  summary = report.describe_recording(recorded, period)

  var current = Session.new(recorded)
  dialog.converse(edit current, summary)
  0
}

fn main() -> u8 {
  options = cli.read<Options>("predict") catch e { return cli.report(e) }
  run(options) catch failure {
    match failure {
      Refusal(refusal) => report_error(1, refusal.message)
      BadFile(bad) => report_error(2, "{bad.name}: {bad.reason}")
      Interrupted(_) => 130
      system.FsError(reason) => report_error(2, "the terminal failed: {reason}")
      io.Error(reason) => report_error(2, "{reason.unquoted()}")
    }
  }
}
