// The tests in end_to_end/ run the real main on a simulated machine, with a file for each subject.
// This is what they share.
import server/scenarios { CommandResult, run_command }

// Plays the scene on a machine that has the tool, and files that are given by name and text.
pub fn with_files(files: [(Str, [u8])], scene: fn()) {
  scenarios.run(main, autostart: false, files: files, scene)
}

// The usual scene, which names each of the files and runs the tool to its end.
pub fn run_on(files: [(Str, [u8])], input: Str = "") -> CommandResult {
  var ran = CommandResult {}
  with_files(files, () => {
    ran = run_command(files.map(file => "{file.0}").join(" "), input: input)
  })

  ran
}

pub const header = "time_ms,bid_price_1,ask_price_1,bid_size_1,ask_size_1\n"

// Takes a second and a bid for each snapshot.
pub fn price_file(points: [(Int, Int)]) -> Text {
  "time_ms,bid_price_1,ask_price_1\n"
    + points.map(((second, bid)) => "{second * 1000},{bid},{bid + 1}\n").join("")
}

// The price zigzags each second, and the larger side of the book calls every move.
pub fn zigzag(start: Int, end: Int) -> Text {
  var text = "{header}"
  for second in start..end {
    text.add("{second * 1000},{if second % 2 == 0 { "100,101,3,1" } else { "101,102,1,3" }}\n")
  }

  text
}

// The recording for a test that needs no particular one.
pub const whole_zigzag = zigzag(0, 802)
pub const zigzag_files: [(Str, [u8])] = [("all.csv", whole_zigzag)]

pub const zigzag_summary =
  "802 snapshots over 13m21s, from 1970-01-01T00:00:00.000Z to 1970-01-01T00:13:21.000Z"

// How a script ends if a line is refused, after it printed this and a blank line.
pub fn refused(printed: Str, reason: Str) -> CommandResult {
  CommandResult { exit_code: 1, stdout: "{printed}\n\n", stderr: "predict: {reason}\n" }
}

// Returns the lines of the output that mention max_age.
pub fn lines_on_max_age(ran: CommandResult) -> List<Text> {
  ran.stdout.lines().filter(line => line.contains("max_age")).map(line => "{line}")
}
