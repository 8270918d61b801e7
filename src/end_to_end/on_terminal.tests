// The menu, the prompt, and the plain lines that a terminal gets in their place.
import extra/tui
import server/scenarios { HostProcess, becomes_true, run_command, start_command }
import ../main { with_files, zigzag_files, zigzag_summary }

const down = "\u{1b}[B"
const control_c = "\u{3}"
const line_end = "max_age=1m trade=off fee=0bp delay=0s"
const defaults = "horizon=10s lookback=30s train=auto test=auto folds=5 min_rows=30 {line_end}"

fn screen(tool: HostProcess) -> Text {
  var pane = tui.Pane.new(170, 200, 0)
  _ = pane.push(tool.terminal_output().bytes)
  pane.frame(0).text().trim()
}

// Types the keys, and waits for the screen to show the text.
fn press(tool: HostProcess, keys: Str, expected: Str) {
  tool.type_text(keys)
  expect becomes_true(1s, () => screen(tool).contains(expected))
}

// Types the keys, and waits for the prompt to offer this line.
fn press_for_prompt(tool: HostProcess, keys: Str, line: Str) {
  tool.type_text(keys)
  expect becomes_true(1s, () => screen(tool).ends_with("> {line}"))
}

fn start_at_menu() -> HostProcess {
  tool = start_command("all.csv", has_terminal: true)
  tool.resize(170, 200)
  press(tool, "", "[x] momentum")
  tool
}

test "features are picked from a list, and each run's line is offered for the next" with scenarios {
  with_files(zigzag_files, () => {
    tool = start_at_menu()
    press_for_prompt(tool, " \r", "features=imb1,momentum {defaults}")

    rest = "lookback=30s train=auto test=auto folds=5 min_rows=30 {line_end}"
    press_for_prompt(tool, "horizon=1s\r", "features=imb1,momentum horizon=1s {rest}")
    expect screen(tool).contains("in 5 of 5 trained folds")

    press(tool, "horizon=3s pick\r", "[x] momentum")
    press_for_prompt(tool, "{down}{down} \r", "features=imb1 horizon=3s {rest}")

    // This rubs out the line's end, with its two spaces and the 0 before it, and types 00 in their
    // place.
    press(tool, "{"\u{7f}".repeat(line_end.size + 3)}00\r", "each need 300 up and 300 down")

    tool.type_text("quit\r")
    expect tool.wait_for_exit(1s) == 0
  })
}

test "a refused line stays to be mended, even after help, until Ctrl-C" with scenarios {
  with_files(zigzag_files, () => {
    tool = start_at_menu()
    line = "features=spread,imb1,momentum {defaults}"
    press_for_prompt(tool, "\r", line)
    press(tool, "horizon=1s folds=0\r", "folds has to be a whole number")
    press(tool, "help\r", "Each line is a run")
    press_for_prompt(tool, "", "{line} horizon=1s folds=0")
    press_for_prompt(tool, control_c, line)

    tool.type_text("\u{15}\u{4}")  // Ctrl-U clears the line, and then Ctrl-D ends the input.
    expect tool.wait_for_exit(1s) == 0
  })
}

test "the prompt's line keeps max_age=auto" with scenarios {
  with_files(zigzag_files, () => {
    tool = start_at_menu()
    line = "features=spread,imb1,momentum {defaults}"
    press_for_prompt(tool, "\r", line)
    press_for_prompt(tool, "max_age=auto\r", line.replace("max_age=1m", "max_age=auto"))
    expect screen(tool).contains("max_age=auto is 10s")
  })
}

test "the menu needs a feature, and Ctrl-C leaves it" with scenarios {
  with_files(zigzag_files, () => {
    tool = start_at_menu()
    press(tool, " {down} {down} \r", "Pick at least one feature.")
    tool.type_text(control_c)
    expect tool.wait_for_exit(1s) == 130
  })
}

test "Esc in the menu keeps the features as they were" with scenarios {
  with_files(zigzag_files, () => {
    press_for_prompt(start_at_menu(), " \u{1b}", "features=spread,imb1,momentum {defaults}")
  })
}

test "a dumb terminal gets plain lines, and carries on after a refusal" with scenarios {
  with_files(zigzag_files, () => {
    tool = start_command("TERM=dumb all.csv", has_terminal: true)
    press(tool, "", "Type settings such as")
    expect screen(tool).starts_with(zigzag_summary) and screen(tool).count(zigzag_summary) == 1
    press(tool, "folds=0\r", "folds has to be a whole number")
    press(tool, "horizon=1s\r", "in 5 of 5 trained folds")
    tool.type_text("quit\r")
    expect tool.wait_for_exit(1s) == 0
  })
}

test "on a dumb terminal, a line that's refused for asking for the menu changes nothing"
    with scenarios {
  with_files(zigzag_files, () => {
    tool = start_command("TERM=dumb all.csv", has_terminal: true)
    press(tool, "horizon=1s pick\r", "there's no menu here")
    press(tool, "\r", "Predicting the mid-price")
    expect screen(tool).contains("Predicting the mid-price 10s ahead")
  })
}

test "a line that's refused for its delay changes nothing" with scenarios {
  with_files(zigzag_files, () => {
    tool = start_command("TERM=dumb all.csv", has_terminal: true)
    press(tool, "horizon=1s trade=60% delay=1s\r", "delay has to be shorter than horizon")
    press(tool, "\r", "Predicting the mid-price 10s ahead")
  })
}

test "with its output piped, a terminal gets plain lines, and the pipe gets just the reports"
    with scenarios {
  with_files(zigzag_files, () => {
    tool = start_command("all.csv", has_piped_output: true, has_terminal: true)
    press(tool, "", "Type settings such as")
    press(tool, "pick\r", "there's no menu here")
    tool.type_text("horizon=1s\r")
    expect becomes_true(1s, () => tool.stdout().contains("in 5 of 5 trained folds"))
    tool.type_text("quit\r")
    expect tool.wait_for_exit(1s) == 0
    expect tool.stdout() == run_command("all.csv", input: "horizon=1s").stdout
  })
}
