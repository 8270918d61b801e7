// Talks with the user: by a menu and an editable prompt on a terminal, and otherwise in plain
// lines.
import io
import screen_io
import terminal
import extra/prompt
import ./features
import ./run_settings { Refusal }
import ./session { Session }

const instructions = "Edit the settings and press Enter, or end the line with pick, help or quit."

// Prints the recording's summary, and then answers each line.
pub fn converse(edit current: Session, summary: Str) {
  is_script = not Terminal.is_terminal(:input)

  // The menu and the prompt put the terminal in raw mode, which would garble any report that a
  // pipe's reader is still writing to it.
  may_prompt = not is_script and Terminal.is_terminal(:output)
  if may_prompt {
    Console.print(summary)
    if converse_at_prompt(edit current) { return }
  }

  // The hint goes before anything enters a pipe, so that it can't land in the middle of what the
  // pipe's reader writes.
  if not is_script { print_hint() }
  if not may_prompt { Console.print(summary) }
  read_plain_lines(edit current, is_script)
}

// Returns false if the terminal is too dumb for the menu and the prompt.
fn converse_at_prompt(edit current: Session) -> Bool {
  {
    pick_features(edit current)
    read_edited_lines(edit current)
  } catch terminal.NoTerminal(_) {
    return false
  }

  true
}

// The hint is for the screen, so it stays out of a log of the output.
fn print_hint() {
  hint = "Type settings such as horizon=5s and press Enter, or type help or quit."
  if Terminal.is_terminal(:output) { Console.print(hint) } else { io.print_error(hint) }
}

// Esc keeps the features as they were.
fn pick_features(edit current: Session) {
  // The menu echoes the chosen labels on one line, so the descriptions go above it.
  io.print_error(current.describe_features())
  offered = current.available()
  var menu = prompt.Menu.new("Features:", features.names(offered))
  for index, feature in offered {
    if current.settings.chosen.has(feature) { menu.mark(index) }
  }

  loop {
    picked = terminal.prompt(screen => with screen_io.ScreenIo = screen { menu.multi_select() })
      else return
    if not picked.is_empty() { return current.choose(picked.map(index => offered[index])) }
    io.print_error("Pick at least one feature.")
  }
}

fn read_edited_lines(edit current: Session) {
  io.print_error(instructions)
  var input = prompt.Input.new("> ", []), draft = current.settings.line()
  loop {
    input.set_text("{draft} ")
    match terminal.prompt(screen => with screen_io.ScreenIo = screen { input.read() }) {
      :text(line) => draft = answer(edit current, line) else return
      :interrupted => {
        io.print_error(instructions)
        draft = current.settings.line()
      }
      :eof => return
    }
  }
}

// Returns the line to offer next, or none to quit. A refused line is offered again, to be mended.
fn answer(edit current: Session, line: Str) -> Text? {
  reply = current.respond(line, has_menu: true) catch Refusal(refusal) {
    io.print_error(refusal.message)
    return line.trim()
  }

  match reply {
    :results(text) => Console.print(text)
    :help(text) => {
      Console.print(text)
      edits = line.trim().trim_suffix("help").trim()
      if not edits.is_empty() { return edits }
    }
    :pick => pick_features(edit current)
    :quit => return none
  }

  current.settings.line()
}

// Returns false to quit.
fn answer_plainly(edit current: Session, line: Str) -> Bool {
  // A line that's refused, for any reason, changes no setting.
  claim if fails { identical(current, old current) }

  match current.respond(line, has_menu: false) {
    :results(text) | :help(text) => Console.print(text)
    :pick => panic("pick is refused when there's no menu")
    :quit => return false
  }

  true
}

// A script stops at a refused line, since its later lines build on that one.
fn read_plain_lines(edit current: Session, is_script: Bool) {
  var input = io.stdin()
  while input.read_line() is some(line) {
    goes_on = answer_plainly(edit current, line.utf8_lossy()) catch Refusal(refusal) {
      if is_script { fail refusal }
      io.print_error(refusal.message)
      continue
    }

    if not goes_on { return }
  }
}
