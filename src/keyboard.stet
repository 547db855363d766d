// Reads what the user types: with a line editor at a terminal, and as plain lines otherwise.
import io
import screen_io
import terminal
import extra/prompt
import extra/term_ui { Completions, no_completions }

pub type Keyboard { commands: prompt.Input, plain: io.Reader }

pub type BlockTooLong {}

pub fn Keyboard.new() -> Keyboard {
  Keyboard { commands: prompt.Input.new("metar> ", []), plain: io.stdin() }
}

// Returns none at the end of the input. Ctrl-C discards the line, and asks again.
pub fn Keyboard.read_command(edit self, complete: fn(Str) -> Completions) -> Text? {
  loop {
    match read_line(edit @commands, edit @plain, complete) {
      :text(line) => return line
      :interrupted => {}
      :eof => return none
    }
  }
}

// Reads lines up to one that's just a full stop, or the end of the input. Returns none after
// Ctrl-C. Fails if they come to more than `max_bytes`, but only once they've ended, so that the
// rest of a long paste isn't taken for commands.
pub fn Keyboard.read_block(edit self, max_bytes: Int) -> Text? {
  var editor = prompt.Input.new("paste> ", []), block = "", is_too_long = false
  loop {
    // At a terminal, one entry may be many lines that were pasted together.
    entry = match read_line(edit editor, edit @plain, no_completions) {
      :text(typed) => typed
      :interrupted => return none
      :eof => break
    }

    is_last = entry == "." or entry.ends_with("\n.")
    lines = if is_last { "{entry.trim_suffix(".")}" } else { "{entry}\n" }
    if block.size + lines.size > max_bytes { is_too_long = true } else { block.add(lines) }
    if is_last { break }
  }

  if is_too_long { fail BlockTooLong {} }
  block
}

fn read_line(
  edit editor: prompt.Input,
  edit plain: io.Reader,
  complete: fn(Str) -> Completions,
) -> prompt.LineResult {
  // Without this test, the editor would take over the terminal once piped commands ran out.
  if Terminal.is_terminal(:input) {
    {
      return terminal.prompt(screen => with screen_io.ScreenIo = screen { editor.read(complete) })
    } catch terminal.NoTerminal(_) {}
  }

  line = plain.read_line() else return :eof
  :text(line.utf8_lossy())
}
