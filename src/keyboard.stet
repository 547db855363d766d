// Reads what the user types: with a line editor at a terminal, and as plain lines otherwise.
import io
import screen_io
import terminal
import extra/prompt
import extra/term_ui { Completions }

pub type Keyboard { commands: prompt.Input, plain: io.Reader }

pub fn Keyboard.new() -> Keyboard {
  Keyboard { commands: prompt.Input.new("metar> ", []), plain: io.stdin() }
}

// Returns none at the end of the input. Ctrl-C discards the line, and asks again.
pub fn Keyboard.read_command(edit self, complete: fn(Str) -> Completions) -> Text? {
  loop {
    match read_line(edit @commands, edit @plain, complete) {
      :text(line) => return line
      :interrupted => {}
      :eof => return none
    }
  }
}

fn read_line(
  edit editor: prompt.Input,
  edit plain: io.Reader,
  complete: fn(Str) -> Completions,
) -> prompt.LineResult {
  // Without this test, the editor would take over the terminal once piped commands ran out.
  if Terminal.is_terminal(:input) {
    {
      return terminal.prompt(screen => with screen_io.ScreenIo = screen { editor.read(complete) })
    } catch terminal.NoTerminal(_) {}
  }

  line = plain.read_line() else return :eof
  :text(line.utf8_lossy())
}
