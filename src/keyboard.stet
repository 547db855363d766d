// Reads what the user types: with a line editor at a terminal, and as plain lines otherwise.
import io
import screen_io
import terminal
import extra/prompt
import extra/term_ui as ui { Completions }
import extra/tui
import ./batch

pub type Keyboard { commands: prompt.Input, plain: io.Reader }

// Why a block can't be handed over whole.
pub type BlockError = too_long | line_cut_short

// With no editor, a Linux terminal drops whatever a line has past this many bytes.
pub const max_plain_line_bytes = 4095

const line_end = ascii_set("\r\n")

pub fn Keyboard.new() -> Keyboard {
  Keyboard { commands: prompt.Input.new("metar> ", []), plain: io.stdin() }
}

// Returns none at the end of the input. Ctrl-C discards the line, and asks again.
pub fn Keyboard.read_command(edit self, complete: fn(Str) -> Completions) -> Text? {
  loop {
    typed = at_terminal(screen => with screen_io.ScreenIo = screen { @commands.read(complete) })
    match typed {
      some(:text(line)) => return line
      some(:interrupted) => {}
      some(:eof) => return none
      none => return @plain.read_line()?.utf8_lossy()
    }
  }
}

// Reads lines up to one that's just a full stop, or the end of the input. Returns none after
// Ctrl-C. Fails if they come to more than `max_bytes`, or the terminal may have cut one short, but
// only once they've ended, so that the rest of the paste isn't taken for commands.
pub fn Keyboard.read_block(edit self, max_bytes: Int) -> Text? {
  var block = ""
  var refusal: BlockError? = none
  loop {
    // At a terminal, one entry may be many lines that were pasted together.
    typed = at_terminal(screen => with screen_io.ScreenIo = screen { edit_pasted() })
    entry = match typed else read_pasted_line(edit @plain) {
      :text(text) => text
      :interrupted => return none
      :eof => break
    }

    if typed is none and Terminal.is_terminal(:input) and entry.size > max_plain_line_bytes {
      refusal = :line_cut_short
    }

    unended = entry.trim_end_chars(line_end)
    is_last = unended == "." or unended.ends_with("\n.")
    lines = if is_last { unended.trim_suffix(".") } else { entry[..] }
    if block.size + lines.size > max_bytes { refusal = :too_long } else { block.add(lines) }
    if is_last { break }
  }

  if refusal is some(reason) { fail reason }
  block
}

// Asks at the terminal. Returns none if the input doesn't come from one that has an editor's keys.
fn at_terminal<E>(ask: fn(terminal.PromptIo) -> prompt.LineResult fails E) -> prompt.LineResult? {
  // Without this test, the editor would take over the terminal once piped commands ran out.
  if not Terminal.is_terminal(:input) { return none }
  terminal.prompt(screen => ask(screen)) catch terminal.NoTerminal(_) { none }
}

// The line keeps whatever ended it, so that a text is as long here as on the clipboard.
fn read_pasted_line(edit plain: io.Reader) -> prompt.LineResult {
  start = plain.position()
  line = plain.read_until('\n') else return :eof
  has_line_feed = plain.position() > start + line.size
  :text(line.utf8_lossy() + if has_line_feed { "\n" } else { "" })
}

const paste_label = "paste> "

// Reads up to Enter, which ends the line. A prompt.Input would drop tabs, and the line break at the
// end of a short paste.
fn edit_pasted() -> prompt.LineResult {
  var editor = tui.Editor.new([]), entry = prompt.LineResult.interrupted
  _ = ui.run_without_undo(ui.Options { leaves_type_ahead: true }, (edit provider) => {
    with ui.View = edit provider {
      ui.intercept_keys(event => match event {
        :paste(text) => editor.handle_event(:paste(batch.with_plain_line_ends(text)))
        :key(:tab, :plain) => editor.handle_event(:paste("\t"))
        else => false
      })

      ui.row(() => {
        ui.label(paste_label)
        if ui.command_input("pasted", edit editor) {
          entry = :text(editor.text() + "\n")
          ui.print(paste_label + editor.text())
          ui.quit()
        }
      })

      if editor.text().is_empty() and ui.is_pressed(:char('d'), mods: :ctrl) {
        entry = :eof
        ui.quit()
      }
    }
  })

  entry
}
