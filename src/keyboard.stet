// Reads what the user types: with a line editor at a terminal, and as plain lines otherwise.
import io
import screen_io
import terminal
import extra/prompt
import extra/term_ui { Completions }
import ./paste_editor { PasteEditor }

pub type Keyboard { commands: prompt.Input, plain: io.Reader }

// Why a block can't be handed over whole.
pub type BlockError = too_long | line_cut_short

// With no editor, a Linux terminal drops whatever a line has past this many bytes.
pub const max_plain_line_bytes = 4095

// What may follow the full stop that ends a block. That line is ended by Enter or by a pipe's LF or
// CR LF, so the other line ends that a report's text may have don't count.
const cr_or_lf = ascii_set("\r\n")

// Where a block's lines come from.
type Source = editor | plain_terminal | pipe

pub fn Keyboard.new() -> Keyboard {
  Keyboard { commands: prompt.Input.new("metar> ", []), plain: io.stdin() }
}

// Returns none at the end of the input. Ctrl-C discards the line, and asks again.
pub fn Keyboard.read_command(edit self, complete: fn(Str) -> Completions) -> Text? {
  loop {
    typed = at_terminal(screen => with screen_io.ScreenIo = screen { @commands.read(complete) })
    match typed {
      some(:text(line)) => return line
      some(:interrupted) => {}
      some(:eof) => return none
      none => return @plain.read_line()?.utf8_lossy()
    }
  }
}

// Reads lines up to one that's just a full stop, or the end of the input. Returns none after
// Ctrl-C. Fails if they come to more than `max_bytes`, or the terminal may have cut one short, but
// only once they've ended, so that the rest of the paste isn't taken for commands.
pub fn Keyboard.read_block(edit self, max_bytes: Int) -> Text? {
  typed = at_terminal(screen => with screen_io.ScreenIo = screen {
    var editor = PasteEditor.open()
    block = gather(max_bytes, :editor, () => editor.read())
    editor.close()
    block
  })

  plain_source: Source = if Terminal.is_terminal(:input) { :plain_terminal } else { :pipe }
  match typed else gather(max_bytes, plain_source, () => read_pasted_line(edit @plain)) {
    :text(block) => block
    :refused(reason) => fail reason
    :abandoned => none
  }
}

// What `read_block` will answer, held as a value. A failure would skip closing the editor, and
// `at_terminal` already uses none to say that there's no editor.
type Block = text(Text) | refused(BlockError) | abandoned

// At a terminal, one entry may be many lines that were pasted together.
fn gather<E>(max_bytes: Int, source: Source, next: fn() -> prompt.LineResult fails E) -> Block {
  var block = ""
  var refusal: BlockError? = none
  loop {
    entry = match next() {
      :text(text) => text
      :interrupted => return :abandoned
      :eof => break
    }

    if source == :plain_terminal and entry.size > max_plain_line_bytes { refusal = :line_cut_short }

    unended = entry.trim_end_chars(cr_or_lf)
    is_last = unended == "." or unended.ends_with("\n.")
    lines = if is_last { unended.trim_suffix(".") } else { entry[..] }
    if block.size + lines.size > max_bytes { refusal = :too_long } else { block.add(lines) }
    if is_last { break }
  }

  if refusal is some(reason) { :refused(reason) } else { :text(block) }
}

// Asks at the terminal. Returns none if the input doesn't come from one that has an editor's keys.
fn at_terminal<R: Owned, E>(ask: fn(terminal.PromptIo) -> R fails E) -> R? {
  // Without this test, the editor would take over the terminal once piped commands ran out.
  if not Terminal.is_terminal(:input) { return none }
  terminal.prompt(screen => ask(screen)) catch terminal.NoTerminal(_) { none }
}

// The line keeps whatever ended it, so that a text is as long here as on the clipboard.
fn read_pasted_line(edit plain: io.Reader) -> prompt.LineResult {
  start = plain.position()
  line = plain.read_until('\n') else return :eof
  has_line_feed = plain.position() > start + line.size
  :text(line.utf8_lossy() + if has_line_feed { "\n" } else { "" })
}
