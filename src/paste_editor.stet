// The line editor for `paste`. A terminal may send a paste as keys, so whatever it sends is text,
// apart from Backspace, Ctrl-C, Ctrl-D and the cursor keys. extra/term_ui won't do for that: it has
// a use for most control codes, and can't tell CR from LF.
import screen_io { ScreenIo }
import extra/prompt { LineResult }
import extra/tui
import ./spacing

const label = "paste> "

// A longer paste would come in pieces, but is far over the limit.
const max_paste_bytes = 16 << 20

const escape = '\u{1b}'

// The control codes that are obeyed. A terminal sends either Ctrl-H or DEL for Backspace.
type ControlKey = ctrl_c | ctrl_d | backspace

table control_key(char: Char) -> ControlKey? {
  '\u{3}'             => :ctrl_c
  '\u{4}'             => :ctrl_d
  '\u{8}' or '\u{7f}' => :backspace
  else                => none
}

type Window { columns: Int, rows: Int }

fn Window.current() -> Window {
  (columns, rows) = ScreenIo.size()
  Window { columns, rows }
}

pub type PasteEditor {
  parser: tui.InputParser,
  line: tui.Editor,
  display: tui.InPlace,
  window: Window,

  // The line ends that have come as keys since anything else did.
  line_ends: Text = "",

  // What `read` has still to return. One key can add two, as Ctrl-D does after blank lines.
  unread: Deque<LineResult> = Deque(),

  // The rows of entered lines, which the next `draw` prints above the line that's being edited.
  rows_to_echo: List<List<tui.Run>> = [],
}

// Holds the terminal until `close`. If it were let go between lines, Linux would turn CR into LF.
pub fn PasteEditor.open() -> PasteEditor {
  ScreenIo.hold()
  window = Window.current()
  PasteEditor {
    parser: tui.InputParser.new(max_paste_bytes),
    line: tui.Editor.new([]),
    display: tui.InPlace.new(
      tui.Modes { palette: ScreenIo.palette() },
      (window.columns, window.rows),
    ),
    window,
  }
}

pub fn PasteEditor.close(edit self) {
  @draw()
  ScreenIo.write(@display.restore())
  ScreenIo.release()
}

// Returns whole lines, each ending in LF, and reads nothing past them.
pub fn PasteEditor.read(edit self) -> LineResult {
  loop {
    if @unread.pop_front() is some(entry) { return entry }
    paste_end = @parser.bytes_to_end_paste()
    if paste_end is none { @draw() }
    :bytes(bytes) = ScreenIo.read(paste_end else 1) else return :interrupted
    @parser.push(bytes)

    // No key's sequence has a control code, so a stray Esc can't swallow a line end or Ctrl-C.
    if bytes.any(byte => byte < ' ' and Char(byte) != escape) { @parser.flush() }
    while @parser.next_without_alt() is some(event) { @handle(event) }
  }
}

fn PasteEditor.handle(edit self, event: tui.Event) {
  match event {
    :paste(text) => @edit_line(:paste(spacing.without_carriage_returns(text)))
    :key(:left | :right | :home | :end | :delete, _) => @edit_line(event)
    :key(:up | :down, _) => _ = @line.move_by_row(event is :key(:down, _), @line_width())
    else => for char in @parser.last_bytes().utf8_lossy().char_list() { @type_char(char) }
  }
}

fn PasteEditor.type_char(edit self, char: Char) {
  match control_key(char) {
    some(:ctrl_c) => @unread.push_back(:interrupted)
    some(:ctrl_d) if @line.text().is_empty() => {
      @enter_blank_lines()
      @unread.push_back(:eof)
    }
    some(:ctrl_d) => @edit_line(:key(:delete, :plain))
    some(:backspace) => @edit_line(:key(:backspace, :plain))
    none => if spacing.is_line_end(char) { @end_line(char) } else { @edit_line(:paste("{char}")) }
  }
}

fn PasteEditor.edit_line(edit self, event: tui.Event) {
  @enter_blank_lines()
  _ = @line.handle_event(event)
}

// The first of a run of line ends enters the line. The rest wait, since CR CR is a blank line and
// CR CR LF isn't.
fn PasteEditor.end_line(edit self, ending: Char) {
  text = @line.text()
  @line = tui.Editor.new([])
  if @line_ends.is_empty() { @unread.push_back(:text("{text}\n")) }
  if not (ending == '\n' and @line_ends.ends_with("\r")) {
    for row in "{label}{text}".split('\n') { @rows_to_echo.push([tui.Run { text: row }]) }
  }

  @line_ends.push_char(ending)
}

fn PasteEditor.enter_blank_lines(edit self) {
  count = spacing.without_carriage_returns(replace(edit @line_ends, "")).char_count()
  if count > 1 { @unread.push_back(:text("\n".repeat(count - 1))) }
}

fn PasteEditor.draw(edit self) {
  window = Window.current()
  if window != @window {
    @window = window
    @display.resize((window.columns, window.rows))
  }

  (rows, (column, cursor_row)) = @line.visible_rows(@line_width(), max(window.rows, 1))
  var frame = tui.Frame.new((window.columns, rows.size))
  frame.put(0, 0, label, tui.Style {})
  for at, row in rows { frame.put_row(label.size, at, row) }
  frame.cursor = (label.size + column, cursor_row)
  _ = ScreenIo.draw(@display.draw(replace(edit @rows_to_echo, []), frame))
}

fn PasteEditor.line_width(self) -> Size {
  columns = Size.of(@window.columns) else panic("a terminal's width is a count of columns")
  max(columns - label.size, 1)
}
