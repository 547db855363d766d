import codec
import server/scenarios { HostProcess, becomes_true, run_command, start_command }
import ./batch
import ./helpers { bracketed, paste_end, paste_start, sequences }

with scenarios

const limit = 100

// Prints a block's bytes, and then the command after it.
fn echo() -> u8 {
  var input = Keyboard.new()
  {
    block = input.read_block(limit) catch BlockError(_) { "too long" }
    next = input.read_command(term_ui.no_completions) else ""
    Console.print(echoed(block else "abandoned", next.trim()))
  } catch _ {
    return 1
  }

  0
}

fn echoed(block: Str, next: Str) -> Text { "<{codec.hex(block)} {next}>" }

table Piece  | text: Str {
  group      | "1/2SM"
  accent     | "é"
  space      | " "
  tab        | "\t"
  line_break | "\n"
}

// Some text, which the terminal either brackets as a paste or sends as keys.
data Burst { pieces: List<Piece>, is_bracketed: Bool }

// Starts the scenario's program at a terminal, and returns all that it prints for these keys.
fn output_for_keys(keys: [u8]) -> Text {
  program = start_command("", has_terminal: true)
  expect becomes_true(1s, () => program.terminal_output().contains("paste>"))
  program.type_bytes(keys)
  expect program.wait_for_exit(1m) == 0
  program.terminal_output()
}

fn expect_at_terminal(keys: Str, expected: Str) {
  scenarios.run(echo, autostart: false, () => { expect output_for_keys(keys).contains(expected) })
}

test "a terminal's text is handed over as it is, however it arrives" (bursts: List<Burst>) {
  var text = "", keys = ""
  for burst in bursts {
    part = burst.pieces.map(piece => piece.text).join("")
    sent = part.replace("\n", "\r")
    text.add(part)
    keys.add(if burst.is_bracketed { bracketed(sent) } else { sent })
  }

  text.add("\n")
  block = if text.size > limit { "too long" } else { text[..] }
  expect_at_terminal("{keys}\r.\rlist\r", echoed(block, "list"))
}

test "at a terminal, a block ends at a full stop, typed or pasted, or at Ctrl-D" {
  keys = each("BR\r.\r", "BR\r{bracketed(".\r")}\r", "{bracketed("BR\r.\r")}\r", "BR\u{4}\r\u{4}")
  expect_at_terminal("{keys}list\r", echoed("BR\n", "list"))
}

test "at a terminal, a paste's line ends become LF, and it can be edited" {
  ending = each("\r", "\n", "\r\n", "\r\r\n")
  pasted = bracketed("1{ending} 1/2SMX")
  expect_at_terminal("{pasted}\u{7f}\r.\rlist\r", echoed("1\n 1/2SM\n", "list"))
}

test "Backspace and the cursor keys edit a paste that arrives as keys" {
  keys =
    each("BRX\u{7f}", "BRé\u{8}", "R\u{1b}[DB", "XBR\u{1b}[H\u{1b}[3~", "BXR\u{1b}OD\u{1b}OD\u{4}")
  expect_at_terminal("{keys}\r.\rlist\r", echoed("BR\n", "list"))
}

test "Ctrl-C abandons a paste, even after half an escape sequence" {
  before = each("", "\r\r", "\u{1b}", "\u{1b}[3", "\u{1b}]0;")
  expect_at_terminal("BR{before}\u{3}list\r", echoed("abandoned", "list"))
}

test "as keys, each line end counts as one byte towards the limit" {
  ending = each("\r", "\n", "\r\n", "\r\r\n", "\u{85}")
  last = each(".\r", "\u{4}")
  line = "X".repeat(limit - 2)
  expect_at_terminal("{line}{ending}{ending}{last}list\r", echoed("{line}\n\n", "list"))
  expect_at_terminal("X{line}{ending}{ending}{last}list\r", echoed("too long", "list"))
}

test "no control code is echoed to the terminal, whether it arrives as a key or bracketed" {
  control = each("\u{1b}]0;", "\u{7}", "\u{9b}", "\u{202e}", "\u{0}", "\u{3}")
  text = "RA{control}BR"

  // As a key, Ctrl-C abandons the paste.
  keys = if control == "\u{3}" { bracketed(text) } else { each(text, bracketed(text)) }
  scenarios.run(echo, autostart: false, () => {
    output = output_for_keys("{keys}\r.\rlist\r")
    expect output.contains(echoed("{text}\n", "list")) and not output.contains(control)
  })
}

type Length = Size where it <= 2 * limit

test "piped text is handed over as it is, or refused by its size" (
  pieces: List<Piece>,
  size: Length,
) {
  ending = each("\n", "\r\n", "\r\r\n")
  lines = pieces.map(piece => piece.text).join("").replace("\n", ending)
  scenarios.run(echo, autostart: false, () => {
    for wanted in [size, limit, limit + 1] {
      // It ends either at a full stop or with the input.
      for (last, after, next) in [(ending, ".{ending}list{ending}", "list"), ("", "", "")] {
        text = lines + " ".repeat(max(wanted - lines.size - last.size, 0)) + last
        block = if text.size > limit { "too long" } else { text[..] }
        expect run_command("", input: text + after).stdout == echoed(block, next) + "\n"
      }
    }
  })
}

// Prints the reports in a block, and then the command after it.
fn echo_reports() -> u8 {
  var input = Keyboard.new()
  {
    reports = batch.parse(input.read_block(batch.max_bytes) else "abandoned")
    next = input.read_command(term_ui.no_completions) else ""
    Console.print(echoed(reports.map(report => report.text()).join("\n"), next))
  } catch _ {
    return 1
  }

  0
}

// Each way has to give the reports that the same bytes would on the clipboard.
fn expect_read_alike(text: [u8]) {
  reports = batch.parse(text.utf8_lossy()).map(report => report.text())
  expected = echoed(reports.join("\n"), "list")
  scenarios.run(echo_reports, autostart: false, () => {
    piped = start_command("")
    piped.type_bytes(concat([text, "\n.\nlist\n"]))
    expect piped.wait_for_exit(1m) == 0 and piped.stdout() == "{expected}\n"

    for keys in [copy text, concat([paste_start, text, paste_end])] {
      expect output_for_keys(concat([keys, "\r.\rlist\r"])).contains(expected)
    }
  })
}

// Ctrl-C, Ctrl-D and the two codes for Backspace are keys, even in a paste.
fn is_key(byte: u8) -> Bool { byte is 3 | 4 | 8 | 127 }

test "each byte is read alike as keys, bracketed and piped" {
  bytes = List.filled_by(256, number => u8(number)).filter(byte => not is_key(byte))
  start: [u8] = each("", "\u{1b}")  // A terminal sends Alt and a key as Esc and that key.
  lead: List<u8> = each([], [0xc2], [0xe2, 0x80])
  expect_read_alike(bytes.flat_map(byte => concat(["KJFK 1", start, lead, [byte], "2SM\r"])))
}

table Mark  | text: Str {
  word      | "RA"
  space     | " "
  cr        | "\r"
  lf        | "\n"
  vertical  | "\u{b}"
  form_feed | "\u{c}"
  next_line | "\u{85}"
  separator | "\u{2028}"
  escape    | "\u{1b}"
  color     | "\u{1b}[31m"
  title     | "\u{1b}]0;"
}

test "each run of up to four line ends is read alike as keys, bracketed and piped" {
  ends = [Mark.cr, :lf, :vertical, :next_line].map(mark => "{mark.text}")
  expect_read_alike(sequences(ends, 4).map(run => "KJFK{run.join("")} RA\n").join(""))
}

// A byte on its own isn't one that could make a key, or the full stop that ends a paste.
type Stray = u8 where not is_key(it) and it is not '.' | '[' | 'O'
type Scrap = mark(Mark) | byte(Stray)

test "any text is read alike as keys, bracketed and piped" (scraps: List<Scrap>) {
  expect_read_alike(scraps.flat_map(scrap => match scrap {
    :mark(mark) => copy mark.text.bytes
    :byte(byte) => [byte]
  }))
}
