// Splits a block of copied text into reports.
import ./continuation
import ./report { Report }
import ./tokens

pub const max_bytes = 1_000_000

pub type TooLong {}

pub fn parse(copied: Str) -> List<Report> {
  // Text over the limit is refused, and no other text is.
  claim fails == (copied.size > 1_000_000)

  if copied.size > max_bytes { fail TooLong {} }
  report_texts(with_plain_spaces(copied)).map(text => Report.parse(text))
}

// Text from a web page may have no-break spaces, and text from a terminal may end its lines in CR.
fn with_plain_spaces(copied: Str) -> Text {
  var plain = ""
  for char in copied.replace("\r\n", "\n").chars {
    plain.push_char(if char is '\n' | '\r' { '\n' } else if char.is_space() { ' ' } else { char })
  }

  plain
}

// A report ends at an "=" or with its line, unless the next line is indented further than its
// first.
fn report_texts(text: Str) -> List<Text> {
  var texts = List<Text>()
  var open_indent: Int? = none  // The indent of the last report, while a line could continue it.
  for line in text.lines() {
    indent = line.size - line.trim_start().size
    for at, piece in line.split('=').list() {
      if at > 0 or piece.is_blank() { open_indent = none }
      if piece.is_blank() { continue }

      // A selection often leaves out the first line's indent, so an indent alone isn't enough.
      if open_indent is some(first) and indent > first {
        groups = tokens.split(piece)
        carried = continuation.carried_over(groups)
        texts[texts.size - 1].add(" " + groups[..carried].join(" "))
        if carried < groups.size {
          texts.push(groups[carried..].join(" "))
          open_indent = indent
        }
      } else {
        texts.push(piece)
        open_indent = indent
      }
    }
  }

  texts
}
