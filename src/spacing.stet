// What counts as a space or a line end in copied text.
import ./words

pub fn is_line_end(char: Char) -> Bool {
  char is '\n' | '\r' | '\u{b}' | '\u{c}' | '\u{85}' | '\u{2028}' | '\u{2029}'
}

// Returns the text with each kind of space as " ", each line end as LF, and no byte-order mark.
pub fn normalize(copied: Str) -> Text {
  claim words.of(result) == copied_words(copied)

  without_carriage_returns(with_ascii_spacing(copied.trim_prefix("\u{feff}")))
}

// Text from a web page may have no-break spaces, and a word processor has line breaks of its own.
fn with_ascii_spacing(copied: Str) -> Text {
  claim result == spaced(copied.chars.remaining())

  var plain = ""
  for char in copied.chars {
    invariant plain.bytes + spaced(_rest.chars.remaining()) == spaced(copied.chars.remaining())

    match char {
      '\n' | '\r' => plain.push_char(char)
      // The space keeps a CR before it from making a CR LF.
      _ if is_line_end(char) => plain.add(" \n")
      else => plain.push_char(if char.is_space() { ' ' } else { char })
    }
  }

  plain
}

// Text from a terminal may end its lines in CR, and a weather bulletin ends them in CR CR LF.
// Each of those becomes one LF, and so does CR LF.
pub fn without_carriage_returns(text: Str) -> Text {
  claim words.of(result) == words.of(text) by {
    // Each of the three replacements keeps the words.
    words.of_line_feeds(text, "\r\r\n")
    words.of_line_feeds(text.bytes.replace("\r\r\n", "\n"), "\r\n")

    // The prover can find the last by itself, but a reader expects it.
    words.of_line_feeds(text.bytes.replace("\r\r\n", "\n").replace("\r\n", "\n"), "\r")
  }

  text.replace("\r\r\n", "\n").replace("\r\n", "\n").replace("\r", "\n")
}

// The words of a copied text, which any kind of space divides. A byte-order mark isn't part of it.
pub spec fn copied_words(copied: Str) -> [[u8]] {
  words.of(spaced(copied.trim_prefix("\u{feff}").chars.remaining()))
}

spec fn spaced(chars: [Char]) -> [u8] { chars.flat_map(char => plain_form(char)) }

spec fn plain_form(char: Char) -> [u8] {
  if Int(char) is 11 | 12 | 0x85 | 0x2028 | 0x2029 { return " \n" }
  if char is '\n' | '\r' or not char.is_space() { "{char}" } else { " " }
}
