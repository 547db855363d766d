// What the claims mean by the words of a text, and lemmas about them. None of this is built.

// Returns what's between the spaces, line breaks and "=" signs, apart from any run of zero-width
// characters that stands alone.
pub spec fn of(text: [u8]) -> [[u8]] {
  without_ends(text).word_list().filter(word => not is_invisible(word))
}

spec fn without_ends(text: [u8]) -> [u8] {
  text.map(byte => if byte == '=' { ' ' } else { byte })
}

spec fn is_invisible(text: [u8]) -> Bool {
  every char in utf8_chars(text) { is_blank_char(char) }
}

spec fn is_space(byte: u8) -> Bool { byte is ' ' | '\t' | '\n' | '\r' | 12 }

pub spec fn is_separator(byte: u8) -> Bool { is_space(byte) or byte == '=' }

pub proof fn around(left: [u8], separator: u8, right: [u8]) {
  require is_separator(separator)
  claim of(left + [separator] + right) == of(left) + of(right)

  spec space = without_ends([separator])[0]
  prove without_ends(left + [separator] + right)
    == without_ends(left) + [space] + without_ends(right)
}

pub proof fn of_parts(text: [u8], separator: u8) {
  require is_separator(separator)
  decreases text.size
  claim text.parts(separator).flat_map(part => of(part)) == of(text)

  spec end = text.find_or_end(separator)
  if end < text.size {
    around(text[..end], separator, text[end + 1..])
    of_parts(text[end + 1..], separator)
  }
}

pub proof fn of_joined(texts: [[u8]]) {
  claim of(texts.join(" ")) == texts.flat_map(text => of(text))

  if texts.size > 1 {
    of_joined(texts[..texts.size - 1])
    around(texts[..texts.size - 1].join(" "), ' ', texts[texts.size - 1])
  }
}

// Making each run of spaces one space keeps the words.
pub proof fn of_respaced(text: [u8]) {
  claim of(text.word_list().join(" ")) == of(text)

  of_word_list(text)
}

// So does changing how the lines end.
pub proof fn of_line_feeds(text: [u8], ending: [u8]) {
  require ending == "\r\r\n" or ending == "\r\n" or ending == "\r"
  decreases text.size
  claim of(text.replace(ending, "\n")) == of(text)

  if text.find_bytes(ending) is some(at) {
    spec rest = text[at + ending.size..]
    prove text == text[..at] + ['\r'] + text[at + 1..]
    around(text[..at], '\r', text[at + 1..])
    around("", '\n', rest)
    around("", '\r', "\n".bytes + rest)
    around(text[..at], '\n', rest.replace(ending, "\n"))
    of_line_feeds(rest, ending)
  }
}

pub proof fn of_blank(text: [u8]) {
  require is_utf8(text), is_invisible(text)
  decreases text.size
  claim of(text).size == 0

  if text.find_where(byte => is_separator(byte)) is some(at) {
    utf8_chars_cut(text, at)
    utf8_chars_cut(text, at + 1)
    around(text[..at], text[at], text[at + 1..])
    of_blank(text[..at])
    of_blank(text[at + 1..])
  }
}

proof fn of_word_list(text: [u8]) {
  decreases text.size
  claim text.word_list().flat_map(word => of(word)) == of(text)

  if text.size > 0 and is_space(text[0]) {
    around("", text[0], text[1..])
    of_word_list(text[1..])
  } else if text.size > 0 {
    spec end = text.word_end(1)
    prove text.word_list() == [text[..end]] + text[end..].word_list()
    if end < text.size {
      prove text == text[..end] + [text[end]] + text[end + 1..]
      around(text[..end], text[end], text[end + 1..])
      skip_spaces(text[end..], 1)
      of_word_list(text[end + 1..])
    }
  }
}

proof fn skip_spaces(text: [u8], count: Int) {
  require 0 <= count <= text.size, every at in 0..count { is_space(text[at]) }
  claim text.word_list() == text[count..].word_list()
}
