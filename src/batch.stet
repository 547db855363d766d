// Splits a block of copied text into reports.
import ./continuation
import ./report { Report }
import ./run_on
import ./tokens
import ./words

pub const max_bytes = 1_000_000

pub type TooLong {}

pub fn parse(copied: Str) -> List<Report> {
  // Text over the limit is refused, and no other text is.
  claim fails == (copied.size > 1_000_000)

  // Every copied word is in a report, once and in order, and the reports have no other words.
  claim if succeeds { words_in(result) == copied_words(copied) }

  // Rule 10: no report is hidden in another's trend or remarks.
  claim if succeeds {
    every report in result { not run_on.hides_report(report.groups) }
  }

  if copied.size > max_bytes { fail TooLong {} }
  texts = report_texts(with_plain_line_ends(with_plain_spaces(copied.trim_prefix("\u{feff}"))))
  var reports = List<Report>()
  for at, text in texts {
    invariant words_in(reports) == words_of_all(texts[..at])

    reports.append(reports_in(text))
  }

  reports
}

// One text may be several reports that were run together.
fn reports_in(text: Str) -> List<Report> {
  claim words_in(result) == words.of(text)
  claim not result.is_empty()
  claim every report in result { not run_on.hides_report(report.groups) }

  whole = Report.parse(text)
  prove report_words(whole) == words.of(text) by {
    words.of_respaced(text)
    words.of_joined(whole.groups.map(group => group.text))
  }

  reports = run_on.divide(whole)
  proof words_of_groups(reports)
  reports
}

// Text from a web page may have no-break spaces, and a word processor has line breaks of its own.
fn with_plain_spaces(copied: Str) -> Text {
  claim result == spaced(copied.chars.remaining())

  var plain = ""
  for char in copied.chars {
    invariant plain.bytes + spaced(_rest.chars.remaining()) == spaced(copied.chars.remaining())

    match char {
      '\n' | '\r' => plain.push_char(char)
      // The space keeps a CR before it from making a CR LF.
      _ if is_line_end(char) => plain.add(" \n")
      else => plain.push_char(if char.is_space() { ' ' } else { char })
    }
  }

  plain
}

pub fn is_line_end(char: Char) -> Bool {
  char is '\n' | '\r' | '\u{b}' | '\u{c}' | '\u{85}' | '\u{2028}' | '\u{2029}'
}

// Text from a terminal may end its lines in CR, and a weather bulletin ends them in CR CR LF.
pub fn with_plain_line_ends(text: Str) -> Text {
  claim words.of(result) == words.of(text) by {
    // Each of the three replacements keeps the words.
    words.of_line_feeds(text, "\r\r\n")
    words.of_line_feeds(text.bytes.replace("\r\r\n", "\n"), "\r\n")

    // The prover can find the last by itself, but a reader expects it.
    words.of_line_feeds(text.bytes.replace("\r\r\n", "\n").replace("\r\n", "\n"), "\r")
  }

  text.replace("\r\r\n", "\n").replace("\r\n", "\n").replace("\r", "\n")
}

// A report ends at an "=" or with its line, unless the next line is indented further than its
// first.
fn report_texts(text: Str) -> List<Text> {
  claim words_of_all(result) == words.of(text)

  var texts = List<Text>()
  var open_indent: Int? = none  // The indent of the last report, while a line could continue it.
  lines = text.split('\n').list()
  for row, line in lines {
    invariant words_of_all(texts) == words_of_all(lines[..row])

    indent = line.size - line.trim_start().size
    pieces = line.split('=').list()
    for at, piece in pieces {
      invariant words_of_all(texts) == words_of_all(lines[..row]) + words_of_all(pieces[..at])

      if at > 0 or piece.is_blank() { open_indent = none }
      if piece.is_blank() {
        proof words.of_blank(piece)
        continue
      }

      // A selection often leaves out the first line's indent, so an indent alone isn't enough.
      if open_indent is some(first) and indent > first {
        if continue_report(edit texts, piece) { open_indent = indent }
      } else {
        texts.push(piece)
        open_indent = indent
      }
    }

    proof words.of_parts(line, '=')
  }

  proof words.of_parts(text, '\n')
  texts
}

// Adds an indented line to the last report, as far as any heading. Returns true if there was one.
fn continue_report(edit texts: List<Text>, line: Str) -> Bool {
  require not texts.is_empty()
  claim words_of_all(texts) == words_of_all(old texts) + words.of(line)
  claim not texts.is_empty()

  groups = tokens.split(line)
  var carried = continuation.carried_over(groups)

  // A line that starts with a time isn't a report of its own if its code ends the line above.
  if carried == 0 and run_on.finishes_heading(divide_last(edit texts), line) {
    carried = groups.size
  }

  above = groups[..carried].join(" ")
  below = groups[carried..].join(" ")
  prove words.of(above) + words.of(below) == words.of(line) by {
    words.of_respaced(line)
    words.of_joined(groups)
    words.of_joined(groups[..carried])
    words.of_joined(groups[carried..])
  }

  last = texts.size - 1
  proof words.around(texts[last], ' ', above)
  prove words_of_all(texts) == words_of_all(texts[..last]) + words.of(texts[last])
  texts[last].add(" {above}")
  prove words_of_all(texts) == words_of_all(texts[..last]) + words.of(texts[last])
  prove words_of_all(texts) == words_of_all(old texts) + words.of(above)
  if carried < groups.size { texts.push(below) }
  carried < groups.size
}

// Gives each report in the last text a text of its own, so that later lines don't read it again.
// Returns the last of them.
fn divide_last(edit texts: List<Text>) -> Report {
  require not texts.is_empty()
  claim words_of_all(texts) == words_of_all(old texts)
  claim not texts.is_empty()

  reports = reports_in(texts.remove(texts.size - 1))
  for at, report in reports {
    invariant words_of_all(texts)
      == words_of_all((old texts)[..(old texts).size - 1]) + words_in(reports[..at])
    invariant at == 0 or not texts.is_empty()

    proof words.of_joined(report.groups.map(group => group.text))
    texts.push(report.text())
  }

  reports[reports.size - 1]
}

// The words of a copied text, which any kind of space divides. A byte-order mark isn't part of it.
pub spec fn copied_words(copied: Str) -> [[u8]] {
  words.of(spaced(copied.trim_prefix("\u{feff}").chars.remaining()))
}

spec fn spaced(chars: [Char]) -> [u8] { chars.flat_map(char => plain_form(char)) }

spec fn plain_form(char: Char) -> [u8] {
  if Int(char) is 11 | 12 | 0x85 | 0x2028 | 0x2029 { return " \n" }
  if char is '\n' | '\r' or not char.is_space() { "{char}" } else { " " }
}

pub spec fn words_in(reports: [Report]) -> [[u8]] {
  reports.flat_map(report => report_words(report))
}

spec fn report_words(report: Report) -> [[u8]] {
  words_of_all(report.groups.map(group => group.text))
}

spec fn words_of_all(texts: [[u8]]) -> [[u8]] { texts.flat_map(text => words.of(text)) }

proof fn words_of_groups(reports: [Report]) {
  claim words_in(reports) == words_of_all(reports.flat_map(report => run_on.texts(report.groups)))

  if reports.size > 0 { words_of_groups(reports[..reports.size - 1]) }
}
