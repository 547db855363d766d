// Splits a block of copied text into reports. Where each one starts is decided in three steps:
// 1. spacing makes every kind of space and line end plain.
// 2. `passages` cuts the text at each "=" and line end, except where a line is indented. There
//    continuation decides how much of the line belongs to the passage above.
// 3. run_on divides each passage that's several reports run together.
// A passage is read as if it were one report, as it usually is, and so it's kept as a Report.
import ./continuation
import ./report { Report }
import ./run_on
import ./spacing
import ./tokens
import ./words

pub const max_bytes = 1_000_000

pub type TooLong {}

pub fn parse(copied: Str) -> List<Report> {
  // Text over the limit is refused, and no other text is.
  claim fails == (copied.size > 1_000_000)

  // Every copied word is in a report, once and in order, and the reports have no other words.
  claim if succeeds { words_in(result) == spacing.copied_words(copied) }

  // Rule 10: no report is hidden in another's trend or remarks.
  claim if succeeds {
    every report in result { not run_on.hides_report(report.groups) }
  }

  if copied.size > max_bytes { fail TooLong {} }
  var reports = List<Report>()
  found = passages(spacing.normalize(copied))
  spec all = found
  for at, passage in take found {
    invariant words_in(reports) == words_in(all[..at])

    divided = run_on.divide(passage)
    proof words_of_groups(divided)
    reports.append(divided)
  }

  reports
}

// A passage ends at an "=" or with its line, unless the next line is indented further than its
// first.
fn passages(text: Str) -> List<Report> {
  claim words_in(result) == words.of(text)

  var found = List<Report>()
  var open_indent: Int? = none  // The indent of the last passage, while a line could continue it.
  lines = text.split('\n').list()
  for row, line in lines {
    invariant words_in(found) == words_of_all(lines[..row])

    indent = line.size - line.trim_start().size
    pieces = line.split('=').list()
    for at, piece in pieces {
      invariant words_in(found) == words_of_all(lines[..row]) + words_of_all(pieces[..at])

      if at > 0 or piece.is_blank() { open_indent = none }
      if piece.is_blank() {
        proof words.of_blank(piece)
        continue
      }

      // A selection often leaves out the first line's indent, so an indent alone isn't enough.
      if open_indent is some(first) and indent > first {
        if continue_passage(edit found, piece) { open_indent = indent }
      } else {
        found.push(start_passage(piece))
        open_indent = indent
      }
    }

    proof words.of_parts(line, '=')
  }

  proof words.of_parts(text, '\n')
  found
}

fn start_passage(text: Str) -> Report {
  claim report_words(result) == words.of(text) by {
    words.of_respaced(text)
    words.of_joined(result.groups.map(group => group.text))
  }

  Report.parse(text)
}

// Adds an indented line to the last passage, as far as any heading of its own, which starts a new
// one. Returns true if it did.
fn continue_passage(edit found: List<Report>, line: Str) -> Bool {
  require not found.is_empty()
  claim words_in(found) == words_in(old found) + words.of(line)
  claim not found.is_empty()

  var above = tokens.split(line)
  prove words_of_all(above) == words.of(line) by { words.of_respaced(line) }

  last = found.size - 1
  below = above.split_off(continuation.carried_over(found[last], above))
  prove words_in(found) == words_in(found[..last]) + report_words(found[last])
  proof words.of_joined(run_on.texts(found[last].groups) + above)
  found[last].add_line(above)
  proof words.of_joined(run_on.texts(found[last].groups))
  prove words_in(found) == words_in(found[..last]) + report_words(found[last])
  if below.is_empty() { return false }

  found.push(Report.of(below))
  true
}

pub spec fn words_in(reports: [Report]) -> [[u8]] {
  reports.flat_map(report => report_words(report))
}

spec fn report_words(report: Report) -> [[u8]] {
  words_of_all(report.groups.map(group => group.text))
}

spec fn words_of_all(texts: [[u8]]) -> [[u8]] { texts.flat_map(text => words.of(text)) }

proof fn words_of_groups(reports: [Report]) {
  claim words_in(reports) == words_of_all(reports.flat_map(report => run_on.texts(report.groups)))

  if reports.size > 0 { words_of_groups(reports[..reports.size - 1]) }
}
