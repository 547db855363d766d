// Splits a block of copied text into reports.
import ./continuation
import ./report { Report }
import ./run_on
import ./spacing
import ./tokens
import ./words

pub const max_bytes = 1_000_000

pub type TooLong {}

pub fn parse(copied: Str) -> List<Report> {
  // Text over the limit is refused, and no other text is.
  claim fails == (copied.size > 1_000_000)

  // Every copied word is in a report, once and in order, and the reports have no other words.
  claim if succeeds { words_in(result) == spacing.copied_words(copied) }

  // Rule 10: no report is hidden in another's trend or remarks.
  claim if succeeds {
    every report in result { not run_on.hides_report(report.groups) }
  }

  if copied.size > max_bytes { fail TooLong {} }
  texts = report_texts(spacing.normalize(copied))
  var reports = List<Report>()
  for at, text in texts {
    invariant words_in(reports) == words_of_all(texts[..at])

    reports.append(reports_in(text))
  }

  reports
}

// One text may be several reports that were run together.
fn reports_in(text: Str) -> List<Report> {
  claim words_in(result) == words.of(text)
  claim not result.is_empty()
  claim every report in result { not run_on.hides_report(report.groups) }

  whole = Report.parse(text)
  prove report_words(whole) == words.of(text) by {
    words.of_respaced(text)
    words.of_joined(whole.groups.map(group => group.text))
  }

  reports = run_on.divide(whole)
  proof words_of_groups(reports)
  reports
}

// A report ends at an "=" or with its line, unless the next line is indented further than its
// first.
fn report_texts(text: Str) -> List<Text> {
  claim words_of_all(result) == words.of(text)

  var texts = List<Text>()
  var open_indent: Int? = none  // The indent of the last report, while a line could continue it.
  lines = text.split('\n').list()
  for row, line in lines {
    invariant words_of_all(texts) == words_of_all(lines[..row])

    indent = line.size - line.trim_start().size
    pieces = line.split('=').list()
    for at, piece in pieces {
      invariant words_of_all(texts) == words_of_all(lines[..row]) + words_of_all(pieces[..at])

      if at > 0 or piece.is_blank() { open_indent = none }
      if piece.is_blank() {
        proof words.of_blank(piece)
        continue
      }

      // A selection often leaves out the first line's indent, so an indent alone isn't enough.
      if open_indent is some(first) and indent > first {
        if continue_report(edit texts, piece) { open_indent = indent }
      } else {
        texts.push(piece)
        open_indent = indent
      }
    }

    proof words.of_parts(line, '=')
  }

  proof words.of_parts(text, '\n')
  texts
}

// Adds an indented line to the last report, as far as any heading. Returns true if there was one.
fn continue_report(edit texts: List<Text>, line: Str) -> Bool {
  require not texts.is_empty()
  claim words_of_all(texts) == words_of_all(old texts) + words.of(line)
  claim not texts.is_empty()

  groups = tokens.split(line)
  var carried = continuation.carried_over(groups)

  // A line that starts with a time isn't a report of its own if its code ends the line above.
  if carried == 0 and run_on.finishes_heading(divide_last(edit texts), line) {
    carried = groups.size
  }

  above = groups[..carried].join(" ")
  below = groups[carried..].join(" ")
  prove words.of(above) + words.of(below) == words.of(line) by {
    words.of_respaced(line)
    words.of_joined(groups)
    words.of_joined(groups[..carried])
    words.of_joined(groups[carried..])
  }

  last = texts.size - 1
  proof words.around(texts[last], ' ', above)
  prove words_of_all(texts) == words_of_all(texts[..last]) + words.of(texts[last])
  texts[last].add(" {above}")
  prove words_of_all(texts) == words_of_all(texts[..last]) + words.of(texts[last])
  prove words_of_all(texts) == words_of_all(old texts) + words.of(above)
  if carried < groups.size { texts.push(below) }
  carried < groups.size
}

// Gives each report in the last text a text of its own, so that later lines don't read it again.
// Returns the last of them.
fn divide_last(edit texts: List<Text>) -> Report {
  require not texts.is_empty()
  claim words_of_all(texts) == words_of_all(old texts)
  claim not texts.is_empty()

  reports = reports_in(texts.remove(texts.size - 1))
  for at, report in reports {
    invariant words_of_all(texts)
      == words_of_all((old texts)[..(old texts).size - 1]) + words_in(reports[..at])
    invariant at == 0 or not texts.is_empty()

    proof words.of_joined(report.groups.map(group => group.text))
    texts.push(report.text())
  }

  reports[reports.size - 1]
}

pub spec fn words_in(reports: [Report]) -> [[u8]] {
  reports.flat_map(report => report_words(report))
}

spec fn report_words(report: Report) -> [[u8]] {
  words_of_all(report.groups.map(group => group.text))
}

spec fn words_of_all(texts: [[u8]]) -> [[u8]] { texts.flat_map(text => words.of(text)) }

proof fn words_of_groups(reports: [Report]) {
  claim words_in(reports) == words_of_all(reports.flat_map(report => run_on.texts(report.groups)))

  if reports.size > 0 { words_of_groups(reports[..reports.size - 1]) }
}
