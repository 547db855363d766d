// Lays reports out as text. All copied text goes through `printable` on its way to the screen.
import printf
import unicode
import unicode/wrapping
import ./group { Group }
import ./report { Report }

// With the mark and the gaps, these add up to 80 columns.
const group_width = 14
const label_width = 12
const explanation_width = 50

// Explains each group of the report at this index.
pub fn explanation(reports: [Report], index: Size) -> Text {
  require index < reports.size

  groups = reports[index].groups
  var page = title(reports, index) + "\n"
  for group in groups {
    if group.kind() != :remark { page.add(group_rows(group)) }
  }

  // Remarks are free text, and read better as a sentence than as a row for each word.
  remarks = groups.filter(group => group.kind() == :remark).map(group => group.text)
  if not remarks.is_empty() { page.add(rows(' ', "", "", remarks.join(" "))) }
  page
}

// Explains just the flagged groups, under the reports that have any.
pub fn flagged(reports: [Report]) -> Text {
  var pages = List<Text>()
  for index, report in reports {
    groups = report.flagged_groups()
    if groups.is_empty() { continue }
    pages.push(title(reports, index) + "\n" + groups.map(group => group_rows(group)).join(""))
  }

  pages.join("\n")
}

// Gives each report a line.
pub fn listing(reports: [Report]) -> Text {
  width = "{reports.size}".size
  var page = ""
  for index, report in reports {
    number = "{index + 1}".pad_start(width)
    time = report.text_of(:time) else "no time"
    flags = report.flagged_groups().size
    note = if flags == 0 { "" } else { "  {flags} flagged" }
    page.add("{number}  {(report.station() else "????")}  {time}{note}\n")
  }

  page
}

fn title(reports: [Report], index: Size) -> Text {
  require index < reports.size

  report = reports[index]
  station = report.station() else "no station"
  "Report {index + 1} of {reports.size}: {station}\n{printable(report.text())}\n"
}

fn group_rows(group: Group) -> Text {
  match group.reading {
    :accepted(kind, meaning) => rows(' ', group.text, kind.label, meaning)
    :rejected(problem) => rows('!', group.text, problem.label(), problem.explanation())
  }
}

// A group that's too wide for its column gets a row to itself, and is never cut short.
fn rows(mark: Char, group: Str, label: Str, explained: Str) -> Text {
  var page = "", start = "{mark} {unicode.pad_end(printable(group), group_width)}"
  if unicode.display_width(start) > group_width + 2 {
    page.add("{start}\n")
    start = " ".repeat(group_width + 2)
  }

  start.add(" {label.pad_end(label_width)} ")
  lines = wrapping.at_spaces(
    printable(explained),
    F64(explanation_width),
    word => F64(unicode.display_width(word)),
  )
  for line in lines {
    page.add("{start}{line}\n")
    start = " ".repeat(group_width + label_width + 4)
  }

  page
}

fn printable(text: Str) -> Text { printf.replace_control_chars(text) }
