// Lays reports out as text. All copied text goes through `printable` on its way to the screen.
import printf
import unicode
import unicode/wrapping
import ./conditions { Conditions, Doubt }
import ./group { Group, Kind }
import ./minimums { Minimums, is_under }
import ./remarks
import ./report { Report }

// With the mark and the gaps, these add up to 80 columns.
const group_width = 14
const label_width = 12
const explanation_width = 50

// These fit "MVFR or worse", "99,900 ft" and "14 15/16SM".
const category_width = 13
const ceiling_width = 9
const visibility_width = 10

// Explains each group of the report at this index, and then each visibility in its remarks.
pub fn explanation(reports: [Report], index: Size) -> Text {
  require index < reports.size

  groups = reports[index].groups
  var page = title(reports, index) + summary(Conditions.of(reports[index])) + "\n"
  for at, group in groups {
    if group.reading is :accepted(:remarks_start, meaning) {
      page.add(remarks_rows(group.text, meaning, groups[at + 1..]))
      break
    }

    page.add(group_rows(group))
  }

  page
}

// The row for RMK, which goes on to say how much is decoded, and the rows for all that follows it.
fn remarks_rows(keyword: Str, meaning: Str, rest: [Group]) -> Text {
  decoded = remarks.visibilities(rest)
  how_much = if decoded.is_empty() { "aren't decoded" } else { "are only partly decoded" }
  var page = rows(' ', keyword, Kind.remarks_start.label, "{meaning}, which {how_much}")

  // Remarks are free text, and read better as a sentence than as a row for each word.
  if not rest.is_empty() {
    page.add(rows(' ', "", "", rest.map(group => group.text).join(" ")))
  }

  for remark in decoded {
    page.add(rows(' ', remark.text, Kind.visibility.label, remark.meaning))
  }

  page
}

// Explains just the flagged groups, under the reports that have any.
pub fn flagged(reports: [Report]) -> Text {
  var pages = List<Text>()
  for index, report in reports {
    groups = report.flagged_groups()
    if groups.is_empty() { continue }
    pages.push(title(reports, index) + "\n" + groups.map(group => group_rows(group)).join(""))
  }

  pages.join("\n")
}

// Gives each report a line.
pub fn listing(reports: [Report]) -> Text {
  var page = ""
  for index in 0..reports.size { page.add(list_line(reports, index)) }
  page
}

// Lists the reports that are below the minimums, and then the others that are in doubt.
pub fn below(reports: [Report], minimums: Minimums) -> Text {
  // Rule 7: the page leaves out no report that's under the minimums or in doubt.
  claim every index, report in reports {
    if is_under(report, minimums) or conditions.is_in_doubt(report.groups) {
      result.contains(list_line(reports, index))
    }
  }

  findings = minimums.check(reports)
  page = list_part("Below:", reports, findings.below)
    + list_part("Can't be ruled out:", reports, findings.in_doubt)
  if page.is_empty() { "No report is below that.\n" } else { page }
}

fn list_part(heading: Str, reports: [Report], indexes: [Size]) -> Text {
  require every index in indexes { index < reports.size }
  claim every index in indexes { result.contains(list_line(reports, index)) }

  if indexes.is_empty() { return "" }
  var page = "{heading}\n"
  for index in indexes { page.add(list_line(reports, index)) }
  page
}

fn list_line(reports: [Report], index: Size) -> Text {
  require index < reports.size

  report = reports[index]
  found = Conditions.of(report)
  ceiling = found.ceiling.map(feet => "{feet.with_commas()} ft") else "-"
  flags = report.flagged_groups().size
  columns: List<Text> = [
    "{index + 1}".pad_start("{reports.size}".size),
    report.station() else "????",
    report.text_of(:time) else "no time",
    found.category().pad_end(category_width),
    ceiling.pad_end(ceiling_width),
    printable(found.visibility?.text else "-").pad_end(visibility_width),
    if flags == 0 { "" } else { "{flags} flagged" },
  ]
  "{columns.join("  ").trim_end()}\n"
}

fn title(reports: [Report], index: Size) -> Text {
  require index < reports.size

  report = reports[index]
  station = report.station() else "no station"
  "Report {index + 1} of {reports.size}: {station}\n{printable(report.text())}\n"
}

fn summary(found: Conditions) -> Text {
  ceiling = found.ceiling.map(feet => "ceiling {feet.with_commas()} feet") else "no ceiling found"
  visibility = found.visibility.map(seen => "visibility {seen.text}") else "no visibility found"
  var lines = "{found.category()}: {ceiling}, {printable(visibility)}\n"
  if found.doubt is some(doubt) { lines.add("In doubt: {printable(reason_for(doubt))}\n") }
  lines
}

fn reason_for(doubt: Doubt) -> Text {
  match doubt {
    :flagged(group) => "{group} is flagged, and may hide worse weather"
    :unmeasured_visibility(group) => "{group} is a visibility that wasn't measured"
    :open_ended_visibility(group) => "{group} doesn't say how low the visibility is"
    :unmeasured_cloud(group) => "{group} may be a ceiling, but wasn't fully measured"
    :after_observation(group) =>
      "{group} comes after the temperature or pressure, and isn't counted"
    :no_visibility_group => "the observation has no visibility group"
    :no_cloud_group => "the observation has no cloud group"
    :cut_short => "no temperature or pressure ends the observation, so it may be cut short"
  }
}

fn group_rows(group: Group) -> Text {
  match group.reading {
    :accepted(kind, meaning) => rows(' ', group.text, kind.label, meaning)
    :rejected(problem) => rows('!', group.text, problem.label(), problem.explanation())
  }
}

// A group that's too wide for its column gets a row to itself, and is never cut short.
fn rows(mark: Char, group: Str, label: Str, explained: Str) -> Text {
  var page = "", start = "{mark} {unicode.pad_end(printable(group), group_width)}"
  if unicode.display_width(start) > group_width + 2 {
    page.add("{start}\n")
    start = " ".repeat(group_width + 2)
  }

  start.add(" {label.pad_end(label_width)} ")
  lines = wrapping.at_spaces(
    printable(explained),
    F64(explanation_width),
    word => F64(unicode.display_width(word)),
  )
  for line in lines {
    page.add("{start}{line}\n")
    start = " ".repeat(group_width + label_width + 4)
  }

  page
}

fn printable(text: Str) -> Text { printf.replace_control_chars(text) }
