// Finds the reports that follow one another with no line end or "=" between them.
import ./continuation { clue }
import ./group { Group }
import ./heading
import ./report { Report }

// Starts a new report at each sound heading that comes after this one's own.
pub fn divide(take whole: Report) -> List<Report> {
  // Each group is in one report, in order.
  claim result.flat_map(report => texts(report.groups)) == texts((old whole).groups)
  claim not result.is_empty()

  var reports = List<Report>(), start = 0
  var searched = heading_end(whole.groups) else whole.groups.size
  for time in searched..whole.groups.size {
    invariant start <= searched <= time
    invariant reports.flat_map(report => texts(report.groups)) == texts(whole.groups[..start])

    code = searched + (station_for(whole.groups[searched..], time - searched) else continue)
    searched = time + 1
    while size_before_heading(whole.part(start, code)) is some(size) {
      invariant start <= code
      invariant reports.flat_map(report => texts(report.groups)) == texts(whole.groups[..start])

      reports.push(whole.part(start, start + size))
      start += size
    }
  }

  reports.push(if start == 0 { whole } else { whole.part(start, whole.groups.size) })
  reports
}

// Whether the line has the time and wind of a sound heading whose code is in the report above.
pub fn finishes_heading(above: Report, line: Str) -> Bool {
  searched = heading_end(above.groups) else return false
  groups = Report.parse("{above.text()} {line}").groups
  for time in above.groups.size..groups.size {
    if station_for(groups[searched..], time - searched) is some(code) {
      return searched + code < above.groups.size
    }
  }

  false
}

// Finds the accepted group that ends a report's own heading.
fn heading_end(groups: [Group]) -> Size? {
  groups.find_where(group => group.kind() is not none | some(:report_type | :correction | :station))
}

// If this is the time of a sound heading, returns where its station code is. A type is rejected
// after the code, and another code after the time, so by rule 3 they're passed over too.
fn station_for(groups: [Group], time: Size) -> Size? {
  require time < groups.size

  // The first test saves reading nearly every group a second time.
  if not heading.looks_like_time(groups[time].text) or clue(groups[time].text) != :time {
    return none
  }

  code = try groups[..time].find_last_where(group => {
    clue(group.text) is not :nothing | :report_type | :automated
  })

  wind = try groups[time + 1..].first_where(group => {
    clue(group.text) is not :nothing | :report_type | :automated | :station
  })

  if clue(groups[code].text) == :station and clue(wind.text) == :wind { code } else { none }
}

// Takes the groups before a sound heading's code, and returns how many of them make a report: all
// but any METAR or SPECI that leads the code. Returns none if they're all part of the heading.
fn size_before_heading(above: Report) -> Size? {
  end = try heading_end(above.groups)

  // By rule 3, a code that's rejected here doesn't come between the type and the station.
  last = above.groups.find_last_where(group => match clue(group.text) {
    :nothing => false
    :station => not group.is_flagged()
    else => true
  })

  if last is some(at) and at > end and clue(above.groups[at].text) == :report_type { return at }
  above.groups.size
}

pub spec fn texts(groups: [Group]) -> [Text] { groups.map(group => group.text) }
