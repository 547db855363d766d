// Finds the reports that follow one another with no line end or "=" between them.
part proofs/run_on

import ./group { Group }
import ./heading
import ./heading_clue { Clue, clue }
import ./report { Report }

// Starts a new report at each sound heading that comes after this one's own.
pub fn divide(take whole: Report) -> List<Report> {
  // Each group is in one report, in order.
  claim result.flat_map(report => texts(report.groups)) == texts((old whole).groups)
  claim not result.is_empty()

  // Rule 10: none has a sound heading in its trend or remarks.
  claim every report in result { not hides_report(report.groups) }

  var reports = List<Report>(), start = 0
  while report_ended_by_heading(whole, start) is some(report) {
    decreases whole.groups.size - start
    invariant start <= whole.groups.size
    invariant reports.flat_map(each => texts(each.groups)) == texts(whole.groups[..start])
    invariant every each in reports { not hides_report(each.groups) }

    start += report.groups.size
    reports.push(report)
  }

  last = if start == 0 { whole } else { whole.part(start, whole.groups.size) }
  proof part_hides_none(old whole, start, (old whole).groups.size, last)
  reports.push(last)
  reports
}

// Returns the report that starts here, unless it runs to the end of the passage.
fn report_ended_by_heading(whole: Report, start: Size) -> Report? {
  require start <= whole.groups.size
  claim if result is some(report) {
    start < start + report.groups.size <= whole.groups.size
      and texts(report.groups) == texts(whole.groups[start..start + report.groups.size])
      and not hides_report(report.groups)
  }

  claim if result is none {
    every time in start..whole.groups.size { not is_hidden(clues(whole.groups), start, time) }
  }

  // Most passages are one report, whose own heading isn't worth looking at.
  first = if start == 0 { (try heading_end(whole)) + 1 } else { start }
  for time in first..whole.groups.size {
    invariant every earlier in start..time { not is_hidden(clues(whole.groups), start, earlier) }

    proof headings_from(whole.groups, start)
    code = start + (station_for(whole.groups[start..], time - start) else continue)
    report = report_before_heading(whole.part(start, code)) else continue
    proof part_hides_none(whole, start, start + report.groups.size, report)
    return report
  }

  none
}

// Whether the line has the time and wind of a sound heading whose code is in the report above.
pub fn finishes_heading(above: Report, line: Str) -> Bool {
  searched = heading_end(above) else return false
  groups = Report.parse("{above.text()} {line}").groups
  for time in above.groups.size..groups.size {
    if station_for(groups[searched..], time - searched) is some(code) {
      return searched + code < above.groups.size
    }
  }

  false
}

// Finds the accepted group that ends a report's own heading.
fn heading_end(report: Report) -> Size? {
  claim if result is some(end) { end < report.groups.size }
  claim every at in 0..(result else report.groups.size) { clue(report.groups[at].text) != :other }

  report.groups.find_where(
    group => group.kind() is not none | some(:report_type | :correction | :station)
  )
}

// If this is the time of a sound heading, returns where its station code is. A type is rejected
// after the code, and another code after the time, so by rule 3 they're passed over too.
fn station_for(groups: [Group], time: Size) -> Size? {
  require time < groups.size
  claim every code in 0..time { (result == code) == is_heading(clues(groups), code, time) }

  // The first test saves reading nearly every group a second time.
  if not heading.looks_like_time(groups[time].text) or clue(groups[time].text) != :time {
    return none
  }

  code = try groups[..time].find_last_where(group => {
    clue(group.text) is not :correction_or_rejected | :report_type | :auto
  })

  wind = try groups[time + 1..].first_where(group => {
    clue(group.text) is not :correction_or_rejected | :report_type | :auto | :station
  })

  if clue(groups[code].text) == :station and clue(wind.text) == :wind { code } else { none }
}

// Takes the groups before a sound heading's code, and returns the report that they make. Returns
// none if they're all part of that heading.
//
// A METAR or SPECI that leads the code is left for the next report. That may yet end at the same
// heading, as METAR ABCD TSRA does before KDEN, since TSRA is only accepted once ABCD is a station.
fn report_before_heading(take above: Report) -> Report? {
  claim if result is some(report) {
    report.groups.size > 0 and texts(report.groups).is_prefix_of(texts((old above).groups))
  }

  claim if result is none {
    every group in (old above).groups { clue(group.text) != :other }
  }

  end = try heading_end(above)

  // By rule 3, a code that's rejected here doesn't come between the type and the station.
  last = above.groups.find_last_where(group => match clue(group.text) {
    :correction_or_rejected => false
    :station => not group.is_flagged()
    else => true
  })

  if last is some(at) and at > end and clue(above.groups[at].text) == :report_type {
    return above.part(0, at)
  }

  above
}

pub spec fn texts(groups: [Group]) -> [Text] { groups.map(group => group.text) }

pub spec fn hides_report(groups: [Group]) -> Bool {
  any time in 0..groups.size { is_hidden(clues(groups), 0, time) }
}

// Whether a report from `start` has a sound heading with this time, after a group that's no part of
// a heading. RMK and the trends are such groups.
spec fn is_hidden(clues: [Clue], start: Int, time: Int) -> Bool {
  0 <= start and any code in start..time {
    is_heading(clues, code, time) and any at in start..code { clues[at] == :other }
  }
}

spec fn clues(groups: [Group]) -> [Clue] { groups.map(group => clue(group.text)) }

// The claims' own account of a sound heading, with its code and its time at these places.
spec fn is_heading(clues: [Clue], code: Int, time: Int) -> Bool {
  0 <= code < time < clues.size
    and clues[code] == :station
    and clues[time] == :time
    and (every at in code + 1..time { clues[at] is :correction_or_rejected | :report_type | :auto })
    and any wind in time + 1..clues.size {
      clues[wind] == :wind and every at in time + 1..wind {
        clues[at] is :correction_or_rejected | :report_type | :auto | :station
      }
    }
}
