// Finds the reports that follow one another in a passage, with no line end or "=" between them.
// Each starts at a sound heading: a station code, a time and a wind.
part proofs/run_on

import ./group { Group }
import ./heading
import ./heading_clue { Clue, clue }
import ./report { Report }
import ./tokens

// Starts a new report at each sound heading that comes after this one's own.
pub fn divide(take whole: Report) -> List<Report> {
  // Each group is in one report, in order.
  claim result.flat_map(report => texts(report.groups)) == texts((old whole).groups)
  claim not result.is_empty()

  // Rule 10: none has a sound heading in its trend or remarks.
  claim every report in result { not hides_report(report.groups) }

  var reports = List<Report>(), start = 0
  while report_ended_by_heading(whole, start) is some(report) {
    decreases whole.groups.size - start
    invariant reports.flat_map(each => texts(each.groups)) == texts(whole.groups[..start])

    start += report.groups.size
    reports.push(report)
  }

  last = if start == 0 { whole } else { whole.part(start, whole.groups.size) }
  proof part_hides_none(old whole, start, (old whole).groups.size, last)
  reports.push(last)
  reports
}

// Returns the report that starts here, unless it runs to the end of the passage.
fn report_ended_by_heading(whole: Report, start: Size) -> Report? {
  require start <= whole.groups.size
  claim if result is some(report) {
    start < start + report.groups.size <= whole.groups.size
      and texts(report.groups) == texts(whole.groups[start..start + report.groups.size])
      and not hides_report(report.groups)
  }

  claim if result is none {
    every time in start..whole.groups.size { not is_hidden(clues(whole.groups), start, time) }
  }

  // Most passages are one report, whose own heading isn't worth looking at.
  first = if start == 0 { (try heading_end(whole)) + 1 } else { start }
  for time in first..whole.groups.size {
    invariant every earlier in start..time { not is_hidden(clues(whole.groups), start, earlier) }

    proof headings_from(whole.groups, start)
    code = start + (station_for(whole.groups[start..], time - start) else continue)
    report = report_before_heading(whole.part(start, code)) else continue
    proof part_hides_none(whole, start, start + report.groups.size, report)
    return report
  }

  none
}

// Whether the line has the time and wind of a sound heading whose code is in the passage above, so
// that `divide` would start a report there.
pub fn finishes_heading(above: Report, line: [Text]) -> Bool {
  proved require tokens.is_rightly_joined(line)

  code = last_code(above.groups) else return false

  // This looks from the end, so that a long passage isn't searched again for each of its lines.
  if above.groups[..code].find_last_where(group => ends_heading(group)) is none { return false }

  var joined = above.part(code, above.groups.size)
  joined.add_line(line)
  time = joined.groups.find_where(group => is_time(group)) else return false
  station_for(joined.groups, time) == 0
}

// Finds the group that ends a report's own heading.
fn heading_end(report: Report) -> Size? {
  claim if result is some(end) { end < report.groups.size }
  claim every at in 0..(result else report.groups.size) { clue(report.groups[at].text) != :other }

  report.groups.find_where(group => ends_heading(group))
}

fn ends_heading(group: Group) -> Bool {
  group.kind() is not none | some(:report_type | :correction | :station)
}

// If this is the time of a sound heading, returns where its station code is.
fn station_for(groups: [Group], time: Size) -> Size? {
  require time < groups.size
  claim every code in 0..time { (result == code) == is_heading(clues(groups), code, time) }

  prove clues(groups[time + 1..]) == clues(groups)[time + 1..]
  if is_time(groups[time]) and starts_with_wind(groups[time + 1..]) {
    last_code(groups[..time])
  } else {
    none
  }
}

fn is_time(group: Group) -> Bool {
  // The first test saves reading nearly every group a second time.
  heading.looks_like_time(group.text) and clue(group.text) == :time
}

// Finds the code that a time after these groups would belong to. A type is rejected after the code,
// so by rule 3 it's passed over too.
fn last_code(groups: [Group]) -> Size? {
  claim if result is some(code) { code < groups.size }
  claim every code in 0..groups.size {
    (result == code)
      == (clue(groups[code].text) == :station and every at in code + 1..groups.size {
        clue(groups[at].text) is :correction_or_rejected | :report_type | :auto
      })
  }

  for at, group in reverse groups {
    match clue(group.text) {
      :station => return at
      :correction_or_rejected | :report_type | :auto => {}
      :time | :nil | :wind | :other => return none
    }
  }

  none
}

// Takes the groups after a time. A type or a code is rejected there, and so is passed over.
fn starts_with_wind(groups: [Group]) -> Bool {
  claim result == has_wind(clues(groups), 0)

  for group in groups {
    match clue(group.text) {
      :wind => return true
      :correction_or_rejected | :report_type | :auto | :station => {}
      :time | :nil | :other => return false
    }
  }

  false
}

// Takes the groups before a sound heading's code, and returns the report that they make. Returns
// none if they're all part of that heading.
//
// A METAR or SPECI that leads the code is left for the next report. That may yet end at the same
// heading, as METAR ABCD TSRA does before KDEN, since TSRA is only accepted once ABCD is a station.
fn report_before_heading(take above: Report) -> Report? {
  claim if result is some(report) {
    report.groups.size > 0 and texts(report.groups).is_prefix_of(texts((old above).groups))
  }

  claim if result is none {
    every group in (old above).groups { clue(group.text) != :other }
  }

  end = try heading_end(above)

  // By rule 3, a code that's rejected here doesn't come between the type and the station.
  last = above.groups.find_last_where(group => match clue(group.text) {
    :correction_or_rejected => false
    :station => not group.is_flagged()
    else => true
  })

  if last is some(at) and at > end and clue(above.groups[at].text) == :report_type {
    return above.part(0, at)
  }

  above
}

pub spec fn texts(groups: [Group]) -> [Text] { groups.map(group => group.text) }

pub spec fn hides_report(groups: [Group]) -> Bool {
  any time in 0..groups.size { is_hidden(clues(groups), 0, time) }
}

// Whether a report from `start` has a sound heading with this time, after a group that's no part of
// a heading. RMK and the trends are such groups.
spec fn is_hidden(clues: [Clue], start: Int, time: Int) -> Bool {
  0 <= start and any code in start..time {
    is_heading(clues, code, time) and any at in start..code { clues[at] == :other }
  }
}

spec fn clues(groups: [Group]) -> [Clue] { groups.map(group => clue(group.text)) }

// The claims' own account of a sound heading, with its code and its time at these places.
spec fn is_heading(clues: [Clue], code: Int, time: Int) -> Bool {
  0 <= code < time < clues.size
    and clues[code] == :station
    and clues[time] == :time
    and (every at in code + 1..time { clues[at] is :correction_or_rejected | :report_type | :auto })
    and has_wind(clues, time + 1)
}

spec fn has_wind(clues: [Clue], start: Int) -> Bool {
  0 <= start and any wind in start..clues.size {
    clues[wind] == :wind and every at in start..wind {
      clues[at] is :correction_or_rejected | :report_type | :auto | :station
    }
  }
}
