// Lemmas for the proof that a rejected group moves no other into another report.
part of continuation

// A group that would be accepted in a heading is only rejected once the heading is over.
proof fn rejected_late(report: Report, at: Int) {
  require 0 <= at < report.groups.size and report.groups[at].is_flagged()
  require every n in 0..=at { clue(report.groups[n].text) returns _ }
  claim not decides(clue(report.groups[at].text))
  claim clue(report.groups[at].text) == :correction_or_rejected or any n in 0..at {
    clue(report.groups[n].text) is not :correction_or_rejected | :report_type
  }

  if every n in 0..at {
    clue(report.groups[n].text) is :correction_or_rejected | :report_type
  } {
    still_in_heading(report, at)
  }
}

proof fn still_in_heading(report: Report, at: Int) {
  require 0 <= at < report.groups.size
  require every n in 0..=at { clue(report.groups[n].text) returns _ }
  require every n in 0..at {
    clue(report.groups[n].text) is :correction_or_rejected | :report_type
  }

  claim every n in 0..=at {
    report.groups[n].reading == decode.read_group(report.groups[n].text, :heading)
  }

  if at > 0 { still_in_heading(report, at - 1) }
  prove every group in report.groups[..at] {
    group.reading is :rejected(_) | :accepted(:report_type | :correction, _)
  }
}
