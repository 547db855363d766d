// One report, read group by group.
part proofs/report

import ./decode { Section }
import ./group { Group, Kind }
import ./heading
import ./tokens

// `section` is the one that a further group would be read in.
pub type Report { pub readonly groups: List<Group>, section: Section }
  // Words are only ever joined as a whole number and a fraction, and those two always are.
  claim every group in @groups {
    not group.text.has(' ') or tokens.is_split_visibility(group.text)
  }
  claim every at in 1..@groups.size {
    not tokens.is_whole_and_fraction(@groups[at - 1].text, @groups[at].text)
  }

  // A group's reading depends on its own text and on the accepted groups before it, and no others.
  claim is_read_in_order(@groups)
  claim @section == section_after(accepted(@groups))

pub fn Report.parse(text: Str) -> Report {
  claim result.groups.map(group => group.text).join(" ") == text.words().list().join(" ")

  Report.of(tokens.split(text))
}

// Reads a report from the texts of its groups.
pub fn Report.of(take texts: List<Text>) -> Report {
  proved require tokens.is_rightly_joined(texts)
  claim result.groups.map(group => group.text) == old texts

  var groups = List<Group>(), section = Section.heading
  read_groups(texts, edit groups, edit section)
  Report { groups, section }
}

// Reads on into the next line of a wrapped report, given the texts of its groups.
pub fn Report.add_line(edit self, take texts: List<Text>) {
  proved require tokens.is_rightly_joined(texts)
  claim @groups.map(group => group.text).join(" ")
    == ((old @groups).map(group => group.text) + old texts).join(" ")

  if @groups.last() is some(whole)
      and edit texts.first() is some(fraction)
      and tokens.belong_together(whole.text, fraction) {
    proof join_absorbs_space(
      @groups[..@groups.size - 1].map(group => group.text),
      whole.text,
      old texts,
    )

    // A whole number by itself starts no section, so it can be read again with its fraction.
    fraction = "{whole.text} {fraction}"
    _ = @groups.pop()
  }

  read_groups(texts, edit @groups, edit @section)
}

// Reads some of the groups afresh, as a report of their own.
pub fn Report.part(self, start: Size, end: Size) -> Report {
  require start <= end <= @groups.size
  claim result.groups.map(group => group.text) == @groups[start..end].map(group => group.text)

  Report.of(@groups[start..end].map(group => group.text))
}

pub fn Report.text(self) -> Text { @groups.map(group => group.text).join(" ") }

// Returns the first accepted group of this kind.
pub fn Report.text_of(self, kind: Kind) -> Str? {
  @groups.first_where(group => group.kind() == kind)?.text
}

// This is none if the station is missing or was rejected.
pub fn Report.station(self) -> Str? {
  // It's only capitals and digits, so it's safe to print as it is.
  claim if result is some(code) { heading.is_sound_station(code) }

  @text_of(:station)
}

pub fn Report.flagged_groups(self) -> List<Group> {
  claim result == @groups.filter(group => group.reading is :rejected(_))

  @groups.filter(group => group.is_flagged())
}

// Adds a group for each text, and moves the section on.
fn read_groups(take texts: List<Text>, edit groups: List<Group>, edit section: Section) {
  proved require is_read_in_order(groups) and section == section_after(accepted(groups))
  claim groups.map(group => group.text) == (old groups).map(group => group.text) + old texts
  claim is_read_in_order(groups) and section == section_after(accepted(groups))

  groups.reserve(texts.size)
  for text in take texts {
    invariant section == section_after(accepted(groups))

    reading = decode.read_group(text, section)
    group = Group { text, reading }
    section = next_section(section, group)
    groups.push(group)
  }
}

fn next_section(section: Section, group: Group) -> Section {
  match group.reading {
    :rejected(_) | :accepted(:report_type | :correction, _) => section
    :accepted(:remarks_start | :remark, _) => :remarks
    :accepted(:trend, _) => :forecast
    :accepted(_, _) => if section == :heading { :body } else { section }
  }
}

// Rule 3: take a rejected group out of a report, and each of the others is read just as it was.
pub proof fn rejected_group_changes_no_other(report: Report, at: Size, shorter: Report) {
  require at < report.groups.size and report.groups[at].is_flagged()
  require shorter.groups.map(group => group.text)
    == report.groups.without(at).map(group => group.text)

  claim shorter.groups == report.groups.without(at)

  still_in_order_without(report.groups, at)
  texts_decide_readings(shorter.groups, report.groups.without(at))
}

// Cut a report short, and the groups that are left are read just as they were.
pub proof fn later_groups_change_no_earlier(report: Report, at: Size, shorter: Report) {
  require at <= report.groups.size
  require shorter.groups.map(group => group.text) == report.groups[..at].map(group => group.text)

  claim shorter.groups == report.groups[..at]

  texts_decide_readings(shorter.groups, report.groups[..at])
}

spec fn is_read_in_order(groups: [Group]) -> Bool {
  every at, group in groups {
    section = section_after(accepted(groups[..at]))
    decode.read_group(group.text, section) returns _
      and group.reading == decode.read_group(group.text, section)
  }
}

spec fn accepted(groups: [Group]) -> [Group] {
  groups.filter(group => group.reading is :accepted(_, _))
}

// The claims' own account of where each section starts, which doesn't use `next_section`.
spec fn section_after(groups: [Group]) -> Section {
  if groups.any(group => group.reading is :accepted(:remarks_start, _)) {
    :remarks
  } else if groups.any(group => group.reading is :accepted(:trend, _)) {
    :forecast
  } else if groups.all(group => group.reading is :accepted(:report_type | :correction, _)) {
    :heading
  } else {
    :body
  }
}
