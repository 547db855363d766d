// One report, read group by group.
import ./decode { Section }
import ./group { Group, Kind }
import ./tokens

pub data Report { groups: List<Group> }

pub fn Report.parse(text: Str) -> Report {
  claim result.groups.map(group => group.text).join(" ") == text.words().list().join(" ")

  Report { groups: read_groups(tokens.split(text)) }
}

pub fn Report.text(self) -> Text { @groups.map(group => group.text).join(" ") }

// Returns the first accepted group of this kind.
pub fn Report.text_of(self, kind: Kind) -> Str? {
  @groups.first_where(group => group.kind() == kind)?.text
}

// This is none if the station is missing or was rejected.
pub fn Report.station(self) -> Str? { @text_of(:station) }

pub fn Report.flagged_groups(self) -> List<Group> { @groups.filter(group => group.is_flagged()) }

fn read_groups(texts: [Text]) -> List<Group> {
  claim result.map(group => group.text) == texts

  // A group's reading depends on its own text and on the accepted groups before it, and no others.
  claim every at, group in result {
    group.reading == decode.read_group(group.text, section_after(accepted(result[..at])))
  }

  var groups = List<Group>(), section = Section.heading
  for text in texts {
    invariant section == section_after(accepted(groups))

    group = Group { text, reading: decode.read_group(text, section) }
    section = next_section(section, group)
    groups.push(group)
  }

  groups
}

fn next_section(section: Section, group: Group) -> Section {
  match group.reading {
    :rejected(_) | :accepted(:report_type | :correction, _) => section
    :accepted(:remarks_start | :remark, _) => :remarks
    :accepted(:trend, _) => :forecast
    :accepted(_, _) => if section == :heading { :body } else { section }
  }
}

spec fn accepted(groups: [Group]) -> [Group] {
  groups.filter(group => group.reading is :accepted(_, _))
}

spec fn section_after(groups: [Group]) -> Section {
  last = groups.last() else return :heading
  next_section(section_after(groups[..groups.size - 1]), last)
}
