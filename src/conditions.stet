// What a report says of flying conditions: its ceiling, visibility and flight category, and whether
// they're in doubt.
import ./cloud
import ./group { Group }
import ./report { Report }
import ./visibility { Distance, meters_per_mile }

// A visibility group as it was written, and what it measured.
pub data Visibility { text: Text, distance: Distance }

// Why the weather may be worse than the ceiling and the visibility say.
pub type Doubt =
  | flagged(group: Text)
  | unmeasured_visibility(group: Text)
  | open_ended_visibility(group: Text)
  | unmeasured_cloud(group: Text)
  | after_observation(group: Text)
  | no_visibility_group
  | no_cloud_group
  | cut_short

// The ceiling is in feet.
pub data Conditions { ceiling: Int?, visibility: Visibility?, doubt: Doubt? }

table Category | label: Str | label_in_doubt: Str {
  low_ifr      | "LIFR"     | "LIFR"
  ifr          | "IFR"      | "IFR or worse"
  marginal_vfr | "MVFR"     | "MVFR or worse"
  vfr          | "VFR"      | "unknown"
}

pub fn Conditions.of(report: Report) -> Conditions {
  groups = before_trend_and_remarks(report.groups)
  end = groups.find_where(group => group.kind() is some(:temperature | :pressure)) else groups.size
  observation = groups[..end]
  Conditions {
    ceiling: lowest_ceiling(observation),
    visibility: lowest_visibility(observation),
    doubt: first_doubt(observation, groups[end..]),
  }
}

// The flight category as it's shown, such as "IFR", or in doubt "IFR or worse".
pub fn Conditions.category(self) -> Str {
  category: Category = if @is_below(500, meters_per_mile) {
    :low_ifr
  } else if @is_below(1000, 3 * meters_per_mile) {
    :ifr
  } else if @is_at_or_below(3000, 5 * meters_per_mile) {
    :marginal_vfr
  } else {
    :vfr
  }

  if @doubt is none { category.label } else { category.label_in_doubt }
}

pub fn Conditions.is_below(self, feet: Int, meters: u32) -> Bool {
  (@ceiling is some(ceiling) and ceiling < feet)
    or (@visibility is some(seen) and seen.distance.tenths() < Distance { meters }.tenths())
}

fn Conditions.is_at_or_below(self, feet: Int, meters: u32) -> Bool {
  (@ceiling is some(ceiling) and ceiling <= feet)
    or (@visibility is some(seen) and seen.distance.tenths() <= Distance { meters }.tenths())
}

fn before_trend_and_remarks(groups: [Group]) -> [Group] {
  end = groups.find_where(group => group.kind() is some(:trend | :remarks_start)) else groups.size
  groups[..end]
}

fn lowest_ceiling(observation: [Group]) -> Int? {
  observation.filter_map(group => ceiling_of(group)).min()
}

// One with a direction is the visibility that way alone, so it comes after all that have none.
fn lowest_visibility(observation: [Group]) -> Visibility? {
  measured = observation.filter_map(group => visibility_of(group))
  measured.min_by(each => (each.distance.has_direction, each.distance.tenths()))
}

fn ceiling_of(group: Group) -> Int? {
  if group.kind() == :cloud { cloud.ceiling(group.text) } else { none }
}

fn visibility_of(group: Group) -> Visibility? {
  if group.kind() != :visibility { return none }
  Visibility { text: group.text, distance: try visibility.measure(group.text) }
}

// `after` starts at the temperature or pressure that ended the observation, and is empty if none
// did. A group that's at fault is reported ahead of one that's missing.
fn first_doubt(observation: [Group], after: [Group]) -> Doubt? {
  for group in observation {
    if doubt_about(group) is some(doubt) { return doubt }
  }

  if after.first_where(group => group.kind() is some(:visibility | :cloud)) is some(stray) {
    return :after_observation(stray.text)
  }

  if not observation.any(group => group.kind() == :visibility) { return :no_visibility_group }
  if not observation.any(group => describes_clouds(group)) { return :no_cloud_group }
  if after.is_empty() { :cut_short } else { none }
}

fn doubt_about(group: Group) -> Doubt? {
  match group.reading {
    :rejected(_) => :flagged(group.text)
    :accepted(:visibility, _) => match visibility.measure(group.text) {
      none => :unmeasured_visibility(group.text)
      some(distance) if distance.bound == :under => :open_ended_visibility(group.text)
      some(_) => none
    }
    :accepted(:cloud, _) if cloud.may_hide_ceiling(group.text) => :unmeasured_cloud(group.text)
    :accepted(_, _) => none
  }
}

fn describes_clouds(group: Group) -> Bool {
  group.kind() == :cloud or (group.kind() == :visibility and group.text == "CAVOK")
}
