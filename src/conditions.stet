// What a report says of flying conditions: its ceiling, visibility and flight category, and whether
// they're in doubt.
import ./cloud
import ./distance { Distance }
import ./group { Group }
import ./report { Report, later_groups_change_no_earlier }
import ./visibility { Measurement, meters_per_mile }

// A visibility group as it was written, and what it measured.
pub data Visibility { text: Text, measured: Measurement }

// Why the weather may be worse than the ceiling and the visibility say.
pub type Doubt =
  | flagged(group: Text)
  | unmeasured_visibility(group: Text)
  | open_ended_visibility(group: Text)
  | unmeasured_cloud(group: Text)
  | after_observation(group: Text)
  | no_visibility_group
  | no_cloud_group
  | cut_short

// The ceiling is in feet.
pub data Conditions { ceiling: Int?, visibility: Visibility?, doubt: Doubt? }

table Category | label: Str | label_in_doubt: Str {
  low_ifr      | "LIFR"     | "LIFR"
  ifr          | "IFR"      | "IFR or worse"
  marginal_vfr | "MVFR"     | "MVFR or worse"
  vfr          | "VFR"      | "unknown"
}

pub fn Conditions.of(report: Report) -> Conditions {
  claim is_lowest_ceiling(result.ceiling, observed(report.groups))
  claim is_lowest_visibility(result.visibility, observed(report.groups))
  claim (result.doubt is not none) == is_in_doubt(report.groups)

  groups = before_trend_and_remarks(report.groups)
  end = groups.find_where(group => group.kind() is some(:temperature | :pressure)) else groups.size
  observation = groups[..end]
  prove observation == observed(report.groups)
  Conditions {
    ceiling: lowest_ceiling(observation),
    visibility: lowest_visibility(observation),
    doubt: first_doubt(observation, groups[end..]),
  }
}

// The flight category as it's shown, such as "IFR", or in doubt "IFR or worse".
pub fn Conditions.category(self) -> Str {
  // A report in doubt is never called VFR.
  claim if @doubt is not none { result != "VFR" }

  claim result == category_for(self)

  category: Category = if @is_below(500, meters_per_mile) {
    :low_ifr
  } else if @is_below(1000, 3 * meters_per_mile) {
    :ifr
  } else if @is_at_or_below(3000, 5 * meters_per_mile) {
    :marginal_vfr
  } else {
    :vfr
  }

  if @doubt is none { category.label } else { category.label_in_doubt }
}

pub fn Conditions.is_below(self, feet: Int, meters: u32) -> Bool {
  (@ceiling is some(ceiling) and ceiling < feet)
    or (@visibility is some(seen)
      and seen.measured.meters.tenths() < Distance { length: meters }.tenths())
}

fn Conditions.is_at_or_below(self, feet: Int, meters: u32) -> Bool {
  (@ceiling is some(ceiling) and ceiling <= feet)
    or (@visibility is some(seen)
      and seen.measured.meters.tenths() <= Distance { length: meters }.tenths())
}

fn before_trend_and_remarks(groups: [Group]) -> [Group] {
  end = groups.find_where(group => group.kind() is some(:trend | :remarks_start)) else groups.size
  groups[..end]
}

fn lowest_ceiling(observation: [Group]) -> Int? {
  claim is_lowest_ceiling(result, observation)

  observation.filter_map(group => ceiling_of(group)).min()
}

// One with a direction is the visibility that way alone, so it comes after all that have none.
fn lowest_visibility(observation: [Group]) -> Visibility? {
  claim is_lowest_visibility(result, observation)

  all = observation.filter_map(group => visibility_of(group))
  all.min_by(each => (each.measured.has_direction, each.measured.meters.tenths()))
}

fn ceiling_of(group: Group) -> Int? {
  if group.kind() == :cloud { cloud.ceiling(group.text) } else { none }
}

fn visibility_of(group: Group) -> Visibility? {
  if group.kind() != :visibility { return none }
  Visibility { text: group.text, measured: try visibility.measure(group.text) }
}

// `after` starts at the temperature or pressure that ended the observation, and is empty if none
// did. A group that's at fault is reported ahead of one that's missing.
fn first_doubt(observation: [Group], after: [Group]) -> Doubt? {
  claim (result is none)
    == (is_complete(observation)
      and after.size > 0
      and every group in after { not is_visibility_or_cloud(group) })

  for group in observation {
    if doubt_about(group) is some(doubt) { return doubt }
  }

  if after.first_where(group => group.kind() is some(:visibility | :cloud)) is some(stray) {
    return :after_observation(stray.text)
  }

  if not observation.any(group => group.kind() == :visibility) { return :no_visibility_group }
  if not observation.any(group => describes_clouds(group)) { return :no_cloud_group }
  if after.is_empty() { :cut_short } else { none }
}

fn doubt_about(group: Group) -> Doubt? {
  match group.reading {
    :rejected(_) => :flagged(group.text)
    :accepted(:visibility, _) => match visibility.measure(group.text) {
      none => :unmeasured_visibility(group.text)
      some(measured) if measured.meters.bound == :under => :open_ended_visibility(group.text)
      some(_) => none
    }
    :accepted(:cloud, _) if cloud.may_hide_ceiling(group.text) => :unmeasured_cloud(group.text)
    :accepted(_, _) => none
  }
}

fn describes_clouds(group: Group) -> Bool {
  group.kind() == :cloud or (group.kind() == :visibility and group.text == "CAVOK")
}

// Rule 8: a report has the same conditions without its trend and remarks, whatever they hold.
pub proof fn trend_and_remarks_change_nothing(report: Report, at: Size, shorter: Report) {
  require at < report.groups.size and starts_trend_or_remarks(report.groups[at])
  require shorter.groups.map(group => group.text) == report.groups[..at].map(group => group.text)

  claim Conditions.of(shorter) == Conditions.of(report)

  later_groups_change_no_earlier(report, at, shorter)
}

// From here on is the claims' own account of the rules.
spec fn starts_trend_or_remarks(group: Group) -> Bool {
  group.reading is :accepted(:trend | :remarks_start, _)
}

spec fn ends_observation(group: Group) -> Bool {
  group.reading is :accepted(:temperature | :pressure | :trend | :remarks_start, _)
}

pub spec fn observed(groups: [Group]) -> [Group] {
  groups[..groups.find_where(group => ends_observation(group)) else groups.size]
}

pub spec fn gives_ceiling(group: Group) -> Int? {
  if group.reading is :accepted(:cloud, _) { cloud.ceiling(group.text) } else { none }
}

pub spec fn gives_distance(group: Group) -> Measurement? {
  if group.reading is :accepted(:visibility, _) { visibility.measure(group.text) } else { none }
}

spec fn is_lowest_ceiling(ceiling: Int?, observation: [Group]) -> Bool {
  lowest = ceiling else return every group in observation { gives_ceiling(group) is none }
  (any group in observation { gives_ceiling(group) == lowest }) and every group in observation {
    if gives_ceiling(group) is some(feet) { lowest <= feet }
  }
}

spec fn is_lowest_visibility(found: Visibility?, observation: [Group]) -> Bool {
  lowest = found else return every group in observation { gives_distance(group) is none }
  (any group in observation {
    group.text == lowest.text and gives_distance(group) == lowest.measured
  })
    and every group in observation {
      if gives_distance(group) is some(other) {
        if other.has_direction == lowest.measured.has_direction {
          in_tenths(lowest.measured.meters) <= in_tenths(other.meters)
        } else {
          other.has_direction
        }
      }
    }
}

pub spec fn in_tenths(distance: Distance) -> Int {
  10 * distance.length + match distance.bound {
    :under => -1
    :exact => 0
    :over => 1
  }
}

pub spec fn is_in_doubt(groups: [Group]) -> Bool {
  observation = observed(groups)
  end = groups.find_where(group => starts_trend_or_remarks(group)) else groups.size
  not is_complete(observation)
    or groups.get(observation.size)?.reading is not some(:accepted(:temperature | :pressure, _))
    or any at in observation.size..end { is_visibility_or_cloud(groups[at]) }
}

spec fn is_complete(observation: [Group]) -> Bool {
  (every group in observation { not is_at_fault(group) })
    and (any group in observation { group.reading is :accepted(:visibility, _) })
    and any group in observation {
      group.reading is :accepted(:cloud, _)
        or (group.reading is :accepted(:visibility, _) and group.text == "CAVOK")
    }
}

spec fn is_visibility_or_cloud(group: Group) -> Bool {
  group.reading is :accepted(:visibility | :cloud, _)
}

spec fn is_at_fault(group: Group) -> Bool {
  group.reading is :rejected(_)
    or (group.reading is :accepted(:visibility, _)
      and gives_distance(group)?.meters.bound is none | some(:under))
    or (group.reading is :accepted(:cloud, _) and cloud.may_hide_ceiling(group.text))
}

spec fn category_for(found: Conditions) -> [u8] {
  feet = found.ceiling else 100_000
  tenths = if found.visibility is some(seen) { in_tenths(seen.measured.meters) } else { 1_000_000 }
  is_sure = found.doubt is none
  if feet < 500 or tenths < 16_000 { return "LIFR" }
  if feet < 1000 or tenths < 48_000 {
    return if is_sure { "IFR" } else { "IFR or worse" }
  }

  if feet <= 3000 or tenths <= 80_000 {
    return if is_sure { "MVFR" } else { "MVFR or worse" }
  }

  if is_sure { "VFR" } else { "unknown" }
}
