// What a report says of flying conditions: its ceiling and its visibility.
import ./cloud
import ./group { Group }
import ./report { Report }
import ./visibility { Distance }

// A visibility group as it was written, and what it measured.
pub data Visibility { text: Text, distance: Distance }

// The ceiling is in feet.
pub data Conditions { ceiling: Int?, visibility: Visibility? }

pub fn Conditions.of(report: Report) -> Conditions {
  groups = before_trend_and_remarks(report.groups)
  end = groups.find_where(group => group.kind() is some(:temperature | :pressure)) else groups.size
  observation = groups[..end]
  Conditions { ceiling: lowest_ceiling(observation), visibility: lowest_visibility(observation) }
}

fn before_trend_and_remarks(groups: [Group]) -> [Group] {
  end = groups.find_where(group => group.kind() is some(:trend | :remarks_start)) else groups.size
  groups[..end]
}

fn lowest_ceiling(observation: [Group]) -> Int? {
  observation.filter_map(group => ceiling_of(group)).min()
}

// One with a direction is the visibility that way alone, so it comes after all that have none.
fn lowest_visibility(observation: [Group]) -> Visibility? {
  measured = observation.filter_map(group => visibility_of(group))
  measured.min_by(each => (each.distance.has_direction, each.distance.tenths()))
}

fn ceiling_of(group: Group) -> Int? {
  if group.kind() == :cloud { cloud.ceiling(group.text) } else { none }
}

fn visibility_of(group: Group) -> Visibility? {
  if group.kind() != :visibility { return none }
  Visibility { text: group.text, distance: try visibility.measure(group.text) }
}
