// The lowest ceiling and visibility that the user accepts, and the reports that may not meet them.
import ./conditions { Conditions }
import ./decode
import ./report { Report }
import ./tokens
import ./visibility

pub const max_feet = 5000

pub type Feet = Int where 0 <= it <= max_feet

pub data Minimums { feet: Feet, meters: u32 }

// Returns none unless the visibility is one group that a report would accept, and a plain distance.
pub fn Minimums.parse(feet: Str, distance: Str) -> Minimums? {
  [group] = tokens.split(distance.upper_ascii()) else return none
  if decode.read_group(group, :body) is not :accepted(:visibility, _) { return none }
  Minimums {
    feet: try Feet.of(try feet.parse_digits(10)),
    meters: try visibility.plain_meters(group),
  }
}

// The indexes of the reports that are below the minimums, and of the others that are in doubt.
pub data Findings { below: List<Size> = [], in_doubt: List<Size> = [] }

pub fn Minimums.check(self, reports: [Report]) -> Findings {
  // Each list has just the reports that belong in it, once and in order.
  claim result.below == range_list(0, reports.size).filter(at => is_under(reports[at], self))
  claim result.in_doubt == range_list(0, reports.size)
    .filter(at => not is_under(reports[at], self) and conditions.is_in_doubt(reports[at].groups))

  var findings = Findings {}
  for index, report in reports {
    invariant findings.below == range_list(0, index).filter(at => is_under(reports[at], self))
    invariant findings.in_doubt == range_list(0, index)
      .filter(at => not is_under(reports[at], self) and conditions.is_in_doubt(reports[at].groups))

    found = Conditions.of(report)
    if found.is_below(@feet, @meters) {
      findings.below.push(index)
    } else if found.doubt is not none {
      findings.in_doubt.push(index)
    }
  }

  findings
}

// The user's side of it, which doesn't go by the report's one ceiling and visibility: some observed
// group is too low. A visibility with a direction is passed over if one without was measured.
pub spec fn is_under(report: Report, minimums: Minimums) -> Bool {
  observation = conditions.observed(report.groups)
  has_overall = any group in observation {
    conditions.gives_distance(group)?.has_direction == false
  }

  any group in observation {
    (conditions.gives_ceiling(group) is some(feet) and feet < minimums.feet)
      or (conditions.gives_distance(group) is some(measured)
        and conditions.in_tenths(measured.meters) < 10 * minimums.meters
        and not (measured.has_direction and has_overall))
  }
}
