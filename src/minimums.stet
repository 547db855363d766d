// The lowest ceiling and visibility that the user accepts, and the reports that may not meet them.
import ./conditions { Conditions }
import ./decode
import ./report { Report }
import ./tokens
import ./visibility

pub const max_feet = 5000

pub type Feet = Int where 0 <= it <= max_feet

pub data Minimums { feet: Feet, meters: u32 }

// Returns none unless the visibility is one group that a report would accept, and a plain distance.
pub fn Minimums.parse(feet: Str, distance: Str) -> Minimums? {
  [group] = tokens.split(distance.upper_ascii()) else return none
  if decode.read_group(group, :body) is not :accepted(:visibility, _) { return none }
  measured = try visibility.measure(group)
  is_plain = measured.bound == :exact
    and not (measured.has_direction or group.ends_with("NDV") or group == "CAVOK")
  if not is_plain { return none }
  Minimums { feet: try Feet.of(try feet.parse_digits(10)), meters: measured.meters }
}

// The indexes of the reports that are below the minimums, and of the others that are in doubt.
pub data Findings { below: List<Size> = [], in_doubt: List<Size> = [] }

pub fn Minimums.check(self, reports: [Report]) -> Findings {
  var findings = Findings {}
  for index, report in reports {
    found = Conditions.of(report)
    if found.is_below(@feet, @meters) {
      findings.below.push(index)
    } else if found.doubt is not none {
      findings.in_doubt.push(index)
    }
  }

  findings
}
