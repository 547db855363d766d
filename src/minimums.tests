import ./batch
import ./helpers { five_reports }

fn meters(distance: Str) -> u32? { Minimums.parse("1000", distance)?.meters }

test meters {
  "3SM"     => 4800
  "1 1/2sm" => 2400
  "1/8SM"   => 200
  "0SM"     => 0
  "0800"    => 800
  "9999"    => 10_000
}

test "a visibility that a report would flag is refused, and so is any but one plain distance" {
  expect meters(each("3", "800", "11/2SM", "2/4SM", "17SM", "2992", "001 1/2SM", "1 3SM")) is none
  expect meters(each("M1/4SM", "p6sm", "M1 1/2SM", "4000NE", "9999ndv", "4800NDV", "cavok")) is none
  expect meters(each("////", "////SM", "", "3SM 4SM", "BKN010", "2400 #")) is none
}

test "the feet are a whole number from 0 to 5000" {
  for feet in 0..=5000 { expect Minimums.parse("{feet}", "3SM")?.feet == feet }
  expect Minimums.parse(each("5001", "-1", "+5", "1,000", "1.5", "", "9".repeat(20)), "3SM") is none
}

// The numbers of the reports that are below, and then of those that can't be ruled out.
fn numbers(feet: Str, distance: Str) -> Text {
  minimums = Minimums.parse(feet, distance) else panic("the minimums were refused")
  findings = minimums.check(batch.parse(five_reports))
  "{findings.below.map(index => index + 1)} {findings.in_doubt.map(index => index + 1)}"
}

test numbers {
  "1000", "3SM"    => "[2, 5] [3]"
  "800", "1 1/2sm" => "[5] [3]"
  "800", "2400"    => "[5] [3]"
  "0", "1/4SM"     => "[5] [3]"
  "0", "1/8SM"     => "[] [3, 5]"
  "801", "0SM"     => "[2, 5] [3]"
  "0", "2500"      => "[2, 5] [3]"
  "5000", "11SM"   => "[1, 2, 3, 4, 5] []"
}
