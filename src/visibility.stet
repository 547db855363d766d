// Visibility groups in statute miles, such as 1 1/2SM, or in meters, such as 0800.
import ./digits
import ./distance { Bound, Distance, split_bound }
import ./group { Problem }

const malformed = "a visibility in miles is a number, a fraction, or one of each as in 1 1/2SM"

// For comparing visibilities, a mile is rounded to a whole number of meters in each sixteenth.
pub const meters_per_mile = 1600

// A group that's been taken apart, but not checked. Its words and its measurement both come from
// these parts, so that they can't disagree.
type Parts = unmeasured | miles(Miles) | meters(u16, Direction)

table Direction | code: Str | clause: Str {
  overall       | ""        | ""
  not_told      | "NDV"     | ", from a sensor that can't tell directions apart"
  north         | "N"       | " to the north"
  northeast     | "NE"      | " to the northeast"
  east          | "E"       | " to the east"
  southeast     | "SE"      | " to the southeast"
  south         | "S"       | " to the south"
  southwest     | "SW"      | " to the southwest"
  west          | "W"       | " to the west"
  northwest     | "NW"      | " to the northwest"
}

fn parse(text: Str) -> Parts? {
  if text is "////" | "////SM" { return :unmeasured }
  if text.strip_suffix("SM") is some(field) {
    return :miles(Miles.parse(field) else fail Problem.corrupt(malformed))
  }

  meters = try digits.exactly(4, try text.slice(0, 4))
  :meters(u16(meters), try Direction.all.first_where(each => each.code == text[4..]))
}

pub fn explain(text: Str) -> Text? {
  claim if succeeds and result is not none { is_sound(text) }

  if text.size <= 2 and text.parse_digits(10) is some(whole) {
    fail Problem.ambiguous(
      "{whole}SM without its unit",
      "the first half of {whole} 1/2SM or the like",
    )
  }

  if text.size <= 4 and parse_fraction(text) is some(fraction) and fraction.is_reportable() {
    fail Problem.ambiguous(
      "{text}SM without its unit",
      "a temperature and dew point that lost digits",
    )
  }

  match try parse(text) {
    :unmeasured => "not measured"
    :miles(miles) => miles.explain()
    :meters(meters, direction) => explain_meters(meters) + direction.clause
  }
}

fn explain_meters(meters: Int) -> Text {
  if meters == 9999 { return "10 kilometers or more" }
  if meters == 0 { return "less than 50 meters" }

  step = if meters < 800 { 50 } else if meters < 5000 { 100 } else { 1000 }
  if meters % step != 0 {
    fail Problem.ambiguous(
      "a visibility in meters that's off its step of {step}",
      "a pressure or a time that lost its letter",
    )
  }

  "{meters.with_commas()} meters"
}

pub data Measurement { meters: Distance, has_direction: Bool = false }

// Returns what an accepted visibility group measured, or none if it measured nothing.
pub fn measure(text: Str) -> Measurement? {
  claim if text == "CAVOK" {
    result == Measurement { meters: Distance { length: 10_000 } }
  }

  claim if is_sound(text) { (result is none) == (text is "////" | "////SM") }
  claim if is_sound(text) and result is some(measured) { spells(text, measured) }

  if text == "CAVOK" { return Measurement { meters: Distance { length: 10_000 } } }
  parts = try (parse(text) catch _ { return none })
  parts.measure()
}

// Returns the meters in an accepted group, unless it has M, P, a direction or NDV, or no number.
pub fn plain_meters(text: Str) -> u32? {
  parts = try (parse(text) catch _ { return none })
  if parts is :miles(Miles { bound: :exact, .. }) | :meters(_, :overall) {
    parts.measure()?.meters.length
  } else {
    none
  }
}

fn Parts.measure(self) -> Measurement? {
  match self {
    :unmeasured => none
    :miles(miles) => Measurement { meters: try miles.in_meters() }
    :meters(meters, direction) => Measurement {
      meters: Distance { length: if meters == 9999 { 10_000 } else { u32(meters) } },
      has_direction: direction is not :overall | :not_told,
    }
  }
}

// A distance in statute miles, such as M1/4 or 1 1/2. `written` is the number's own text.
pub type Miles { bound: Bound, number: Number, written: Str }
  claim parse_number(@written) == @number

type Number = whole(Int) | fraction(Fraction) | mixed(Int, Fraction)

// Takes a distance with no SM. It's `explain` that checks whether reports use it.
pub fn Miles.parse(field: Str) -> Miles? {
  (bound, written) = split_bound(field)
  Miles { bound, number: try parse_number(written), written }
}

fn parse_number(field: Str) -> Number? {
  claim if is_miles(field) {
    result is some(number)
      and number.in_meters() is some(meters)
      and meters == 100 * sixteenths(field)
  }

  if field.cut(' ') is (whole, some(fraction)) {
    return :mixed(try whole.parse_digits(10), try parse_fraction(fraction))
  }

  if parse_fraction(field) is some(fraction) { return :fraction(fraction) }
  :whole(try field.parse_digits(10))
}

pub fn Miles.explain(self) -> Text {
  if @bound == :under and @number is :whole(0) {
    fail Problem.corrupt("a visibility can't be less than 0")
  }

  "{@bound.words}{explain_number(@number, @written)}"
}

fn explain_number(number: Number, written: Str) -> Text {
  proved require parse_number(written) == number
  claim if succeeds { is_miles(written) }

  match number {
    :whole(miles) => {
      if written.size > 3 { fail Problem.corrupt(malformed) }
      if miles > 15 and miles % 5 != 0 { fail not_in_fives("{miles}") }
      miles.with_noun("statute mile", "statute miles")
    }
    :fraction(fraction) => {
      // In 11/2SM, the space may have been lost from 1 1/2SM.
      if fraction.top >= 10
          and parse_fraction(written[1..]) is some(part)
          and part.is_reportable() {
        fail Problem.ambiguous(
          "{written[..1]} {written[1..]} miles with the space lost",
          "the fraction {written}",
        )
      }

      "{fraction.checked_text()} statute mile"
    }
    :mixed(whole, fraction) => {
      miles = "{whole} {fraction.checked_text()}"
      if whole >= 15 { fail not_in_fives(miles) }
      "{miles} statute miles"
    }
  }
}

fn not_in_fives(miles: Str) -> Problem {
  :corrupt("above 15 miles, visibility is given in fives, and {miles} isn't one")
}

// This is only none for a distance that `explain` refuses.
pub fn Miles.in_meters(self) -> Distance? {
  Distance { length: try @number.in_meters(), bound: @bound }
}

fn Number.in_meters(self) -> u32? {
  match self {
    :whole(miles) => whole_in_meters(miles)
    :fraction(fraction) => fraction.in_meters()
    :mixed(whole, fraction) => (try whole_in_meters(whole)) + (try fraction.in_meters())
  }
}

fn whole_in_meters(miles: Int) -> u32? { u32(try u16.of(miles)) * meters_per_mile }

type Fraction { top: Int, bottom: Int }

fn parse_fraction(field: Str) -> Fraction? {
  claim if result is some(fraction) and fraction.is_reportable() {
    is_fraction(field) and (fraction.top < 10) == (field[1] == '/')
  }

  claim if is_fraction(field) {
    result is some(fraction)
      and fraction.in_meters() is some(meters)
      and meters == 100 * fraction_in_sixteenths(field)
  }

  (top, some(bottom)) = field.cut('/') else return none
  Fraction { top: try parse_unpadded(top), bottom: try parse_unpadded(bottom) }
}

// A fraction is never padded with zeros, so 01/2 is damaged, and isn't a half.
fn parse_unpadded(field: Str) -> Int? {
  claim if result is some(number) { field == signed_decimal(number) } by { one_decimal(field) }

  if field.size > 1 and field.starts_with("0") { none } else { field.parse_digits(10) }
}

fn Fraction.is_reportable(self) -> Bool {
  @bottom is 2 | 4 | 8 | 16 and @top < @bottom and @top % 2 == 1
}

fn Fraction.checked_text(self) -> Text {
  text = "{@top}/{@bottom}"
  if not @is_reportable() {
    fail Problem.corrupt(
      "{text} isn't a fraction that reports use: they're halves, quarters, eighths or sixteenths, "
        + "in lowest terms and less than one"
    )
  }

  text
}

fn Fraction.in_meters(self) -> u32? {
  if @is_reportable() { u32(@top * meters_per_mile / @bottom) } else { none }
}

pub spec fn is_sound(text: [u8]) -> Bool {
  if text is "////" | "////SM" { return true }
  if text.ends_with("SM") {
    field = text[..text.size - 2]
    miles = field[if text[0] is 'M' | 'P' { 1 } else { 0 }..]
    is_miles(miles)
      and (not digits.is_field(miles.size, miles) or digits.tenths_with_bound(field) >= 0)
  } else {
    text.size >= 4
      and is_meters(text[..4])
      and text[4..] is "" | "NDV" | "N" | "NE" | "E" | "SE" | "S" | "SW" | "W" | "NW"
  }
}

// A visibility is told from most other groups by its digit, which only M or P can come before.
pub proof fn starts_with_number(text: [u8]) {
  require is_sound(text)
  claim text is "////" | "////SM"
    or (text.size >= 3 and '0' <= text[if text[0] is 'M' | 'P' { 1 } else { 0 }] <= '9')
}

pub spec fn is_miles(field: [u8]) -> Bool {
  if field.cut(' ') is (whole, some(fraction)) {
    digits.is_field(whole.size, whole) and digits.value(whole) < 15 and is_fraction(fraction)
  } else if field.size <= 3 and digits.is_field(field.size, field) {
    digits.value(field) <= 15 or digits.value(field) % 5 == 0
  } else {
    // 11/16 could be 1 1/16 that has lost its space.
    is_fraction(field) and field[1] == '/'
  }
}

pub spec fn is_fraction(field: [u8]) -> Bool {
  field is "1/2" | "1/4" | "3/4" | "1/8" | "3/8" | "5/8" | "7/8"
    or field is "1/16" | "3/16" | "5/16" | "7/16" | "9/16" | "11/16" | "13/16" | "15/16"
}

spec fn is_meters(field: [u8]) -> Bool {
  meters = digits.value(field)
  digits.is_field(4, field)
    and (meters == 9999
      or meters % 1000 == 0
      or (meters <= 5000 and meters % 100 == 0)
      or (meters <= 800 and meters % 50 == 0))
}

// The claims' own account of the distance that a sound group spells.
spec fn spells(text: [u8], measured: Measurement) -> Bool {
  distance = measured.meters
  if text.ends_with("SM") {
    miles = text[if text[0] is 'M' | 'P' { 1 } else { 0 }..text.size - 2]
    distance.length == 100 * sixteenths(miles)
      and (distance.bound == :under) == (text[0] == 'M')
      and (distance.bound == :over) == (text[0] == 'P')
      and not measured.has_direction
  } else {
    distance.length == (if text[..4] == "9999" { 10_000 } else { digits.value(text[..4]) })
      and distance.bound == :exact
      and measured.has_direction == (text.size is 5 | 6)
  }
}

pub spec fn sixteenths(miles: [u8]) -> Int {
  if miles.cut(' ') is (whole, some(fraction)) {
    16 * digits.value(whole) + fraction_in_sixteenths(fraction)
  } else if is_fraction(miles) {
    fraction_in_sixteenths(miles)
  } else {
    16 * digits.value(miles)
  }
}

spec fn fraction_in_sixteenths(fraction: [u8]) -> Int {
  match fraction {
    "1/16" => 1
    "1/8" => 2
    "3/16" => 3
    "1/4" => 4
    "5/16" => 5
    "3/8" => 6
    "7/16" => 7
    "1/2" => 8
    "9/16" => 9
    "5/8" => 10
    "11/16" => 11
    "3/4" => 12
    "13/16" => 13
    "7/8" => 14
    else => 15
  }
}
