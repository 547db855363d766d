// Visibility groups in statute miles, such as 1 1/2SM, or in meters, such as 0800.
import ./digits
import ./distance { Distance, split_bound }
import ./group { Problem }

const malformed = "a visibility in miles is a number, a fraction, or one of each as in 1 1/2SM"

pub fn explain(text: Str) -> Text? {
  claim if succeeds and result is not none { is_sound(text) }

  if text is "////" | "////SM" { return "not measured" }
  if text.strip_suffix("SM") is some(field) { return explain_miles(field) }

  if text.size <= 2 and text.parse_digits(10) is some(whole) {
    fail Problem.ambiguous(
      "{whole}SM without its unit",
      "the first half of {whole} 1/2SM or the like",
    )
  }

  if text.size <= 4 and parse_fraction(text) is some(fraction) and fraction.is_reportable() {
    fail Problem.ambiguous(
      "{text}SM without its unit",
      "a temperature and dew point that lost digits",
    )
  }

  meters = try digits.exactly(4, try text.slice(0, 4))
  toward = try direction_clause(text[4..])
  explain_meters(meters) + toward
}

fn explain_miles(field: Str) -> Text {
  (bound, miles) = split_bound(field)
  if bound == :under and miles.parse_digits(10) == 0 {
    fail Problem.corrupt("a visibility can't be less than 0")
  }

  "{bound.words}{distance_in_miles(miles)}"
}

fn distance_in_miles(field: Str) -> Text {
  claim if succeeds { is_miles(field) }

  if field.cut(' ') is (first, some(second)) {
    whole = first.parse_digits(10) else fail Problem.corrupt(malformed)
    fraction = parse_fraction(second) else fail Problem.corrupt(malformed)
    miles = "{whole} {fraction.checked_text()}"
    if whole >= 15 { fail not_in_fives(miles) }
    return "{miles} statute miles"
  }

  if parse_fraction(field) is some(fraction) {
    // In 11/2SM, the space may have been lost from 1 1/2SM.
    if fraction.top >= 10 and parse_fraction(field[1..]) is some(part) and part.is_reportable() {
      fail Problem.ambiguous(
        "{field[..1]} {field[1..]} miles with the space lost",
        "the fraction {field}",
      )
    }

    return "{fraction.checked_text()} statute mile"
  }

  if field.size > 3 { fail Problem.corrupt(malformed) }
  miles = field.parse_digits(10) else fail Problem.corrupt(malformed)
  if miles > 15 and miles % 5 != 0 { fail not_in_fives("{miles}") }
  miles.with_noun("statute mile", "statute miles")
}

fn not_in_fives(miles: Str) -> Problem {
  :corrupt("above 15 miles, visibility is given in fives, and {miles} isn't one")
}

type Fraction { top: Int, bottom: Int }

fn parse_fraction(field: Str) -> Fraction? {
  claim if result is some(fraction) and fraction.is_reportable() {
    is_fraction(field) and (fraction.top < 10) == (field[1] == '/')
  }

  (top, some(bottom)) = field.cut('/') else return none
  Fraction { top: try parse_unpadded(top), bottom: try parse_unpadded(bottom) }
}

// A fraction is never padded with zeros, so 01/2 is damaged, and isn't a half.
fn parse_unpadded(field: Str) -> Int? {
  claim if result is some(number) { field == signed_decimal(number) } by { one_decimal(field) }

  if field.size > 1 and field.starts_with("0") { none } else { field.parse_digits(10) }
}

fn Fraction.is_reportable(self) -> Bool {
  @bottom is 2 | 4 | 8 | 16 and @top < @bottom and @top % 2 == 1
}

fn Fraction.checked_text(self) -> Text {
  text = "{@top}/{@bottom}"
  if not @is_reportable() {
    fail Problem.corrupt(
      "{text} isn't a fraction that reports use: they're halves, quarters, eighths or sixteenths, "
        + "in lowest terms and less than one"
    )
  }

  text
}

fn explain_meters(meters: Int) -> Text {
  if meters == 9999 { return "10 kilometers or more" }
  if meters == 0 { return "less than 50 meters" }

  step = if meters < 800 { 50 } else if meters < 5000 { 100 } else { 1000 }
  if meters % step != 0 {
    fail Problem.ambiguous(
      "a visibility in meters that's off its step of {step}",
      "a pressure or a time that lost its letter",
    )
  }

  "{meters.with_commas()} meters"
}

table direction_clause(suffix: Str) -> Str? {
  ""    => ""
  "NDV" => ", from a sensor that can't tell directions apart"
  "N"   => " to the north"
  "NE"  => " to the northeast"
  "E"   => " to the east"
  "SE"  => " to the southeast"
  "S"   => " to the south"
  "SW"  => " to the southwest"
  "W"   => " to the west"
  "NW"  => " to the northwest"
  else  => none
}

// For comparing visibilities, a mile is rounded to a whole number of meters in each sixteenth.
pub const meters_per_mile = 1600

pub data Measurement { meters: Distance, has_direction: Bool = false }

// Returns what an accepted visibility group measured, or none if it measured nothing.
pub fn measure(text: Str) -> Measurement? {
  claim if text == "CAVOK" {
    result == Measurement { meters: Distance { length: 10_000 } }
  }

  claim if is_sound(text) { (result is none) == (text is "////" | "////SM") }
  claim if is_sound(text) and result is some(measured) { spells(text, measured) }

  if text.strip_suffix("SM") is some(field) {
    (bound, miles) = split_bound(field)
    return Measurement { meters: Distance { length: try miles_in_meters(miles), bound } }
  }

  if text == "CAVOK" { return Measurement { meters: Distance { length: 10_000 } } }
  meters = try digits.exactly(4, try text.slice(0, 4))
  Measurement {
    meters: Distance { length: if meters == 9999 { 10_000 } else { u32(meters) } },
    has_direction: text[4..] is not "" | "NDV",
  }
}

fn miles_in_meters(field: Str) -> u32? {
  claim if is_miles(field) { result is some(meters) and meters == 100 * sixteenths(field) }

  if field.cut(' ') is (whole, some(fraction)) {
    return (try whole_in_meters(whole)) + (try fraction_in_meters(fraction))
  }

  whole_in_meters(field) else fraction_in_meters(field)
}

fn whole_in_meters(field: Str) -> u32? {
  miles = try u16.of(try field.parse_digits(10))
  u32(miles) * meters_per_mile
}

fn fraction_in_meters(field: Str) -> u32? {
  claim if is_fraction(field) {
    result is some(meters) and meters == 100 * fraction_in_sixteenths(field)
  }

  fraction = try parse_fraction(field)
  if not fraction.is_reportable() { return none }
  u32(fraction.top * meters_per_mile / fraction.bottom)
}

pub spec fn is_sound(text: [u8]) -> Bool {
  if text is "////" | "////SM" { return true }
  if text.ends_with("SM") {
    field = text[..text.size - 2]
    miles = field[if text[0] is 'M' | 'P' { 1 } else { 0 }..]
    is_miles(miles)
      and (not digits.is_field(miles.size, miles) or digits.tenths_with_bound(field) >= 0)
  } else {
    text.size >= 4
      and is_meters(text[..4])
      and text[4..] is "" | "NDV" | "N" | "NE" | "E" | "SE" | "S" | "SW" | "W" | "NW"
  }
}

// A visibility is told from most other groups by its digit, which only M or P can come before.
pub proof fn starts_with_number(text: [u8]) {
  require is_sound(text)
  claim text is "////" | "////SM"
    or (text.size >= 3 and '0' <= text[if text[0] is 'M' | 'P' { 1 } else { 0 }] <= '9')
}

pub spec fn is_miles(field: [u8]) -> Bool {
  if field.cut(' ') is (whole, some(fraction)) {
    digits.is_field(whole.size, whole) and digits.value(whole) < 15 and is_fraction(fraction)
  } else if field.size <= 3 and digits.is_field(field.size, field) {
    digits.value(field) <= 15 or digits.value(field) % 5 == 0
  } else {
    // 11/16 could be 1 1/16 that has lost its space.
    is_fraction(field) and field[1] == '/'
  }
}

pub spec fn is_fraction(field: [u8]) -> Bool {
  field is "1/2" | "1/4" | "3/4" | "1/8" | "3/8" | "5/8" | "7/8"
    or field is "1/16" | "3/16" | "5/16" | "7/16" | "9/16" | "11/16" | "13/16" | "15/16"
}

spec fn is_meters(field: [u8]) -> Bool {
  meters = digits.value(field)
  digits.is_field(4, field)
    and (meters == 9999
      or meters % 1000 == 0
      or (meters <= 5000 and meters % 100 == 0)
      or (meters <= 800 and meters % 50 == 0))
}

// The claims' own account of the distance that a sound group spells.
spec fn spells(text: [u8], measured: Measurement) -> Bool {
  distance = measured.meters
  if text.ends_with("SM") {
    miles = text[if text[0] is 'M' | 'P' { 1 } else { 0 }..text.size - 2]
    distance.length == 100 * sixteenths(miles)
      and (distance.bound == :under) == (text[0] == 'M')
      and (distance.bound == :over) == (text[0] == 'P')
      and not measured.has_direction
  } else {
    distance.length == (if text[..4] == "9999" { 10_000 } else { digits.value(text[..4]) })
      and distance.bound == :exact
      and measured.has_direction == (text.size is 5 | 6)
  }
}

pub spec fn sixteenths(miles: [u8]) -> Int {
  if miles.cut(' ') is (whole, some(fraction)) {
    16 * digits.value(whole) + fraction_in_sixteenths(fraction)
  } else if is_fraction(miles) {
    fraction_in_sixteenths(miles)
  } else {
    16 * digits.value(miles)
  }
}

spec fn fraction_in_sixteenths(fraction: [u8]) -> Int {
  match fraction {
    "1/16" => 1
    "1/8" => 2
    "3/16" => 3
    "1/4" => 4
    "5/16" => 5
    "3/8" => 6
    "7/16" => 7
    "1/2" => 8
    "9/16" => 9
    "5/8" => 10
    "11/16" => 11
    "3/4" => 12
    "13/16" => 13
    "7/8" => 14
    else => 15
  }
}
