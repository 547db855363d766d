// Visibility groups in statute miles, such as 1 1/2SM, or in meters, such as 0800.
import ./digits
import ./group { Problem }

const malformed = "a visibility in miles is a number, a fraction, or one of each as in 1 1/2SM"

pub fn explain(text: Str) -> Text? {
  if text is "////" | "////SM" { return "not measured" }
  if text.strip_suffix("SM") is some(field) { return explain_miles(field) }

  if text.size <= 2 and text.parse_digits(10) is some(whole) {
    fail Problem.ambiguous(
      "{whole}SM without its unit",
      "the first half of {whole} 1/2SM or the like",
    )
  }

  if text.size == 3 and parse_fraction(text) is some(fraction) and fraction.is_reportable() {
    fail Problem.ambiguous(
      "{text}SM without its unit",
      "a temperature and dew point that lost digits",
    )
  }

  meters = try digits.exactly(4, try text.slice(0, 4))
  toward = try direction_clause(text[4..])
  explain_meters(meters) + toward
}

fn explain_miles(field: Str) -> Text {
  if field.strip_prefix("M") is some(bound) { return "less than {distance_in_miles(bound)}" }
  if field.strip_prefix("P") is some(bound) { return "more than {distance_in_miles(bound)}" }
  distance_in_miles(field)
}

fn distance_in_miles(field: Str) -> Text {
  if field.cut(' ') is (first, some(second)) {
    whole = first.parse_digits(10) else fail Problem.corrupt(malformed)
    fraction = parse_fraction(second) else fail Problem.corrupt(malformed)
    return "{whole} {fraction.checked_text()} statute miles"
  }

  if parse_fraction(field) is some(fraction) {
    // In 11/2SM, the space may have been lost from 1 1/2SM.
    if fraction.top >= 10
        and field[0] != '0'
        and parse_fraction(field[1..]) is some(part)
        and part.is_reportable() {
      fail Problem.ambiguous(
        "{field[..1]} {field[1..]} miles with the space lost",
        "the fraction {field}",
      )
    }

    return "{fraction.checked_text()} statute mile"
  }

  if field.size > 3 { fail Problem.corrupt(malformed) }
  miles = field.parse_digits(10) else fail Problem.corrupt(malformed)
  if miles > 15 and miles % 5 != 0 {
    fail Problem.corrupt("above 15 miles, visibility is given in fives, and {miles} isn't one")
  }

  miles.with_noun("statute mile", "statute miles")
}

type Fraction { top: Int, bottom: Int }

fn parse_fraction(field: Str) -> Fraction? {
  (top, some(bottom)) = field.cut('/') else return none
  Fraction { top: try top.parse_digits(10), bottom: try bottom.parse_digits(10) }
}

fn Fraction.is_reportable(self) -> Bool {
  @bottom is 2 | 4 | 8 | 16 and @top < @bottom and @top % 2 == 1
}

fn Fraction.checked_text(self) -> Text {
  text = "{@top}/{@bottom}"
  if not @is_reportable() {
    fail Problem.corrupt(
      "{text} isn't a fraction that reports use: they're halves, quarters, eighths or sixteenths, "
        + "in lowest terms and less than one"
    )
  }

  text
}

fn explain_meters(meters: Int) -> Text {
  if meters == 9999 { return "10 kilometers or more" }
  if meters == 0 { return "less than 50 meters" }

  step = if meters < 800 { 50 } else if meters < 5000 { 100 } else { 1000 }
  if meters % step != 0 {
    fail Problem.ambiguous(
      "a visibility in meters that's off its step of {step}",
      "a pressure or a time that lost its letter",
    )
  }

  "{meters.with_commas()} meters"
}

table direction_clause(suffix: Str) -> Str? {
  ""    => ""
  "NDV" => ", from a sensor that can't tell directions apart"
  "N"   => " to the north"
  "NE"  => " to the northeast"
  "E"   => " to the east"
  "SE"  => " to the southeast"
  "S"   => " to the south"
  "SW"  => " to the southwest"
  "W"   => " to the west"
  "NW"  => " to the northwest"
  else  => none
}
