// Wind groups, such as 27015G25KT and 240V300.
import ./digits
import ./group { Problem }

table Unit            | code: Str | singular: Str        | plural: Str {
  knots               | "KT"      | "knot"               | "knots"
  meters_per_second   | "MPS"     | "meter per second"   | "meters per second"
  kilometers_per_hour | "KMH"     | "kilometer per hour" | "kilometers per hour"
}

// P99 means more than 99.
type Speed { value: Int, is_exceeded: Bool }

const malformed = "a wind is three digits of direction or VRB, a speed of two or three digits, "
  + "and perhaps G and a gust"

pub fn explain(text: Str) -> Text? {
  claim if succeeds and result is not none { is_sound(text) }

  if text.cut('V') is (first, some(second))
      and digits.exactly(3, first) is some(start)
      and digits.exactly(3, second) is some(end) {
    return "direction varying between {bearing(start)} and {bearing(end)} degrees true"
  }

  unit = try Unit.all.first_where(each => text.ends_with(each.code))
  explain_wind(text.trim_suffix(unit.code), unit)
}

fn explain_wind(field: Str, unit: Unit) -> Text {
  claim if succeeds { is_wind(field) }

  if field == "00000" { return "calm" }
  if field == "/////" { return "not measured" }

  direction = field.slice(0, 3) else fail Problem.corrupt(malformed)
  (steady_field, gust_field) = field[3..].cut('G')
  steady = parse_speed(steady_field)
  unit_words = if steady.value == 1 { unit.singular } else { unit.plural }
  speeds = "at {steady.text()} {unit_words}" + gust_clause(steady, gust_field)
  match direction {
    "VRB" => "variable direction, {speeds}"
    "///" => "direction not measured, {speeds}"
    "000" => fail Problem.ambiguous("a calm (00000)", "a wind from the north (360)")
    else => {
      degrees = digits.exactly(3, direction) else fail Problem.corrupt(malformed)
      "from {bearing(degrees)} degrees true {speeds}"
    }
  }
}

fn gust_clause(steady: Speed, field: Str?) -> Text {
  gust = parse_speed(field else return "")
  if gust.value <= steady.value and not (gust.value == steady.value and gust.is_exceeded) {
    fail Problem.corrupt("a gust of {gust.text()} isn't above the steady speed of {steady.text()}")
  }

  ", gusting to {gust.text()}"
}

fn parse_speed(field: Str) -> Speed {
  claim if succeeds {
    is_speed(field) and result.value == digits.value(speed_digits(field))
  }

  number = field.trim_prefix("P")

  // Only a speed of 100 or more has a third digit.
  width = if number.size == 3 and not number.starts_with("0") { 3 } else { 2 }
  value = digits.exactly(width, number) else fail Problem.corrupt(malformed)
  Speed { value, is_exceeded: field.starts_with("P") }
}

fn Speed.text(self) -> Text {
  if @is_exceeded { "more than {@value}" } else { "{@value}" }
}

fn bearing(degrees: Int) -> Text {
  if degrees > 360 {
    fail Problem.corrupt("a direction of {degrees} degrees is past 360")
  }

  if degrees % 10 != 0 {
    fail Problem.corrupt("directions are given in tens of degrees, and {degrees} isn't one")
  }

  degrees.zero_pad(3)
}

// The two directions that a wind varies between, or a wind and its unit.
pub spec fn is_sound(text: [u8]) -> Bool {
  (text.size == 7 and is_direction(text[..3]) and text[3] == 'V' and is_direction(text[4..]))
    or (text.ends_with("KT") and is_wind(text[..text.size - 2]))
    or ((text.ends_with("MPS") or text.ends_with("KMH")) and is_wind(text[..text.size - 3]))
}

spec fn is_wind(field: [u8]) -> Bool {
  if field is "00000" | "/////" { return true }
  if field.size < 3 { return false }

  direction = field[..3]
  (steady, gust) = field[3..].cut('G')
  (direction is "VRB" | "///" or (is_direction(direction) and digits.value(direction) > 0))
    and is_speed(steady)
    and (gust is not some(_)
      or (gust is some(peak) and is_speed(peak) and is_gust_over(peak, steady)))
}

spec fn is_direction(field: [u8]) -> Bool {
  digits.is_field(3, field) and field[2] == '0' and digits.value(field) <= 360
}

spec fn is_speed(field: [u8]) -> Bool {
  number = speed_digits(field)
  digits.is_field(2, number) or (digits.is_field(3, number) and digits.value(number) >= 100)
}

spec fn is_gust_over(gust: [u8], steady: [u8]) -> Bool {
  digits.value(speed_digits(gust)) + Int(gust.starts_with("P")) > digits.value(speed_digits(steady))
}

spec fn speed_digits(field: [u8]) -> [u8] {
  if field.starts_with("P") { field[1..] } else { field }
}
