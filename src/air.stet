// Temperature groups, such as 02/M05, and pressure groups, such as A2992 and Q1013.
import ./digits
import ./group { Problem }

const malformed_temperature =
  "a temperature and its dew point are two digits each, with M for minus"

pub fn explain_temperature(text: Str) -> Text? {
  claim if succeeds and result is not none { is_sound_temperature(text) }

  (air_field, dew_field) = try temperature_fields(text)
  air = parse_celsius(air_field)
  dew = if dew_field.is_empty() { none } else { parse_celsius(dew_field) }
  if air is some(temperature) and dew is some(dew_point) and dew_point.is_above(temperature) {
    fail Problem.corrupt(
      "the dew point ({dew_point.text()}) can't be above the temperature ({temperature.text()})"
    )
  }

  "{air?.text() else "not measured"}, dew point {dew?.text() else "not measured"}"
}

// Cuts at the middle slash. Two more stand for a value that wasn't measured.
fn temperature_fields(text: Str) -> (Str, Str)? {
  if not text.bytes.all(byte => byte is '0'..='9' | 'M' | '/') { return none }
  if text.strip_prefix("///") is some(dew) and not dew.is_empty() { return ("//", dew) }
  (air, dew) = text.cut('/')
  (air, try dew)
}

// M00 is a temperature below freezing that rounds to zero, so the sign is kept apart.
type Celsius { value: Int, is_below_zero: Bool }

// Returns none for a value that wasn't measured.
fn parse_celsius(field: Str) -> Celsius? {
  if field == "//" { return none }
  size = digits.exactly(2, field.trim_prefix("M")) else fail Problem.corrupt(malformed_temperature)
  is_below_zero = field.starts_with("M")
  celsius = Celsius { value: if is_below_zero { -size } else { size }, is_below_zero }
  if not (-90 <= celsius.value <= 60) {
    fail Problem.corrupt("{celsius.text()} is beyond anything measured on Earth")
  }

  celsius
}

fn Celsius.is_above(self, other: Celsius) -> Bool {
  @value > other.value or (other.is_below_zero and not @is_below_zero)
}

fn Celsius.text(self) -> Text {
  if @is_below_zero and @value == 0 { "just below 0 °C" } else { "{@value} °C" }
}

// The ranges are a little wider than the records for pressure at sea level.
table Scale    | letter: Str | lowest: Int | highest: Int {
  inches       | "A"         | 2500        | 3250
  hectopascals | "Q"         | 850         | 1100
}

pub fn explain_pressure(text: Str) -> Text? {
  claim if succeeds and result is not none { is_sound_pressure(text) }

  scale = try Scale.all.first_where(each => text.starts_with(each.letter))
  field = text.trim_prefix(scale.letter)
  if field == "////" { return "not measured" }
  if field.get(0) is not some('0'..='9') { return none }

  value = digits.exactly(4, field) else fail Problem.corrupt("a pressure is A or Q and four digits")
  pressure = match scale {
    :inches => "{value / 100}.{(value % 100).zero_pad(2)} inches of mercury"
    :hectopascals => "{value} hectopascals"
  }

  if not (scale.lowest <= value <= scale.highest) {
    fail Problem.corrupt("{pressure} is beyond anything measured at sea level")
  }

  "altimeter setting {pressure}"
}

// Two temperatures with a slash between them, of which the second isn't the higher.
pub spec fn is_sound_temperature(text: [u8]) -> Bool {
  slash = if text.starts_with("M") { 3 } else { 2 }
  if text.get(slash) != '/' { return false }

  air = text[..slash]
  dew = text[slash + 1..]
  (air == "//" or is_celsius(air))
    and (dew is "" | "//" or is_celsius(dew))
    and (not (is_celsius(air) and is_celsius(dew)) or tenths(dew) <= tenths(air))
}

spec fn is_celsius(field: [u8]) -> Bool {
  if field.starts_with("M") {
    digits.is_field(2, field[1..]) and digits.value(field[1..]) <= 90
  } else {
    digits.is_field(2, field) and digits.value(field) <= 60
  }
}

// Counts in tenths of a degree, so as to put M00 just below 00.
spec fn tenths(field: [u8]) -> Int {
  if field.starts_with("M") { -10 * digits.value(field[1..]) - 1 } else { 10 * digits.value(field) }
}

pub spec fn is_sound_pressure(text: [u8]) -> Bool {
  if text is "A////" | "Q////" { return true }
  text.size == 5
    and digits.is_field(4, text[1..])
    and ((text[0] == 'A' and 2500 <= digits.value(text[1..]) <= 3250)
      or (text[0] == 'Q' and 850 <= digits.value(text[1..]) <= 1100))
}
