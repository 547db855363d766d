// The groups that say where and when an observation was made.
import ./digits
import ./group { Problem }

// Whether the text has the form of an ICAO location code, such as KJFK or K1V4.
pub fn is_station(text: Str) -> Bool {
  text.size == 4 and text[0] is 'A'..='Z' and text.bytes.all(byte => byte is 'A'..='Z' | '0'..='9')
}

// Whether the text is digits and a Z, as a time is, even a damaged one.
pub fn looks_like_time(text: Str) -> Bool {
  text.strip_suffix("Z") is some(number) and number.parse_digits(10) is not none
}

// Explains a group such as 121251Z.
pub fn explain_time(text: Str) -> Text? {
  claim if succeeds and result is not none { is_sound_time(text) }

  if not looks_like_time(text) { return none }
  number = digits.exactly(6, text.trim_suffix("Z"))
    else fail Problem.corrupt("a time has two digits each for the day, the hour and the minute")
  day = number / 10_000
  if not (1 <= day <= 31) { fail Problem.corrupt("no month has a day {day}") }
  "day {day} of the month, at {time_of_day(number % 10_000)}"
}

// Spells out a time such as 1251.
pub fn time_of_day(number: Int) -> Text {
  hour = number / 100
  minute = number % 100
  clock = "{hour.zero_pad(2)}:{minute.zero_pad(2)}"
  if hour > 23 or minute > 59 { fail Problem.corrupt("{clock} isn't a time of day") }
  "{clock} UTC"
}

pub spec fn is_sound_station(text: [u8]) -> Bool {
  text.size == 4
    and every at, byte in text { 'A' <= byte <= 'Z' or (at > 0 and '0' <= byte <= '9') }
}

// A day of a month, a time of day and a Z.
pub spec fn is_sound_time(text: [u8]) -> Bool {
  text.size == 7
    and digits.is_field(2, text[..2])
    and 1 <= digits.value(text[..2]) <= 31
    and is_time_of_day(text[2..6])
    and text[6] == 'Z'
}

pub spec fn is_time_of_day(field: [u8]) -> Bool {
  digits.is_field(4, field) and digits.value(field[..2]) < 24 and digits.value(field[2..]) < 60
}
