// Runway visual range groups, such as R04R/2000V4000FT.
import ./digits
import ./distance { Distance, split_bound }
import ./group { Problem }

const malformed = "a runway visual range is R, a runway, a slash and four digits, as in R04R/2000FT"

pub fn explain(text: Str) -> Text? {
  claim if succeeds and result is not none { is_sound(text) }

  (runway, some(field)) = (try text.strip_prefix("R")).cut('/') else return none
  number = try digits.exactly(2, try runway.slice(0, 2))
  if is_runway_state(field) { return none }

  side = side_name(runway[2..]) else fail Problem.corrupt(malformed)
  if not (1 <= number <= 36) { fail Problem.corrupt("runways are numbered from 01 to 36") }
  "on runway {number.zero_pad(2)}{side}, {explain_range(field)}"
}

// The state of a runway's surface, such as R24L/290050, starts the same way. It isn't decoded, but
// it isn't a corrupt visual range either.
fn is_runway_state(field: Str) -> Bool {
  field.size == 6
    and (field.starts_with("CLRD") or field.bytes.all(byte => byte is '0'..='9' | '/'))
}

fn explain_range(field: Str) -> Text {
  claim if succeeds { is_range(field) }

  if field is "////" | "////FT" { return "not measured" }

  tendency = Tendency.all.first_where(each => field.ends_with(each.code))
  range = if tendency is some(found) {
    field.trim_suffix(found.code).trim_suffix("/")
  } else {
    field
  }

  (distances, last) = match range.trim_suffix("FT").cut('V') {
    (only, none) => {
      distance = parse_distance(only)
      (in_words(distance), distance)
    }
    (first, some(second)) => {
      low = parse_distance(first)
      high = parse_distance(second)
      if low.tenths() > high.tenths() {
        fail Problem.corrupt("the lowest range is above the highest")
      }

      ("varying from {in_words(low)} to {in_words(high)}", high)
    }
  }

  "{distances} {unit_words(range.ends_with("FT"), last.length)}{tendency?.clause else ""}"
}

table unit_words(is_in_feet: Bool, count: u32) -> Str {
  true  | 1 => "foot"
  true  | _ => "feet"
  false | 1 => "meter"
  false | _ => "meters"
}

fn parse_distance(field: Str) -> Distance {
  claim if succeeds {
    is_distance(field) and result.tenths() == digits.tenths_with_bound(field)
  }

  (bound, number) = split_bound(field)
  length = digits.exactly(4, number) else fail Problem.corrupt(malformed)
  if bound == :under and length == 0 { fail Problem.corrupt("a range can't be less than 0") }
  Distance { length: u32(length), bound }
}

fn in_words(distance: Distance) -> Text {
  "{distance.bound.words}{Int(distance.length).with_commas()}"
}

table Tendency | code: Str | clause: Str {
  up           | "U"       | ", improving"
  down         | "D"       | ", worsening"
  steady       | "N"       | ", not changing"
}

table side_name(letter: Str) -> Str? {
  ""   => ""
  "L"  => " left"
  "C"  => " center"
  "R"  => " right"
  else => none
}

// R, a runway from 01 to 36 with any side, a slash and a range.
pub spec fn is_sound(text: [u8]) -> Bool {
  text.starts_with("R")
    and text[1..].cut('/') is (runway, some(range))
    and runway.size >= 2
    and digits.is_field(2, runway[..2])
    and 1 <= digits.value(runway[..2]) <= 36
    and runway[2..] is "" | "L" | "C" | "R"
    and is_range(range)
}

// A runway range is told from other groups by how it starts.
pub proof fn starts_with_runway(text: [u8]) {
  require is_sound(text)
  claim text.size >= 4 and text[0] == 'R' and '0' <= text[1] <= '9'
}

spec fn is_range(field: [u8]) -> Bool {
  if field is "////" | "////FT" { return true }

  has_tendency = field.size > 0 and field[field.size - 1] is 'U' | 'D' | 'N'
  range = if has_tendency { without("/", field[..field.size - 1]) } else { field }
  match without("FT", range).cut('V') {
    (only, none) => is_distance(only)
    (low, some(high)) => is_distance(low)
      and is_distance(high)
      and digits.tenths_with_bound(low) <= digits.tenths_with_bound(high)
  }
}

spec fn without(ending: [u8], field: [u8]) -> [u8] {
  if field.ends_with(ending) { field[..field.size - ending.size] } else { field }
}

spec fn is_distance(field: [u8]) -> Bool {
  digits.is_field(4, if field.get(0) is some('M' | 'P') { field[1..] } else { field })
    and digits.tenths_with_bound(field) >= 0
}
