// The short forecast that may follow an observation, such as TEMPO FM1300 3000 SHRA.
import ./digits
import ./heading

table Timing | code: Str | word: Str {
  starts     | "FM"      | "from"
  ends       | "TL"      | "until"
  happens    | "AT"      | "at"
}

pub fn explain(text: Str) -> Text? {
  claim if succeeds and result is not none { is_sound(text) }

  if change(text) is some(meaning) { return meaning }
  timing = try Timing.all.first_where(each => text.starts_with(each.code))
  number = try digits.exactly(4, text.trim_prefix(timing.code))
  if timing == :ends and number == 2400 { return "until midnight UTC" }
  "{timing.word} {heading.time_of_day(number)}"
}

table change(text: Str) -> Str? {
  "NOSIG" => "no significant change in the next two hours"
  "BECMG" => "conditions are expected to become as follows"
  "TEMPO" => "conditions are expected at times to be as follows"
  "NSW"   => "the significant weather is expected to end"
  else    => none
}

// A word for a change, or the time at which it happens.
pub spec fn is_sound(text: [u8]) -> Bool {
  text is "NOSIG" | "BECMG" | "TEMPO" | "NSW" | "TL2400"
    or (text.size == 6 and text[..2] is "FM" | "TL" | "AT" and heading.is_time_of_day(text[2..]))
}
