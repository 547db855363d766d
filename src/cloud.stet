// Cloud layers, such as BKN025CB, and vertical visibility, such as VV002.
import ./digits
import ./group { Problem }

table Cover  | code: Str | words: Str {
  few        | "FEW"     | "few clouds (up to 2 eighths of the sky)"
  scattered  | "SCT"     | "scattered clouds (3 to 4 eighths of the sky)"
  broken     | "BKN"     | "broken clouds (5 to 7 eighths of the sky)"
  overcast   | "OVC"     | "overcast (the whole sky)"
  unmeasured | "///"     | "clouds of unmeasured cover"
}

const malformed = "a cloud layer is its cover, three digits of height, and perhaps CB or TCU"

pub fn explain(text: Str) -> Text? {
  claim (succeeds and result is not none) == is_sound(text)

  if whole_sky(text) is some(meaning) { return meaning }
  if text.strip_prefix("VV") is some(field) {
    feet = height(field) else fail Problem.corrupt("a vertical visibility is VV and three digits")
    return "sky obscured, with vertical visibility of {feet}"
  }

  // Automatic stations send these for //////CB and //////TCU.
  if text is "///CB" | "///TCU" { return explain_layer(:unmeasured, text) }

  cover = try Cover.all.first_where(each => text.starts_with(each.code))
  layer = explain_layer(cover, text.trim_prefix(cover.code))

  // Any group can begin with slashes, so they don't show that this one was meant as a layer.
  if layer is none and cover != :unmeasured { fail Problem.corrupt(malformed) }
  layer
}

fn explain_layer(cover: Cover, field: Str) -> Text? {
  base = try height(try field.slice(0, 3))
  "{cover.words} at {base}{try type_clause(field[3..])}"
}

fn height(field: Str) -> Text? {
  if field == "///" { return "an unmeasured height" }
  hundreds = try digits.exactly(3, field)
  "{if hundreds == 0 { "under 100" } else { (hundreds * 100).with_commas() }} feet above the ground"
}

table type_clause(suffix: Str) -> Str? {
  ""    => ""
  "CB"  => ", cumulonimbus"
  "TCU" => ", towering cumulus"
  "///" => ", type not observed"
  else  => none
}

table whole_sky(text: Str) -> Str? {
  "SKC"                   => "sky clear"
  "CLR"                   => "no clouds detected below 12,000 feet"
  "NSC"                   => "no significant clouds"
  "NCD"                   => "no clouds detected"
  "//////" or "/////////" => "not observed"
  else                    => none
}

// Returns the height in feet of an accepted BKN, OVC or VV group, if it was measured.
pub fn ceiling(text: Str) -> Int? {
  claim if is_sound(text) {
    if text.starts_with("VV") and text != "VV///" {
      result is some(feet) and feet == 100 * digits.value(text.bytes[2..])
    } else if text.bytes[..3] is "BKN" | "OVC" and text.bytes[3..6] != "///" {
      result is some(feet) and feet == 100 * digits.value(text.bytes[3..6])
    } else {
      result is none
    }
  }

  100 * (try digits.exactly(3, try ceiling_field(text)))
}

// Whether an accepted cloud group could be a ceiling, but lacks the cover or the height to tell.
pub fn may_hide_ceiling(text: Str) -> Bool {
  claim if is_sound(text) {
    result
      == not (text.bytes[..3] is "SKC" | "CLR" | "NSC" | "NCD" | "FEW" | "SCT"
        or ceiling(text) is not none)
  }

  text.starts_with("///") or ceiling_field(text) == "///"
}

fn ceiling_field(text: Str) -> Str? {
  rest = try (text.strip_prefix("BKN") else text.strip_prefix("OVC") else text.strip_prefix("VV"))
  rest.slice(0, 3)
}

// A word for the whole sky, a type that's all that was seen, a vertical visibility, or a cover with
// its height and perhaps its type.
pub spec fn is_sound(text: [u8]) -> Bool {
  text is "SKC" | "CLR" | "NSC" | "NCD" | "///CB" | "///TCU"
    or (text.starts_with("VV") and is_height(text[2..]))
    or (text.size >= 6
      and text[..3] is "FEW" | "SCT" | "BKN" | "OVC" | "///"
      and is_height(text[3..6])
      and text[6..] is "" | "CB" | "TCU" | "///")
}

spec fn is_height(field: [u8]) -> Bool { field == "///" or digits.is_field(3, field) }
