import ./helpers { explained, verdict }

test "runway visual ranges" {
  expect explained("R04R/2000FT") == "Runway range: on runway 04 right, 2,000 feet"
  expect explained("R27/P1500N")
    == "Runway range: on runway 27, more than 1,500 meters, not changing"
  expect explained("R36L/M0600V4000FT/U")
    == "Runway range: on runway 36 left, varying from less than 600 to 4,000 feet, improving"
  expect explained("R04/M0600VP2000FT")
    == "Runway range: on runway 04, varying from less than 600 to more than 2,000 feet"
  expect explained("R09C/////") == "Runway range: on runway 09 center, not measured"
}

test "runway visual ranges that can't be right" {
  expect explained(each("R00/0800", "R37/0800")) == "CORRUPT: runways are numbered from 01 to 36"
  expect explained("R04/4000V2000FT") == "CORRUPT: the lowest range is above the highest"
  expect explained(each("R04X/2000", "R04/200FT", "R04/", "R04/2000V")) == "CORRUPT: {malformed}"
}

test "bounds that no distance could meet" {
  expect explained("R04/M0000") == "CORRUPT: a range can't be less than 0"
  expect explained(each("R04/P2000VM2000", "R04/P2000V2000", "R04/2000VM2000"))
    == "CORRUPT: the lowest range is above the highest"
}

test "the state of a runway's surface isn't called corrupt" {
  expect explained(each("R24L/290050", "R88/CLRD70", "R06/8///95")).starts_with("UNKNOWN")
}

test "every runway" {
  (side, side_words) = each(("", ""), ("L", " left"), ("C", " center"), ("R", " right"))
  for number in 0..100 {
    runway = number.zero_pad(2)
    expect verdict("R{runway}{side}/0800")
      == if 1 <= number <= 36 {
        "Runway range: on runway {runway}{side_words}, 800 meters"
      } else {
        "CORRUPT"
      }
  }
}

// `offset` gives a distance that meets the bound.
table Prefix | code: Str | words: Str   | offset: F64 {
  exact      | ""        | ""           | 0.0
  under      | "M"       | "less than " | -0.25
  over       | "P"       | "more than " | 0.25
}

test "every range, with each bound, unit and tendency" {
  bound = each(Prefix.all)
  (unit, one, many) = each(("", "meter", "meters"), ("FT", "foot", "feet"))
  (tendency, clause) = each(
    ("", ""),
    ("U", ", improving"),
    ("/U", ", improving"),
    ("D", ", worsening"),
    ("/D", ", worsening"),
    ("N", ", not changing"),
    ("/N", ", not changing"),
  )
  for range in 0..10_000 {
    unit_words = if range == 1 { one } else { many }
    expect explained("R27/{bound.code}{range.zero_pad(4)}{unit}{tendency}")
      == if F64(range) + bound.offset >= 0.0 {
        "Runway range: on runway 27, {bound.words}{range.with_commas()} {unit_words}{clause}"
      } else {
        "CORRUPT: a range can't be less than 0"
      }
  }
}

test "a range that varies from any distance to one just below it, at it or above it" {
  first = each(Prefix.all)
  second = each(Prefix.all)
  for low in 0..10_000 {
    for high in [low - 1, low, low + 1, 0, 9999].filter(distance => 0 <= distance <= 9999) {
      text = "R27/{first.code}{low.zero_pad(4)}V{second.code}{high.zero_pad(4)}FT"
      span = "{first.words}{low.with_commas()} to {second.words}{high.with_commas()}"
      expect verdict(text)
        == if 0.0 <= F64(low) + first.offset <= F64(high) + second.offset {
          "Runway range: on runway 27, varying from {span} {if high == 1 { "foot" } else { "feet" }}"
        } else {
          "CORRUPT"
        }
    }
  }
}
