import ./helpers { explained }

test "cloud layers" {
  expect explained("FEW250")
    == "Clouds: few clouds (up to 2 eighths of the sky) at 25,000 feet above the ground"
  expect explained("SCT030TCU")
    == "Clouds: scattered clouds (3 to 4 eighths of the sky) at 3,000 feet above the ground, towering cumulus"
  expect explained("BKN008CB")
    == "Clouds: broken clouds (5 to 7 eighths of the sky) at 800 feet above the ground, cumulonimbus"
  expect explained("OVC000")
    == "Clouds: overcast (the whole sky) at under 100 feet above the ground"
  expect explained("VV002")
    == "Clouds: sky obscured, with vertical visibility of 200 feet above the ground"
  expect explained("CLR") == "Clouds: no clouds detected below 12,000 feet"
}

test "what an automated station couldn't measure" {
  expect explained("OVC//////")
    == "Clouds: overcast (the whole sky) at an unmeasured height, type not observed"
  expect explained("//////CB")
    == "Clouds: clouds of unmeasured cover at an unmeasured height, cumulonimbus"
  expect explained("//////") == "Clouds: not observed"
}

test "///CB and ///TCU are read as they would be with six slashes" {
  kind = each("CB", "TCU")
  expect explained("///{kind}") == explained("//////{kind}")
  expect ceiling("///{kind}") is none and may_hide_ceiling("///{kind}")
}

test "damaged layers" {
  expect explained(each("BKN", "BKN25", "BKN0250", "OVC0O8", "FEW020XX", "SCT02é"))
    == "CORRUPT: {malformed}"
  expect explained("VV02") == "CORRUPT: a vertical visibility is VV and three digits"
}

// Each field of height, with its words.
fn heights() -> List<(Text, Text)> {
  var all: List<(Text, Text)> = [
    ("///", "an unmeasured height"),
    ("000", "under 100 feet above the ground"),
  ]
  for hundreds in 1..1000 {
    thousands = if hundreds < 10 { "" } else { "{hundreds / 10}," }
    all.push((hundreds.zero_pad(3), "{thousands}{hundreds % 10}00 feet above the ground"))
  }

  all
}

test "every layer" {
  (cover, cover_words) = each(
    ("FEW", "few clouds (up to 2 eighths of the sky)"),
    ("SCT", "scattered clouds (3 to 4 eighths of the sky)"),
    ("BKN", "broken clouds (5 to 7 eighths of the sky)"),
    ("OVC", "overcast (the whole sky)"),
    ("///", "clouds of unmeasured cover"),
  )
  (suffix, suffix_words) = each(
    ("", ""),
    ("CB", ", cumulonimbus"),
    ("TCU", ", towering cumulus"),
    ("///", ", type not observed"),
  )
  for (field, words) in heights() {
    text = "{cover}{field}{suffix}"
    expect explained(text)
      == if text.trim_chars("/").is_empty() {
        "Clouds: not observed"
      } else {
        "Clouds: {cover_words} at {words}{suffix_words}"
      }
  }
}

test "every vertical visibility" {
  for (field, words) in heights() {
    expect explained("VV{field}") == "Clouds: sky obscured, with vertical visibility of {words}"
  }
}

test "the words for the whole sky" {
  expect explained("SKC") == "Clouds: sky clear"
  expect explained("NSC") == "Clouds: no significant clouds"
  expect explained("NCD") == "Clouds: no clouds detected"
}

test "only a measured BKN, OVC or VV is a ceiling" {
  suffix = each("", "CB", "TCU", "///")
  for hundreds in 0..1000 {
    field = hundreds.zero_pad(3)
    for text in ["BKN{field}{suffix}", "OVC{field}{suffix}", "VV{field}"] {
      expect ceiling(text) == 100 * hundreds and not may_hide_ceiling(text)
    }

    for text in ["FEW{field}{suffix}", "SCT{field}{suffix}"] {
      expect ceiling(text) is none and not may_hide_ceiling(text)
    }

    expect ceiling("///{field}{suffix}") is none and may_hide_ceiling("///{field}{suffix}")
  }
}

test "an unmeasured layer may hide a ceiling, unless it's FEW or SCT" {
  for text in "BKN/// OVC////// BKN///CB VV/// ////// ///////// //////TCU".words() {
    expect ceiling(text) is none and may_hide_ceiling(text)
  }

  for text in "FEW/// SCT////// SCT///CB SKC CLR NSC NCD".words() {
    expect ceiling(text) is none and not may_hide_ceiling(text)
  }
}
