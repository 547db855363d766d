import ./helpers { explained }

test "cloud layers" {
  expect explained("FEW250")
    == "Clouds: few clouds (up to 2 eighths of the sky) at 25,000 feet above the ground"
  expect explained("SCT030TCU")
    == "Clouds: scattered clouds (3 to 4 eighths of the sky) at 3,000 feet above the ground, towering cumulus"
  expect explained("BKN008CB")
    == "Clouds: broken clouds (5 to 7 eighths of the sky) at 800 feet above the ground, cumulonimbus"
  expect explained("OVC000")
    == "Clouds: overcast (the whole sky) at under 100 feet above the ground"
  expect explained("VV002")
    == "Clouds: sky obscured, with vertical visibility of 200 feet above the ground"
  expect explained("CLR") == "Clouds: no clouds detected below 12,000 feet"
}

test "what an automated station couldn't measure" {
  expect explained("OVC//////")
    == "Clouds: overcast (the whole sky) at an unmeasured height, type not observed"
  expect explained("//////CB")
    == "Clouds: clouds of unmeasured cover at an unmeasured height, cumulonimbus"
  expect explained("//////") == "Clouds: not observed"
}

test "damaged layers" {
  expect explained(each("BKN", "BKN25", "BKN0250", "OVC0O8", "FEW020XX", "SCT02é"))
    == "CORRUPT: {malformed}"
  expect explained("VV02") == "CORRUPT: a vertical visibility is VV and three digits"
}
