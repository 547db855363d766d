import ./helpers { explained }

test "weather" {
  expect explained("-RA") == "Weather: light rain"
  expect explained("RASN") == "Weather: moderate rain and snow"
  expect explained("BR") == "Weather: mist"
  expect explained("+TSRAGR") == "Weather: thunderstorm with heavy rain and hail"
  expect explained("TS") == "Weather: thunderstorm"
  expect explained("-SHSN") == "Weather: light showers of snow"
  expect explained("VCSH") == "Weather: showers in the vicinity"
  expect explained("FZFG") == "Weather: freezing fog"
  expect explained("-FZDZSN") == "Weather: light freezing drizzle and snow"
  expect explained("BLSN") == "Weather: blowing snow"
  expect explained("DRSA") == "Weather: low drifting sand"
  expect explained("MIFG") == "Weather: shallow fog"
  expect explained("BCFG") == "Weather: patches of fog"
  expect explained("PRFG") == "Weather: fog over part of the airport"
  expect explained("+SS") == "Weather: heavy sandstorm"
  expect explained("FC") == "Weather: funnel cloud"
  expect explained("+FC") == "Weather: tornado or waterspout"
  expect explained("RETS") == "Weather: thunderstorm since the last report, but not now"
  expect explained("//") == "Weather: not observed"
}

test "codes that can't make one group" {
  expect explained("RARA") == "CORRUPT: RA is given twice"
  expect explained("RABR") == "CORRUPT: only kinds of precipitation can share a group"
  expect explained("FZSN") == "CORRUPT: FZ can't describe snow"
  expect explained("SH") == "CORRUPT: SH needs the weather that it describes after it"
  expect explained(each("+BR", "-FC", "+TS"))
    == "CORRUPT: only precipitation, sandstorms and duststorms are light or heavy"
  expect explained("TSRX") == "CORRUPT: starts as weather, but RX isn't a code that can come next"
  expect explained(each("+", "VC", "XXRA", "ra")).starts_with("UNKNOWN")
}
