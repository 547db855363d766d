import ./helpers { describe }

fn labels(text: Str) -> Text {
  Report.parse(text).groups.map(group => copy describe(group.reading).cut(':').0).join(" ")
}

test "a heading and remarks" {
  expect labels("METAR COR KJFK 121251Z AUTO RMK AO2 121251Z")
    == "Type Status Station Time Status Remarks Remarks Remarks"
}

test "a station is only looked for in the heading" {
  expect Report.parse("SPECI KJFK KLAX").station() == "KJFK"
  expect labels("KJFK KLAX METAR") == "Station UNKNOWN CORRUPT"
  expect Report.parse(each("121251Z KJFK", "AUTO", "K#FK 121251Z")).station() is none
}

test "weather where the station belongs could be either" {
  expect describe(Report.parse("METAR TSRA 121251Z").groups[1].reading)
    == "AMBIGUOUS: could be the code of a station, or thunderstorm with moderate rain"
  expect labels("KJFK TSRA") == "Station Weather"
}

test "a real station that only resembles another group is a station" {
  code = each("VNKT", "LGSM", "SASA", "SCTE", "VVTS", "FZAA", "SAEZ")
  expect Report.parse("{code} 121251Z").station() == code
}

test "reading picks up again after a rejected group" {
  expect labels("METAX ## KJFK 991251Z AUTO") == "UNKNOWN UNKNOWN Station CORRUPT Status"
  expect Report.parse("METAX ## KJFK 991251Z AUTO").flagged_count() == 3
}

table Sample | text: Str {
  metar      | "METAR"
  corrected  | "COR"
  station    | "KJFK"
  time       | "121251Z"
  bad_time   | "991251Z"
  whole      | "1"
  fraction   | "1/2SM"
  improper   | "11/2SM"
  no_unit    | "27010"
  weather    | "TSRA"
  remarks    | "RMK"
  noise      | "#"
}

test "the other groups are read as if a rejected one weren't there" (samples: List<Sample>) {
  groups = Report.parse(samples.map(sample => sample.text).join(" ")).groups
  for at, group in groups {
    if not group.is_flagged() { continue }
    others = groups[..at] + groups[at + 1..]
    expect read_groups(others.map(other => other.text)) == others
  }
}
