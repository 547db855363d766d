import ./helpers { explained }

test "runway visual ranges" {
  expect explained("R04R/2000FT") == "Runway range: on runway 04 right, 2,000 feet"
  expect explained("R27/P1500N")
    == "Runway range: on runway 27, more than 1,500 meters, not changing"
  expect explained("R36L/M0600V4000FT/U")
    == "Runway range: on runway 36 left, varying from less than 600 to 4,000 feet, improving"
  expect explained("R09C/////") == "Runway range: on runway 09 center, not measured"
}

test "runway visual ranges that can't be right" {
  expect explained(each("R00/0800", "R37/0800")) == "CORRUPT: runways are numbered from 01 to 36"
  expect explained("R04/4000V2000FT") == "CORRUPT: the lowest range is above the highest"
  expect explained(each("R04X/2000", "R04/200FT", "R04/", "R04/2000V")) == "CORRUPT: {malformed}"
}

test "the state of a runway's surface isn't called corrupt" {
  expect explained(each("R24L/290050", "R88/CLRD70", "R06/8///95")).starts_with("UNKNOWN")
}
