import ./helpers { explained }

test "trends" {
  expect explained("NOSIG") == "Forecast: no significant change in the next two hours"
  expect explained("FM1330") == "Forecast: from 13:30 UTC"
  expect explained("TL2400") == "Forecast: until midnight UTC"
  expect explained("AT2400") == "CORRUPT: 24:00 isn't a time of day"
}
