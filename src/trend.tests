import ./helpers { explained, verdict }

test "trends" {
  expect explained("NOSIG") == "Forecast: no significant change in the next two hours"
  expect explained("FM1330") == "Forecast: from 13:30 UTC"
  expect explained("TL2400") == "Forecast: until midnight UTC"
  expect explained("AT2400") == "CORRUPT: 24:00 isn't a time of day"
}

test "every time of a change" {
  (code, word) = each(("FM", "from"), ("TL", "until"), ("AT", "at"))
  for hour in 0..100 {
    for minute in 0..100 {
      text = "{code}{hour.zero_pad(2)}{minute.zero_pad(2)}"
      expect verdict(text)
        == if hour < 24 and minute < 60 {
          "Forecast: {word} {text[2..4]}:{text[4..]} UTC"
        } else if text == "TL2400" {
          "Forecast: until midnight UTC"
        } else {
          "CORRUPT"
        }
    }
  }
}
