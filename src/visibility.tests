import ./helpers { explained }

test "visibility in miles" {
  expect explained("10SM") == "Visibility: 10 statute miles"
  expect explained("1SM") == "Visibility: 1 statute mile"
  expect explained("40SM") == "Visibility: 40 statute miles"
  expect explained("3/4SM") == "Visibility: 3/4 statute mile"
  expect explained("5/16SM") == "Visibility: 5/16 statute mile"
  expect explained("1 1/2SM") == "Visibility: 1 1/2 statute miles"
  expect explained("M1/4SM") == "Visibility: less than 1/4 statute mile"
  expect explained("P6SM") == "Visibility: more than 6 statute miles"
  expect explained(each("////SM", "////")) == "Visibility: not measured"
}

test "visibility in meters" {
  expect explained("9999") == "Visibility: 10 kilometers or more"
  expect explained("0000") == "Visibility: less than 50 meters"
  expect explained("0750") == "Visibility: 750 meters"
  expect explained("4900NE") == "Visibility: 4,900 meters to the northeast"
  expect explained("CAVOK").starts_with("Visibility: 10 kilometers or more, with no")
}

test "a split visibility that lost its space is never taken for a larger one" {
  whole = each(1..10)
  fraction = each("1/2", "3/4", "7/8", "1/16")
  expect explained("{whole}{fraction}SM")
    == "AMBIGUOUS: could be {whole} {fraction} miles with the space lost, or the fraction {whole}{fraction}"
}

test "numbers that could mean two things" {
  expect explained("2")
    == "AMBIGUOUS: could be 2SM without its unit, or the first half of 2 1/2SM or the like"
  expect explained("1/2")
    == "AMBIGUOUS: could be 1/2SM without its unit, or a temperature and dew point that lost digits"
  expect explained(each("1013", "2992", "0850", "5100")).ends_with("a time that lost its letter")
}

test "visibilities that can't be right" {
  fraction = each("1/0", "3/2", "2/4", "1/3", "0/4", "12/2")
  expect explained("{each("", "1 ")}{fraction}SM")
    .starts_with("CORRUPT: {fraction} isn't a fraction")
  expect explained("34SM")
    == "CORRUPT: above 15 miles, visibility is given in fives, and 34 isn't one"
  expect explained(each("SM", "MSM", "1OSM", "1000SM", "1/SM", "-1SM", "MP6SM", "1.5SM"))
    == "CORRUPT: {malformed}"
}
