import ./helpers { explained }

test "temperatures" {
  expect explained("22/12") == "Temperature: 22 °C, dew point 12 °C"
  expect explained("M05/M05") == "Temperature: -5 °C, dew point -5 °C"
  expect explained("00/M00") == "Temperature: 0 °C, dew point just below 0 °C"
  expect explained(each("07/", "07///")) == "Temperature: 7 °C, dew point not measured"
  expect explained("///M02") == "Temperature: not measured, dew point -2 °C"
  expect explained("/////") == "Temperature: not measured, dew point not measured"
}

test "temperatures that can't be right" {
  expect explained("M05/02")
    == "CORRUPT: the dew point (2 °C) can't be above the temperature (-5 °C)"
  expect explained("72/10") == "CORRUPT: 72 °C is beyond anything measured on Earth"
  expect explained(each("2/12", "22/1", "222/12", "MM2/12", "22/12/", "/12", "///"))
    == "CORRUPT: {malformed_temperature}"
}

test "pressures" {
  expect explained("A3002") == "Pressure: altimeter setting 30.02 inches of mercury"
  expect explained("Q0998") == "Pressure: altimeter setting 998 hectopascals"
  expect explained(each("A////", "Q////")) == "Pressure: not measured"
}

test "pressures that can't be right" {
  expect explained("A1013")
    == "CORRUPT: 10.13 inches of mercury is beyond anything measured at sea level"
  expect explained("Q2992") == "CORRUPT: 2992 hectopascals is beyond anything measured at sea level"
  expect explained(each("A299", "Q10133", "A29.92"))
    == "CORRUPT: a pressure is A or Q and four digits"
}
