import ./helpers { explained, verdict }

test "temperatures" {
  expect explained("22/12") == "Temperature: 22 °C, dew point 12 °C"
  expect explained("M05/M05") == "Temperature: -5 °C, dew point -5 °C"
  expect explained("00/M00") == "Temperature: 0 °C, dew point just below 0 °C"
  expect explained(each("07/", "07///")) == "Temperature: 7 °C, dew point not measured"
  expect explained("///M02") == "Temperature: not measured, dew point -2 °C"
  expect explained("/////") == "Temperature: not measured, dew point not measured"
}

test "temperatures that can't be right" {
  expect explained("M05/02")
    == "CORRUPT: the dew point (2 °C) can't be above the temperature (-5 °C)"
  expect explained("M00/00")
    == "CORRUPT: the dew point (0 °C) can't be above the temperature (just below 0 °C)"
  expect explained("72/10") == "CORRUPT: 72 °C is beyond anything measured on Earth"
  expect explained(each("2/12", "22/1", "222/12", "MM2/12", "22/12/", "/12", "///"))
    == "CORRUPT: {malformed_temperature}"
}

// Each field from M99 to 99, coldest first, with its words if it's from -90 to 60 °C.
fn coldest_first() -> List<(Text, Text?)> {
  var fields = List<(Text, Text?)>()
  for size in reverse 1..100 {
    fields.push(("M{size.zero_pad(2)}", if size <= 90 { "-{size} °C" } else { none }))
  }

  fields.push(("M00", "just below 0 °C"))
  for size in 0..100 {
    fields.push((size.zero_pad(2), if size <= 60 { "{size} °C" } else { none }))
  }

  fields
}

test "every temperature with every dew point" {
  fields = coldest_first()
  for air_rank, (air, air_words) in fields {
    for dew_rank, (dew, dew_words) in fields {
      expect verdict("{air}/{dew}") == match (air_words, dew_words) {
        (some(first), some(second)) if dew_rank <= air_rank =>
          "Temperature: {first}, dew point {second}"
        else => "CORRUPT"
      }
    }
  }
}

test "every temperature or dew point by itself" {
  for (field, words) in coldest_first() {
    (only_air, only_dew) = match words {
      some(known) => (
        "Temperature: {known}, dew point not measured",
        "Temperature: not measured, dew point {known}",
      )
      none => ("CORRUPT", "CORRUPT")
    }

    expect verdict("{field}/") == only_air and verdict("{field}///") == only_air
    expect verdict("///{field}") == only_dew
  }
}

test "pressures" {
  expect explained("A3002") == "Pressure: altimeter setting 30.02 inches of mercury"
  expect explained("Q0998") == "Pressure: altimeter setting 998 hectopascals"
  expect explained(each("A////", "Q////")) == "Pressure: not measured"
}

test "pressures that can't be right" {
  expect explained("A1013")
    == "CORRUPT: 10.13 inches of mercury is beyond anything measured at sea level"
  expect explained("Q2992") == "CORRUPT: 2992 hectopascals is beyond anything measured at sea level"
  expect explained(each("A299", "Q10133", "A29.92"))
    == "CORRUPT: a pressure is A or Q and four digits"
}

test "every pressure" {
  beyond = "is beyond anything measured at sea level"
  for number in 0..10_000 {
    field = number.zero_pad(4)
    inches = "{field[..2].trim_prefix("0")}.{field[2..]} inches of mercury"
    expect explained("A{field}")
      == if 2500 <= number <= 3250 {
        "Pressure: altimeter setting {inches}"
      } else {
        "CORRUPT: {inches} {beyond}"
      }

    expect explained("Q{field}")
      == if 850 <= number <= 1100 {
        "Pressure: altimeter setting {number} hectopascals"
      } else {
        "CORRUPT: {number} hectopascals {beyond}"
      }
  }
}

test "the reason for every rejected temperature gives its numbers" {
  fields = coldest_first()
  for rank, (field, words) in fields {
    air = words else {
      reason = "CORRUPT: {field.replace("M", "-")} °C is beyond anything measured on Earth"
      expect explained("{field}/M90") == reason and explained("60/{field}") == reason
      continue
    }

    for (warmer, warmer_words) in fields[rank + 1..] {
      dew = warmer_words else continue
      expect explained("{field}/{warmer}")
        == "CORRUPT: the dew point ({dew}) can't be above the temperature ({air})"
    }
  }
}
