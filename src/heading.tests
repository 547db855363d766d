import ./helpers { explained, verdict }

test "a time" {
  expect explained("121251Z") == "Time: day 12 of the month, at 12:51 UTC"
  expect explained("010000Z") == "Time: day 1 of the month, at 00:00 UTC"
  expect explained("312359Z") == "Time: day 31 of the month, at 23:59 UTC"
}

test "a time that can't be right" {
  expect explained("001251Z") == "CORRUPT: no month has a day 0"
  expect explained("321251Z") == "CORRUPT: no month has a day 32"
  expect explained("122400Z") == "CORRUPT: 24:00 isn't a time of day"
  expect explained("121260Z") == "CORRUPT: 12:60 isn't a time of day"
  expect explained(each("12125Z", "1212511Z"))
    == "CORRUPT: a time has two digits each for the day, the hour and the minute"
}

test "every six digits and a Z" {
  pairs = List.filled_by(100, number => number.zero_pad(2))
  for day, dd in pairs {
    for hour, hh in pairs {
      for minute, mm in pairs {
        expect verdict("{dd}{hh}{mm}Z")
          == if 1 <= day <= 31 and hour < 24 and minute < 60 {
            "Time: day {day} of the month, at {hh}:{mm} UTC"
          } else {
            "CORRUPT"
          }
      }
    }
  }
}

test "a station is a capital and three capitals or digits" {
  expect is_station(each("KJFK", "K1V4"))
  expect not is_station(each("JFK", "KJFKX", "1JFK", "K#FK", "kjfk", "KéK", ""))
}

test "every rejected time is told the part that's wrong" {
  for number in 0..10_000 {
    field = number.zero_pad(4)
    (first, second) = (field[..2], field[2..])
    if first > "23" or second > "59" {
      reason = "CORRUPT: {first}:{second} isn't a time of day"
      expect explained("15{field}Z") == reason and explained("FM{field}") == reason
    }
  }

  for day in 32..100 {
    expect explained("{day}1200Z") == "CORRUPT: no month has a day {day}"
  }
}
