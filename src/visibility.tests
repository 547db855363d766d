import ./distance { Bound }
import ./helpers { explained, verdict }

test "visibility in miles" {
  expect explained("10SM") == "Visibility: 10 statute miles"
  expect explained("1SM") == "Visibility: 1 statute mile"
  expect explained("40SM") == "Visibility: 40 statute miles"
  expect explained("3/4SM") == "Visibility: 3/4 statute mile"
  expect explained("5/16SM") == "Visibility: 5/16 statute mile"
  expect explained("1 1/2SM") == "Visibility: 1 1/2 statute miles"
  expect explained("M1/4SM") == "Visibility: less than 1/4 statute mile"
  expect explained("P6SM") == "Visibility: more than 6 statute miles"
  expect explained(each("////SM", "////")) == "Visibility: not measured"
}

test "visibility in meters" {
  expect explained("9999") == "Visibility: 10 kilometers or more"
  expect explained("0000") == "Visibility: less than 50 meters"
  expect explained("0750") == "Visibility: 750 meters"
  expect explained("4900NE") == "Visibility: 4,900 meters to the northeast"
  expect explained("CAVOK").starts_with("Visibility: 10 kilometers or more, with no")
}

test "a split visibility that lost its space is never taken for a larger one" {
  whole = each(1..10)
  fraction = each("1/2", "3/4", "7/8", "1/16")
  expect explained("{whole}{fraction}SM")
    == "AMBIGUOUS: could be {whole} {fraction} miles with the space lost, or the fraction {whole}{fraction}"
}

test "numbers that could mean two things" {
  expect explained("2")
    == "AMBIGUOUS: could be 2SM without its unit, or the first half of 2 1/2SM or the like"
  expect explained("1/2")
    == "AMBIGUOUS: could be 1/2SM without its unit, or a temperature and dew point that lost digits"
  expect explained("3/16").starts_with("AMBIGUOUS: could be 3/16SM without its unit")
  expect explained(each("1013", "2992", "0850", "5100")).ends_with("a time that lost its letter")
}

test "visibilities that can't be right" {
  fraction = each("1/0", "3/2", "2/4", "1/3", "0/4", "12/2")
  expect explained("{each("", "1 ")}{fraction}SM")
    .starts_with("CORRUPT: {fraction} isn't a fraction")
  expect explained("34SM")
    == "CORRUPT: above 15 miles, visibility is given in fives, and 34 isn't one"
  expect explained("17 1/2SM")
    == "CORRUPT: above 15 miles, visibility is given in fives, and 17 1/2 isn't one"
  expect explained("101/2SM").starts_with("CORRUPT: 101/2 isn't a fraction")
  expect explained(each("01/2SM", "1/02SM", "1 01/2SM")) == "CORRUPT: {malformed}"
  expect explained(each("SM", "MSM", "1OSM", "1000SM", "1/SM", "-1SM", "MP6SM", "1.5SM"))
    == "CORRUPT: {malformed}"
}

test "no visibility is less than nothing" {
  expect explained("M0SM") == "CORRUPT: a visibility can't be less than 0"
}

const fractions = "1/2 1/4 3/4 1/8 3/8 5/8 7/8 1/16 3/16 5/16 7/16 9/16 11/16 13/16 15/16"

// Every way to write a number in up to this many digits, with its value.
fn numerals(max_width: Int) -> List<(Text, Int)> {
  var all = List<(Text, Int)>()
  for width in 1..=max_width {
    for number in 0..10.pow(width) { all.push((number.zero_pad(width), number)) }
  }

  all
}

table Prefix | code: Str | words: Str {
  exact      | ""        | ""
  under      | "M"       | "less than "
  over       | "P"       | "more than "
}

test "every whole number of miles" {
  bound = each(Prefix.all)
  for (numeral, miles) in numerals(4) {
    is_used = numeral.size <= 3
      and (miles <= 15 or numeral.ends_with("0") or numeral.ends_with("5"))
      and (miles > 0 or bound != :under)
    noun = if miles == 1 { "mile" } else { "miles" }
    expect verdict("{bound.code}{numeral}SM")
      == if is_used { "Visibility: {bound.words}{miles} statute {noun}" } else { "CORRUPT" }
  }
}

test "every fraction of up to three digits over two" {
  bound = each(Prefix.all)
  for (top, _) in numerals(3) {
    for (bottom, _) in numerals(2) {
      fraction = "{top}/{bottom}"
      text = "{bound.code}{fraction}SM"
      if top[0] != '0' and fractions.words().has(fraction[1..]) {
        expect explained(text).starts_with("AMBIGUOUS: could be {top[..1]} {fraction[1..]} miles")
      } else if fractions.words().has(fraction) {
        expect verdict(text) == "Visibility: {bound.words}{fraction} statute mile"
      } else {
        expect verdict(text) == "CORRUPT"
      }
    }
  }
}

test "every whole number with every fraction of up to two digits over two" {
  wholes = numerals(2)
  for (top, _) in numerals(2) {
    for (bottom, _) in numerals(2) {
      fraction = "{top}/{bottom}"
      is_used = fractions.words().has(fraction)
      for (numeral, whole) in wholes {
        expect verdict("{numeral} {fraction}SM")
          == if is_used and whole < 15 {
            "Visibility: {whole} {fraction} statute miles"
          } else {
            "CORRUPT"
          }
      }
    }
  }
}

test "every short number or fraction without its unit is ambiguous" {
  for (numeral, _) in numerals(2) { expect verdict(numeral) == "AMBIGUOUS" }
  for fraction in fractions.words() {
    // Two digits on each side make a temperature, whose dew point is too high.
    expect verdict(fraction) == if fraction.size == 5 { "CORRUPT" } else { "AMBIGUOUS" }
  }
}

test "every four digits of meters, in every direction" {
  (code, toward) = each(
    ("", ""),
    ("NDV", ", from a sensor that can't tell directions apart"),
    ("N", " to the north"),
    ("NE", " to the northeast"),
    ("E", " to the east"),
    ("SE", " to the southeast"),
    ("S", " to the south"),
    ("SW", " to the southwest"),
    ("W", " to the west"),
    ("NW", " to the northwest"),
  )
  var steps = Map<Int, Text>()
  steps[0] = "less than 50 meters"
  for meters in 50..800 by 50 { steps[meters] = "{meters} meters" }
  for meters in 800..5000 by 100 { steps[meters] = "{meters.with_commas()} meters" }
  for thousands in 5..10 { steps[thousands * 1000] = "{thousands},000 meters" }
  steps[9999] = "10 kilometers or more"

  for meters in 0..10_000 {
    expect verdict("{meters.zero_pad(4)}{code}")
      == if steps.get(meters) is some(words) { "Visibility: {words}{toward}" } else { "AMBIGUOUS" }
  }
}

test "the reason for every rejected visibility gives its numbers" {
  in_fives = "CORRUPT: above 15 miles, visibility is given in fives, and"
  for miles in 16..1000 {
    if miles % 5 != 0 {
      expect explained("{miles}SM") == "{in_fives} {miles} isn't one"
    }
  }

  for miles in 15..100 {
    expect explained("{miles} 3/4SM") == "{in_fives} {miles} 3/4 isn't one"
  }

  for (numeral, miles) in numerals(2) {
    expect explained(numeral)
      == "AMBIGUOUS: could be {miles}SM without its unit, "
        + "or the first half of {miles} 1/2SM or the like"
  }

  for top in 0..100 {
    for bottom in 0..100 {
      if fractions.words().has("{top}/{bottom}") { continue }
      expect explained("2 {top}/{bottom}SM").starts_with("CORRUPT: {top}/{bottom} isn't a fraction")
    }
  }

  for (low, high, step) in [(0, 800, 50), (800, 5000, 100), (5000, 9999, 1000)] {
    for meters in low..high {
      if meters % step == 0 { continue }
      expect explained(meters.zero_pad(4)).contains("off its step of {step},")
    }
  }
}

fn measurement(meters: Int, bound: Bound = :exact, has_direction: Bool = false) -> Measurement {
  Measurement { meters: Distance { length: u32(meters), bound }, has_direction }
}

test "every visibility in miles is measured, at 1,600 meters to the mile" {
  (prefix, bound) = each(("", Bound.exact), ("M", Bound.under), ("P", Bound.over))
  for (numeral, miles) in numerals(3) {
    expect measure("{prefix}{numeral}SM") == measurement(1600 * miles, bound)
  }

  for sixteenths in 1..16 {
    factor = sixteenths.gcd(16)
    fraction = "{sixteenths / factor}/{16 / factor}SM"
    expect measure("{prefix}{fraction}") == measurement(100 * sixteenths, bound)
    for (numeral, miles) in numerals(2) {
      expect measure("{numeral} {fraction}") == measurement(1600 * miles + 100 * sixteenths)
    }
  }
}

test "every visibility in meters is measured, and NDV isn't a direction" {
  suffix = each("", "NDV", "N", "NE", "E", "SE", "S", "SW", "W", "NW")
  has_direction = suffix.size is 1 | 2
  for meters in 0..=9000 by 50 {
    expect measure("{meters.zero_pad(4)}{suffix}")
      == measurement(meters, has_direction: has_direction)
  }

  expect measure("9999{suffix}") == measurement(10_000, has_direction: has_direction)
}

test "CAVOK is 10,000 meters, and slashes measure nothing" {
  expect measure("CAVOK") == measurement(10_000)
  expect measure(each("////", "////SM")) is none
}

test "M is just under its number, and P just over" {
  rising =
    ["1500", "M1SM", "1SM", "P1SM", "1700"].filter_map(text => measure(text)?.meters.tenths())
  expect rising == [15_000, 15_999, 16_000, 16_001, 17_000]
}
