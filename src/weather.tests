import ./helpers { explained, verdict }

test "weather" {
  expect explained("-RA") == "Weather: light rain"
  expect explained("RASN") == "Weather: moderate rain and snow"
  expect explained("BR") == "Weather: mist"
  expect explained("+TSRAGR") == "Weather: thunderstorm with heavy rain and hail"
  expect explained("TS") == "Weather: thunderstorm"
  expect explained("-SHSN") == "Weather: light showers of snow"
  expect explained("VCSH") == "Weather: showers in the vicinity"
  expect explained("FZFG") == "Weather: freezing fog"
  expect explained("-FZDZSN") == "Weather: light freezing drizzle and snow"
  expect explained("BLSN") == "Weather: blowing snow"
  expect explained("DRSA") == "Weather: low drifting sand"
  expect explained("MIFG") == "Weather: shallow fog"
  expect explained("BCFG") == "Weather: patches of fog"
  expect explained("PRFG") == "Weather: fog over part of the airport"
  expect explained("+SS") == "Weather: heavy sandstorm"
  expect explained("FC") == "Weather: funnel cloud"
  expect explained("+FC") == "Weather: tornado or waterspout"
  expect explained("RETS") == "Weather: thunderstorm since the last report, but not now"
  expect explained("//") == "Weather: not observed"
}

test "codes that can't make one group" {
  expect explained("RARA") == "CORRUPT: RA is given twice"
  expect explained("RABR") == "CORRUPT: only kinds of precipitation can share a group"
  expect explained("FZSN") == "CORRUPT: FZ can't describe snow"
  expect explained("SH") == "CORRUPT: SH needs the weather that it describes after it"
  expect explained(each("+BR", "-FC", "+TS"))
    == "CORRUPT: only precipitation, sandstorms and duststorms are light or heavy"
  expect explained("TSRX") == "CORRUPT: starts as weather, but RX isn't a code that can come next"
  expect explained(each("+", "VC", "XXRA", "ra")).starts_with("UNKNOWN")
}

// A plain model of weather groups, with its own tables.
const falling = "DZ RA SN SG IC PL GR GS UP"

const names: List<(Text, Text)> = [
  ("DZ", "drizzle"),
  ("RA", "rain"),
  ("SN", "snow"),
  ("SG", "snow grains"),
  ("IC", "ice crystals"),
  ("PL", "ice pellets"),
  ("GR", "hail"),
  ("GS", "small hail or snow pellets"),
  ("UP", "unidentified precipitation"),
  ("BR", "mist"),
  ("FG", "fog"),
  ("FU", "smoke"),
  ("VA", "volcanic ash"),
  ("DU", "dust"),
  ("SA", "sand"),
  ("HZ", "haze"),
  ("PY", "spray"),
  ("PO", "dust or sand whirls"),
  ("SQ", "squalls"),
  ("FC", "funnel cloud"),
  ("SS", "sandstorm"),
  ("DS", "duststorm"),
]

const pairs = "MIFG PRFG BCFG DRDU DRSA DRSN BLDU BLSA BLSN BLPY FZDZ FZRA FZFG FZUP "
  + "SHRA SHSN SHPL SHGR SHGS SHUP TSDZ TSRA TSSN TSPL TSGR TSGS TSUP"

table wording(descriptor: Str) -> Str {
  "MI" => "shallow WHAT"
  "PR" => "WHAT over part of the airport"
  "BC" => "patches of WHAT"
  "DR" => "STRENGTHlow drifting WHAT"
  "BL" => "STRENGTHblowing WHAT"
  "SH" => "STRENGTHshowers of WHAT"
  "TS" => "thunderstorm with STRENGTHWHAT"
  "FZ" => "STRENGTHfreezing WHAT"
  else => "STRENGTHWHAT"
}

table place_or_time(qualifier: Str) -> Str {
  "VC" => " in the vicinity"
  "RE" => " since the last report, but not now"
  else => ""
}

fn expect_model_verdict(qualifier: Str, descriptor: Str, named: [(Text, Text)]) {
  given = named.map(((code, _)) => code)
  text = "{qualifier}{descriptor}{given.join("")}"
  is_possible = Set.of(given).size == given.size
    and (given.size == 1 or given.all(code => falling.contains(code)))
    and (descriptor == "" or pairs.contains("{descriptor}{given[0]}"))
    and (qualifier is not "-" | "+" or "{falling} SS DS".contains(given[0]))
  is_moderate = descriptor is not "DR" | "BL" and given.any(code => "DZ RA SN SG PL".contains(code))
  strength = match qualifier {
    "-" => "light "
    "+" => "heavy "
    "" if is_moderate => "moderate "
    else => ""
  }

  what = named.map(((_, name)) => name).join(" and ")
  expect verdict(text)
    == if text == "+FC" {
      "Weather: tornado or waterspout"
    } else if is_possible {
      described = wording(descriptor).replace("STRENGTH", strength).replace("WHAT", what)
      "Weather: {described}{place_or_time(qualifier)}"
    } else {
      "CORRUPT"
    }
}

const qualifiers: List<Text> = ["", "-", "+", "VC", "RE"]
const descriptors: List<Text> = ["", "MI", "PR", "BC", "DR", "BL", "SH", "TS", "FZ"]

test "every qualifier and descriptor with up to three phenomena" {
  qualifier = each(qualifiers)
  descriptor = each(descriptors)
  for first in names {
    expect_model_verdict(qualifier, descriptor, [first])
    for second in names {
      expect_model_verdict(qualifier, descriptor, [first, second])
      for third in names {
        expect_model_verdict(qualifier, descriptor, [first, second, third])
      }
    }
  }
}

test "every qualifier and descriptor with no phenomenon" {
  qualifier = each(qualifiers)
  descriptor = each(descriptors[1..])
  text = "{qualifier}{descriptor}"
  expect verdict(text) == match text[..] {
    "TS" | "VCTS" | "RETS" => "Weather: thunderstorm{place_or_time(qualifier)}"
    "VCSH" => "Weather: showers in the vicinity"
    else => "CORRUPT"
  }
}
