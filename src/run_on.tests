import ./batch
import ./helpers { clear_day, denver, issued, texts_of }

test "a report in the middle of a line starts at its code, or at the type that leads it" {
  (ending, second) = each(
    ("NOSIG", denver),
    ("RMK TSNO", denver),
    ("RMK TSNO", "SPECI KDEN 071253Z AUTO 00000KT 1/4SM FG VV002 M06/M06 A3011"),
    ("RMK SPECI TSNO", denver),
    ("RMK AO2", "METAR COR {denver}"),
    ("RMK AO2 COR", denver),
  )
  expect texts_of("{clear_day} {ending} {second}") == ["{clear_day} {ending}", second]
}

fn flagged_in(copied: Str) -> List<Text> {
  batch.parse(copied).flat_map(report => report.flagged_groups()).map(group => group.text)
}

test "a rejected word in the heading of such a report is all that's flagged" {
  second = "KDEN # 071253Z 00000KT 1/4SM FG VV002 M06/M06 A3011"
  copied = "{clear_day} {second}"
  expect texts_of(copied) == [clear_day, second]
  expect flagged_in(copied) == ["#"]
}

test "a stray code after a type is the station, except in the remarks" {
  in_body = "{clear_day} METAR ABCD {denver}"
  expect texts_of(in_body) == [clear_day, "METAR ABCD {denver}"]
  expect batch.parse(in_body)[1].station() == "ABCD" and flagged_in(in_body) == ["KDEN"]

  in_remarks = "{clear_day} RMK METAR ABCD {denver}"
  expect texts_of(in_remarks) == ["{clear_day} RMK METAR ABCD", denver]
  expect flagged_in(in_remarks).is_empty()
}

test "what's between a type and a heading is a report of its own if it has a body" {
  with_body = "{clear_day} METAR ABCD TSRA {denver}"
  expect texts_of(with_body) == [clear_day, "METAR ABCD TSRA", denver]
  expect flagged_in(with_body).is_empty()

  type_in_body = "KJFK SPECI TSRA {denver}"
  expect texts_of(type_in_body) == ["KJFK SPECI TSRA", denver]
  expect flagged_in(type_in_body) == ["SPECI"]
}

test "remarks without a code, a sound time and a sound wind start no report" {
  remarks = each(
    "LAST OBS NEXT 081400Z SLP132",
    "WIND 1400FT 21020KT",
    "AO2 KDEN 07125Z 0000KT 1/4SM FG",
    "AO2 KDEN 071253Z NIL",
  )
  text = "{clear_day} RMK {remarks}"
  expect batch.parse(text) == [Report.parse(text)]
}

test "reports that are run together are read as if each had a line, wherever one is cut short" {
  (heading, rest) = each(issued)
  parts = rest.words().list()
  others = issued.filter(((_, body)) => body != "NIL").map(((start, body)) => "{start} {body}")
  for end in 0..=parts.size {
    first = "{heading} {parts[..end].join(" ")}"
    for second in others {
      for third in others {
        expect batch.parse("{first} {second} {third}") == batch.parse("{first}\n{second}\n{third}")
      }
    }
  }
}

test "a report that follows another on its line can be wrapped anywhere after its code" {
  first = "{clear_day}{each("", " NOSIG", " RMK AO2")}"
  parts = denver.words().list()
  for at in 1..parts.size - 1 {
    wrapped = "{first} {parts[..at].join(" ")}\n  {parts[at..parts.size - 1].join(" ")}\n  A3011"
    expect texts_of(wrapped) == [first, denver]
  }
}
