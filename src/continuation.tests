import ./batch
import ./helpers { clear_day, issued, line_ends, texts_of }

test "a line that's indented further continues a report" {
  expect texts_of("KJFK 1\r\n   1/2SM RMK\n\tDSNT NW\nKLAX") == ["KJFK 1 1/2SM RMK DSNT NW", "KLAX"]
  expect texts_of("  KJFK\n  BR") == ["KJFK", "BR"]
  expect texts_of("KJFK\n\n  BR") == ["KJFK", "BR"]
}

test "an indented line with a heading of its own is a new report, even if that's damaged" {
  second =
    each("METAR KLAX", "COR KLAX 121253Z", "K#AX 121253Z", "KLAX 12125Z 27010KT", "# KLAX NIL")
  expect texts_of("KJFK RMK AO2\n  {second}") == ["KJFK RMK AO2", second]
}

test "a rejected group doesn't start a report" {
  expect texts_of("KJFK\n  12Z TSRA") == ["KJFK 12Z TSRA"]
}

test "a stray code doesn't hide the heading after it" {
  expect texts_of("KJFK 3SM\n  ABCD METAR KLAX 10SM") == ["KJFK 3SM ABCD", "METAR KLAX 10SM"]
  expect texts_of("KJFK 3SM\n  TSRX TSRA KLAX 27010KT") == ["KJFK 3SM", "TSRX TSRA KLAX 27010KT"]
  expect texts_of("KJFK 3SM\n  KLAX METAR 121253Z") == ["KJFK 3SM", "KLAX METAR 121253Z"]
}

test "a remark before the maintenance sign isn't taken for a station" {
  expect texts_of("KBOS 121254Z RMK AO2\n  T01830122 TSNO $")
    == ["KBOS 121254Z RMK AO2 T01830122 TSNO $"]
}

test "a line takes a code from the report above only if it has a time and a wind for it" {
  above = "{clear_day} RMK AO2"
  expect texts_of("{above} KDEN\n  071253Z 00000KT 1/4SM FG")
    == [above, "KDEN 071253Z 00000KT 1/4SM FG"]
  expect texts_of("{above} KDEN\n  071253Z 1/4SM FG") == ["{above} KDEN", "071253Z 1/4SM FG"]
}

test "a visibility that's wrapped between a code and a time keeps them apart" {
  expect texts_of("{clear_day} KDEN 1\n  11/16SM 071253Z 00000KT")
    == ["{clear_day} KDEN 1", "11/16SM 071253Z 00000KT"]
}

test "a report is read the same wherever it's wrapped after its heading" {
  (heading, rest) = each(issued)
  ending = each(line_ends)
  parts = rest.words().list()
  for first in 0..parts.size {
    for second in first + 1..=parts.size {
      wrapped = "{heading} {parts[..first].join(" ")}{ending}"
        + "     {parts[first..second].join(" ")}{ending}"
        + "     {parts[second..].join(" ")}"
      expect batch.parse(wrapped) == [Report.parse("{heading} {rest}")]
    }
  }
}
