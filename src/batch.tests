fn texts(copied: Str) -> List<Text> { parse(copied).map(report => report.text()) }

test "each line is a report" {
  ending = each("\n", "\r\n", "\r", "\n \n")
  expect texts("KJFK  10SM{ending}KLAX\t3SM {ending}") == ["KJFK 10SM", "KLAX 3SM"]
}

test "an = ends a report" {
  expect texts("EGLL Q1013= EGKK Q1012 =\n  BR==") == ["EGLL Q1013", "EGKK Q1012", "BR"]
}

test "a line that's indented further continues a report" {
  expect texts("KJFK 1\r\n   1/2SM RMK\n\tDSNT NW\nKLAX") == ["KJFK 1 1/2SM RMK DSNT NW", "KLAX"]
  expect texts("  KJFK\n  BR") == ["KJFK", "BR"]
  expect texts("KJFK\n\n  BR") == ["KJFK", "BR"]
}

test "an indented line with a heading of its own is a new report, even if that's damaged" {
  second =
    each("METAR KLAX", "COR KLAX 121253Z", "K#AX 121253Z", "KLAX 12125Z 27010KT", "# KLAX NIL")
  expect texts("KJFK RMK AO2\n  {second}") == ["KJFK RMK AO2", second]
}

test "a rejected group doesn't start a report" {
  expect texts("KJFK\n  12Z TSRA") == ["KJFK 12Z TSRA"]
}

test "a web page's spaces and a byte-order mark" {
  expect texts("\u{feff}KJFK\u{a0}1\u{a0}\u{a0}1/2SM") == ["KJFK 1 1/2SM"]
}

test "text is read whole up to the limit, and refused past it" {
  longest = "KJFK".pad_end(max_bytes - 2) + "BR"
  expect texts(longest) == ["KJFK BR"]
  expect parse(longest + " ") fails TooLong {}
}

table Piece  | text: Str {
  space      | " "
  line_break | "\n"
  end        | "="
  station    | "KJFK"
  time       | "121251Z"
  whole      | "1"
  fraction   | "1/2SM"
}

test "every word is in a report, once and in order" (pieces: List<Piece>) {
  copied = pieces.map(piece => piece.text).join("")
  expect texts(copied).join(" ") == copied.replace("=", " ").words().list().join(" ")
  expect not texts(copied).has("")
}
