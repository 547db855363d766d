import ./helpers { line_ends, texts_of }

test "each line is a report" {
  ending = each(line_ends + ["\n \n"])
  expect texts_of("KJFK  10SM{ending}KLAX\t3SM {ending}") == ["KJFK 10SM", "KLAX 3SM"]
}

test "a line separator ends a report" {
  expect texts_of("KJFK RMK AO2\u{2028}KLAX 18/19") == ["KJFK RMK AO2", "KLAX 18/19"]
}

test "a bulletin's CR CR LF is one line end" {
  expect texts_of("KJFK 1\r\r\n     1/2SM BR=\r\r\n") == ["KJFK 1 1/2SM BR"]
}

test "a CR and a line end other than LF are two, with a blank line between" {
  expect texts_of("KJFK\r{each("\u{b}", "\u{c}", "\u{85}", "\u{2028}")} BR") == ["KJFK", "BR"]
}

test "a character ends a report if it's a line end or an =, and not otherwise" {
  for number in 0..=0xffff {
    char = Char.of(u32(number)) else continue
    count = if char == '=' or line_ends.has("{char}") { 2 } else { 1 }
    expect parse("KJFK RMK{char}KLAX").size == count
  }
}

test "an = ends a report" {
  expect texts_of("EGLL Q1013= EGKK Q1012 =\n  BR==") == ["EGLL Q1013", "EGKK Q1012", "BR"]
}

test "a web page's spaces and a byte-order mark" {
  expect texts_of("\u{feff}KJFK\u{a0}1\u{a0}\u{a0}1/2SM") == ["KJFK 1 1/2SM"]
}

test "a line of zero-width characters is blank" {
  expect texts_of("KJFK\n \u{200b}\n  BR=\u{feff}") == ["KJFK", "BR"]
}

test "text is read whole up to the limit, and refused past it" {
  longest = "KJFK".pad_end(max_bytes - 2) + "BR"
  expect texts_of(longest) == ["KJFK BR"]
  expect parse(longest + " ") fails TooLong {}
}

table Piece  | text: Str {
  space      | " "
  line_break | "\n"
  end        | "="
  station    | "KJFK"
  time       | "121251Z"
  whole      | "1"
  fraction   | "1/2SM"
}

test "every word is in a report, once and in order" (pieces: List<Piece>) {
  copied = pieces.map(piece => piece.text).join("")
  expect texts_of(copied).join(" ") == copied.replace("=", " ").words().list().join(" ")
  expect not texts_of(copied).has("")
}
