import ./helpers { line_ends, texts_of }

test "each line is a report" {
  ending = each(line_ends + ["\n \n"])
  expect texts_of("KJFK  10SM{ending}KLAX\t3SM {ending}") == ["KJFK 10SM", "KLAX 3SM"]
}

test "an = ends a report" {
  expect texts_of("EGLL Q1013= EGKK Q1012 =\n  BR==") == ["EGLL Q1013", "EGKK Q1012", "BR"]
}

test "a line of zero-width characters is blank" {
  expect texts_of("KJFK\n \u{200b}\n  BR=\u{feff}") == ["KJFK", "BR"]
}

test "text is read whole up to the limit, and refused past it" {
  longest = "KJFK".pad_end(max_bytes - 2) + "BR"
  expect texts_of(longest) == ["KJFK BR"]
  expect parse(longest + " ") fails TooLong {}
}

table Piece  | text: Str {
  space      | " "
  line_break | "\n"
  end        | "="
  station    | "KJFK"
  time       | "121251Z"
  whole      | "1"
  fraction   | "1/2SM"
}

test "every word is in a report, once and in order" (pieces: List<Piece>) {
  copied = pieces.map(piece => piece.text).join("")
  expect texts_of(copied).join(" ") == copied.replace("=", " ").words().list().join(" ")
  expect not texts_of(copied).has("")
}
