test "a whole number is joined to the fraction after it" {
  expect split("KJFK 1 1/2SM BR") == ["KJFK", "1 1/2SM", "BR"]
  expect split("  2 \t\n  3/4SM ") == ["2 3/4SM"]
  expect split("1 1 1/2SM 1/2SM") == ["1", "1 1/2SM", "1/2SM"]
}

test "a whole number is joined to nothing else" {
  next = each("10SM", "1/2", "1/2KM", "M1/4SM", "/2SM", "1/SM", "1/2/3SM", "1/2SMX", "SM", "2")
  expect split("1 {next}") == ["1", next]
}

test "a fraction is joined to nothing else" {
  previous = each("27010", "0800", "100", "M1", "1SM", "-1", "BR")
  expect split("{previous} 1/2SM") == [previous, "1/2SM"]
}

test "a blank report has no groups" { expect split(each("", " ", " \t\n")).is_empty() }

table Piece | text: Str {
  space     | " "
  whole     | "1"
  fraction  | "1/2SM"
  slash     | "/"
  miles     | "SM"
  accent    | "é"
}

test "the groups reproduce the text, with each run of spaces as one" (pieces: List<Piece>) {
  report = pieces.map(piece => piece.text).join("")
  var expected: Text = report.trim()
  while expected.contains("  ") { expected = expected.replace("  ", " ") }
  expect split(report).join(" ") == expected
}
