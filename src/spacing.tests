import ./batch
import ./helpers { line_ends, texts_of }

test "a line separator ends a report" {
  expect texts_of("KJFK RMK AO2\u{2028}KLAX 18/19") == ["KJFK RMK AO2", "KLAX 18/19"]
}

test "a bulletin's CR CR LF is one line end" {
  expect texts_of("KJFK 1\r\r\n     1/2SM BR=\r\r\n") == ["KJFK 1 1/2SM BR"]
}

test "a CR and a line end other than LF are two, with a blank line between" {
  expect texts_of("KJFK\r{each("\u{b}", "\u{c}", "\u{85}", "\u{2028}")} BR") == ["KJFK", "BR"]
}

test "a character ends a report if it's a line end or an =, and not otherwise" {
  for number in 0..=0xffff {
    char = Char.of(u32(number)) else continue
    count = if char == '=' or line_ends.has("{char}") { 2 } else { 1 }
    expect batch.parse("KJFK RMK{char}KLAX").size == count
  }
}

test "a web page's spaces and a byte-order mark" {
  expect texts_of("\u{feff}KJFK\u{a0}1\u{a0}\u{a0}1/2SM") == ["KJFK 1 1/2SM"]
}
