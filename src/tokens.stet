// Splits the text of one report into the texts of its groups.

// Returns the report's words, with each split visibility such as "1 1/2SM" kept as one.
pub fn split(report: Str) -> List<Text> {
  // Nothing is lost, added or moved.
  claim result.join(" ") == report.words().list().join(" ")

  // Words are only ever joined as a whole number and a fraction, and those two always are.
  claim every token in result { not token.has(' ') or is_split_visibility(token) }
  claim every at in 1..result.size { not is_whole_and_fraction(result[at - 1], result[at]) }

  words = report.words().list()
  var tokens = List<Text>()
  for at, word in words {
    // A space goes before the word, whether it joins the last token or starts a new one.
    invariant tokens.join(" ") == words[..at].join(" ") and tokens.is_empty() == (at == 0)

    if edit tokens.last() is some(previous) and belong_together(previous, word) {
      previous.add(" {word}")
    } else {
      tokens.push(word)
    }
  }

  tokens
}

pub fn belong_together(whole: Str, fraction: Str) -> Bool {
  claim result == is_whole_and_fraction(whole, fraction)

  fraction.strip_suffix("SM") is some(bare) and is_mixed_number(whole, bare)
}

// Whether the words are a whole number and a fraction with no unit, as in 1 1/2. A longer number is
// a visibility in meters or a damaged group, and mustn't swallow the fraction.
pub fn is_mixed_number(whole: Str, fraction: Str) -> Bool {
  whole.size <= 2 and is_number(whole) and is_fraction(fraction)
}

fn is_fraction(word: Str) -> Bool {
  (top, some(bottom)) = word.cut('/') else return false
  is_number(top) and is_number(bottom)
}

fn is_number(word: Str) -> Bool {
  not word.is_empty() and word.bytes.all(byte => byte.is_digit())
}

// The claims' own account of the words that may be joined.
pub spec fn is_rightly_joined(texts: [Text]) -> Bool {
  (every text in texts { not text.has(' ') or is_split_visibility(text) })
    and every at in 1..texts.size { not is_whole_and_fraction(texts[at - 1], texts[at]) }
}

pub spec fn is_split_visibility(token: [u8]) -> Bool {
  token.cut(' ') is (whole, some(fraction)) and is_whole_and_fraction(whole, fraction)
}

pub spec fn is_whole_and_fraction(whole: [u8], fraction: [u8]) -> Bool {
  is_digits(whole)
    and whole.size <= 2
    and fraction.ends_with("SM")
    and fraction[..fraction.size - 2].cut('/') is (top, some(bottom))
    and is_digits(top)
    and is_digits(bottom)
}

spec fn is_digits(word: [u8]) -> Bool {
  word.size > 0 and every byte in word { '0' <= byte <= '9' }
}
