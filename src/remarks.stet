// Finds the visibilities that a report gives in its remarks, such as TWR VIS 1/2.
import ./distance { Distance }
import ./group { Group }
import ./tokens
import ./visibility { Miles, meters_per_mile }

const max_miles = 15

// A remark as it was written, and what it means.
pub data Remark { text: Text, meaning: Text }

// Returns them in the order written.
pub fn visibilities(groups: [Group]) -> List<Remark> {
  claim every remark in result {
    any at in 0..groups.size { is_whole_visibility(remark.text, groups[at..]) }
  }

  var found = List<Remark>()
  for at in 0..groups.size {
    if visibility_at_start(groups[at..]) is some(remark) { found.push(remark) }
  }

  found
}

fn visibility_at_start(groups: [Group]) -> Remark? {
  claim if result is some(remark) { is_whole_visibility(remark.text, groups) }

  [source, keyword, first, ..] = groups else return none
  if source.kind() != :remark or keyword.text != "VIS" { return none }

  // By rule 2, 1 1/2SM is one group, but 1 1/2 is two.
  if groups.get(3) is some(second)
      and tokens.is_mixed_number(first.text, second.text)
      and not is_slashed_remark(second.text) {
    spell_out(source.text, "{first.text} {second.text}", groups[4..])
  } else {
    spell_out(source.text, first.text, groups[3..])
  }
}

fn spell_out(source: Str, distance: Str, after: [Group]) -> Remark? {
  claim if result is some(remark) {
    source is "TWR" | "SFC" and gives_whole(remark.text, source, distance, after)
  }

  place = try place_of(source)
  if after.first() is some(next) and may_continue(distance, next.text) { return none }
  miles = try explain_distance(distance)
  Remark { text: "{source} VIS {distance}", meaning: "{place}, {miles}" }
}

table place_of(source: Str) -> Str? {
  "TWR" => "from the control tower"
  "SFC" => "at the surface"
  else  => none
}

fn explain_distance(distance: Str) -> Text? {
  claim if result is not none { is_up_to_15_miles(distance) }

  miles = try Miles.parse(distance.trim_suffix("SM"))
  limit = Distance { length: max_miles * meters_per_mile }
  if (try miles.in_meters()).tenths() > limit.tenths() { return none }
  miles.explain() catch _ { none }
}

// Rule 9: the 1 of "1 1/2" or "1 V 2" mustn't be passed off as the whole distance.
fn may_continue(distance: Str, next: Str) -> Bool {
  if may_be_other_end(next) { return true }

  // Without its SM, the distance may be metric.
  if distance.ends_with("SM") { return false }
  if next is "M" | "KM" { return true }

  // Only a whole number can have a fraction still to come.
  if distance.has('/') { return false }
  has_stray_character(next) or may_be_fraction(next)
}

// The rest of a distance that varies, such as V2 or VP6.
fn may_be_other_end(word: Str) -> Bool {
  end = word.strip_prefix("V") else return false
  number = end.strip_prefix("M") else end.strip_prefix("P") else end
  end.is_empty() or number.get(0) is some('0'..='9')
}

// A word that isn't all in plain code, such as ½ or km, may be a fraction or a unit.
fn has_stray_character(word: Str) -> Bool {
  word.bytes.any(byte => byte is not 'A'..='Z' | '0'..='9' | '/' | '$')
}

// Either side of the slash is enough to go by, since the other may be damaged or varying.
fn may_be_fraction(word: Str) -> Bool {
  if is_slashed_remark(word) { return false }
  (top, some(after)) = word.cut('/') else return false
  bottom = after.bytes[..after.bytes.find_where(byte => not byte.is_digit()) else after.size]
  top.bytes.all(byte => byte.is_digit()) or bottom is "2" | "4" | "8" | "16"
}

// These only look like fractions: a snow depth such as 4/021, cloud types such as 8/57/, and
// missing data such as 6////.
fn is_slashed_remark(word: Str) -> Bool {
  if word.ends_with("///") { return true }
  (kind, some(code)) = word.cut('/') else return false
  kind is "4" | "8" and code.size == 3 and code.bytes.all(byte => byte.is_digit() or byte == '/')
}

// The claims' own account of a remark that may be spelled out, at the start of these groups.
spec fn is_whole_visibility(text: [u8], groups: [Group]) -> Bool {
  groups.size >= 3
    and groups[0].reading is :accepted(:remark, _)
    and groups[0].text is "TWR" | "SFC"
    and groups[1].text == "VIS"
    and (gives_whole(text, groups[0].text, groups[2].text, groups[3..])
      or (groups.size > 3
        and gives_whole(
          text,
          groups[0].text,
          groups[2].text.bytes + " " + groups[3].text.bytes,
          groups[4..],
        )))
}

spec fn gives_whole(text: [u8], source: [u8], distance: [u8], after: [Group]) -> Bool {
  text == source + " VIS " + distance
    and is_up_to_15_miles(distance)
    and not (after.size > 0 and is_split(distance, after[0].text))
}

spec fn is_up_to_15_miles(distance: [u8]) -> Bool {
  field = without_unit(distance)
  miles = if field.starts_with("M") or field.starts_with("P") { field[1..] } else { field }
  most = if field.starts_with("P") { 15 * 16 - 1 } else { 15 * 16 }
  visibility.is_miles(miles) and visibility.sixteenths(miles) <= most
}

// Showing the first word alone would leave out a fraction of a mile.
spec fn is_split(first: [u8], second: [u8]) -> Bool {
  not first.ends_with("SM") and not first.has('/') and visibility.is_fraction(without_unit(second))
}

spec fn without_unit(distance: [u8]) -> [u8] {
  if distance.ends_with("SM") { distance[..distance.size - 2] } else { distance }
}
