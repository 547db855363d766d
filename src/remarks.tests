import ./helpers { explained, sequences }
import ./report { Report }

fn found_in(text: Str) -> List<Text> {
  visibilities(Report.parse(text).groups).map(remark => "{remark.text}: {remark.meaning}")
}

test "a tower or surface visibility is spelled out, in the order written" {
  expect found_in("RMK AO2 TWR VIS 1/2 SLP231")
    == ["TWR VIS 1/2: from the control tower, 1/2 statute mile"]
  expect found_in("RMK SFC VIS 2 TWR VIS M1/4") == [
    "SFC VIS 2: at the surface, 2 statute miles",
    "TWR VIS M1/4: from the control tower, less than 1/4 statute mile",
  ]
  expect found_in("RMK TWR VIS 1 1/2SM")
    == ["TWR VIS 1 1/2SM: from the control tower, 1 1/2 statute miles"]
  expect found_in("RMK TWR VIS SFC VIS P6")
    == ["SFC VIS P6: at the surface, more than 6 statute miles"]
}

test "15 miles is the most" {
  unit = each("", "SM")
  expect found_in("RMK SFC VIS 15{unit}") == ["SFC VIS 15{unit}: at the surface, 15 statute miles"]
  expect found_in("RMK SFC VIS {each("P15", "16", "M20", "20", "800")}{unit}").is_empty()
}

test "a distance that's missing, unmeasured, in meters, varying or unsound is passed over" {
  distance = each(
    "",
    "SLP231",
    "SM",
    "////",
    "////SM",
    "0800",
    "0000",
    "9999",
    "CAVOK",
    "1/2V2",
    "1V1 1/2",
    "11/2",
    "3/7",
    "M0",
    "2SMSM",
    "1 3/7SM",
    "15 1/2SM",
  )
  expect found_in("RMK {each("TWR", "SFC")} VIS {distance}").is_empty()
}

test "only TWR VIS and SFC VIS count, and only in the remarks" {
  text = each("RMK VIS 2", "RMK TWR 2", "RMK TWR CIG 2", "RMK RWY VIS 2", "KJFK TWR VIS 2SM")
  expect found_in(text).is_empty()
  expect found_in("KJFK {each("TWR RMK VIS", "TWR VIS RMK", "RM# TWR VIS")} 2").is_empty()
}

test "a whole number is read with a sound fraction that has no SM, and never without it" {
  whole = each("0", "1", "14", "15", "001", "M1", "P1")
  fraction = each("1/2", "3/4", "15/16", "3/7", "1/2V2", "1/2V2SM", "1/", "/2", "I/2", "4/8V1")
  found = found_in("RMK TWR VIS {whole} {fraction}")
  if whole is "0" | "1" | "14" and fraction is "1/2" | "3/4" | "15/16" {
    distance = "{whole} {fraction}"
    expect found == ["TWR VIS {distance}: from the control tower, {distance} statute miles"]
  } else {
    expect found.is_empty()
  }
}

test "no part of a longer distance is taken for all of it" {
  distance = each("M1 1/2SM", "001 1/2SM", "1 V 2", "1/2 V2", "1SM V 2SM", "5 KM", "0 M")
  expect found_in("RMK TWR VIS {distance}").is_empty()
}

test "the next remark isn't taken for more of the distance" {
  next = each(
    "10142",
    "4/021",
    "8/578",
    "8/6//",
    "8/2//",
    "6////",
    "933///",
    "SLP///",
    "SLP231",
    "N/A",
    "VIRGA",
    "$",
  )
  expect found_in("RMK SFC VIS 2 {next}") == ["SFC VIS 2: at the surface, 2 statute miles"]
  expect found_in("RMK SFC VIS {each("2SM", "1/4")} 1/2").size == 1
}

test "every short distance is read as a report reads it, up to 15 miles" {
  bound = each("", "M", "P")
  unit = each("", "SM")
  var distances = List<(Text, Bool)>()  // Each says whether it's within 15 miles.
  for miles in 0..1000 {
    is_within = miles < 15 or (miles == 15 and bound != "P")
    for width in 1..=4 { distances.push((miles.zero_pad(width), is_within)) }
  }

  for top in 0..=17 {
    for bottom in 0..=17 {
      distances.push(("{top}/{bottom}", true))
      for whole in 0..=16 { distances.push(("{whole} {top}/{bottom}", whole < 15)) }
    }
  }

  for (distance, is_within) in distances {
    would_be_one_group = not distance.has(' ') or bound == ""
    remark = "SFC VIS {bound}{distance}{unit}"
    reading = explained("{bound}{distance}SM")
    if is_within and would_be_one_group and reading.strip_prefix("Visibility: ") is some(words) {
      expect found_in("RMK {remark}") == ["{remark}: at the surface, {words}"]
    } else {
      expect found_in("RMK {remark}").is_empty()
    }
  }
}

test "a whole number gets no row before a damaged fraction, a bound that varies or a unit" {
  distance = each("1 ½", `1 1\2`, "1 I/2SM", "1 I/4V2", "1 VP6", "1 # 1/2", "5 km", "1/2SM VM1")
  groups = Report.parse("RMK TWR VIS {distance}").groups
  expect visibilities(groups).is_empty() and not groups.any(group => group.is_flagged())
}

test "whichever character of a fraction is damaged, the whole number isn't taken for all of it" {
  fraction = each("1/2", "3/4", "7/8", "5/16", "15/16") + each("", "SM", "V2")
  for at in 0..fraction.size {
    for number in 0x21..0x2200 {
      char = Char.of(u32(number)) else continue

      // Without its slash, a word of capitals and digits is like any other remark.
      if fraction[at] == '/' and char is 'A'..='Z' | '0'..='9' | '$' { continue }
      damaged = "{fraction[..at]}{char}{fraction[at + 1..]}"
      expect not found_in("RMK TWR VIS 1 {damaged}").any(row => row.starts_with("TWR VIS 1:"))
    }
  }
}

// A plain model of the words that NOTES.md says may be more of a distance.
fn model_continues(distance: Str, word: Str) -> Bool {
  varies = ["V", "VM", "VP"].any(
    start => "0123456789".char_list().any(digit => word.starts_with("{start}{digit}"))
  )
  if word == "V" or varies { return true }
  if distance.ends_with("SM") { return false }
  if word is "M" | "KM" { return true }
  if distance.has('/') { return false }
  if not word.trim_chars(code_characters).is_empty() { return true }

  (top, some(bottom)) = word.cut('/') else return false
  is_snow_or_cloud =
    top is "4" | "8" and bottom.size == 3 and bottom.trim_chars(figures_or_slash).is_empty()
  if is_snow_or_cloud or word.ends_with("///") { return false }
  top.trim_chars(figures).is_empty() or ["2", "4", "8", "16"].any(start => {
    bottom.strip_prefix(start) is some(rest) and rest == rest.trim_start_chars(figures)
  })
}

const figures = ascii_set("0123456789")
const figures_or_slash = ascii_set("0123456789/")
const code_characters = ascii_set("ABCDEFGHIJKLMNOPQRSTUVWXYZ0123456789/$")

test "each word of up to five sample characters stops a row just when a plain model says" {
  distance = each("2", "P2", "1/4", "2SM", "1 1/2")
  words = sequences("VMK168/½".char_list().map(char => "{char}"), 5).map(chars => chars.join(""))
  for word in words + ["VP6", "VP", "I/2", "I/4", "I/22", "$"] {
    has_row =
      found_in("RMK TWR VIS {distance} {word}").any(row => row.starts_with("TWR VIS {distance}:"))
    expect has_row == not model_continues(distance, word)
  }
}
