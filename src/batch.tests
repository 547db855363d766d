import ./group { Group }
import ./helpers { clear_day, denver, sequences }

fn texts(copied: Str) -> List<Text> { parse(copied).map(report => report.text()) }

// CR LF, a bulletin's CR CR LF, and each character after which Unicode says that a line must break.
const line_ends: List<Text> = [
  "\r\n",
  "\r\r\n",
  "\n",
  "\u{b}",
  "\u{c}",
  "\r",
  "\u{85}",
  "\u{2028}",
  "\u{2029}",
]

test "each line is a report" {
  ending = each(line_ends + ["\n \n"])
  expect texts("KJFK  10SM{ending}KLAX\t3SM {ending}") == ["KJFK 10SM", "KLAX 3SM"]
}

test "a line separator ends a report" {
  expect texts("KJFK RMK AO2\u{2028}KLAX 18/19") == ["KJFK RMK AO2", "KLAX 18/19"]
}

test "a bulletin's CR CR LF is one line end" {
  expect texts("KJFK 1\r\r\n     1/2SM BR=\r\r\n") == ["KJFK 1 1/2SM BR"]
}

test "a CR and a line end other than LF are two, with a blank line between" {
  expect texts("KJFK\r{each("\u{b}", "\u{c}", "\u{85}", "\u{2028}")} BR") == ["KJFK", "BR"]
}

test "a character ends a report if it's a line end or an =, and not otherwise" {
  for number in 0..=0xffff {
    char = Char.of(u32(number)) else continue
    count = if char == '=' or line_ends.has("{char}") { 2 } else { 1 }
    expect parse("KJFK RMK{char}KLAX").size == count
  }
}

test "an = ends a report" {
  expect texts("EGLL Q1013= EGKK Q1012 =\n  BR==") == ["EGLL Q1013", "EGKK Q1012", "BR"]
}

test "a line that's indented further continues a report" {
  expect texts("KJFK 1\r\n   1/2SM RMK\n\tDSNT NW\nKLAX") == ["KJFK 1 1/2SM RMK DSNT NW", "KLAX"]
  expect texts("  KJFK\n  BR") == ["KJFK", "BR"]
  expect texts("KJFK\n\n  BR") == ["KJFK", "BR"]
}

test "an indented line with a heading of its own is a new report, even if that's damaged" {
  second =
    each("METAR KLAX", "COR KLAX 121253Z", "K#AX 121253Z", "KLAX 12125Z 27010KT", "# KLAX NIL")
  expect texts("KJFK RMK AO2\n  {second}") == ["KJFK RMK AO2", second]
}

test "a rejected group doesn't start a report" {
  expect texts("KJFK\n  12Z TSRA") == ["KJFK 12Z TSRA"]
}

test "a stray code doesn't hide the heading after it" {
  expect texts("KJFK 3SM\n  ABCD METAR KLAX 10SM") == ["KJFK 3SM ABCD", "METAR KLAX 10SM"]
  expect texts("KJFK 3SM\n  TSRX TSRA KLAX 27010KT") == ["KJFK 3SM", "TSRX TSRA KLAX 27010KT"]
  expect texts("KJFK 3SM\n  KLAX METAR 121253Z") == ["KJFK 3SM", "KLAX METAR 121253Z"]
}

test "a remark before the maintenance sign isn't taken for a station" {
  expect texts("KBOS 121254Z RMK AO2\n  T01830122 TSNO $")
    == ["KBOS 121254Z RMK AO2 T01830122 TSNO $"]
}

test "a report in the middle of a line starts at its code, or at the type that leads it" {
  (ending, second) = each(
    ("NOSIG", denver),
    ("RMK TSNO", denver),
    ("RMK TSNO", "SPECI KDEN 071253Z AUTO 00000KT 1/4SM FG VV002 M06/M06 A3011"),
    ("RMK SPECI TSNO", denver),
    ("RMK AO2", "METAR COR {denver}"),
    ("RMK AO2 COR", denver),
  )
  expect texts("{clear_day} {ending} {second}") == ["{clear_day} {ending}", second]
}

test "a rejected word in the heading of such a report is all that's flagged" {
  second = "KDEN # 071253Z 00000KT 1/4SM FG VV002 M06/M06 A3011"
  copied = "{clear_day} {second}"
  expect texts(copied) == [clear_day, second]
  expect parse(copied).flat_map(report => report.flagged_groups()).map(group => group.text) == ["#"]
}

test "remarks without a code, a sound time and a sound wind start no report" {
  remarks =
    each("LAST OBS NEXT 081400Z SLP132", "WIND 1400FT 21020KT", "AO2 KDEN 07125Z 0000KT 1/4SM FG")
  text = "{clear_day} RMK {remarks}"
  expect parse(text) == [Report.parse(text)]
}

// Reports as stations issue them, each as its heading and the rest.
const issued: List<(Text, Text)> = [
  (
    "METAR KBOS 121254Z",
    "AUTO 27015G25KT 240V300 1 1/2SM R04R/2000V4000FT +TSRA BR BKN008CB 18/17 A2970 RMK AO2 "
      + "PK WND 28045/1215 WSHFT 1230 FRQ LTGICCG DSNT NW RAB05 SLP132 T01830172 TSNO $",
  ),
  (
    "SPECI KDEN 030417Z",
    "COR 35022KT 1/4SM +SN BLSN VV005 M08/M09 A2988 RMK AO2 SFC VIS 1/2 CIG 003V008 FZRANO PNO $",
  ),
  ("CYYZ 121200Z", "CCA 00000KT 15SM VCSH FEW040 SCT240 07/M01 A3012 RMK SC1CI2 CVCTV CLD EMBD"),
  (
    "METAR COR EGLL 010020Z",
    "VRB02KT 0800 R27L/P1500N FZFG M01/M02 Q1013 RESN WS R27L BECMG TL0130 24010KT SHRA CAVOK",
  ),
  ("LFPG 121230Z", "NIL"),
]

test "a report is read the same wherever it's wrapped after its heading" {
  (heading, rest) = each(issued)
  ending = each(line_ends)
  parts = rest.words().list()
  for first in 0..parts.size {
    for second in first + 1..=parts.size {
      wrapped = "{heading} {parts[..first].join(" ")}{ending}"
        + "     {parts[first..second].join(" ")}{ending}"
        + "     {parts[second..].join(" ")}"
      expect parse(wrapped) == [Report.parse("{heading} {rest}")]
    }
  }
}

test "reports that are run together are read as if each had a line, wherever one is cut short" {
  (heading, rest) = each(issued)
  parts = rest.words().list()
  others = issued.filter(((_, body)) => body != "NIL").map(((start, body)) => "{start} {body}")
  for end in 0..=parts.size {
    first = "{heading} {parts[..end].join(" ")}"
    for second in others {
      for third in others {
        expect parse("{first} {second} {third}") == parse("{first}\n{second}\n{third}")
      }
    }
  }
}

test "a report that follows another on its line can be wrapped anywhere after its code" {
  first = "{clear_day}{each("", " NOSIG", " RMK AO2")}"
  parts = denver.words().list()
  for at in 1..parts.size - 1 {
    wrapped = "{first} {parts[..at].join(" ")}\n  {parts[at..parts.size - 1].join(" ")}\n  A3011"
    expect texts(wrapped) == [first, denver]
  }
}

// One of each sort of group that bears on where a report starts.
table Sample | text: Str {
  metar      | "METAR"
  corrected  | "COR"
  code       | "KLAX"
  weather    | "TSRA"
  time       | "121253Z"
  wind       | "27010KT"
  mist       | "BR"
  automated  | "AUTO"
  missing    | "NIL"
  remarks    | "RMK"
  sign       | "$"
  bad_time   | "991253Z"
}

type Indent = Size where it <= 2

data Line { indent: Indent, groups: List<Sample>, has_end: Bool = false }

fn written(lines: [Line]) -> Text {
  var copied = ""
  for line in lines {
    copied.add(" ".repeat(line.indent) + line.groups.map(group => group.text).join(" "))
    copied.add(if line.has_end { "=\n" } else { "\n" })
  }

  copied
}

// A plain model of the rules in NOTES.md for where a report starts.
fn model_reports(lines: [Line]) -> List<List<Sample>> {
  var reports = List<List<Sample>>(), first_indent: Int? = none
  for line in lines {
    start = if not (first_indent is some(first) and line.indent > first) {
      0
    } else if model_is_wrapped(reports[reports.size - 1], line.groups) {
      -1
    } else {
      model_heading(line.groups) else -1
    }

    for at, group in line.groups {
      if at == start {
        reports.push([])
        first_indent = line.indent
      }

      reports[reports.size - 1].push(group)
    }

    if line.has_end or line.groups.is_empty() { first_indent = none }
  }

  reports.flat_map(report => model_divided(report))
}

fn model_heading(groups: [Sample]) -> Int? {
  for at, group in groups {
    is_status_or_wind = group is :automated | :missing | :wind
    if group == :time or (is_status_or_wind and groups[..at].has(:code)) { return 0 }
    if is_status_or_wind or group is :mist | :remarks | :sign { return groups[..at].find(:metar) }
  }

  groups.find(:metar)
}

fn model_is_wrapped(above: [Sample], line: [Sample]) -> Bool {
  code = above.find_last_where(group => group is :code | :time) else return false
  model_has_body(above[..code]) and model_is_sound_heading(above[code..] + line)
}

fn model_divided(groups: [Sample]) -> List<List<Sample>> {
  for code in 0..groups.size {
    if not (model_has_body(groups[..code]) and model_is_sound_heading(groups[code..])) { continue }
    var start = code
    for at in reverse 0..code {
      if groups[at] == :metar and model_has_body(groups[..at]) { start = at }
      is_stray_code = groups[at] == :code and not groups[..at].has(:remarks)
      if not is_stray_code and groups[at] is not :corrected | :weather | :bad_time { break }
    }

    return [copy groups[..start]] + model_divided(groups[start..])
  }

  [groups]
}

// TSRA is only accepted once the station has been.
fn model_has_body(groups: [Sample]) -> Bool {
  groups.any(group => group is not :metar | :corrected | :code | :weather | :bad_time)
    or (groups.find(:code) is some(station) and groups[station..].has(:weather))
}

fn model_is_sound_heading(groups: [Sample]) -> Bool {
  kept =
    groups.filter(group => group is not :metar | :corrected | :automated | :weather | :bad_time)
  groups[0] == :code
    and kept.get(1) == :time
    and kept[2..].first_where(group => group != :code) == :wind
}

fn model_texts(lines: [Line]) -> List<Text> {
  model_reports(lines).map(report => report.map(group => group.text).join(" "))
}

test "every indented line of up to four groups is divided where the model says" {
  for indented in sequences(Sample.all, 4) {
    lines = [Line { indent: 0, groups: [:code] }, Line { indent: 1, groups: indented }]
    expect texts(written(lines)) == model_texts(lines)
  }
}

test "reports start where a plain model says, with any spaces and line ends" (lines: List<Line>) {
  copied = written(lines).replace(" ", each(" ", "\t", "\u{a0}  ")).replace("\n", each(line_ends))
  expect texts(copied) == model_texts(lines)
}

// Each group with its reading, and the number of the report that it's in.
fn placed_groups(lines: [Line]) -> List<(Int, Group)> {
  var placed = List<(Int, Group)>()
  for number, report in parse(written(lines)) {
    for group in report.groups { placed.push((number, group)) }
  }

  placed
}

// Takes out each rejected group in turn, unless that would leave a blank line, which ends a report.
fn expect_no_rejected_group_matters(lines: [Line]) {
  placed = placed_groups(lines)
  var position = 0
  for row, line in lines {
    for at in 0..line.groups.size {
      if placed[position].1.is_flagged() and line.groups.size > 1 {
        var shorter = copy lines
        shorter[row].groups.remove(at)
        expect placed_groups(shorter) == placed[..position] + placed[position + 1..]
      }

      position += 1
    }
  }
}

test "no rejected group moves or changes another, in any indented line of up to four groups" {
  above = Line { indent: 0, groups: [each(Sample.metar, Sample.code, Sample.remarks)] }
  below = Line { indent: 1, groups: [:weather] }
  for indented in sequences(Sample.all, 4) {
    expect_no_rejected_group_matters([above, Line { indent: 1, groups: indented }, below])
  }
}

test "no rejected group moves or changes another, in any layout" (lines: List<Line>) {
  expect_no_rejected_group_matters(lines)
}

// A sound heading with any two groups put into it, behind each sort of report, on one line and
// wrapped at each place.
fn for_each_run_on(check: fn([Line])) {
  before: List<Sample> = [:code, each(Sample.bad_time, Sample.mist, Sample.remarks)]
  one = each(Sample.all)
  heading: List<Sample> = [:metar, :code, :time, :wind]
  for other in Sample.all {
    for first in 0..heading.size {
      for second in first..heading.size {
        groups = heading[..first] + [one] + heading[first..second] + [other] + heading[second..]
        for at in 0..=groups.size {
          var lines: List<Line> = [Line { indent: 0, groups: before + groups[..at] }]
          if at < groups.size { lines.push(Line { indent: 1, groups: groups[at..] }) }
          check(lines + [Line { indent: 1, groups: [:weather] }])
        }
      }
    }
  }
}

test "a heading in the middle of a report is found where the model says" {
  for_each_run_on(lines => { expect texts(written(lines)) == model_texts(lines) })
}

test "no rejected group moves or changes another, around a heading in the middle of a report" {
  for_each_run_on(lines => expect_no_rejected_group_matters(lines))
}

test "a web page's spaces and a byte-order mark" {
  expect texts("\u{feff}KJFK\u{a0}1\u{a0}\u{a0}1/2SM") == ["KJFK 1 1/2SM"]
}

test "a line of zero-width characters is blank" {
  expect texts("KJFK\n \u{200b}\n  BR=\u{feff}") == ["KJFK", "BR"]
}

test "text is read whole up to the limit, and refused past it" {
  longest = "KJFK".pad_end(max_bytes - 2) + "BR"
  expect texts(longest) == ["KJFK BR"]
  expect parse(longest + " ") fails TooLong {}
}

table Piece  | text: Str {
  space      | " "
  line_break | "\n"
  end        | "="
  station    | "KJFK"
  time       | "121251Z"
  whole      | "1"
  fraction   | "1/2SM"
}

test "every word is in a report, once and in order" (pieces: List<Piece>) {
  copied = pieces.map(piece => piece.text).join("")
  expect texts(copied).join(" ") == copied.replace("=", " ").words().list().join(" ")
  expect not texts(copied).has("")
}
