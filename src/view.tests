import ./batch
import ./helpers { clear_day }

const sample = """
  KJFK 121251Z 27015G25KT  1 1/2SM RMK AO2 SLP132
  K#AX 11/2SM R04R/2000V4000FT
  """

test "a report is explained group by group" {
  expect explanation(batch.parse(sample), 0) == """
    Report 1 of 2: KJFK
    KJFK 121251Z 27015G25KT 1 1/2SM RMK AO2 SLP132
    IFR or worse: no ceiling found, visibility 1 1/2SM
    In doubt: the observation has no cloud group

      KJFK           Station      the ICAO code of the reporting station
      121251Z        Time         day 12 of the month, at 12:51 UTC
      27015G25KT     Wind         from 270 degrees true at 15 knots, gusting to 25
      1 1/2SM        Visibility   1 1/2 statute miles
      RMK            Remarks      the rest is remarks, which aren't decoded
                                  AO2 SLP132

    """
}

const second_title = "Report 2 of 2: no station\nK#AX 11/2SM R04R/2000V4000FT\n"

const second_flags = """
  ! K#AX           UNKNOWN      doesn't have the form of any group that this
                                program reads
  ! 11/2SM         AMBIGUOUS    could be 1 1/2 miles with the space lost, or the
                                fraction 11/2

  """

test "a rejected group is marked and explained, and the next is still read" {
  expect explanation(batch.parse(sample), 1)
    == second_title
      + "unknown: no ceiling found, no visibility found\n"
      + "In doubt: K#AX is flagged, and may hide worse weather\n\n"
      + second_flags
      + "  R04R/2000V4000FT\n"
      + "                 Runway range on runway 04 right, varying from 2,000 to 4,000\n"
      + "                              feet\n"
}

test "the flagged view has only the flagged groups" {
  expect flagged(batch.parse(sample)) == "{second_title}\n{second_flags}"
}

test "the list's columns line up, even with the widest value in each" {
  more = """
    EGLL 121250Z CAVOK 18/12
    KBOS 121254Z 14 15/16SM BKN999 18/12 #
    KPHL 121254Z 11/2SM OVC012 18/12
    KBUF 121254Z M1/4SM VV000 18/12
    """
  expect listing(batch.parse("{sample}\n{more}")) == """
    1  KJFK  121251Z  IFR or worse   -          1 1/2SM
    2  ????  no time  unknown        -          -           2 flagged
    3  EGLL  121250Z  VFR            -          CAVOK
    4  KBOS  121254Z  VFR            99,900 ft  14 15/16SM  1 flagged
    5  KPHL  121254Z  MVFR or worse  1,200 ft   -           1 flagged
    6  KBUF  121254Z  LIFR           0 ft       M1/4SM

    """
}

table Weather | groups: Str                   | is_below: Bool | is_in_doubt: Bool {
  at_minimums | "3SM OVC010 18/12 TEMPO 0800" | false          | false
  low_cloud   | "10SM BKN009 18/12"           | true           | false
  fog         | "M1/4SM VV/// 18/12"          | true           | true
  damaged     | "10SM OVC0O2 18/12"           | false          | true
}

test "below gives each report that it finds the line that it has in the list" (all: List<Weather>) {
  reports = batch.parse(all.map(weather => "KJFK {weather.groups}").join("\n"))
  var under = "", unsure = ""
  for index, line in listing(reports).lines() {
    if all[index].is_below { under.add("{line}\n") }
    if all[index].is_in_doubt and not all[index].is_below { unsure.add("{line}\n") }
  }

  expect below(reports, Minimums { feet: 1000, meters: 4800 })
    == match (under.is_empty(), unsure.is_empty()) {
      (true, true) => "No report is below that.\n"
      (false, true) => "Below:\n{under}"
      (true, false) => "Can't be ruled out:\n{unsure}"
      (false, false) => "Below:\n{under}Can't be ruled out:\n{unsure}"
    }
}

// The lines under the report's text, in the explanation of one with these groups after its wind.
fn lines_under(groups: Str) -> Text {
  page = explanation(batch.parse("KJFK 071251Z 27010KT {groups}"), 0)
  page.cut_text("\n\n").0.lines()[2..].join("\n")
}

test "an explanation gives the category, the ceiling and the visibility" {
  expect lines_under("1 1/2SM BKN008 18/12") == "IFR: ceiling 800 feet, visibility 1 1/2SM"
  expect lines_under("CAVOK Q1013") == "VFR: no ceiling found, visibility CAVOK"
  expect lines_under("11/2SM BR OVC020 18/12 A2992") == """
    MVFR or worse: ceiling 2,000 feet, no visibility found
    In doubt: 11/2SM is flagged, and may hide worse weather
    """
}

test "an explanation gives each reason for doubt" {
  (groups, reason) = each(
    ("//// CLR 18/12", "//// is a visibility that wasn't measured"),
    ("M1/4SM VV001 18/12", "M1/4SM doesn't say how low the visibility is"),
    ("10SM ///015 18/12", "///015 may be a ceiling, but wasn't fully measured"),
    ("CAVOK 18/12 BKN008", "BKN008 comes after the temperature or pressure, and isn't counted"),
    ("CLR 18/12", "the observation has no visibility group"),
    ("10SM 18/12", "the observation has no cloud group"),
    ("10SM CLR", "no temperature or pressure ends the observation, so it may be cut short"),
  )
  expect lines_under(groups).cut('\n').1 == "In doubt: {reason}"
}

fn page_of(report: Str) -> Text { explanation(batch.parse(report), 0) }

test "an automatic station's ///CB isn't flagged, but may be a ceiling" {
  page = page_of("LFBO 071230Z AUTO 27001KT 9999 FEW030 ///CB 18/12 Q1013")
  expect page.lines()[2..4] == [
    "unknown: no ceiling found, visibility 9999",
    "In doubt: ///CB may be a ceiling, but wasn't fully measured",
  ]
  expect not page.contains("!")
}

test "a visibility in the remarks gets a row after them" {
  page = page_of("KDEN 071253Z 00000KT 1/4SM FZFG VV002 M06/M06 A3011 RMK AO2 TWR VIS 1/2 SLP231")
  expect page.lines()[2] == "LIFR: ceiling 200 feet, visibility 1/4SM"
  expect page.lines().last_items(3) == [
    "  RMK            Remarks      the rest is remarks, which are only partly decoded",
    "                              AO2 TWR VIS 1/2 SLP231",
    "  TWR VIS 1/2    Visibility   from the control tower, 1/2 statute mile",
  ]
}

test "each visibility in the remarks has its own row, in the order written" {
  page = page_of("{clear_day} RMK SFC VIS 2 TWR VIS M1/4 TWR VIS 1 1/2SM SFC VIS 15 SFC VIS 15SM")
  expect page.lines().last_items(6) == [
    "  SFC VIS 2      Visibility   at the surface, 2 statute miles",
    "  TWR VIS M1/4   Visibility   from the control tower, less than 1/4 statute mile",
    "  TWR VIS 1 1/2SM",
    "                 Visibility   from the control tower, 1 1/2 statute miles",
    "  SFC VIS 15     Visibility   at the surface, 15 statute miles",
    "  SFC VIS 15SM   Visibility   at the surface, 15 statute miles",
  ]
}

test "a whole number and a fraction get a row without their SM, as they were written" {
  expect page_of("{clear_day} RMK TWR VIS 1 1/2 SFC VIS 2 3/4").lines().last_items(2) == [
    "  TWR VIS 1 1/2  Visibility   from the control tower, 1 1/2 statute miles",
    "  SFC VIS 2 3/4  Visibility   at the surface, 2 3/4 statute miles",
  ]
}

test "a remark's visibility is in statute miles, whatever remark follows it" {
  (remark, row) = each(
    ("1/2 -RA", "TWR VIS 1/2    Visibility   from the control tower, 1/2 statute mile"),
    ("5 NM", "TWR VIS 5      Visibility   from the control tower, 5 statute miles"),
  )
  page = page_of("{clear_day} RMK TWR VIS {remark}")
  expect page.contains("are only partly decoded") and page.ends_with("  {row}\n")
}

test "outside the remarks, a whole number and a fraction with no SM are still two groups" {
  page = page_of("KJFK 071251Z 27010KT 1 1/2 BR OVC004 18/17 A2992")
  expect page.contains("! 1              AMBIGUOUS") and page.contains("! 1/2            AMBIGUOUS")
}

test "remarks that get no row are still said not to be decoded" {
  remark = each(
    "TWR VIS",
    "TWR VIS SLP231",
    "TWR VIS ////",
    "TWR VIS 0800",
    "TWR VIS 1/2V2",
    "TWR VIS 20",
    "TWR VIS 11/2",
    "TWR VIS 1 1/2V2",
    "TWR VIS 1 1/2 V 2",
    "TWR VIS 1 1/2 KM",
    "TWR VIS 1 3/7",
    "TWR VIS 15 1/2",
    "TWR VIS 2 1 1/2SM",
    "TWR VIS 2 -RA",
    "SFC VIS 3/7",
    "VIS 2",
  )
  expect page_of("{clear_day} RMK {remark}")
    == page_of(clear_day).replace(clear_day, "{clear_day} RMK {remark}")
      + "  RMK            Remarks      the rest is remarks, which aren't decoded\n"
      + "                              {remark}\n"
}

table Phrase | text: Str         | meaning: Str? {
  tower      | "TWR VIS 3/4"     | "from the control tower, 3/4 statute mile"
  surface    | "SFC VIS 2"       | "at the surface, 2 statute miles"
  joined     | "SFC VIS 2 1/2SM" | "at the surface, 2 1/2 statute miles"
  not_joined | "TWR VIS 2 1/2"   | "from the control tower, 2 1/2 statute miles"
  varying    | "TWR VIS 1 1/2V2" | none
  missing    | "TWR VIS"         | none
  snow_depth | "4/021"           | none
  heat       | "10142"           | none
  again      | "RMK"             | none
}

test "any remarks are shown in full, and then a row for each visibility" (phrases: List<Phrase>) {
  text = phrases.map(phrase => phrase.text).join(" ")
  added =
    phrases.filter_map(phrase => phrase.meaning.map(words => "{phrase.text} Visibility {words}"))
  how = if added.is_empty() { "aren't" } else { "are only partly" }
  report = "{clear_day} RMK {text}"
  expected = page_of(clear_day).replace(clear_day, report)
    + "RMK Remarks the rest is remarks, which {how} decoded {text} {added.join(" ")}"
  expect page_of(report).words().list() == expected.words().list()
}

test "outside the remarks, TWR VIS and its distance are flagged, and get no row" {
  page = page_of("{clear_day} TWR VIS 2")
  expect page.lines().filter_map(line => line.strip_prefix("! ")?.cut(' ').0) == ["TWR", "VIS", "2"]
  expect page.count("Visibility") == 1
}

table Piece  | text: Str | is_bad: Bool {
  wind       | "27010KT" | false
  mist       | "BR"      | false
  line_break | "\n"      | false
  improper   | "11/2SM"  | true
  too_hot    | "99/10"   | true
  noise      | "#"       | true
}

test "the flagged view marks every bad group, in order" (pieces: List<Piece>) {
  page = flagged(batch.parse(pieces.map(piece => piece.text).join(" ")))
  marked = page.lines().filter_map(line => line.strip_prefix("! ")?.cut(' ').0)
  expect marked == pieces.filter(piece => piece.is_bad).map(piece => piece.text)
}

// The words of the rows that explain a group, whatever their layout.
fn row_words(group: Group) -> Text {
  match group.reading {
    :accepted(:remark, _) => group.text
    :accepted(:remarks_start, _) => "RMK Remarks the rest is remarks, which aren't decoded"
    :accepted(kind, meaning) => "{group.text} {kind.label} {meaning}"
    :rejected(problem) => "! {group.text} {problem.label()} {problem.explanation()}"
  }
}

fn expected_words(reports: [Report], index: Size, under: Str, groups: [Group]) -> Text {
  report = reports[index]
  "Report {index + 1} of {reports.size}: {report.station() else "no station"} {report.text()} "
    + under.replace("\n", " ")
    + groups.map(group => row_words(group)).join(" ")
}

table Word  | text: Str {
  station   | "KJFK"
  split     | "1 1/2SM"
  wide      | "R04R/M0600V4000FT/U"
  wordy     | "CAVOK"
  trend     | "TEMPO"
  remarks   | "RMK"
  corrupt   | "18/19"
  ambiguous | "2992"
  unknown   | "é雨############################################################"
  end       | "="
}

test "the views lose no word of a report or of its explanations" (words: List<Word>) {
  reports = batch.parse(words.map(word => word.text).join(" "))
  var flags = List<Text>()
  for index, report in reports {
    expect explanation(reports, index).words().list().join(" ")
      == expected_words(reports, index, summary(Conditions.of(report)), report.groups)

    rejected = report.groups.filter(group => group.reading is :rejected(_))
    if not rejected.is_empty() { flags.push(expected_words(reports, index, "", rejected)) }
  }

  expect flagged(reports).words().list().join(" ") == flags.join(" ")
}

test "no control code that was copied reaches the screen" (noise: Text) {
  control = each("\u{1b}[2J", "\u{7}", "\u{9b}", "\u{202e}", "\u{0}")
  reports = batch.parse("{control} RA{control}{noise} KJFK RMK {control}\n{noise}")
  pages = explanation(reports, 0) + flagged(reports) + listing(reports)
  expect pages.char_list().all(char => char == '\n' or not char.is_unsafe_to_print())
}
