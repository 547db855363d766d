import ./batch
import ./decode
import ./group { Reading }

// A reading as one line, such as "Time: day 12 of the month, at 12:51 UTC".
pub fn describe(reading: Reading) -> Text {
  match reading {
    :accepted(kind, meaning) => "{kind.label}: {meaning}"
    :rejected(problem) => "{problem.label()}: {problem.explanation()}"
  }
}

// How a group is read in the body of a report.
pub fn explained(text: Str) -> Text { describe(decode.read_group(text, :body)) }

// The same, without the reason for a rejection, which each module's examples check.
pub fn verdict(text: Str) -> Text {
  reading = decode.read_group(text, :body)
  if reading is :rejected(problem) { problem.label() } else { describe(reading) }
}

// The text of each report in what was copied.
pub fn texts_of(copied: Str) -> List<Text> { batch.parse(copied).map(report => report.text()) }

// Every sequence of one to `max_size` samples, with repeats.
pub fn sequences<T: Copy + Owned>(samples: [T], max_size: Size) -> List<List<T>> {
  var all = List<List<T>>(), longest: List<List<T>> = [[]]
  for _ in 0..max_size {
    longest = longest.flat_map(start => samples.map(last => start + [last]))
    all.extend(longest)
  }

  all
}

expect sequences([1, 2], 2) == [[1], [2], [1, 1], [1, 2], [2, 1], [2, 2]]

// CR LF, a bulletin's CR CR LF, and each character after which Unicode says that a line must break.
pub const line_ends: List<Text> = [
  "\r\n",
  "\r\r\n",
  "\n",
  "\u{b}",
  "\u{c}",
  "\r",
  "\u{85}",
  "\u{2028}",
  "\u{2029}",
]

// A terminal that brackets a paste sends these marks around it.
pub const paste_start = "\u{1b}[200~"
pub const paste_end = "\u{1b}[201~"

pub fn bracketed(text: Str) -> Text { "{paste_start}{text}{paste_end}" }

pub const clear_day = "KJFK 071251Z 27010KT 10SM CLR 18/12 A2992"
pub const denver = "KDEN 071253Z 00000KT 1/4SM FG VV002 M06/M06 A3011"

pub const five_reports = """
  KORD 071251Z 27012KT 10SM FEW250 M11/M18 A3034
  KJFK 071251Z 04018KT 1 1/2SM -SN BKN008 OVC015 M02/M03 A2971
  KBOS 071254Z 05012KT 10SM BKN0#4 M01/M03 A2980
  KPHL 071254Z 02010KT 3SM BR OVC010 01/M01 A2975
  KBUF 071254Z 25025KT M1/4SM +SN VV001 M08/M09 A2966
  """

// Reports as stations issue them, each as its heading and the rest.
pub const issued: List<(Text, Text)> = [
  (
    "METAR KBOS 121254Z",
    "AUTO 27015G25KT 240V300 1 1/2SM R04R/2000V4000FT +TSRA BR BKN008CB 18/17 A2970 RMK AO2 "
      + "PK WND 28045/1215 WSHFT 1230 FRQ LTGICCG DSNT NW RAB05 SLP132 T01830172 TSNO $",
  ),
  (
    "SPECI KDEN 030417Z",
    "COR 35022KT 1/4SM +SN BLSN VV005 M08/M09 A2988 RMK AO2 SFC VIS 1/2 CIG 003V008 FZRANO PNO $",
  ),
  ("CYYZ 121200Z", "CCA 00000KT 15SM VCSH FEW040 SCT240 07/M01 A3012 RMK SC1CI2 CVCTV CLD EMBD"),
  (
    "METAR COR EGLL 010020Z",
    "VRB02KT 0800 R27L/P1500N FZFG M01/M02 Q1013 RESN WS R27L BECMG TL0130 24010KT SHRA CAVOK",
  ),
  ("LFPG 121230Z", "NIL"),
]
