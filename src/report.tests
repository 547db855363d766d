import ./helpers { describe }

fn labels(text: Str) -> Text {
  Report.parse(text).groups.map(group => copy describe(group.reading).cut(':').0).join(" ")
}

test "a heading and remarks" {
  expect labels("METAR COR KJFK 121251Z AUTO RMK AO2 121251Z")
    == "Type Status Station Time Status Remarks Remarks Remarks"
}

test "a station is only looked for in the heading" {
  expect Report.parse("SPECI KJFK KLAX").station() == "KJFK"
  expect labels("KJFK KLAX METAR") == "Station UNKNOWN CORRUPT"
  expect Report.parse(each("121251Z KJFK", "AUTO", "K#FK 121251Z")).station() is none
}

test "weather where the station belongs could be either" {
  expect describe(Report.parse("METAR TSRA 121251Z").groups[1].reading)
    == "AMBIGUOUS: could be the code of a station, or thunderstorm with moderate rain"
  expect labels("KJFK TSRA") == "Station Weather"
}

test "a real station that only resembles another group is a station" {
  code = each("VNKT", "LGSM", "SASA", "SCTE", "VVTS", "FZAA", "SAEZ")
  expect Report.parse("{code} 121251Z").station() == code
}

test "every code is the station, unless it's AUTO or could be weather or a visibility" {
  symbols = "ABCDEFGHIJKLMNOPQRSTUVWXYZ0123456789".char_list()
  halves = symbols.flat_map(first => symbols.map(second => "{first}{second}"))
  for start in halves.filter(half => half[0].is_letter()) {
    for end in halves {
      code = start + end
      in_heading = decode.read_group(code, :heading)
      match decode.read_group(code, :body) {
        :accepted(:weather | :visibility, meaning) =>
          expect in_heading == :rejected(:ambiguous("the code of a station", meaning))
        :accepted(_, _) => expect code == "AUTO" and in_heading is :accepted(:status, _)
        :rejected(_) => expect in_heading is :accepted(:station, _)
      }
    }
  }
}

test "a forecast has the same explanations as an observation" {
  text = each("27015G25KT", "1 1/2SM", "CAVOK", "+TSRA", "BKN008CB")
  observed = describe(Report.parse("KJFK {text}").groups[1].reading)
  forecast =
    describe(Report.parse("KJFK {each("TEMPO", "BECMG", "FM1300")} {text}").groups[2].reading)
  expect forecast == observed.replace(": ", ": forecast: ")
}

test "what follows a trend is called a forecast, even after a rejected group" {
  groups = Report.parse("EGLL BR TEMPO ## 3000 FG").groups
  expect describe(groups[1].reading) == "Weather: mist"
  expect describe(groups[4].reading) == "Visibility: forecast: 3,000 meters"
  expect describe(groups[5].reading) == "Weather: forecast: fog"
}

test "reading picks up again after a rejected group" {
  expect labels("METAX ## KJFK 991251Z AUTO") == "UNKNOWN UNKNOWN Station CORRUPT Status"
  expect Report.parse("METAX ## KJFK 991251Z AUTO").flagged_groups().size == 3
}

table Sample | text: Str {
  metar      | "METAR"
  corrected  | "COR"
  station    | "KJFK"
  time       | "121251Z"
  bad_time   | "991251Z"
  whole      | "1"
  fraction   | "1/2SM"
  improper   | "11/2SM"
  no_unit    | "27010"
  weather    | "TSRA"
  trend      | "TEMPO"
  remarks    | "RMK"
  noise      | "#"
}

// Unlike `parse`, this neither splits nor joins any of the texts.
fn read_as_they_are(texts: [Text]) -> List<Group> {
  var groups = List<Group>(), section = Section.heading
  read_groups(texts, edit groups, edit section)
  groups
}

test "the other groups are read as if a rejected one weren't there" (samples: List<Sample>) {
  groups = Report.parse(samples.map(sample => sample.text).join(" ")).groups
  for at, group in groups {
    if not group.is_flagged() { continue }
    others = groups[..at] + groups[at + 1..]
    expect read_as_they_are(others.map(other => other.text)) == others
  }
}

test "a report is read the same a line at a time" (lines: List<List<Sample>>) {
  texts = lines.map(line => line.map(sample => sample.text).join(" "))
  var report = Report.parse("")
  for text in texts { report.add_line(tokens.split(text)) }
  expect report == Report.parse(texts.join(" "))
}

const sound_reports: List<Text> = [
  "METAR KJFK 121251Z AUTO 27015G25KT 240V300 1 1/2SM R04R/2000FT +TSRA BR BKN008CB 18/17 A2970 $",
  "SPECI COR EGLL 010020Z VRB02MPS 0800 FZFG VV002 M01/M02 Q1013 BECMG TL0130 9999 NSW SCT010",
]

test "sound reports have no flags" {
  expect Report.parse(each(sound_reports)).flagged_groups().size == 0
}

test "damage to one observed group changes no other" (position: u16, damage: Char) {
  groups = Report.parse(each(sound_reports)).groups
  at = Int(position) % groups.size
  if groups[at].kind() == :trend { return }  // It starts a section.

  var texts = groups.map(group => group.text)
  texts[at].insert(Int(position) / groups.size % (texts[at].size + 1), "{damage}")
  damaged = read_as_they_are(texts)
  if damaged[at].is_flagged() {
    expect damaged[..at] == groups[..at] and damaged[at + 1..] == groups[at + 1..]
  }
}
