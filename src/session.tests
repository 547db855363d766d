import ./helpers { five_reports }
import ./minimums { Minimums }

fn loaded() -> Session {
  var session = Session.new()
  summary = session.load("KJFK 10SM\nKLAX 11/2SM\nKJFK 3SM\nKSEA RMK KJFK")
  expect summary == "Read 4 reports, with 1 flagged group."
  session
}

// The title of each report that the request shows, such as "1 of 4: KJFK".
fn Session.titles(edit self, request: Request) -> List<Text> {
  page = @look(request)
  page.lines().filter_map(line => line.strip_prefix("Report ")).map(title => "{title}")
}

test "stepping through the reports" {
  var session = loaded()
  expect session.look(:previous) fails Refusal { message: "There's no previous report." }
  expect session.titles(:next) == ["1 of 4: KJFK"]
  expect session.titles(:next) == ["2 of 4: KLAX"]
  expect session.titles(:number(4)) == ["4 of 4: KSEA"]
  expect session.look(:next) fails Refusal { message: "There's no next report." }
  expect session.look(:number(each(0, 5))) fails Refusal {
    message: "The reports are numbered from 1 to 4.",
  }

  expect session.titles(:previous) == ["3 of 4: KJFK"]
  expect session.titles(:every_report).size == 4
  expect session.titles(:flagged) == ["2 of 4: KLAX"]
  expect session.titles(:current) == ["3 of 4: KJFK"]
}

test "going to a station shows all of its reports" {
  var session = loaded()
  expect session.titles(:station("KJFK")) == ["1 of 4: KJFK", "3 of 4: KJFK"]
  expect session.look(:station("EGLL")) fails Refusal { message: "No report is from EGLL." }
  expect session.titles(:next) == ["4 of 4: KSEA"]
}

const below_marginal: Request = :below(Minimums { feet: 1000, meters: 4800 })

test "below needs reports, and keeps my place" {
  var session = Session.new()
  expect session.look(below_marginal) fails Refusal {
    message: "No reports have been read. Copy some, and type read.",
  }

  _ = session.load(five_reports)
  _ = session.look(:number(2))
  _ = session.look(below_marginal)
  expect session.titles(:next) == ["3 of 5: KBOS"]
}

test "reading again starts afresh" {
  var session = loaded()
  _ = session.look(:number(4))
  expect session.load("EGLL 9999") == "Read 1 report, with 0 flagged groups."
  expect session.titles(:current) == ["1 of 1: EGLL"]
  expect session.look(:flagged) == "No group is flagged.\n"
}

test "a refused text leaves the reports as they were" {
  var session = loaded()
  expect session.load(each(" =\n", "EGLL".pad_end(1_000_001))) fails Refusal { .. }
  expect session == loaded()
}

test "any requests get a page or a refusal" (requests: List<Request>, has_reports: Bool) {
  var session = if has_reports { loaded() } else { Session.new() }
  for request in requests {
    page = session.look(request) catch Refusal(_) { continue }
    expect has_reports and page.ends_with("\n")
  }
}

// The C0 and C1 controls, the line and paragraph separators, and the marks that reorder text.
fn is_control(char: Char) -> Bool {
  Int(char) is 0..=9 | 11..=31 | 127..=159 | 0x61c | 0x200e | 0x200f | 0x2028..=0x202e
    | 0x2066..=0x2069
}

test "no control code, at any place in a report, is in any page or completion" {
  sound = "METAR KJFK 121251Z 27015KT 1 1/2SM R04/2000 +TSRA BKN008 18/17 A2970 FM1300 RMK AO2"
  for number in 0..0x2070 {
    control = Char.of(u32(number)) else continue
    if not is_control(control) { continue }
    for at in 0..=sound.size {
      var session = Session.new()
      var shown = session.load("KLAX\n{sound[..at]}{control}{sound[at..]}")
      for request in [Request.list, :every_report, :flagged, :next, :next, :station("KLAX")] {
        shown.add(session.look(request))
      }

      shown.add(session.look(below_marginal))
      shown.add(session.stations().join(" "))
      expect not shown.char_list().any(char => is_control(char))
    }
  }
}
