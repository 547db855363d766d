// The conditions of a report with these groups after its wind. A ~ is its temperature and pressure.
fn conditions(groups: Str) -> Conditions {
  Conditions.of(Report.parse("KJFK 071251Z 27010KT {groups.replace("~", "18/12 A2992")}"))
}

fn visibility_group(groups: Str) -> Text? { conditions(groups).visibility?.text }

test "the ceiling is the lowest measured BKN, OVC or VV" {
  expect conditions("FEW001 SCT002 OVC020 BKN/// ///003 BKN012/// VV015 ~").ceiling == 1200
  expect conditions("OVC000 ~").ceiling == 0
  expect conditions(each("SCT002 VV/// ~", "CAVOK ~", "BKN0020 ~", "")).ceiling is none
}

test visibility_group {
  "3SM 4000 //// 9999 ~"   => "4000"
  "1600 1SM ~"             => "1600"
  "1SM 1600 ~"             => "1SM"
  "P1SM 1SM ~"             => "1SM"
  "1SM M1SM ~"             => "M1SM"
  "CAVOK 9999 ~"           => "CAVOK"
  "9999 P6SM ~"            => "P6SM"
  "1200SW 4000 ~"          => "4000"
  "4000 1200NDV ~"         => "1200NDV"
  "//// 3000N 1200SW ~"    => "1200SW"
  "11/2SM 2992 ////SM 1 ~" => none
}

test "the observation ends at the first accepted temperature, pressure, trend or RMK" {
  ended =
    conditions("10SM BKN040 {each("18/12", "/////", "Q1013", "TEMPO", "FM1300", "RMK")} 1SM VV001")
  expect ended.ceiling == 4000 and ended.visibility?.text == "10SM"

  open = conditions("10SM BKN040 {each("18/19", "Q9999", "TEMP0", "INTER")} 1SM VV001")
  expect open.ceiling == 100 and open.visibility?.text == "1SM"
}
