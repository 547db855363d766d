// The conditions of a report with these groups after its wind. A ~ is its temperature and pressure.
fn conditions(groups: Str) -> Conditions {
  Conditions.of(Report.parse("KJFK 071251Z 27010KT {groups.replace("~", "18/12 A2992")}"))
}

fn visibility_group(groups: Str) -> Text? { conditions(groups).visibility?.text }

test "the ceiling is the lowest measured BKN, OVC or VV" {
  expect conditions("FEW001 SCT002 OVC020 BKN/// ///003 BKN012/// VV015 ~").ceiling == 1200
  expect conditions("OVC000 ~").ceiling == 0
  expect conditions(each("SCT002 VV/// ~", "CAVOK ~", "BKN0020 ~", "")).ceiling is none
}

test visibility_group {
  "3SM 4000 //// 9999 ~"   => "4000"
  "1600 1SM ~"             => "1600"
  "1SM 1600 ~"             => "1SM"
  "P1SM 1SM ~"             => "1SM"
  "1SM M1SM ~"             => "M1SM"
  "CAVOK 9999 ~"           => "CAVOK"
  "9999 P6SM ~"            => "P6SM"
  "1200SW 4000 ~"          => "4000"
  "4000 1200NDV ~"         => "1200NDV"
  "//// 3000N 1200SW ~"    => "1200SW"
  "11/2SM 2992 ////SM 1 ~" => none
}

test "the observation ends at the first accepted temperature, pressure, trend or RMK" {
  ended =
    conditions("10SM BKN040 {each("18/12", "/////", "Q1013", "TEMPO", "FM1300", "RMK")} 1SM VV001")
  expect ended.ceiling == 4000 and ended.visibility?.text == "10SM"

  open = conditions("10SM BKN040 {each("18/19", "Q9999", "TEMP0", "INTER")} 1SM VV001")
  expect open.ceiling == 100 and open.visibility?.text == "1SM"
}

// The category, the ceiling and the visibility.
fn answer(groups: Str) -> Text {
  found = conditions(groups)
  ceiling = found.ceiling.map(feet => "{feet}") else "-"
  "{found.category()}, {ceiling}, {found.visibility?.text else "-"}"
}

test answer {
  // The edges of each category.
  "1SM OVC005 ~"                        => "IFR, 500, 1SM"
  "1SM OVC004 ~"                        => "LIFR, 400, 1SM"
  "3/4SM OVC005 ~"                      => "LIFR, 500, 3/4SM"
  "3SM BKN010 ~"                        => "MVFR, 1000, 3SM"
  "3SM BKN009 ~"                        => "IFR, 900, 3SM"
  "2 3/4SM BKN010 ~"                    => "IFR, 1000, 2 3/4SM"
  "6SM SCT002 BKN031 ~"                 => "VFR, 3100, 6SM"
  "6SM SCT002 BKN030 ~"                 => "MVFR, 3000, 6SM"
  "5SM SCT002 BKN031 ~"                 => "MVFR, 3100, 5SM"
  "P5SM SCT002 BKN031 ~"                => "VFR, 3100, P5SM"

  // Meters.
  "1500 NSC ~"                          => "LIFR, -, 1500"
  "1600 NSC ~"                          => "IFR, -, 1600"
  "4700 NSC ~"                          => "IFR, -, 4700"
  "4800 NSC ~"                          => "MVFR, -, 4800"
  "8000 NSC ~"                          => "MVFR, -, 8000"
  "9000 NSC ~"                          => "VFR, -, 9000"
  "CAVOK ~"                             => "VFR, -, CAVOK"
  "4000 1200SW BR BKN012/// ~"          => "IFR, 1200, 4000"
  "1200SW BR BKN012/// ~"               => "LIFR, 1200, 1200SW"

  // What comes after the observation.
  "9999 FEW030 ~ TEMPO 0800 FG VV001 #" => "VFR, -, 9999"
  "9999 FEW030 ~ RMK 1/2SM OVC002"      => "VFR, -, 9999"
  "9999 FEW030 ~ WS R34L NOSIG"         => "VFR, -, 9999"
  "9999 BKN030 ~ INTER 3000 BKN008"     => "MVFR or worse, 3000, 9999"

  // Doubt.
  "11/2SM BR OVC020 ~"                  => "MVFR or worse, 2000, -"
  "10SM FEW008 OVC0O9 ~"                => "unknown, -, 10SM"
  "10SM ~"                              => "unknown, -, 10SM"
  "10SM BKN/// ~"                       => "unknown, -, 10SM"
  "10SM ///015 ~"                       => "unknown, -, 10SM"
  "10SM FEW008"                         => "unknown, -, 10SM"
  "10SM SCT/// ~"                       => "VFR, -, 10SM"
  "M1/4SM FG VV/// ~"                   => "LIFR, -, M1/4SM"
  "M1SM CLR ~"                          => "LIFR, -, M1SM"
  "M3SM CLR ~"                          => "IFR or worse, -, M3SM"
  "M10SM CLR ~"                         => "unknown, -, M10SM"
}

test "a missing report has no category" {
  missing = Conditions.of(Report.parse("KJFK 071251Z NIL"))
  expect missing == Conditions { ceiling: none, visibility: none, doubt: :no_visibility_group }
  expect missing.category() == "unknown"
}

fn doubt(groups: Str) -> Doubt? { conditions(groups).doubt }

test "the reason for doubt is the first group at fault, or else what's missing" {
  expect doubt("# M1/4SM VV/// ~") == :flagged("#")
  expect doubt("M1/4SM # VV/// ~") == :open_ended_visibility("M1/4SM")
  expect doubt("VV/// //// # ~") == :unmeasured_cloud("VV///")
  expect doubt("9999 //// ~ 0800") == :unmeasured_visibility("////")
  expect doubt("10SM ~ # BKN008 0800") == :after_observation("BKN008")
  expect doubt("CLR ~") == :no_visibility_group
  expect doubt("10SM") == :no_cloud_group
  expect doubt("CAVOK {each("", "NOSIG ~", "RMK ~")}") == :cut_short
  expect doubt("CAVOK ~ OVC0O9") is none
}

// The model's groups, with what each is worth written out by hand: feet, or meters as a float.
type Role = sight | sight_one_way | sky | cavok | ending | later | other | bad

table Sample  | text: Str  | role: Role     | value: F64? | is_doubtful: Bool {
  ten_miles   | "10SM"     | :sight         | 16000.0     | false
  over_five   | "P5SM"     | :sight         | 8000.01     | false
  five_miles  | "5SM"      | :sight         | 8000.0      | false
  eight_km    | "8000NDV"  | :sight         | 8000.0      | false
  under_three | "M3SM"     | :sight         | 4799.99     | true
  split       | "1 1/2SM"  | :sight         | 2400.0      | false
  no_sight    | "////"     | :sight         | none        | true
  to_north    | "9999N"    | :sight_one_way | 10000.0     | false
  to_west     | "1200W"    | :sight_one_way | 1200.0      | false
  cavok       | "CAVOK"    | :cavok         | 10000.0     | false
  clear       | "CLR"      | :sky           | none        | false
  scattered   | "SCT///"   | :sky           | none        | false
  high        | "BKN031"   | :sky           | 3100.0      | false
  middle      | "OVC010CB" | :sky           | 1000.0      | false
  obscured    | "VV004"    | :sky           | 400.0       | false
  no_cover    | "///002"   | :sky           | none        | true
  no_height   | "OVC///"   | :sky           | none        | true
  temperature | "18/12"    | :ending        | none        | false
  pressure    | "Q1013"    | :ending        | none        | false
  trend       | "BECMG"    | :later         | none        | false
  remarks     | "RMK"      | :later         | none        | false
  runway      | "R04/0300" | :other         | none        | false
  damaged     | "OVC0O2"   | :bad           | none        | true
}

fn model_answer(samples: [Sample]) -> Text {
  var ceiling = F64.infinity(), meters = F64.infinity(), sight = "-", is_one_way = true
  var has_sight = false, has_sky = false, is_ended = false, is_doubtful = false
  for sample in samples {
    if sample.role == :later { break }
    if sample.role == :ending { is_ended = true }
    is_sight = sample.role is :sight | :sight_one_way | :cavok
    if is_ended {
      if is_sight or sample.role == :sky { is_doubtful = true }
      continue
    }

    if sample.is_doubtful { is_doubtful = true }
    if is_sight { has_sight = true }
    if sample.role is :sky | :cavok { has_sky = true }
    value = sample.value else continue
    if sample.role == :sky {
      if value < ceiling { ceiling = value }
      continue
    }

    is_lower = value < meters
    replaces = if sample.role == :sight_one_way {
      is_one_way and is_lower
    } else {
      is_one_way or is_lower
    }

    if replaces {
      meters = value
      sight = sample.text
      is_one_way = sample.role == :sight_one_way
    }
  }

  is_sure = has_sight and has_sky and is_ended and not is_doubtful
  category = if ceiling < 500.0 or meters < 1600.0 {
    "LIFR"
  } else if ceiling < 1000.0 or meters < 4800.0 {
    if is_sure { "IFR" } else { "IFR or worse" }
  } else if ceiling <= 3000.0 or meters <= 8000.0 {
    if is_sure { "MVFR" } else { "MVFR or worse" }
  } else {
    if is_sure { "VFR" } else { "unknown" }
  }

  "{category}, {if ceiling == F64.infinity() { "-" } else { "{ceiling}" }}, {sight}"
}

fn expect_as_model(samples: [Sample]) {
  expect answer(samples.map(sample => sample.text).join(" ")) == model_answer(samples)
}

test "every report of four sample groups agrees with a plain model" {
  first = each(Sample.all)
  for second in Sample.all {
    for third in Sample.all {
      for fourth in Sample.all { expect_as_model([first, second, third, fourth]) }
    }
  }
}

test "longer reports agree with the model" (observed: List<Sample>, after: List<Sample>) {
  expect_as_model(observed + [Sample.temperature] + after)
}

test "a trend or remarks change nothing" (
  observed: List<Sample>,
  later: List<Sample>,
  noise: Text,
) {
  text = observed.map(sample => sample.text).join(" ")
  start = each("TEMPO", "NOSIG", "NSW", "TL1300", "RMK")
  expect conditions("{text} {start} {later.map(sample => sample.text).join(" ")} {noise}")
    == conditions(text)
}
