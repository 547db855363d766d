// Reads one group, from its own text and the section of the report that it's in.
import ./air
import ./cloud
import ./group { Kind, Problem, Reading }
import ./heading
import ./runway
import ./trend
import ./visibility
import ./weather
import ./wind

// The heading runs up to the station, a forecast starts at a group such as TEMPO, and the remarks
// run from RMK to the end.
pub type Section = heading | body | forecast | remarks

pub fn read_group(text: Str, section: Section) -> Reading {
  // No group is accepted unless it has the form of its kind, and is within that kind's limits.
  claim if result is :accepted(kind, _) { is_sound(kind, text) }

  // Everything in the remarks is a remark, and nothing else is.
  claim (section == :remarks) == (result is :accepted(:remark, _))

  // Only a code in the heading is taken for the station, and only if it can't be anything else.
  claim if result is :accepted(:station, _) {
    section == :heading and read_in_body(text) is :rejected(_)
  }

  // What's forecast is never passed off as what was observed.
  claim if section == :forecast
      and result is :accepted(:wind | :visibility | :weather | :cloud, meaning) {
    meaning.starts_with("forecast: ")
  }

  // Only a report's type and its station are accepted in the heading and rejected later.
  claim if section == :heading { result == read_in_heading(text) }
  claim if result is :rejected(_) {
    read_in_heading(text) is :rejected(_) | :accepted(:report_type | :station, _)
  }

  match section {
    :heading => read_in_heading(text)
    :body => read_in_body(text)
    :forecast => read_in_forecast(text)
    :remarks => :accepted(:remark, text)
  }
}

fn read_in_heading(text: Str) -> Reading {
  if report_type(text) is some(meaning) { return :accepted(:report_type, meaning) }
  if not heading.is_station(text) { return read_in_body(text) }
  if keyword(text) is some(reading) { return reading }

  // Some weather groups, such as TSRA, have the form of a station.
  match read_in_body(text) {
    :accepted(_, meaning) => :rejected(:ambiguous("the code of a station", meaning))
    :rejected(_) => :accepted(:station, "the ICAO code of the reporting station")
  }
}

fn read_in_body(text: Str) -> Reading {
  if report_type(text) is not none {
    return :rejected(:corrupt("this word begins a report, and can't be in the middle of one"))
  }

  keyword(text) else (read_coded(text) catch problem { :rejected(problem) })
}

// Says on each line that it's a forecast, so that nobody takes it for what was observed.
fn read_in_forecast(text: Str) -> Reading {
  match read_in_body(text) {
    :accepted(kind, meaning) if kind is :wind | :visibility | :weather | :cloud =>
      :accepted(kind, "forecast: {meaning}")
    reading => reading
  }
}

// Each `explain` returns none for a text that isn't its kind of group, and fails with a Problem for
// one that is but can't be trusted. The first that knows the text decides.
fn read_coded(text: Str) -> Reading {
  if heading.explain_time(text) is some(meaning) { return :accepted(:time, meaning) }
  if trend.explain(text) is some(meaning) { return :accepted(:trend, meaning) }
  if wind.explain(text) is some(meaning) { return :accepted(:wind, meaning) }
  if visibility.explain(text) is some(meaning) { return :accepted(:visibility, meaning) }
  if runway.explain(text) is some(meaning) { return :accepted(:runway_range, meaning) }
  if weather.explain(text) is some(meaning) { return :accepted(:weather, meaning) }
  if cloud.explain(text) is some(meaning) { return :accepted(:cloud, meaning) }
  if air.explain_temperature(text) is some(meaning) { return :accepted(:temperature, meaning) }
  if air.explain_pressure(text) is some(meaning) { return :accepted(:pressure, meaning) }
  fail Problem.unknown
}

table report_type(text: Str) -> Str? {
  "METAR" => "routine observation"
  "SPECI" => "special observation, made between routine ones"
  else    => none
}

const cavok_meaning = "10 kilometers or more, with no significant weather, no cumulonimbus or "
  + "towering cumulus, and no cloud below 5,000 feet or the minimum sector altitude"

table keyword(text: Str) -> Reading? {
  "COR" or "CCA" or "CCB" or "CCC" => :accepted(:correction, "corrects an earlier report")
  "AUTO"                           => :accepted(:status, "fully automated, with no human observer")
  "$"                              => :accepted(:maintenance, "the station's equipment needs maintenance")
  "NIL"                            => :accepted(:status, "the report is missing")
  "CAVOK"                          => :accepted(:visibility, cavok_meaning)
  "RMK"                            => :accepted(:remarks_start, "the rest is remarks")
  else                             => none
}

// Rule 5: a group that's accepted as one kind doesn't have the form of another. A station and a
// remark are told by where they stand instead.
pub proof fn no_group_is_of_two_kinds(text: Str, one: Kind, other: Kind) {
  require is_sound(one, text), is_sound(other, text)
  require one is not :station | :remark, other is not :station | :remark

  claim one == other by {
    if weather.is_sound(text) { weather.second_byte_is_a_letter(text) }
    if runway.is_sound(text) { runway.starts_with_runway(text) }
    if visibility.is_sound(text) { visibility.starts_with_number(text) }
    cases one
    cases other
  }
}

spec fn is_sound(kind: Kind, text: [u8]) -> Bool {
  match kind {
    :report_type => text is "METAR" | "SPECI"
    :correction => text is "COR" | "CCA" | "CCB" | "CCC"
    :status => text is "AUTO" | "NIL"
    :maintenance => text == "$"
    :remarks_start => text == "RMK"
    :time => heading.is_sound_time(text)
    :trend => trend.is_sound(text)
    :wind => wind.is_sound(text)
    :visibility => text == "CAVOK" or visibility.is_sound(text)
    :runway_range => runway.is_sound(text)
    :weather => weather.is_sound(text)
    :cloud => cloud.is_sound(text)
    :temperature => air.is_sound_temperature(text)
    :pressure => air.is_sound_pressure(text)
    :station => heading.is_sound_station(text)
    :remark => true
  }
}
