// A plain model of the rules in NOTES.md for where a report starts. It shares no code with them.

// One of each sort of group that bears on where a report starts.
pub table Sample | text: Str {
  metar          | "METAR"
  corrected      | "COR"
  code           | "KLAX"
  weather        | "TSRA"
  time           | "121253Z"
  wind           | "27010KT"
  mist           | "BR"
  automated      | "AUTO"
  missing        | "NIL"
  remarks        | "RMK"
  sign           | "$"
  bad_time       | "991253Z"
}

pub type Indent = Size where it <= 2

pub data Line { indent: Indent, groups: List<Sample>, has_end: Bool = false }

pub fn model_texts(lines: [Line]) -> List<Text> {
  model_reports(lines).map(report => report.map(group => group.text).join(" "))
}

fn model_reports(lines: [Line]) -> List<List<Sample>> {
  var reports = List<List<Sample>>(), first_indent: Int? = none
  for line in lines {
    start = if not (first_indent is some(first) and line.indent > first) {
      0
    } else if model_is_wrapped(reports[reports.size - 1], line.groups) {
      -1
    } else {
      model_heading(line.groups) else -1
    }

    for at, group in line.groups {
      if at == start {
        reports.push([])
        first_indent = line.indent
      }

      reports[reports.size - 1].push(group)
    }

    if line.has_end or line.groups.is_empty() { first_indent = none }
  }

  reports.flat_map(report => model_divided(report))
}

fn model_heading(groups: [Sample]) -> Int? {
  for at, group in groups {
    is_status_or_wind = group is :automated | :missing | :wind
    if group == :time or (is_status_or_wind and groups[..at].has(:code)) { return 0 }
    if is_status_or_wind or group is :mist | :remarks | :sign { return groups[..at].find(:metar) }
  }

  groups.find(:metar)
}

fn model_is_wrapped(above: [Sample], line: [Sample]) -> Bool {
  code = above.find_last_where(group => group is :code | :time) else return false
  model_has_body(above[..code]) and model_is_sound_heading(above[code..] + line)
}

fn model_divided(groups: [Sample]) -> List<List<Sample>> {
  for code in 0..groups.size {
    if not (model_has_body(groups[..code]) and model_is_sound_heading(groups[code..])) { continue }
    var start = code
    for at in reverse 0..code {
      if groups[at] == :metar and model_has_body(groups[..at]) { start = at }
      is_stray_code = groups[at] == :code and not groups[..at].has(:remarks)
      if not is_stray_code and groups[at] is not :corrected | :weather | :bad_time { break }
    }

    return [copy groups[..start]] + model_divided(groups[start..])
  }

  [groups]
}

// TSRA is only accepted once the station has been.
fn model_has_body(groups: [Sample]) -> Bool {
  groups.any(group => group is not :metar | :corrected | :code | :weather | :bad_time)
    or (groups.find(:code) is some(station) and groups[station..].has(:weather))
}

fn model_is_sound_heading(groups: [Sample]) -> Bool {
  kept =
    groups.filter(group => group is not :metar | :corrected | :automated | :weather | :bad_time)
  groups[0] == :code
    and kept.get(1) == :time
    and kept[2..].first_where(group => group != :code) == :wind
}
