// Decides whether an indented line continues the report above it, or starts one of its own.
import ./decode

// What a group says about a heading. Each group is judged by itself, since one that's rejected in
// the report above, such as a stray code, mustn't hide a heading that comes after it.
type Clue = nothing | report_type | station | time | status_or_wind | other

// Returns how many of the line's groups belong to the report above. The rest start a new one.
pub fn carried_over(line: [Text]) -> Size {
  clues = line.map(text => clue(text))
  end = clues.find_where(each => each is :time | :status_or_wind | :other) else clues.size
  has_heading = match clues.get(end) {
    some(:time) => true
    some(:status_or_wind) => clues[..end].has(:station)
    else => false
  }

  if has_heading { 0 } else { clues[..end].find(:report_type) else line.size }
}

fn clue(text: Str) -> Clue {
  match decode.read_group(text, :heading) {
    :rejected(_) | :accepted(:correction, _) => :nothing
    :accepted(:report_type, _) => :report_type
    :accepted(:station, _) => :station
    :accepted(:time, _) => :time
    :accepted(:status | :wind, _) => :status_or_wind
    :accepted(_, _) => :other
  }
}
