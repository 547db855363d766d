// What each group says about whether a report's heading is here. Both continuation and run_on look
// for headings in these terms.
import ./decode

pub type Clue =
  | report_type             // METAR or SPECI
  | station                 // any code that could only be a station's, even a stray one
  | time                    // a sound one
  | auto                    // AUTO
  | nil                     // NIL, which says that the report is missing
  | wind                    // any that's sound, even /////KT or 240V300
  | correction_or_rejected  // Either may be anywhere in a heading, so it says nothing.
  | other                   // any other sound group, which no heading has

// Judges the group by itself, as if it began a report. One that's rejected where it stands, such as
// a stray code, or that's in the remarks, may still be part of the next report's heading.
pub fn clue(text: Str) -> Clue {
  match decode.read_group(text, :heading) {
    :rejected(_) | :accepted(:correction, _) => :correction_or_rejected
    :accepted(:report_type, _) => :report_type
    :accepted(:station, _) => :station
    :accepted(:time, _) => :time
    :accepted(:status, _) => if text == "AUTO" { :auto } else { :nil }
    :accepted(:wind, _) => :wind
    :accepted(_, _) => :other
  }
}
