import ./decode
import ./group { Reading }

// A reading as one line, such as "Time: day 12 of the month, at 12:51 UTC".
pub fn describe(reading: Reading) -> Text {
  match reading {
    :accepted(kind, meaning) => "{kind.label}: {meaning}"
    :rejected(problem) => "{problem.label()}: {problem.explanation()}"
  }
}

// How a group is read in the body of a report.
pub fn explained(text: Str) -> Text { describe(decode.read_group(text, :body)) }

// The same, without the reason for a rejection, which each module's examples check.
pub fn verdict(text: Str) -> Text {
  reading = decode.read_group(text, :body)
  if reading is :rejected(problem) { problem.label() } else { describe(reading) }
}
