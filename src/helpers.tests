import ./decode
import ./group { Reading }

// A reading as one line, such as "Time: day 12 of the month, at 12:51 UTC".
pub fn describe(reading: Reading) -> Text {
  match reading {
    :accepted(kind, meaning) => "{kind.label}: {meaning}"
    :rejected(problem) => "{problem.label()}: {problem.explanation()}"
  }
}

// How a group is read in the body of a report.
pub fn explained(text: Str) -> Text { describe(decode.read_group(text, :body)) }
