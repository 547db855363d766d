// Decides whether an indented line continues the passage above it, or starts one of its own.
part proofs/continuation

import ./decode { Section }
import ./heading_clue { Clue, clue }
import ./report { Report }
import ./run_on
import ./tokens

// Returns how many of the line's groups belong to the passage above. The rest start a new one.
pub fn carried_over(above: Report, line: [Text]) -> Size {
  proved require tokens.is_rightly_joined(line)
  claim result <= line.size

  size = before_own_heading(line)

  // What looks like the line's own heading may be the end of one that was wrapped after its code.
  if size == 0 and run_on.finishes_heading(above, line) { line.size } else { size }
}

// Going by the line alone, returns how many groups come before its heading, or all if it has none.
pub fn before_own_heading(line: [Text]) -> Size {
  claim result <= line.size
  claim every text in line { clue(text) returns _ }
  claim result == carried(line.map(text => clue(text)))

  clues = line.map(text => clue(text))
  end = clues.find_where(each => each is not :correction_or_rejected | :report_type | :station)
    else clues.size
  has_heading = match clues.get(end) {
    some(:time) => true
    some(:auto | :nil | :wind) => clues[..end].has(:station)
    else => false
  }

  if has_heading { 0 } else { clues[..end].find(:report_type) else line.size }
}

// Rule 3, for a group that stays with the report above and is rejected there, in whatever section:
// without it, the line is divided between the same two groups.
pub proof fn rejected_above_moves_no_other(
  line: [Text],
  at: Size,
  section: Section,
  shorter: [Text],
) {
  require at < before_own_heading(line) and decode.read_group(line[at], section) is :rejected(_)
  require shorter == line.without(at)

  claim before_own_heading(shorter) == before_own_heading(line) - 1

  spec clues = line.map(text => clue(text))
  prove shorter.map(text => clue(text)) == clues.without(at)
}

// The same, for a group that's rejected in the report that the line starts.
pub proof fn rejected_below_moves_no_other(line: [Text], at: Size, below: Report, shorter: [Text]) {
  require before_own_heading(line) <= at < line.size
  require line[before_own_heading(line)..=at].is_prefix_of(below.groups.map(group => group.text))
  require below.groups[at - before_own_heading(line)].is_flagged()
  require shorter == line.without(at)

  claim before_own_heading(shorter) == before_own_heading(line)

  spec clues = line.map(text => clue(text))
  spec start = before_own_heading(line)
  prove shorter.map(text => clue(text)) == clues.without(at)
  prove every n in start..=at { below.groups[n - start].text == line[n] }
  rejected_late(below, at - start)
}

spec fn decides(clue: Clue) -> Bool { clue is :time | :auto | :nil | :wind | :other }

// The claims' own account of where a line is divided.
spec fn carried(clues: [Clue]) -> Int {
  end = clues.find_where(each => decides(each)) else clues.size
  if end < clues.size
      and (clues[end] == :time
        or (clues[end] is :auto | :nil | :wind and clues[..end].has(:station))) {
    0
  } else {
    clues[..end].find(:report_type) else clues.size
  }
}
