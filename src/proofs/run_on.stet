// Lemmas for the proof that no report is hidden in another.
part of run_on

proof fn heading_in_part(all: [Clue], start: Int, end: Int) {
  require 0 <= start <= end <= all.size
  claim every time in start..end {
    every code in start..time {
      if is_heading(all[start..end], code - start, time - start) { is_heading(all, code, time) }
    }
  }

  claim every time in start..end {
    every code in start..time {
      if end == all.size and is_heading(all, code, time) {
        is_heading(all[start..end], code - start, time - start)
      }
    }
  }
}

proof fn headings_from(groups: [Group], start: Int) {
  require 0 <= start <= groups.size
  claim every time in start..groups.size {
    every code in start..time {
      is_heading(clues(groups), code, time)
        == is_heading(clues(groups[start..]), code - start, time - start)
    }
  }

  prove clues(groups[start..]) == clues(groups)[start..]
}

proof fn part_hides_none(whole: Report, start: Int, end: Int, part: Report) {
  require 0 <= start <= end <= whole.groups.size
  require texts(part.groups) == texts(whole.groups[start..end])
  require every time in start..end { not is_hidden(clues(whole.groups), start, time) }
  claim not hides_report(part.groups)

  prove clues(part.groups) == clues(whole.groups)[start..end]

  heading_in_part(clues(whole.groups), start, end)
}
