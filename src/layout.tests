// Tries batch, continuation and run_on together, on generated layouts of sample groups.
import ./batch
import ./group { Group }
import ./helpers { line_ends, sequences, texts_of }
import ./layout_model { Line, Sample, model_texts }

fn written(lines: [Line]) -> Text {
  var copied = ""
  for line in lines {
    copied.add(" ".repeat(line.indent) + line.groups.map(group => group.text).join(" "))
    copied.add(if line.has_end { "=\n" } else { "\n" })
  }

  copied
}

// A sound heading with any two groups put into it, behind each sort of report, on one line and
// wrapped at each place.
fn for_each_run_on(check: fn([Line])) {
  before: List<Sample> = [:code, each(Sample.bad_time, Sample.mist, Sample.remarks)]
  one = each(Sample.all)
  heading: List<Sample> = [:metar, :code, :time, :wind]
  for other in Sample.all {
    for first in 0..heading.size {
      for second in first..heading.size {
        groups = heading[..first] + [one] + heading[first..second] + [other] + heading[second..]
        for at in 0..=groups.size {
          var lines: List<Line> = [Line { indent: 0, groups: before + groups[..at] }]
          if at < groups.size { lines.push(Line { indent: 1, groups: groups[at..] }) }
          check(lines + [Line { indent: 1, groups: [:weather] }])
        }
      }
    }
  }
}

test "every indented line of up to four groups is divided where the model says" {
  for indented in sequences(Sample.all, 4) {
    lines = [Line { indent: 0, groups: [:code] }, Line { indent: 1, groups: indented }]
    expect texts_of(written(lines)) == model_texts(lines)
  }
}

test "reports start where a plain model says, with any spaces and line ends" (lines: List<Line>) {
  copied = written(lines).replace(" ", each(" ", "\t", "\u{a0}  ")).replace("\n", each(line_ends))
  expect texts_of(copied) == model_texts(lines)
}

test "a heading in the middle of a report is found where the model says" {
  for_each_run_on(lines => { expect texts_of(written(lines)) == model_texts(lines) })
}

// Each group with its reading, and the number of the report that it's in.
fn placed_groups(lines: [Line]) -> List<(Int, Group)> {
  var placed = List<(Int, Group)>()
  for number, report in batch.parse(written(lines)) {
    for group in report.groups { placed.push((number, group)) }
  }

  placed
}

// Takes out each rejected group in turn, unless that would leave a blank line, which ends a report.
fn expect_no_rejected_group_matters(lines: [Line]) {
  placed = placed_groups(lines)
  var position = 0
  for row, line in lines {
    for at in 0..line.groups.size {
      if placed[position].1.is_flagged() and line.groups.size > 1 {
        var shorter = copy lines
        shorter[row].groups.remove(at)
        expect placed_groups(shorter) == placed[..position] + placed[position + 1..]
      }

      position += 1
    }
  }
}

test "no rejected group moves or changes another, in any indented line of up to four groups" {
  above = Line { indent: 0, groups: [each(Sample.metar, Sample.code, Sample.remarks)] }
  below = Line { indent: 1, groups: [:weather] }
  for indented in sequences(Sample.all, 4) {
    expect_no_rejected_group_matters([above, Line { indent: 1, groups: indented }, below])
  }
}

test "no rejected group moves or changes another, in any layout" (lines: List<Line>) {
  expect_no_rejected_group_matters(lines)
}

test "no rejected group moves or changes another, around a heading in the middle of a report" {
  for_each_run_on(lines => expect_no_rejected_group_matters(lines))
}
