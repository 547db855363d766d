# Notes

## Open questions about the spec
- **What is the limit on copied text?** The spec only says "a set limit". It's 1,000,000 bytes, which
  is over 10,000 reports.
- **Which reports?** The spec names none. They're taken to be METAR and SPECI observations, and not
  TAF forecasts.
- **Is every whole number joined to a fraction after it?** Only one of one or two digits is. In
  `27010 1/2SM` the number is a wind that lost its unit, and joining it would let a corrupt group
  spoil a good one, against rule 3.
- **What does "never changes how the group after it is read" compare with?** It's taken to mean that
  the other groups are read as if the rejected one weren't there. So after a corrupt `RMK`, the
  remarks are read as ordinary groups, and most of them are flagged. After a corrupt `TEMPO`, or an
  unknown `INTER`, the forecast is shown as if it were observed. It also means that no other
  group moves to another report. The layout still counts: a line that holds only a rejected group is
  a line like any other, so if it isn't indented, the indented lines below it continue it. And in
  `1 # 1/2SM` the number isn't joined to the fraction, by rule 2, so that's read as half a mile.
- **Should an indented line that looks like a heading always start a report?** It does, even in the
  remarks, so a wrap just before `WIND 2600FT 21020KT`, `NEXT 121400Z` or `121400Z` makes a false one.
  Otherwise, a real report with a damaged heading could vanish into the remarks above it.
- **Is a group corrupt if it's possible, but no station would write it?** These are explained as they
  stand: `0 1/2SM`, `05SM`, `P1/4SM`, `270P10KT`, `27000KT`, `270V270` and `BLSNRA`. Flagging them
  would catch more damage, but needs each country's rules.
- **What counts as a space?** Tabs, no-break spaces and the line breaks of a wrapped report do too.
  The spaces around a report, and an `=` that ends it, aren't part of its text.

## Rules that must always hold
1. Nothing in my report is lost or changed: its groups, joined back together, are its text with each
   run of spaces as one space.
2. `1 1/2SM` is one visibility, and a whole number is never joined to anything but a fraction that
   ends in `SM`.
3. A rejected group never changes how the group after it is read.
4. Copied text that's over the limit is refused, and never cut short.
5. A group that's corrupt, or could mean two things, is marked and explained, and never guessed at.
   When I ask for the flagged groups I see all of them, and no others.
6. Whatever I copied, it can't send control codes to my terminal.

## Other rules
- A report ends at `=` or with its line. A line that's indented further than the report's first
  continues it, unless it has a heading of its own. A wrapped line that isn't indented is a report
  of its own.
- A line ends at LF, CR, CR LF, CR CR LF, a vertical tab, a form feed, U+0085, U+2028 or U+2029.
- To find an indented line's heading, four-character codes, corrections, `METAR`, `SPECI` and rejected
  groups are passed over. The line is a new report if the next group is a time, or is `AUTO`, `NIL`
  or a wind and a station was passed. Otherwise a new report starts at a `METAR` or `SPECI` that was
  passed, and the groups before that stay with the report above.
- The station is the first four-character code in a report, if no accepted group but `METAR`, `SPECI`
  or a correction comes before it. One that's also valid weather or visibility, such as `TSRA` or
  `P6SM`, is ambiguous.
- The order of the other groups isn't checked, and nor is a repeat. Reports have to be in capitals.
- Remarks, from `RMK` on, are shown as they are, and are never flagged.
- Wind, visibility, weather and clouds after a trend such as `TEMPO` are labeled as a forecast.
- A group of a kind that isn't decoded, such as wind shear or a runway's state, is flagged as unknown.
- These are ambiguous: `11/2SM`, a lone `1`, `1/2` or `3/16`, a wind from `000` that isn't calm, and
  four digits that aren't a step of visibility in meters, such as `2992`.
- These are corrupt, though they have the right form: a direction that isn't in tens or is past 360, a
  gust that isn't above the wind, a fraction that reports don't use, over 15 miles that isn't in
  fives, weather codes that can't go together, a dew point above the temperature, a temperature
  outside -90 to 60 °C, and a pressure outside 25.00 to 32.50 inches or 850 to 1100 hectopascals.
- So are a day that isn't from 1 to 31, a time past 23:59 other than `TL2400`, a runway that isn't
  from 01 to 36, a distance of less than 0 such as `M0SM`, and a runway range that varies from a
  higher distance to a lower. There `M2000` is just below `2000`, and `P2000` is just above.
- A visibility over 15 miles can't have a fraction, and a fraction can't be padded, as in `01/2SM`.
- A wind may vary from or to `000`. A gust of `P99`, which is more than 99, is above a wind of `99` or
  `P99`.
- `M00` is just below 0 °C, so `M00/00` has a dew point above its temperature.
- The clipboard is read at the start and on `read`, and at no other time. If it's empty, unreadable or
  too long, the earlier reports stay.
- The limit counts the line end before a paste's full stop. At a terminal, each line end counts as one
  byte. A byte that isn't UTF-8 is replaced by U+FFFD, and counts as three.
- At a terminal, a `.` line in the middle of one paste is part of the text, and doesn't end it.
- At a terminal with no line editor, as with `TERM=dumb`, a paste is refused if it has a line of 4,095
  bytes or more, since Linux cuts lines there.
- After `goto`, the current report is the station's last. `list`, `show all` and `flagged` don't
  change it.
- The history of commands lasts for one run, and nothing is saved.
- A refused command is reported on standard error, and doesn't change the exit code.
