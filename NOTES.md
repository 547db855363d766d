# Notes

## Open questions about the spec
- **Where does the report start in `… A2992 METAR ABCD KDEN 071253Z 00000KT`?** At `METAR`, so it's
  ABCD's report, with `KDEN` flagged. Starting at `KDEN` would leave `ABCD` rejected, and deciding how
  the groups around it are read, against rule 3. In the remarks nothing is rejected, so there it starts
  at `KDEN`.

## Rules that must always hold
1. Nothing in my report is lost or changed: its groups, joined back together, are its text with each
   run of spaces as one space.
2. `1 1/2SM` is one visibility, and a whole number is never joined to anything but a fraction that
   ends in `SM`. That's about a report's groups: a row may draw on several without joining them.
3. A rejected group never changes how the group after it is read.
4. Copied text that's over the limit is refused, and never cut short.
5. A group that's corrupt, or could mean two things, is marked and explained, and never guessed at.
   When I ask for the flagged groups I see all of them, and no others.
6. Whatever I copied, it can't send control codes to my terminal.
7. `below` never leaves out a report that's under my minimums or in doubt, and a report in doubt is
   never called VFR.
8. A report's trend and remarks never change its ceiling, visibility or category.
9. Working out a category changes nothing about how a group is read, and doubt flags no group.
10. A visibility in the remarks is spelled out whole and right, or not at all.
11. A report with no row for a visibility in its remarks is explained as if none had been looked for.
12. A report with a sound station, time and wind is never hidden in another's remarks or trend.
13. The same reports give the same answers, whether they're pasted as keys, bracketed or piped.

## Other rules
### Reading reports
- The reports are METAR and SPECI observations, and not TAF forecasts.
- The limit on copied text is 1,000,000 bytes.
- Tabs, no-break spaces and the line breaks of a wrapped report count as spaces. The spaces around a
  report, and an `=` that ends it, aren't part of its text.
- Only a whole number of one or two digits is joined to a fraction. In `27010 1/2SM` the number is a
  wind that lost its unit, and in `1 # 1/2SM` the fraction is read as half a mile.
- The other groups are read as if a rejected one weren't there, and none moves to another report. So
  after a corrupt `RMK`, the remarks are read as ordinary groups, and after a corrupt `TEMPO` or an
  unknown `INTER`, the forecast is shown as if it were observed.
- A line that holds only a rejected group is a line like any other, so if it isn't indented, the
  indented lines below it continue it.
- A report ends at `=` or with its line. A line that's indented further than the report's first
  continues it, unless it has a heading of its own. A wrapped line that isn't indented is a report
  of its own.
- A line ends at LF, CR, CR LF, CR CR LF, a vertical tab, a form feed, U+0085, U+2028 or U+2029.
- To find an indented line's heading, four-character codes, corrections, `METAR`, `SPECI` and rejected
  groups are passed over. The line is a new report if the next group is a time, or is `AUTO`, `NIL`
  or a wind and a station was passed. Otherwise a new report starts at a `METAR` or `SPECI` that was
  passed, and the groups before that stay with the report above.
- An indented line that looks like a heading starts a report even in the remarks, as it does after a
  wrap just before `WIND 2600FT 21020KT`, `NEXT 121400Z` or `121400Z`.
- Once a report has an accepted group other than `METAR`, `SPECI`, a correction or its station, a new
  one starts wherever a station code, a sound time and a sound wind follow in that order, even in the
  remarks or a trend. `AUTO`, corrections and words that a heading would reject may come between them.
  Those include a `METAR` or `SPECI` after the code, and another code after the time. Any accepted wind
  group will do, even `/////KT` or `240V300`.
- That report starts at the code nearest before the time, or at the nearest `METAR` or `SPECI` before
  the code if only corrections and rejected words are between the two. Lines continue it as they would
  the report that it follows.
- An indented line with a heading of its own is a new report from its first word, even if that's a
  stray code. But a line that has the time and wind for a code in the report above continues from it.
- The station is the first four-character code in a report, if no accepted group but `METAR`, `SPECI`
  or a correction comes before it. One that's also valid weather or visibility, such as `TSRA` or
  `P6SM`, is ambiguous.
- The order of the other groups isn't checked, and nor is a repeat. Reports have to be in capitals.
- Remarks, from `RMK` on, are shown in full as they are, and are never flagged.
- Wind, visibility, weather and clouds after a trend such as `TEMPO` are labeled as a forecast.
- A group of a kind that isn't decoded, such as wind shear or a runway's state, is flagged as unknown.
- These are ambiguous: `11/2SM`, a lone `1`, `1/2` or `3/16`, a wind from `000` that isn't calm, and
  four digits that aren't a step of visibility in meters, such as `2992`.
- These are corrupt, though they have the right form: a direction that isn't in tens or is past 360, a
  gust that isn't above the wind, a fraction that reports don't use, over 15 miles that isn't in
  fives, weather codes that can't go together, a dew point above the temperature, a temperature
  outside -90 to 60 °C, and a pressure outside 25.00 to 32.50 inches or 850 to 1100 hectopascals.
- So are a day that isn't from 1 to 31, a time past 23:59 other than `TL2400`, a runway that isn't
  from 01 to 36, a distance of less than 0 such as `M0SM`, and a runway range that varies from a
  higher distance to a lower. There `M2000` is just below `2000`, and `P2000` is just above.
- A group that's possible, but that no station would write, is explained as it stands: `0 1/2SM`,
  `05SM`, `P1/4SM`, `270P10KT`, `27000KT`, `270V270` and `BLSNRA`.
- A visibility over 15 miles can't have a fraction, and a fraction can't be padded, as in `01/2SM`.
- `///CB` and `///TCU` are read as `//////CB` and `//////TCU` are.
- A wind may vary from or to `000`. A gust of `P99`, which is more than 99, is above a wind of `99` or
  `P99`.
- `M00` is just below 0 °C, so `M00/00` has a dew point above its temperature.

### Visibility in the remarks
- In the remarks, `TWR VIS` or `SFC VIS` and a distance get a `Visibility` row. These rows come after the
  remarks, in the order written, and the `RMK` row then says that the remarks are only partly decoded.
- The distance is one group that a report would accept as up to 15 statute miles, with or without its
  `SM`. It may have `M` or `P`, but `P15` is over 15 miles. Any other distance gets no row and no flag.
- A whole number and a fraction, as in `1 1/2`, are a distance just when they would be with `SM`. So
  `M1 1/2` isn't one. The row has the remark as it was written.
- There's no row if the next word may be more of the distance:
  - `V` alone, or a word that starts with `V`, `VM` or `VP` and a digit, as in `1 V 2` and `1 VP6`
  - `M` or `KM`, after a distance with no `SM`
  - after a whole number with no `SM`, a word with any character but a capital, a digit from 0 to 9, `/`
    or `$`, as in `1 ½` and `5 km`. A joined group such as `1 1/2SM` is one, as it has a space.
  - after a whole number with no `SM`, a fraction, even a damaged or varying one. That's a word with
    just digits or nothing before its first slash, or with 2, 4, 8 or 16 after it and then no digit. A
    snow depth such as `4/021`, cloud types such as `8/2//` and missing data that ends in `///` aren't
    fractions.
- Any other word starts the next remark. So `TWR VIS 1 12` is read as 1 mile, and `TWR VIS 1/2 km` as
  half a mile.

### Flight categories
- The observation is a report's groups before its first accepted temperature, pressure, trend or `RMK`.
  Only its accepted groups give the ceiling and the visibility.
- The ceiling is the lowest measured `BKN`, `OVC` or `VV`. There may be none.
- The visibility is the lowest measured one, the first in a tie. One with a compass direction counts
  only if none without is measured, so if each has a direction, it's the lowest of them. `NDV` isn't a
  direction.
- A mile counts as 1,600 meters, and `9999` and `CAVOK` as 10,000 meters. `M` is just under its number,
  and `P` just over. So `9999`, `CAVOK` and `P6SM` are all under a minimum of `7SM`.
- The category is the first that fits: LIFR under 500 feet or 1 mile, IFR under 1,000 feet or 3 miles,
  MVFR at up to 3,000 feet or 5 miles, and otherwise VFR.
- A report is in doubt if its observation:
  - has a flagged group
  - lacks a visibility group or a cloud group (`CAVOK` is both, and `CLR` and its like are cloud groups)
  - has a visibility that's unmeasured or has `M`
  - has a cloud group, other than `FEW` or `SCT`, whose cover or height is unmeasured
  - isn't ended by a temperature or pressure
  - is followed by an accepted visibility or cloud group, before any trend or `RMK`
- A flagged group after the observation isn't a doubt, even if it may be a damaged visibility or cloud
  group. So `10SM FEW030 18/12 A2992 OVC0O9` is VFR, with one flag.
- In doubt, VFR is shown as `unknown`, MVFR as `MVFR or worse` and IFR as `IFR or worse`. LIFR stays.
- An explanation gives one reason for doubt. It names the first group at fault, and only if there's
  none does it say what's missing.
- `below` lists the reports whose ceiling or visibility is under the minimums, and then the others that
  are in doubt. Equal isn't under. Each has the line that it has in `list`.
- Its FEET is a whole number from 0 to 5000. Its VISIBILITY is one group that a report would accept, in
  capitals or not, and isn't `CAVOK`, unmeasured, or marked with `M`, `P`, a direction or `NDV`.

### Commands
- The clipboard is read at the start and on `read`, and at no other time. If it's empty, unreadable or
  too long, the earlier reports stay.
- The limit counts the line end before a paste's full stop. At a terminal, CR LF and CR CR LF count as
  one byte, and so does any other line end that arrives as a key. A byte that isn't UTF-8 is replaced
  by U+FFFD, and counts as three.
- A `.` line in the middle of a bracketed paste is part of the text, and doesn't end it.
- At the `paste>` prompt, Backspace (DEL or Ctrl-H), Delete, the arrows, Home and End edit the line.
  Ctrl-C abandons the paste, and Ctrl-D on an empty line ends it. Any other key or control code, such as
  Ctrl-U or Ctrl-Z, is text, since it may have been pasted.
- At a terminal with no line editor, as with `TERM=dumb`, a paste is refused if it has a line of 4,095
  bytes or more, since Linux cuts lines there.
- After `goto`, the current report is the station's last. `list`, `below`, `show all` and `flagged`
  don't change it.
- The history of commands lasts for one run, and nothing is saved.
- A refused command is reported on standard error, and doesn't change the exit code.
