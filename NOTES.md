# Notes

## Open questions about the spec
- **Should a wrap inside a heading keep rule 3 in this one case?** After `… RMK KDEN`, the indented line
  `METAR AUTO 071253Z 00000KT` finishes KDEN's heading. With a rejected group in front, as in
  `# METAR AUTO 071253Z 00000KT`, a report with no station starts at `METAR` instead. That breaks rule 3,
  but mending it would change an answer. Either way the report is in doubt.

## Rules that must always hold
1. Nothing in my report is lost or changed: its groups, joined back together, are its text with each
   run of spaces as one space.
2. `1 1/2SM` is one visibility, and a whole number is never joined to anything but a fraction that
   ends in `SM`. That's about a report's groups: a row may draw on several without joining them.
3. A rejected group never changes how the others are read, or moves one to another report.
4. Copied text that's over the limit is refused, and never cut short.
5. A group that's corrupt, or could mean two things, is marked and explained, and never guessed at.
   When I ask for the flagged groups I see all of them, and no others.
6. Whatever I copied, it can't send control codes to my terminal.
7. `below` never leaves out a report that's under my minimums or in doubt, and a report in doubt is
   never called VFR.
8. A report's trend and remarks never change its ceiling, visibility or category.
9. A visibility in the remarks is spelled out whole and right, or not at all.
10. A report with a sound station, time and wind is never hidden in another's remarks or trend.
11. The same reports give the same answers, whether they're pasted as keys, bracketed or piped.

## Other rules
### Where a report starts
- A line ends at LF, CR, CR LF, CR CR LF, a vertical tab, a form feed, U+0085, U+2028 or U+2029.
- Tabs, no-break spaces and the line breaks of a wrapped report count as spaces. The spaces around a
  report, and an `=` that ends it, aren't part of its text.
- A report ends at `=` or with its line, even a line that holds only a rejected group. But a line that's
  indented further than the report's first continues it, as far as any heading of its own. That holds
  in the remarks too, so a wrap just before `WIND 2600FT 21020KT` or `NEXT 121400Z` starts a report.
  To find the heading, four-character codes, corrections, `METAR`, `SPECI` and rejected groups are
  passed over:
  - If the next group is a time, or is `AUTO`, `NIL` or a wind and a code was passed, a report starts
    at the line's first word, even if that's a stray code.
  - Otherwise one starts at the first `METAR` or `SPECI` that was passed.
  - None starts at the first word if the line has the time and wind of a run-on heading, whose code is
    in the report above.
- A run-on heading is a station code, a sound time and a sound wind, after an accepted group other than
  `METAR`, `SPECI`, a correction or the report's station. Any accepted wind group will do, even
  `/////KT` or `240V300`. `AUTO`, corrections and words that a heading would reject may come between the
  three. Those include a `METAR` or `SPECI` after the code, and another code after the time.
- Its report starts at the code nearest before the time, or at the nearest `METAR` or `SPECI` before the
  code if only corrections and rejected words are between the two. So `… METAR ABCD KDEN 071253Z 00000KT`
  is ABCD's report, with `KDEN` flagged. In the remarks nothing is rejected, so there it starts at `KDEN`.
  Lines continue it as they would the report that it follows.

### Groups
- Only a whole number of one or two digits is joined to a fraction. In `27010 1/2SM` the number is a
  wind that lost its unit, and in `1 # 1/2SM` the fraction is read as half a mile.
- The station is the first four-character code in a report, if no accepted group but `METAR`, `SPECI`
  or a correction comes before it. One that's also valid weather or visibility, such as `TSRA` or
  `P6SM`, is ambiguous.
- Wind, visibility, weather and clouds after a trend such as `TEMPO` are labeled as a forecast.
- These are ambiguous: `11/2SM`, a lone `1`, `1/2` or `3/16`, a wind from `000` that isn't calm, and
  four digits that aren't a step of visibility in meters, such as `2992`.
- These are corrupt, though they have the right form:
  - a day that isn't from 1 to 31, or a time past 23:59 other than `TL2400`
  - a direction that isn't in tens or is past 360, or a gust that isn't above the wind
  - a fraction that reports don't use or that's padded, as in `01/2SM`, a visibility over 15 miles that
    isn't in whole fives, or a distance of less than 0, such as `M0SM`
  - a runway that isn't from 01 to 36, or a runway range that varies from a higher distance to a lower
  - weather codes that can't go together
  - a dew point above the temperature, or a temperature outside -90 to 60 °C
  - a pressure outside 25.00 to 32.50 inches or 850 to 1100 hectopascals
- A distance with `M` is just under its number, and one with `P` just over. A gust of `P99` is above a
  wind of `99` or `P99`. `M00` is just below 0 °C, so `M00/00` has a dew point above its temperature.
- A group that's possible, but that no station would write, is explained as it stands: `0 1/2SM`,
  `05SM`, `P1/4SM`, `270P10KT`, `27000KT`, `270V270` and `BLSNRA`. A wind may vary from or to `000`.
- `///CB` and `///TCU` are read as `//////CB` and `//////TCU` are.

### Visibility in the remarks
- The rows come in the order written, each with its remark as it was written. If there are any, the
  `RMK` row says that the remarks are only partly decoded.
- The distance is one that a report would accept as a group, with or without its `SM`. So `M1 1/2` isn't
  one. It may have `M` or `P`, but `P15` is over 15 miles.
- There's no row if the next word may be more of the distance:
  - `V` alone, or a word that starts with `V`, `VM` or `VP` and a digit, as in `1 V 2` and `1 VP6`
  - `M` or `KM`, after a distance with no `SM`
  - after a whole number with no `SM`, a word with any character but a capital, a digit from 0 to 9, `/`
    or `$`, as in `1 ½` and `5 km`. A joined group such as `1 1/2SM` is one, as it has a space.
  - after a whole number with no `SM`, a fraction, even a damaged or varying one. That's a word with
    just digits or nothing before its first slash, or with 2, 4, 8 or 16 after it and then no digit. A
    snow depth such as `4/021`, cloud types such as `8/2//` and missing data that ends in `///` aren't
    fractions.
- Any other word starts the next remark. So `TWR VIS 1 12` is read as 1 mile, and `TWR VIS 1/2 km` as
  half a mile.

### Flight categories
- The observation is a report's groups before its first accepted temperature, pressure, trend or `RMK`.
  Only its accepted groups give the ceiling and the visibility.
- The ceiling is the lowest measured `BKN`, `OVC` or `VV`. There may be none.
- The visibility is the lowest measured one, the first in a tie. If each has a compass direction, it's
  the lowest of those. `NDV` isn't a direction.
- A mile counts as 1,600 meters, and `9999` and `CAVOK` as 10,000 meters. So `9999`, `CAVOK` and `P6SM`
  are all under a minimum of `7SM`.
- The category is the first that fits: LIFR under 500 feet or 1 mile, IFR under 1,000 feet or 3 miles,
  MVFR at up to 3,000 feet or 5 miles, and otherwise VFR.
- A report is in doubt if its observation:
  - has a flagged group
  - lacks a visibility group or a cloud group (`CAVOK` is both, and `CLR` and its like are cloud groups)
  - has a visibility that's unmeasured or has `M`
  - has a cloud group, other than `FEW` or `SCT`, whose cover or height is unmeasured
  - isn't ended by a temperature or pressure
  - is followed by an accepted visibility or cloud group, before any trend or `RMK`
- An explanation gives one reason for doubt. It names the first group at fault, and only if there's
  none does it say what's missing.

### Commands
- For `below`, equal isn't under, and each report has the line that it has in `list`. Its visibility may
  be in capitals or not, and isn't `CAVOK`, unmeasured, or marked with `M`, `P`, a direction or `NDV`.
- The clipboard is read at the start and on `read`, and at no other time. If it's empty, unreadable or
  too long, the earlier reports stay.
- The limit counts the line end before a paste's full stop. At a terminal, CR LF and CR CR LF count as
  one byte, and so does any other line end that arrives as a key. A byte that isn't UTF-8 is replaced
  by U+FFFD, and counts as three.
- At the `paste>` prompt, Backspace (DEL or Ctrl-H), Delete, the arrows, Home and End edit the line.
  Ctrl-C abandons the paste. Ctrl-D ends it on an empty line, and is otherwise Delete. Any other key or
  control code, such as Ctrl-U or Ctrl-Z, is text, since it may have been pasted.
- After `goto`, the current report is the station's last. `list`, `below`, `show all` and `flagged`
  don't change it.
- The history of commands lasts for one run, and nothing is saved.
- A refused command is reported on standard error, and doesn't change the exit code.
