# metar

Spells out coded aviation weather reports (METAR and SPECI), one group at a time: wind, visibility,
runway visual range, weather, clouds, temperature, pressure and trend. It reads `1 1/2SM` as one
visibility. A group that's corrupt or could mean two things is marked with `!` and explained, and the
rest of the report is still read. It's a study and checking aid, and no substitute for a briefing.

## Running it
Build it with `stet build`. Copy some reports, one to a line, and run `tmp/main`.

| Command | What it does |
|-|-|
| `read` | Reads the copied text again |
| `paste` | Takes reports pasted into the terminal, up to a line that's just `.` |
| `list` | Lists the reports |
| `show`, `show 2`, `show all` | Explains the current report, the second one, or all of them |
| `next`, `previous` | Explains the next report, or the one before |
| `goto KJFK` | Explains each of a station's reports |
| `flagged` | Shows only the flagged groups |
| `help`, `quit` | Lists the commands, or leaves |

Tab completes commands and stations, and Up recalls earlier commands. Explanations open in `less`, or
in your `PAGER`. On Linux, reading the clipboard needs `wl-paste`, `xclip` or `xsel`. Text longer
than 1,000,000 bytes is refused.

Commands can be piped in too:

    printf 'paste\nKJFK 1 1/2SM BR 18/19 A2970\n.\nshow\n' | tmp/main

After its opening messages, that prints:

    Report 1 of 1: KJFK
    KJFK 1 1/2SM BR 18/19 A2970

      KJFK           Station      the ICAO code of the reporting station
      1 1/2SM        Visibility   1 1/2 statute miles
      BR             Weather      mist
    ! 18/19          CORRUPT      the dew point (19 °C) can't be above the
                                  temperature (18 °C)
      A2970          Pressure     altimeter setting 29.70 inches of mercury

## What's proved
**The copied text**
- Text over the limit is refused, and a refused text leaves the earlier reports and your place in them
  as they were. Text within the limit is accepted if it has a word.
- Every word of an accepted text is in a report, once and in order, and no word is added. Spaces, line
  breaks and `=` aren't words, and nor are a byte-order mark at the start or zero-width characters
  that stand alone. The proof starts once the text has been fetched, and stops at the reports' groups.

**Groups**
- A report's groups, joined back together, are its text with each run of spaces as one space.
- In every report, a whole number of one or two digits is joined to a fraction ending in `SM` that
  follows it, and no other words are joined.

**Rejected groups**
- Take a rejected group out of a report, and each of the other groups is read just as it was. That
  leaves out one between a whole number and a fraction, as in `1 # 1/2SM`, which would then be joined.
- Take one out of an indented line, and the line is divided just as it was between the report above
  and a new one, wherever the rejected group ended up. That's proved of one line's groups. That
  nothing else but indents, line ends and `=` decides where a report starts is only tested. So is
  whether the place is the right one.

**Accepted groups**
- Outside the remarks, no group is accepted unless it has the form of its kind and is within the limits
  that NOTES.md gives for times, winds, visibilities, runways, temperatures and pressures.
- A weather group is only accepted if all of it is known codes, with no phenomenon twice, none but
  precipitation sharing the group, and no intensity for weather that has none. The table of codes
  itself is only tested.
- No accepted group has the form of two kinds, and a code is only taken for the station if it can't
  be read as anything else.
- Wind, visibility, weather and clouds between a trend and the remarks are labeled as a forecast.
- These proofs say what can't be accepted. That a sound group is accepted is tested, as below.

No index, slice or sum in this program's own code goes out of range.

## What's only tested
- What each group means, with the numbers in its explanation, and whether a bad one is called corrupt
  or ambiguous. The tests try every:
  - time, temperature with dew point, pressure, cloud layer, and visibility in meters
  - whole number of miles, and fraction of up to two digits over two, with or without a whole number
  - wind direction with every speed, speed with every gust, and pair of varying directions
  - runway, and runway range with each bound, unit and tendency; varying ranges only at their edges
  - weather group of up to three phenomena, which also checks what each descriptor can describe
  - four-character code in the station's place

  The expected answers come from NOTES.md and from knowledge of the code forms. No other decoder was
  compared. The reason that's given for a malformed group is checked only by examples.
- Where one report ends and the next begins, against a plain model, on generated layouts and every
  indented line of up to four sample groups. Each rejected group is also taken out of those, to see
  that no other group moves or changes. Five whole reports are read the same wherever they're wrapped
  after the heading, with each kind of line end.
- That the clipboard and `paste` hand over the whole text or refuse it, at the limit and just past it.
  Generated text is compared byte for byte, from a pipe and from a terminal.
- The commands and the views, including that a page loses no word of a report or its explanation, and
  that `flagged` shows every flagged group and no others.
- That copied control codes never reach the terminal, with each code at each place in a sample report.
