# metar

Spells out coded aviation weather reports (METAR and SPECI), one group at a time: wind, visibility,
runway visual range, weather, clouds, temperature, pressure and trend. It reads `1 1/2SM` as one
visibility. A group that's corrupt or could mean two things is marked with `!` and explained, and the
rest of the report is still read. Each report gets a flight category (VFR, MVFR, IFR or LIFR) from its
ceiling and visibility. A tower or surface visibility in the remarks is spelled out too. It's a study
and checking aid, and no substitute for a briefing.

## Running it
Build it with `stet build`. Copy some reports, one to a line, and run `tmp/main`.

| Command | What it does |
|-|-|
| `read` | Reads the copied text again |
| `paste` | Takes reports pasted into the terminal, up to a line that's just `.` |
| `list` | Lists the reports, each with its category, ceiling and visibility |
| `show`, `show 2`, `show all` | Explains the current report, the second one, or all of them |
| `next`, `previous` | Explains the next report, or the one before |
| `goto KJFK` | Explains each of a station's reports |
| `flagged` | Shows only the flagged groups |
| `below 1000 3SM` | Lists the reports with a ceiling under 1,000 feet or a visibility under 3 miles, and then the others that are in doubt |
| `help`, `quit` | Lists the commands, or leaves |

A report is in doubt if its observation is damaged or incomplete, so that the weather may be worse than
it seems. Its category is then `unknown`, `MVFR or worse`, `IFR or worse` or `LIFR`, and its explanation
says why. NOTES.md has the exact rules. `below` takes 0 to 5000 feet, and miles or meters as a report
writes them, such as `1 1/2SM` or `0800`.

Reports that are run together on one line are told apart wherever a station code, a sound time and a
sound wind follow one another, even in remarks or a trend. A report with a damaged heading can still be
missed: it's then read as part of the one before, and in the remarks it gets no flag.

In the remarks, `TWR VIS 1 1/2` or `SFC VIS 2SM` gets a row at the end of the explanation, if it's a sound
distance of up to 15 miles. It doesn't change the category. There's no row if the next word may be more
of the distance, as in `TWR VIS 1 ½`. That has to be read from the remarks, which are shown in full.

Tab completes commands and stations, and Up recalls earlier commands. Explanations open in `less`, or
in your `PAGER`. On Linux, reading the clipboard needs `wl-paste`, `xclip` or `xsel`. Text longer
than 1,000,000 bytes is refused.

`paste` reads a text the same way whether it's piped in, or the terminal brackets it, or it arrives as
keys, as it does from tmux. There are three limits:
- As keys, Backspace, Ctrl-C, Ctrl-D and the codes of the cursor keys are obeyed, since they can't be
  told from typing. Wait for the `paste>` prompt, as the terminal may change what comes before it.
- A line that's just `.` ends the paste, unless it's in the middle of a bracketed one.
- A terminal with no line editor, as with `TERM=dumb`, turns CR into LF before the program sees it. So
  CR LF and CR CR LF leave blank lines there, which cut a wrapped report in two. It also obeys control
  codes of its own, such as Ctrl-U.

Commands can be piped in too:

    printf 'paste\nKJFK 1 1/2SM BR 18/19 A2970\n.\nshow\n' | tmp/main

After its opening messages, that prints:

    Report 1 of 1: KJFK
    KJFK 1 1/2SM BR 18/19 A2970
    IFR or worse: no ceiling found, visibility 1 1/2SM
    In doubt: 18/19 is flagged, and may hide worse weather

      KJFK           Station      the ICAO code of the reporting station
      1 1/2SM        Visibility   1 1/2 statute miles
      BR             Weather      mist
    ! 18/19          CORRUPT      the dew point (19 °C) can't be above the
                                  temperature (18 °C)
      A2970          Pressure     altimeter setting 29.70 inches of mercury

## What's proved
The proofs cover how a text is read and judged. Fetching it from the clipboard or the terminal, reading
your commands, and the words and numbers that are printed are only tested.

**The copied text**
- Text over the limit is refused, and a refused text leaves the earlier reports and your place in them
  as they were. Text within the limit is accepted if it has a word.
- Every word of an accepted text is in a report, once and in order, and no word is added. Spaces, line
  breaks and `=` aren't words, and nor are a byte-order mark at the start or zero-width characters
  that stand alone.
- No report is left with a station code, a time and a wind in its trend or remarks, in that order and
  with only the words that NOTES.md allows between them. Recognizing each of those words is only tested,
  and so is exactly where one report ends and the next begins.

**Groups**
- A report's groups, joined back together, are its text with each run of spaces as one space.
- In every report, a whole number of one or two digits is joined to a fraction ending in `SM` that
  follows it, and no other words are joined.

**Rejected groups**
- Take a rejected group out of a report, and each of the other groups is read just as it was. The
  exception is one between a whole number and a fraction, as in `1 # 1/2SM`, since they'd then be joined.
- A rejected group in an indented line doesn't change whether the line has a heading of its own, or
  which of its other groups come before that. That one doesn't change where reports that are run together
  are divided is only tested.

**Accepted groups**
- Outside the remarks, no group is accepted unless it has the form of its kind and is within the limits
  that NOTES.md gives for times, winds, visibilities, runways, temperatures and pressures.
- A weather group is only accepted if it's all known codes and repeats no phenomenon. Only kinds of
  precipitation share a group, and only weather that can be light or heavy has `-` or `+`. The table of
  codes itself is only tested.
- No accepted group has the form of two kinds, and a code is only taken for the station if it can't
  be read as anything else.
- Wind, visibility, weather and clouds between an accepted trend and the remarks are labeled as a
  forecast.
- These proofs say what can't be accepted. That a sound group is accepted is only tested, though the
  part that reads clouds is proved to accept every sound cloud group that it's given.

**Categories and minimums**
- The ceiling and the visibility are the lowest that the observation's accepted groups measured, by the
  numbers written in them. A visibility with a direction only counts if none without one was measured.
- A report is in doubt exactly when NOTES.md says, and has the category that NOTES.md gives. A report in
  doubt is never called VFR. A flag after the temperature or pressure doesn't put a report in doubt.
- Nothing after an accepted trend group or `RMK` changes the ceiling, visibility or category. What
  follows a corrupt `TEMPO` or `RMK`, or an unknown `INTER`, is read as if it were observed, and can
  change them.
- `below` finds just the reports that are under the minimums, and then just the others in doubt, once
  each and in order. Its page has a line for every one of them. Which heading a line is under is only
  tested.

**Visibility in the remarks**
- A visibility is only taken from `TWR VIS` or `SFC VIS` in the remarks and the one or two groups after
  it, as written. They have the form of a visibility in miles, with or without `SM`, that's at most 15.
- A whole number with no `SM` is never taken alone if the next word is an undamaged fraction, such as
  `1/2`. That a damaged one, such as `½` or `I/2SM`, stops it too is only tested.
- That each sound one is found, and that its row gives the right place and distance, is only tested.

No index, slice or sum in this program's own code goes out of range.

## What's only tested
- What each group means, with the numbers in its explanation, and whether a bad one is called corrupt
  or ambiguous. The tests try every:
  - time, temperature with dew point, pressure, cloud layer, and visibility in meters
  - whole number of miles, and fraction of up to two digits over two, with or without a whole number
  - wind direction with every speed, speed with every gust, and pair of varying directions
  - runway, and runway range with each bound, unit and tendency; varying ranges only at their edges
  - weather group of up to three phenomena, which also checks what each descriptor can describe
  - four-character code in the station's place

  The expected answers come from NOTES.md and from knowledge of the code forms. No other decoder was
  compared. The reason that's given for a malformed group is checked only by examples.
- Where one report ends and the next begins, against a plain model, on generated layouts and every
  indented line of up to four sample groups, and on a heading in the middle of a report with any two
  put into it. Each rejected group is also taken out of those, to see that no other group moves or
  changes. Five whole reports are read the same wherever they're wrapped after the heading, with each
  kind of line end, and when others are run on to them at any word.
- That the clipboard and `paste` hand over the whole text or refuse it, at the limit and just past it.
  Generated text is compared byte for byte, from a pipe and from a terminal.
- That a text gives the same reports as keys, bracketed and piped, for each byte that isn't a key, each
  run of up to four line ends, and generated text.
- That the first of two equal visibilities is shown, and which reason is given for doubt. The category,
  ceiling and visibility are also compared with a plain model, on every report of four sample groups.
- The words, order and layout of the rows for a visibility in the remarks, and that a report with none
  has its usual explanation. Every whole number under 1,000, and every fraction up to 17/17 with or
  without a whole number up to 16, is compared with how a report reads it. Which next words stop a row is
  compared with a plain model, on every word of up to five sample characters, and tried on fractions with
  any one character damaged.
- How the minimums that you type are read or refused.
- The commands and the views, including that a page loses no word of a report or its explanation, and
  that `flagged` shows every flagged group and no others.
- That copied control codes never reach the terminal, with each code at each place in a sample report.
