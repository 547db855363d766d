# metar

Spells out coded aviation weather reports (METAR and SPECI), one group at a time: wind, visibility,
runway visual range, weather, clouds, temperature, pressure and trend. It reads `1 1/2SM` as one
visibility. A group that's corrupt or could mean two things is marked with `!` and explained, and the
rest of the report is still read. It's a study and checking aid, and no substitute for a briefing.

## Running it
Build it with `stet build`. Copy some reports, one to a line, and run `tmp/main`.

| Command | What it does |
|-|-|
| `read` | Reads the copied text again |
| `paste` | Takes reports pasted into the terminal, up to a line that's just `.` |
| `list` | Lists the reports |
| `show`, `show 2`, `show all` | Explains the current report, the second one, or all of them |
| `next`, `previous` | Explains the next report, or the one before |
| `goto KJFK` | Explains each of a station's reports |
| `flagged` | Shows only the flagged groups |
| `help`, `quit` | Lists the commands, or leaves |

Tab completes commands and stations, and Up recalls earlier commands. Explanations open in `less`, or
in your `PAGER`. On Linux, reading the clipboard needs `wl-paste`, `xclip` or `xsel`. Text longer
than 1,000,000 bytes is refused.

Commands can be piped in too:

    printf 'paste\nKJFK 1 1/2SM BR 18/19 A2970\n.\nshow\n' | tmp/main

After its opening messages, that prints:

    Report 1 of 1: KJFK
    KJFK 1 1/2SM BR 18/19 A2970

      KJFK           Station      the ICAO code of the reporting station
      1 1/2SM        Visibility   1 1/2 statute miles
      BR             Weather      mist
    ! 18/19          CORRUPT      the dew point (19 °C) can't be above the
                                  temperature (18 °C)
      A2970          Pressure     altimeter setting 29.70 inches of mercury

## What's proved
- A report's groups, joined back together, are its text with each run of spaces as one space.
- A whole number of one or two digits is always joined to a fraction ending in `SM` that follows it in
  the report, and no other words are ever joined.
- Within a report, a group's reading depends only on its own text and the accepted groups before it,
  so a rejected group never changes it.
- Text over the limit is never split into reports, and a refused text leaves the earlier reports and
  your place in them as they were. Fetching the text is only tested.
- No index, slice or sum in this program's own code goes out of range.

## What's only tested
- What each group means, and which groups are flagged. The tests are hand-written examples, and no
  other decoder was compared.
- Where one report ends and the next begins, and that every copied word is in a report.
- That the clipboard and `paste` hand over the whole text or refuse it, at the limit and just past it.
- The commands and the views, including that `flagged` shows every flagged group and no others, and
  that copied control codes never reach the terminal.
