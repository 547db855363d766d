# metar

This program spells out coded aviation weather reports (METAR and SPECI), for a student pilot who is
learning to read them or a dispatcher who is checking a batch. It explains each group of a report: the
wind, visibility, runway range, weather, clouds, temperature, pressure and trend. It marks a group that's
corrupt or could mean two things with `!`, says why, and goes on to read the rest. It also gives each
report a flight category, and finds the reports that are below your minimums. It's an aid for study and
checking, and no substitute for a briefing.

## An example
Build the program with `stet build`, and then give it three reports and three commands. Boston's cloud
layer has a letter O in place of a zero.

```sh
PAGER= tmp/main <<'END'
paste
KORD 071251Z 27012KT 10SM FEW250 M11/M18 A3034
KJFK 071251Z 04018KT 1 1/2SM -SN BKN008 M02/M03 A2971
KBOS 071254Z 05012KT 10SM BKN0O4 M01/M03 A2980
.
list
show 2
below 1000 3SM
END
```

It prints the text below. The first line depends on what's on your clipboard.

```text
The clipboard can't be read. Type paste to paste the reports here.
Type help to see the commands.
Paste the reports, and then type a full stop on a line by itself.
Read 3 reports, with 1 flagged group.
1  KORD  071251Z  VFR            -          10SM
2  KJFK  071251Z  IFR            800 ft     1 1/2SM
3  KBOS  071254Z  unknown        -          10SM        1 flagged
Report 2 of 3: KJFK
KJFK 071251Z 04018KT 1 1/2SM -SN BKN008 M02/M03 A2971
IFR: ceiling 800 feet, visibility 1 1/2SM

  KJFK           Station      the ICAO code of the reporting station
  071251Z        Time         day 7 of the month, at 12:51 UTC
  04018KT        Wind         from 040 degrees true at 18 knots
  1 1/2SM        Visibility   1 1/2 statute miles
  -SN            Weather      light snow
  BKN008         Clouds       broken clouds (5 to 7 eighths of the sky) at 800
                              feet above the ground
  M02/M03        Temperature  -2 °C, dew point -3 °C
  A2971          Pressure     altimeter setting 29.71 inches of mercury
Below:
2  KJFK  071251Z  IFR            800 ft     1 1/2SM
Can't be ruled out:
3  KBOS  071254Z  unknown        -          10SM        1 flagged
```

New York is below the minimums. Boston can't be ruled out, because its damaged group may be a low ceiling.

## Using it
Copy some reports, one to a line, and run `tmp/main`. It reads the clipboard, and then takes these
commands. Tab completes commands and stations, and Up recalls earlier commands. Answers open in `less`,
or in your `PAGER`.

| Command | What it does |
|-|-|
| `read` | Reads the clipboard again |
| `paste` | Takes reports pasted into the terminal, up to a line that's just `.` |
| `list` | Lists the reports, each with its category, ceiling and visibility |
| `show`, `show 2`, `show all` | Explains the current report, the second one, or all of them |
| `next`, `previous` | Explains the next report, or the one before |
| `goto KJFK` | Explains each of a station's reports |
| `flagged` | Shows only the flagged groups |
| `below 1000 3SM` | Lists the reports with a ceiling under 1,000 feet or a visibility under 3 miles, and then the others that are in doubt |
| `help`, `quit` | Lists the commands, or leaves |

`below` takes a whole number of feet from 0 to 5000, and miles or meters as a report writes them, such as
`1 1/2SM` or `0800`.

A report's category is VFR, MVFR, IFR or LIFR. The report is in doubt if its observation is damaged or
incomplete, so that the weather may be worse than it seems. Those categories are then shown as `unknown`,
`MVFR or worse`, `IFR or worse` and `LIFR`, and the explanation says why.

Reports that are run together on one line are told apart wherever a station code, a sound time and a
sound wind follow one another, even in remarks or a trend.

Remarks, from `RMK` on, are shown in full as they are, and are never flagged. A tower or surface
visibility of up to 15 miles, such as `TWR VIS 1 1/2` or `SFC VIS 2SM`, is spelled out in a row after them.

NOTES.md has the exact rules.

## Limits
**Reading reports**
- Reports have to be in capitals, and TAF forecasts aren't read. Text over 1,000,000 bytes is refused.
- Some sound groups are flagged, such as `-TSFZRA` and `BLU`. A kind that isn't decoded, such as wind
  shear or a runway's state, is flagged as unknown.
- Groups that contradict each other aren't flagged, and nor are groups that are repeated or out of order.
- A date line above a report becomes a report in doubt, and a clipped `ETAR` is taken for a station.
- A run-together or indented report with a damaged heading can be missed. It's then read as part of the
  one before, and in the remarks it gets no flag.
- What follows a corrupt `TEMPO` or `RMK`, or an unknown `INTER`, is read as if it were observed, and can
  change the category.
- A remark's visibility is taken as statute miles, even in `TWR VIS 5 NM`. It gets no row if the next word
  may be more of the distance, as in `TWR VIS 1 ½`.

**Categories and minimums**
- The category and `below` go by neither a runway range nor, where there's an overall visibility, one in
  a single direction.
- A flagged group after the temperature or pressure doesn't put a report in doubt, even if it may be a
  damaged ceiling. So `10SM FEW030 18/12 A2992 OVC0O9` is VFR, with one flag.

**The terminal**
- On Linux, reading the clipboard needs `wl-paste`, `xclip` or `xsel`.
- Without `less`, `PAGER` has to be set, even if only to nothing.
- A line that's just `.` ends a paste, unless it's in the middle of one that the terminal has bracketed.
- Some terminals, such as tmux, can send a paste as keys. Backspace, Ctrl-C, Ctrl-D and the cursor keys
  in it are then obeyed, and one very long line is slow to paste. Wait for the `paste>` prompt, as the
  terminal may change what comes before it.
- With `TERM=dumb` there's no line editor, and Ctrl-D ends the program as well as the paste. The terminal
  obeys control codes such as Ctrl-U, and turns CR into LF, so that CR LF cuts a wrapped report in two.
  A paste with a line of 4,095 bytes or more is refused there, since Linux cuts such lines.

## What's proved
`stet prove` proves these for every text:
- Text over the limit is refused, and leaves the earlier reports as they were. Any other text with a word
  is accepted, and each of its words is in a report, once and in order. An `=` isn't a word, and nor is
  a zero-width character that stands alone.
- A report's groups, joined back together, are its text with each run of spaces as one. A whole number of
  one or two digits is joined to a following fraction that ends in `SM`, and nothing else is joined.
- No report has a station code, a time and a wind, as NOTES.md gives them, in its trend or remarks.
  Recognizing those groups is only tested.
- Taking a rejected group out of a report changes how no other is read, unless a whole number and a
  fraction are then joined.
- Outside the remarks, a group is only accepted if it has the form of its kind and its numbers are within
  the limits in NOTES.md. Wind, visibility, weather and clouds after a trend are labeled as a forecast.
- The ceiling, visibility, category and doubt are as NOTES.md says, and nothing after an accepted trend or
  `RMK` changes them. A report in doubt is never called VFR. Which reason for doubt is given, and which of
  two equal visibilities, is only tested.
- `below` finds just the reports that are under the minimums or in doubt, and its page has a line for each.
- A remark's row only comes from `TWR VIS` or `SFC VIS` and a distance of up to 15 miles, and never takes
  the `1` of an undamaged `1 1/2` alone.
- No index, slice or sum in the program's own code goes out of range.

## What's only tested
`stet test --scripts` tests the rest:
- The tests check that sound groups are recognized, the table of weather codes, and what each group means.
  They try every value of most kinds, but no other decoder was compared.
- Plain models check exactly where each report starts, and which next words stop a remark's row. That a
  rejected group moves no other is tested too, and NOTES.md has the one known exception.
- The clipboard and `paste` are tested to hand over a whole text or refuse it, and `paste` to read it
  alike as keys, bracketed and piped.
- The commands and all that's printed are tested, including which heading of `below` a report is under,
  that each sound visibility in the remarks gets the right row, that `flagged` shows just the flagged
  groups, and that copied control codes never reach the terminal.
