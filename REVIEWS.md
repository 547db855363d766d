# Reviews

## 2027-01-07, at 2e75e17
`…` stands for `KJFK 071251Z 27010KT 10SM CLR 18/12 A2992`. All that's below was seen in the built program.

**Tried:** about 80 distances after `TWR VIS`; US, Canadian and European groups; reports that are
wrapped, indented, repeated, run together, or among bulletin headings and TAFs; the edges of `below` and
`show`; a stand-in clipboard at and past the limit, and with bytes that aren't UTF-8; pastes at a real
terminal, both bracketed and sent as keys; `less`, Tab and Ctrl-C; and 108,000 randomly damaged reports.
Nothing panicked, no word was lost, and the program printed no copied control code. The largest inputs
took under 3 seconds from the clipboard.

### Bugs, worst first
1. **A remark's visibility is spelled out in part.** `… RMK TWR VIS 1 I/2SM`, with a letter I, and
   `… RMK TWR VIS 1 ½`, as a word processor rewrites `1 1/2`.
   - Right: no row. Rule 10 says "whole and right, or not at all", and NOTES.md gives no row before "a
     fraction, even a damaged or varying one". `TWR VIS 1 I/2`, without the `SM`, rightly gets none.
   - Did: each gets `from the control tower, 1 statute mile`, with no warning. So do `1 ½SM`, `1 1⁄2`
     (U+2044), `1 1\2` and `1 I/4V2`, and `1 VP6`, which varies. The detailed list in NOTES.md lets
     these through, but rule 10 and the ticket don't.
2. **CR LF cuts a wrapped report in two, when a paste arrives as keys.** At an xterm, type `paste`,
   send `KDEN 071253Z 00000KT 10SM\r\n     OVC002 M06/M06 A3011\r\n` without the bracketed-paste marks
   (as `tmux paste-buffer -r` does), and then type `.` and `list`.
   - Right: one report, KDEN, LIFR, 200 ft. NOTES.md says that CR LF and CR CR LF each end one line, and
     the same bytes give that answer as a bracketed paste.
   - Did: `Read 2 reports, with 0 flagged groups.` KDEN is `unknown` with no ceiling, and its 200 ft
     goes to a report from `????`. CR CR LF does the same, and `TERM=dumb` also reads two reports.
3. **A long line that's pasted as keys takes minutes.** In the same way, send
   `KJFK 121251Z 27015KT 1 1/2SM +RA OVC004 18/17 A2970 RMK AO2=` 1,600 times on one line. That's 96,000
   bytes, under a tenth of the limit.
   - Right: seconds. It takes 0.1 s as a bracketed paste, and 2 s as keys with a report on each line.
   - Did: read them all, in 113 s. 12,000 bytes took 4.5 s, and 48,000 took 50 s.

### For the owner to decide
These follow NOTES.md, but could hurt a user. The worst is first.
- **A report can vanish into the remarks above it.** After `… RMK AO2`, put the indented line
  `KDEN 07125Z 0000KT 1/4SM FG VV002 M06/M06 A3011`, whose time and wind are damaged. There's one VFR
  report and no flag, and `below 1000 3SM` prints `No report is below that.` So it goes too for a sound
  report that's indented behind `SA` or `1300`, or is on the same line with no `=`. The lost report's
  `TWR VIS 1/2` then gets a row as KJFK's.
- **`TWR VIS 1 1/2` gets no row,** though it's the usual form and the ticket asks for it. SPEC.md's rule
  on joining forbids it. This is the first open question in NOTES.md.
- **Other words after a distance don't stop its row.** `TWR VIS 1 12`, `1 # 1/2`, `1 1 /2`, and `1` with
  its `1/2` wrapped onto a line that isn't indented, are all 1 mile. `2 TO 3` is 2 miles, and `5 km` and
  `5 NM` are 5 statute miles.
- **A damaged cloud layer after the temperature raises no doubt.**
  `KJFK 071251Z 27010KT 10SM FEW030 18/12 0VC004 A2992` is VFR with one flag, and `below 1000 3SM` leaves
  it out.
- **A forecast after a damaged trend is shown as observed.** In `… TEMP0 1/2SM FG`, the rows for `1/2SM`
  and `FG` don't say `forecast`. The report is in doubt, though.

## 2027-01-07, at 66a148c
A second look at the same code, so the findings above still stand. `…` is as above. "As keys" means
without the bracketed-paste marks, as plain `tmux paste-buffer` sends a paste after you type `paste`.

**Tried:** pastes as keys of up to 999,950 bytes, at several speeds, compared with the same text from a
pipe; odd bytes as keys, as a bracketed paste and with `TERM=dumb`; 20 MB at a terminal and 300 MB from a
pipe; typing ahead, Ctrl-C, Ctrl-D and Ctrl-Z in a paste; tiny terminals and redirected output; a missing
pager, and quitting one early; Tab among 70,000 stations; a clipboard program that fails, dies, hangs or
never stops; the program piped into itself; and about 35 reports with rare or damaged groups. Nothing
panicked, and no printable text was lost. The longest paste as keys took 26 s.

### Bugs, worst first
Both need a paste that arrives as keys. The same bytes are read rightly as a bracketed paste, and with
`TERM=dumb`.
1. **Three kinds of line end are dropped, and a report vanishes.** Paste `… RMK AO2`, a vertical tab (a
   word processor's line break) and `KDEN 071253Z 00000KT 1/4SM FG VV002 M06/M06 A3011` as keys. Then type
   `.` and `below 1000 3SM`.
   - Right: two reports, with KDEN below. NOTES.md says that a line ends at a vertical tab, a form feed
     or U+0085, and rule 1 says that nothing is lost or changed.
   - Did: `Read 1 report, with 0 flagged groups.` and `No report is below that.` KJFK's remarks read
     `AO2KDEN 071253Z` and so on. A form feed and U+0085 do the same.
2. **A byte that isn't UTF-8 is dropped, and the damaged group is accepted.** Paste
   `KJFK 071251Z 27010KT 2\xbdSM \x96RA OVC040 18/12 A2992` as keys. That's `2½SM –RA` from a file in
   Windows-1252.
   - Right: two flagged groups, and a report in doubt. NOTES.md says that such a byte is replaced by
     U+FFFD, and rule 5 that a corrupt group is never guessed at.
   - Did: `2 statute miles` and `moderate rain`, with no flag and no doubt. The report's text is shown as
     `2SM RA`. Likewise `RMK TWR VIS 1\xbd` gets a row for 1 statute mile.

### For the owner to decide
These could hurt a user. The worst is first.
- **A report can become the forecast of the one before it.** On one line with no `=`,
  `EGLL 071250Z 27010KT 9999 FEW030 18/12 Q1013 NOSIG LFPG 071230Z 00000KT 0100 FG VV001 01/01 Q1013` is
  one VFR report, with just `LFPG` flagged. Its fog is labeled as EGLL's forecast, and `below 1000 3SM`
  leaves it out.
- **A low visibility in one direction isn't found by `below`.**
  `EHAM 071225Z 27005KT 9999 0400N R18C/0300 BCFG FEW030 05/05 Q1013` is VFR with no doubt, and
  `below 1000 3SM` leaves it out, though the runway's range is 300 meters too.
- **A clipped `METAR` is taken for the station.** A selection that misses its first letter gives
  `ETAR KDEN 071253Z`, which is listed as ETAR's report, with `KDEN` flagged. `goto KDEN` says that no
  report is from there.
- **Groups that contradict each other aren't flagged.**
  `KJFK 071251Z 27010KT 09040G60KT 10SM CLR 18/12 M10/M12 A2992 Q0950` is VFR with no flag.
- **Without `less` or a `PAGER`, nothing can be seen at a terminal.** Even a two-line `list` prints only
  `The pager failed: the pager didn't start`. Nothing says that an empty `PAGER` gets around it.
- **A `.` line in the middle of a paste ends it,** as keys or with `TERM=dumb`, though NOTES.md says that
  at a terminal it doesn't. The later reports are each answered with `There's no such command`.
- **With `TERM=dumb`, Ctrl-D ends the program as well as the paste,** so the reports that were just read
  can't be looked at. At an xterm it ends only the paste.
