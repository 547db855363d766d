# Notes

## Open questions about the spec
- **What is the limit on copied text?** The spec only says "a set limit". It's 1,000,000 bytes, which
  is over 10,000 reports.
- **Which reports?** The spec names none. They're taken to be METAR and SPECI observations, and not
  TAF forecasts.
- **Is every whole number joined to a fraction after it?** Only one of one or two digits is. In
  `27010 1/2SM` the number is a wind that lost its unit, and joining it would let a corrupt group
  spoil a good one, against rule 3.
- **What does "never changes how the group after it is read" compare with?** It's taken to mean that
  the other groups are read as if the rejected one weren't there. So after a corrupt `RMK`, the
  remarks are read as ordinary groups, and most of them are flagged.
- **What counts as a space?** Tabs, no-break spaces and the line breaks of a wrapped report do too.
  The spaces around a report, and an `=` that ends it, aren't part of its text.

## Rules that must always hold
1. Nothing in my report is lost or changed: its groups, joined back together, are its text with each
   run of spaces as one space.
2. `1 1/2SM` is one visibility, and a whole number is never joined to anything but a fraction that
   ends in `SM`.
3. A rejected group never changes how the group after it is read.
4. Copied text that's over the limit is refused, and never cut short.
5. A group that's corrupt, or could mean two things, is marked and explained, and never guessed at.
   When I ask for the flagged groups I see all of them, and no others.
6. Whatever I copied, it can't send control codes to my terminal.
