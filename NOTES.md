# Notes

## Rules that must always hold
"The table" is whichever one is printed: the envelope, or with `--frontier` the frontier.

1. The table is in whole movements, has no negative row, and never promises more departures for more arrivals.
2. The envelope's second differences are never negative.
3. The table has exactly one row for each arrival count from the fewest in the input, or from 0 with `--from-zero`, to the most. So every hour has a row.
4. An hour is reported exactly when its departures exceed its row: once, in the order of the input, and by that difference.
5. The table covers the share of hours that was asked for. The envelope also hugs the busiest hours: it wouldn't cover them if it were one departure lower.
6. No straight table that meets the cover is lower than the envelope somewhere and higher nowhere, stray counts aside.
7. Stray hours with too many arrivals, which the cover can leave out, raise the other rows' average only by using up an allowed hour each. This is for one stray, or for several taken together, and not for each of several in turn.
8. The frontier has no kept hour above it, and promises no more than was flown: every corner is a real hour, and no row up to the last corner is above the line through them.
9. `--from-zero` changes no row that's printed without it, and the same hours are listed, with the same excess.
10. Every line after the header that isn't blank is counted as exactly one hour, or else the run stops. No hour is skipped, guessed or read as part of a heading.
11. A count gets a warning exactly when it's doubtful, once, in the order of the input. A warning never changes the table or the list of hours above it.

## Other rules
### The envelope
- A curve's table is the highest one under the rounded curve that keeps rules 1 and 2. It's extended to any counts that the curve doesn't reach, and then every row moves by the same amount, stopping at zero, to the lowest level that meets the cover.
- A stray arrival count doesn't stretch the smooth curve. A count is *stray* if it's among the 1% of hours with the most arrivals, or the fewest, and is cut off from the others by a gap of more than one plus an eighth of the range that's left without those two 1%. So a file of under 100 hours has none. Beyond the curve, the table stays level toward more arrivals and carries on its first step toward fewer, and the report's last line leaves those rows out.
- The other curves below are tried too, alone and together. The one that's printed is the one whose table has the lowest sum over the arrival counts that occur and aren't stray. In a tie, the plainer one wins.
  - One that ignores the freak hours. Hours are measured from a rough curve that leaves a quarter of them above it. A *freak* is higher than any hour that has to be covered, by one plus an eighth of that curve's height. At most a tenth of the hours are freaks.
  - One that starts at the fewest arrivals, if a stray hour there has more departures than the rough curve's start.
  - One that ends before a gap in the arrival counts, if the gap is more than one plus an eighth of the range below it, and at most a tenth of the hours lie beyond it.
- A table is *straight* if it's level, or falls by the same whole step in every row, over the counts that aren't stray. It has no negative row, and is level if there's only one such count. It's extended to the stray counts like any other, and their hours count toward its cover.
- If straight tables beat the curve's table, as in rule 6, the one with the lowest average row takes its place, and in a tie the gentlest. It's then moved down if rule 5 needs that. Otherwise the table keeps its bend. The last line measures from the same smooth curve either way.
- If there are stray hours with too many arrivals, and the cover allows any hour above the table, the envelope is also worked out without them, in the ways below. Such a table takes over if it's lower on average, either over all of the rows that aren't stray or over those of them that have hours. It's then carried on level, and moved down or straightened as rules 5 and 6 need. The last line measures from its own curve.
  - If the other hours' table covers those strays, and the other hours have no such strays of their own, it's that table. The strays use up nothing.
  - Otherwise they're left out, and each uses up an allowed hour. If the cover can't leave them all out, those with the most departures go first. If the other hours' table covers only some of them, leaving out just the rest is tried too.

### The frontier
- K is the number of hours that the cover allows above the table. An hour's *lead* is the least whole number, zero or more, that must be taken from both of its counts before more than K hours, itself included, have at least that many arrivals and at least that many departures. A count may go below zero for this.
- The hours are ranked by greatest lead, then by most arrivals and departures together, then by most departures. The first K are set aside, and the rest are *kept*. Being set aside doesn't by itself list an hour.
- The first corner is the kept hour with the most departures, and of those the most arrivals. The last is the kept hour with the most arrivals, and of those the most departures. They may be the same. They're joined by the lowest line that only bends downward and has no kept hour above it. Each bend is a corner too, and an hour on a straight stretch isn't.
- Up to the first corner, a row has that corner's departures. Between corners it has the line's exact height, rounded down. Past the last corner it has 0.
- The corners are shown by rising arrivals. Where several hours have a corner's counts, the first in the input is shown, set aside or not.
- The last line gives the most arrivals, the most departures and the most together, each among the kept hours, and without commas.
- A million hours take only seconds, whatever the counts and the cover.

### Both tables
- `--cover` is above 0 and at most 100, with up to two decimal places. The number of hours that it allows above the table is rounded down.
- The order of the rows changes neither the table nor the corners' counts.
- A row that `--from-zero` adds repeats the first row's departures, unless the table is an envelope that falls. Then each is higher than the next by the envelope's first step, to keep rule 2. An added row isn't marked, is never a corner, and doesn't count toward the difference from the smooth curve.
- Control characters in an hour's name are printed as U+FFFD.

### The input
- Every row is an hour of its own, even if its name repeats, as it does when the clocks go back.
- Column names are matched in any case and order. A second `arrivals` or `departures` is refused, but other headings may repeat or be blank.
- Lines that are empty or hold only spaces are ignored, and so are spaces around a count or a name, quoted or not. That includes no-break and other Unicode spaces, except outside a cell's quotes. A blank count is refused, even if its whole row is commas.
- A row with a line break in a quoted cell, as when `"` is used as a ditto mark, is refused for that, with the line on which it begins, whatever else is wrong with it. A quote that opens on a row's first line and never closes is reported as not closed.
- A heading may span lines. One with a comma after a line break is refused for that, with the line on which the header begins, whatever else is wrong with the header, unless its quote never closes.
- A CR by itself in a quoted cell or heading counts as a line break, since some programs end lines that way.

### Warnings
- Arrivals and departures are taken separately. The highest tenth of the hours, rounded up, is set aside, and the highest count that's left is the *usual peak*. A file of one hour has none. A count is *doubtful* if it's more than twice its usual peak plus 10, whatever the cover.
- A warning gives the line, the count and its usual peak. An hour's arrivals come before its departures.
- Warnings are written before the fit and the report, so a run that ends with 3, 4 or 141 still has them. One that's refused for its input or options has none. They change neither the report nor the exit code, even if they can't be written.
