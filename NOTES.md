# Notes

## Open questions
- **Should the table really bend this way?** SPEC.md says that its second differences are never negative, so it falls fastest at few arrivals and then levels off. Published runway envelopes usually bend the other way: level at first and then steep, so that the *region under them* is convex. We follow SPEC.md. For such an airport the curve comes out nearly straight, and overstates capacity at both ends. One that takes 50 departures with up to 30 arrivals, and only 10 with 50 arrivals, gets a table that still promises 49 with 50 arrivals.
- **Is a coarse table acceptable?** Whole movements and those second differences together mean that each step down is a whole number, and no larger than the step before. So the table can't lose "one departure for every two arrivals": it loses one for each arrival, and then none. A true capacity that falls evenly from 50 to 25 over 50 arrivals gets a table that falls from 60 to 35 and stays there. We keep both rules, and the report says how far the table is from the smooth curve.
- **How closely should it hug the busiest hours?** SPEC.md doesn't say. We cover 99% of the hours, and `--cover` changes that.
- **Can two rows be the same hour?** We take every row as an hour of its own, even if its name repeats, as it does when the clocks go back. The report gives each one's line number.

## Rules that must always hold
1. The table is in whole movements, and never promises more departures for more arrivals.
2. The table's second differences are never negative.
3. An hour is reported exactly when its departures exceed the table's value for its arrivals, and by that difference.
4. Each such hour is reported once, in the order of the input.
5. Every hour's arrival count has a row in the table, and no row is negative.
6. The table hugs the busiest hours: it covers the share of hours that was asked for, and wouldn't if it were one departure lower.
7. A row that can't be read stops the run. No hour is skipped or guessed.

## Other rules
- The table runs from the fewest arrivals in the input to the most, with every count between. It doesn't guess beyond them.
- A stray arrival count doesn't stretch the smooth curve. A count is stray if it's among the 1% of hours with the most arrivals, or the fewest, and is cut off from the others by a gap of more than one plus an eighth of the range that's left without those two 1%. So a file of under 100 hours has none. Its hour is still covered or reported like any other. Beyond the curve, the table stays level toward more arrivals and carries on its first step toward fewer, and the report's last line leaves those rows out. But the curve does start at the fewest arrivals if the stray hours there have more departures than all the others, and are too many to leave above the table.
- A count above 9,999 is refused. SPEC.md gives no limit, but the table needs a row for each arrival count.
- Column names are matched in any case and order. Lines that are empty or hold only spaces are ignored, and so are spaces around a count or a name, quoted or not. A blank count is refused, even if its whole row is commas.
- The order of the rows doesn't change the table.
- `--cover` takes up to two decimal places. The number of hours that it allows above the table is rounded down.
- Control characters in an hour's name are printed as U+FFFD.
