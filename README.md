# Runway capacity curve fitter

This command tells an airport planner what the runways can handle. It reads hourly counts of arrivals and departures, and prints a table of the most departures that go with each number of arrivals. That table is the *envelope*. It then lists the hours that went above the table, and by how much.

## Running it

    stet build
    tmp/main examples/morning.csv --cover 90

```
Capacity envelope
arrivals  departures
       2          20
       3          17
       4          15
       5          13
       6          12
       7          11

Hours above the envelope
line  arrivals  departures  envelope  excess  hour
   6         5          19        13       6  09:00

1 of 10 hours went above the envelope.
The table differs from the smooth curve by up to 0.9 departures.
```

The input is a CSV file, or standard input, with a header and one line for each hour. The columns `arrivals` and `departures` hold whole numbers from 0 to 9,999, and any others name the hour. A row that can't be read stops the run. A count that's far above the others gets a warning on standard error, but is still used.

- `--cover` is the percentage of hours that have to be on or below the table. It's 99 by default, which lets 87 hours of a year go above it, and none in a file of under 100 hours.
- `--frontier` prints the *frontier* in place of the envelope. It sets aside as many of the busiest hours as the cover allows, and stretches a taut string over the rest. The string's ends and bends, its *corners*, are real hours, and its last line gives three limits: the most arrivals, the most departures and the most together. Use it if the airport holds its departures level as arrivals grow, and then loses them fast.
- `--from-zero` starts either table at 0 arrivals, and not at the fewest in the input.

The command exits with 0 after a report, 1 for bad input, 2 for a bad option or an unreadable file, 3 if the output couldn't be written, 4 if the envelope's fit didn't converge, and 141 for a closed pipe.

The envelope comes from a smooth curve that's fitted to the busiest hours, made into whole steps, and moved to the lowest level that meets the cover. It falls fastest at few arrivals, and then levels off. The fit tries not to be bent by two kinds of odd hour. A *stray* has an arrival count that's rare and far from the others, such as 40 typed for 4. A *freak* has far more departures than other hours with such arrivals. Both are still covered or listed like any other hour. NOTES.md has the exact rules.

## Where a table can mislead

**The input is read as it stands.**
- A file that's cut inside its last count is read with the shorter number, and a row of totals is read as an hour. `--cover 0.99` means 0.99%, and not 99%.
- Check each count that gets a warning. Mistyped counts that the cover can't leave out can raise the whole envelope, or become corners. One is enough with `--cover 100`, or by default in a file of under 100 hours.
- A milder slip, or slips in more than a tenth of the hours, can pass with no warning.
- A mistyped arrival count that isn't stray can raise the envelope's other rows. It isn't stray if it lands near the other counts, if the file has under 100 hours, or if over 1% of the hours are like it.

**The envelope can be too high.**
- Its steps are whole and never grow, so it can't follow half a departure per arrival. It then overstates its ends, more so over a wide range: a year that falls from 70 to 40 over 60 arrivals gets 85 to 55. Read the report's last line, which shows how far the table is from the smooth curve.
- It can't follow a capacity that's level and then drops. An hour that's only somewhat too busy can bend it upward, and so can a few percent of the hours at one low arrival count. The last line shows none of this, nor the effect of a mistyped count.
- A row with few hours or none isn't marked, and may be above anything that was flown. If the envelope falls, rows for strays with few arrivals can be far above, and so can those that `--from-zero` adds. For so few arrivals, go by the first row that has ordinary hours, or use `--frontier`.

**The frontier can promise too much.**
- It runs straight across a sag between two corners. At one simulated airport it gives 50 departures where the runways handle 30.
- A row past the last corner has 0 departures, but that doesn't mean that so many arrivals can land.

In either table, a lower cover can raise some rows.

## What's proved

These hold for any hours and any cover, on every run that ends with a table. They're about the numbers, before those are laid out as text.

- Either table has a row for every hour, never increases, has no negative row, and covers the share of hours that was asked for.
- An hour is listed exactly when its departures exceed its row. It's listed once, in the order of the input, with the right excess.
- The envelope's second differences are never negative, and it wouldn't meet the cover if it were one departure lower. No level or evenly falling table that meets the cover is lower somewhere and higher nowhere, apart from the rows for strays.
- The frontier's corners, rows and three limits follow the rules in NOTES.md, and no row has more departures than the most that were flown.
- `--from-zero` changes none of the other rows, and the same hours are listed.
- Every row that's found becomes an hour with the counts in its cells, or else the run stops. A count gets a warning exactly when NOTES.md calls it doubtful.
- The table is made from all of the hours that were read, as the options ask. Apart from `--help`, a run that exits with 0 has printed the whole report.

## What's only tested

- **How closely the envelope hugs the hours isn't proved.** A row may be too high, even above the busiest hour of all, and a lower table with a bend may cover the same hours. Tests on nine simulated airports and on generated hours cover the fit, the choice among curves, which hours are strays or freaks, and what those cost the other rows.
- Splitting the CSV into rows and cells, and finding the right columns, are tested on generated files.
- The text of the reports, warnings and errors, most exit codes, and that the order of the rows doesn't change the table, are tested on generated hours or on examples. Scripts check the built program on up to a million hours.

That the fit converges is checked on each run, as are overflow and indexes. It isn't proved that a run never panics, or that it ends.
