# Runway capacity curve fitter

Reads an airport's hourly arrival and departure counts, and prints the most departures that go with each number of arrivals. Then it lists the hours that went above that envelope, and by how much. With `--frontier`, it prints a table that follows what was really flown in place of the envelope.

## Running it

    stet build
    tmp/main examples/morning.csv --cover 90

```
Capacity envelope
arrivals  departures
       2          20
       3          17
       4          15
       5          13
       6          12
       7          11

Hours above the envelope
line  arrivals  departures  envelope  excess  hour
   6         5          19        13       6  09:00

1 of 10 hours went above the envelope.
The table differs from the smooth curve by up to 0.9 departures.
```

The input is a CSV file, or standard input, with a header and a row for each hour. It needs the columns `arrivals` and `departures`, which hold whole numbers from 0 to 9,999. Any other columns are printed as the hour's name.

An hour is one line. If a quoted cell runs past the end of its line, as it does when `"` is used as a ditto mark, the file is refused, with the line on which that row begins. A name that really spans lines is refused too. A heading may span lines, but can't have a comma anywhere after a line break, since that's how a stray quote in the header would swallow hours. Such a file is refused, with the line on which the header begins.

`--cover` is the percentage of hours that have to be on or below the table. It's 99 by default, so up to 87 hours of a year may be above it, and none of a file with fewer than 100 hours.

A count that may have been mistyped gets a warning on standard error:

    runway: warning: line 6: 190 departures is far above the usual peak of 20

Arrivals and departures are taken separately. The highest tenth of the hours, rounded up, is set aside, and the highest count that's left is the *usual peak*. A file of one hour has none. A count is doubtful if it's more than twice its usual peak plus 10. Each doubtful count gets one line, whatever the cover, in the order of the input, with an hour's arrivals before its departures. Warnings change neither the report nor the exit code, even if they can't be written, and a run that's refused for its input or options has none. **A milder slip, or slips in more than a tenth of the hours, can pass unseen.**

It exits with 0 when it has printed a report, 1 for bad input, 2 for a bad option or a file that can't be read, 3 if the output couldn't be written, and 4 if the envelope's fit didn't converge. A closed pipe ends it with 141.

## The frontier

    tmp/main examples/morning.csv --cover 90 --frontier

```
Capacity frontier
arrivals  departures
       2          20
       3          18
       4          16
       5          14
       6          12
       7          11

Corners
line  arrivals  departures  hour
   3         2          20  06:00
   9         7          11  12:00

Hours above the frontier
line  arrivals  departures  frontier  excess  hour
   6         5          19        14       5  09:00

1 of 10 hours went above the frontier.
Most in an hour: arrivals 7, departures 20, together 22.
```

**Use the frontier** if the airport holds its departures level as arrivals grow and then loses them fast, which the envelope can't follow, or if you want a table whose corners are hours that you can look up. **Use the envelope** if departures fall fastest at few arrivals and then level off, or if you need second differences that are never negative.

As many hours as the cover allows are set aside, beginning with those that lead the others most. The rest are *kept*. The frontier is a taut string over the kept hours, from the one with the most departures to the one with the most arrivals, rounded down. Its ends and bends are the *corners*. It's level before the first corner, and 0 past the last. An hour that was set aside is only listed if it's above its row. The last line has the three limits that an airport declares, each the greatest among the kept hours. NOTES.md has the exact rules. The input, the warnings and the exit codes are as above, except that there's no fit to fail.

**The frontier overstates an airport whose capacity sags between two corners.** The string runs straight across the sag. At a simulated airport whose capacity is steep and then level, it gives 50 departures with 20 arrivals, where the runways handle 30.

**A row past the last corner doesn't promise its arrivals.** Its 0 doesn't say that so many arrivals can land if nothing departs. No kept hour had that many, and the row is only there so that every hour has one.

A mistyped count that the cover can't leave out is kept like any other, and can become a corner, so check each warning here too. And since each cover ranks the hours afresh, a lower one can raise some rows.

## Starting at zero arrivals

A table starts at the fewest arrivals in the input. `--from-zero` adds a row for each count below that, so that tables can be set side by side. It works at any cover, and adds nothing if some hour has 0 arrivals. The added rows aren't marked, and the rest of the report is as it is without the option.

- For a frontier, or an envelope that's level, each added row repeats the first row's departures. The frontier above gains rows of 20 for 0 and 1 arrivals.
- For an envelope that falls, the added rows carry on its first step. The envelope above begins 20, 17, so it gains 26 for 0 arrivals and 23 for 1. Repeating 20 would make a second difference negative, and these are the lowest rows that don't.

**The rows added to an envelope that falls can be far above anything that was flown.** One that begins with 30 departures at 14 arrivals, and falls by 3, gets 72 at 0. For a planned hour with few arrivals, go by the row for the fewest arrivals in the input, or use `--frontier`.

## How the envelope is fitted
1. Newton iteration finds a smooth, convex and decreasing curve that's as low as it can be, given a penalty for each departure above it. Quiet hours don't drag it down, and it isn't stretched to reach a stray arrival count, one that's rare and far from the others.
2. The curve becomes a table of whole movements: the highest one under the rounded curve that never increases and has no negative second difference. It's extended to any stray counts.
3. The table moves up or down to the lowest level that covers enough hours.

A few odd hours can bend that curve or tilt its table. So if there are any, these steps are tried again without the freak hours, with the curve ending before a wide gap in the arrival counts, and with it reaching busy stray hours. The lowest table is kept.

A table is *straight* if it's level, or falls by the same whole step in every row. If a straight table meets the cover, and is lower than the fitted one somewhere and higher nowhere, the lowest such table is printed in its place. Rows for stray counts are left out of that comparison. Otherwise the envelope keeps its bend, and a lower cover can still raise some of its rows.

A stray hour with too many arrivals, such as 40 typed for 4, may use up one of the hours that the cover allows. It costs the other rows nothing more on average, since the table without it is tried too. If the cover can't leave it out, it's covered like any other. **A slip that isn't stray can still raise rows.** That's one that lands near the other counts, any in a file of under 100 hours, or slips in more than 1% of the hours. NOTES.md has the exact rules.

**Read the report's last line.** The envelope can only fall in whole steps that never grow, so it can't follow a slope such as half a departure per arrival. It then overstates capacity at its ends, and the error grows with the range of arrivals. A year whose departures are 70 − a/2, for arrivals a up to 60, gets 85 down to 55, where 70 down to 40 was flown. Nor can a convex curve follow an airport whose capacity is level at first and then drops, which that line does not measure. Use `--frontier` for such an airport.

**A row with few hours or none may be above anything that was flown.** It follows the curve or its extension, and isn't marked. Rows for stray counts with few arrivals can be far above.

**Check each count that gets a warning.** The counts alone can't tell a slip from a rush, so it's still fitted like any other. If there are more mistyped departures than the cover may leave out, some have to be covered, and they can raise the whole table. One is enough with `--cover 100`, or by default in a file of under 100 hours. An hour that's only somewhat too busy can still bend the table up to itself, and so can a few percent of the hours at one low arrival count. The last line shows none of this.

## What's proved
These hold for any hours and any cover, on every run that ends with a table. They're about the table and the list as numbers, before they're laid out as text.

Of the envelope and the frontier alike:
- The table never increases, and no row is negative.
- It runs from the fewest arrivals in the input, or from 0 with `--from-zero`, to the most, with one row for each count. So every hour has a row.
- An hour is listed exactly when its departures exceed its row, once, in the order of the input, and with the right excess.
- The table covers the share of hours that was asked for, so with `--cover 100` none is above it.
- `--from-zero` changes no row that's there without it, and the same hours are listed, with the same excess. The rows that it adds are as described above, and a frontier's corners and limits stay the same.

Of the envelope:
- Its second differences are never negative.
- It wouldn't cover that share if every row were one departure lower, so some hour reaches it.
- No straight table that meets the cover is lower somewhere and higher nowhere, among the rows that aren't for stray counts. Which counts are stray is only tested.
- Step 2 of the fit makes the highest table that's nowhere above the rounded curve, never increases and has no negative second difference. Extending it changes none of those rows.
- Step 3 moves every row by the same amount, stopping at zero. So the printed table may well be above the curve.

**Beyond that, it isn't proved that the envelope hugs the hours.** A row may be too high, even above the busiest hour of all, and a lower table with a bend may cover the same hours. Fitting the curves, putting the steps together, keeping the lowest of the tables that were tried and what a stray hour costs are only tested.

Of the frontier:
- The hours are ranked by their leads as NOTES.md says, and just as many are set aside as the cover allows.
- Each corner has a kept hour's counts, and is the first hour in the input that has them. The first and last corners are as NOTES.md says, the line bends downward at each of the others, and no kept hour is above it.
- Each row is the first corner's departures up to there, the line's exact height rounded down between corners, and 0 past the last. So no row up to the last corner is above the line, and no kept hour is above its row.
- No row has more departures than the most that any hour had.
- The three limits are the greatest among the kept hours.

Of reading and printing, this much is proved.
- Every row that's found becomes an hour, in order, or else the run stops. None of its cells holds a line break. Reading the whole file, and finding its header, its rows and the right cells, are only tested.
- No row is read under a heading that has a comma after a line break.
- A count is the number in its cell. No count is refused that's in plain digits and at most 9,999.
- The table is made from all of the hours that were read, as `--cover`, `--frontier` and `--from-zero` ask. The report is made from that table, a frontier's corners, and the whole list of hours above it.
- Apart from `--help`, a run that exits with 0 has printed the whole report on standard output, and nothing else. One that makes no report prints nothing there.
- If writing the report fails, it exits with 3. That the same goes for the help, and that a closed pipe ends it with 141 instead, is only tested.

Of the warnings, this much is proved.
- The usual peak is as defined above, and every file of two hours or more has one. A count gets a warning exactly when it's doubtful, once and in order, with its own usual peak.
- Departures that are more than twice those of every other hour, plus 10, always get a warning, if there is another hour. A count never gets one if more than a tenth of the hours, rounded up, reach it.
- A run that's refused for its input or options has no warnings. The report is made from the same hours as were read, so a warning can't change it.

## What's only tested
- The wording and line numbers of the warnings, against a slow model on generated hours, and on up to a century of them. That a good run writes nothing else on standard error, and that the report and the exit code are the same if that's full or closed.
- Splitting the CSV into rows and cells, the header, blank lines and spaces, line numbers and names. Generated files mix the layouts and the other columns, and have a bad row at any place.
- That every line after the header that isn't blank is one hour, or else the run stops, on generated logs with ditto marks and other stray quotes. That no hour is read as part of a heading, with such quotes in the header too.
- The frontier's report as text, including its corners' lines and names and its last two lines, against a slow model on generated hours. Its rows, corners and list are also checked on a million hours.
- That the frontier follows a simulated airport whose capacity is level and then steep, and overstates none whose capacity doesn't sag by more than half a departure. That a few impossibly busy hours in a year don't become corners.
- The envelope's report as text, including its last two lines. The tests read the printed report back, and check the table's rules, the list and the summary on generated hours. They check the table and the list for up to a century of hours.
- That `--from-zero` lays out its rows like the others, and changes no other byte of the report, on generated hours and on a million. That the warnings stay the same, on generated hours.
- That the smooth curve is convex and decreasing, and is close to the true capacity of simulated airports whose capacity is convex.
- How closely the envelope's shape hugs the busiest hours, on a simulated year at each of nine airports. Their capacities are level, straight, curved, falling by fractions, or level and then steep. No row is more than three departures below the true capacity, and on average a row is at most one above the best table with a single corner that a plain search finds.
- That a level or straight limit, which the hours keep reaching at every arrival count, comes out as exactly that envelope.
- Which counts are stray and which hours are freaks, and that they leave the envelope's other rows alone. In those years, at the default cover, one or ten quiet hours with stray counts move no row, and five impossibly busy ones move none by more than two.
- That the same goes for shorter files, on generated cases. With up to three hours of 400 departures or more, which the cover can leave out, the mean row is at most 1.5 above the table that covers all of the others. Quiet hours at two far-off arrival counts, up to a tenth of the file, raise it by 1.5 at most.
- That stray hours with too many arrivals raise the other rows' average only by using up an allowed hour each, on generated months with up to three. Several are measured together.
- That the order of the rows doesn't change either table or the corners' counts, and the messages and exit codes for errors.

## What's checked on each run
- That the envelope's fit converges. If it doesn't, no table is printed. No input is known to cause that, so the test of exit code 4 allows the fit only one step.
- Overflow and indexes. It isn't proved that a run never panics, or that it ends.
