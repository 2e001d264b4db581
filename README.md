# Runway capacity curve fitter

Reads an airport's hourly arrival and departure counts, and prints the most departures that go with each number of arrivals. Then it lists the hours that went above that envelope, and by how much.

## Running it

    stet build
    tmp/main examples/morning.csv --cover 90

```
Capacity envelope
arrivals  departures
       2          20
       3          17
       4          15
       5          13
       6          12
       7          11

Hours above the envelope
line  arrivals  departures  envelope  excess  hour
   6         5          19        13       6  09:00

1 of 10 hours went above the envelope.
The table differs from the smooth curve by up to 1.1 departures.
```

The input is a CSV file, or standard input, with a header and a row for each hour. It needs the columns `arrivals` and `departures`, which hold whole numbers from 0 to 9,999. Any other columns are printed as the hour's name.

`--cover` is the percentage of hours that have to be on or below the envelope. It's 99 by default, so up to 87 hours of a year may be above it, and none of a file with fewer than 100 hours.

It exits with 0 when it has printed a report, 1 for bad input, 2 for a bad option or a file that can't be read, 3 if the output couldn't be written, and 4 if the fit didn't converge.

## How it fits
1. Newton iteration finds a smooth, convex and decreasing curve that's as low as it can be, given a penalty for each departure above it. Quiet hours don't drag it down.
2. The curve becomes a table of whole movements: the highest one under the rounded curve that never increases and has no negative second difference.
3. The table moves up or down to the lowest level that covers enough hours.

**Read the report's last line.** Such a table can only fall in whole steps that never grow, so it can't follow a slope such as half a departure per arrival, and may then overstate capacity by ten departures or so at its ends. Nor can a convex curve follow an airport whose capacity is level at first and then drops, which that line does not measure. NOTES.md has both as open questions.

## What's proved
- The table never increases, its second differences are never negative, and no row is negative.
- Every hour's arrival count has a row.
- An hour is listed exactly when its departures exceed its row, once, in the order of the input, and with the right excess.
- The table covers the share of hours that was asked for, and wouldn't if it were one departure lower.

## What's only tested
- Reading the CSV, and printing the table and the list. The tests read the printed report back and check all of the rules above on it, for generated hours and for up to a century of them.
- That the smooth curve is convex and decreasing, that it's close to the true capacity of simulated airports, and how the table's shape follows it.
- That the fit converges. Each run checks this, and prints no table if it doesn't. Overflow and indexes are also checked at run time.
