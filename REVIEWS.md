# Reviews

## 2027-01-07, at 3f8f3c1
One bug, in the envelope's shape. The frontier, the list of hours and the reading of files had none that I could find.

### Bug: the envelope can rise far above the busiest hour, where a level table covers every hour

    printf 'arrivals,departures\n0,0\n20,40\n40,30\n' | tmp/main

- **Right answer:** 40 in every row, or some other table that isn't higher throughout. Level 40 never increases, has no negative second difference and covers all three hours. SPEC.md asks for a curve that "hugs the busiest hours".
- **What it did:** 60 at 0 arrivals, falling by one to 40 at 20, and then 40 to the end. That's higher than level 40 in 20 rows and lower in none, and promises half as much again as was ever flown. There's no warning, and the last line says 10.3, half of the 20.

README.md allows for "ten departures or so" where whole steps force it, and for rows with few hours. Here nothing forces it, and it happens with over 140 hours in every row, too:

    awk 'BEGIN { print "arrivals,departures"
      for (i = 0; i < 8760; i++) { a = i % 61; print a "," (a <= 30 ? 2 * a : 75 - int((a + 1) / 2)) } }' | tmp/main

No hour has over 60 departures, so level 60 covers them all. The table starts at 82 and comes down to 60 at 22 arrivals, and the last line says 11.0.

Ordinary traffic does it. I simulated an airport with quiet nights, random counts around a daily pattern, and limits of 44 arrivals, 46 departures and 72 together. At the default cover, the table was nowhere below a level table that meets the cover, and 5 or more above it at its start, in 24 of 60 months (by up to 17) and 19 of 60 years (by up to 8). With twice the traffic and `--cover 100`, one year got 120 at 0 arrivals. Its busiest hour had 92, and its 1,159 hours with no arrivals had 6 at most.

### For the owner to decide
Each of these was tried, and each could mislead a planner. README.md or NOTES.md warns of all but the last two.

1. **`--from-zero` doesn't repeat a falling envelope's first row, as the ticket asks.** The hours (30, 40), (31, 20), (32, 18), as arrivals and departures, get 640 departures at 0 arrivals, where the ticket wants 40. The last line says 0.0. This is the open question in NOTES.md: SPEC.md's rule on second differences forbids the ticket's rows.
2. **One closed hour does the same without the option.** Fifty each of (30, 40), (31, 30), (32, 28), (33, 27) and one (0, 0) get 340 at 0 arrivals, with no warning and a last line of 0.1.
3. **One odd hour in a short file lifts the rows before it above itself.** Take (a, 40 − a) for a from 5 to 28. Adding (10, 65) turns the first row from 35 to 98, with no warning and a last line of 1.2. Adding (10, 300) makes it 514, with a warning.
4. **The envelope can't follow some common capacities.** A year on 70 − a/2, for a up to 60, gets 85 down to 55 in place of 70 down to 40. That's more than README.md's "ten or so". A year that's level at 50 and then falls to 10 gets 50 throughout, with a last line of 0.2.
5. **The frontier runs across a sag, and a lower cover can raise a row.** Fifty each of (0, 60), (20, 30), (40, 25) give 42 at 20 arrivals. With (9, 2), (7, 7), (6, 13), (6, 5), (5, 14), the row for 8 is 0 at `--cover 80` and 4 at `--cover 60`.
6. **The envelope rounds off a sharp corner that a table could follow.** A year on max(114 − 4a, 2), for a up to 60, gets 11 at 28 arrivals in place of 2. The last line says 1.2. SPEC.md does ask for a smooth curve.
7. **A file that's cut inside its last count is read as whole.** `4,1`, cut from `4,15`, became a frontier's corner. Only the missing line end shows it, and many good files lack one.

### What else was tried
- 4,000 generated files of 1 to 720 hours, with ties, gaps, counts up to 9,999 and covers from 0.01 to 100. Each went through both tables, with and without `--from-zero`. The shape rules, the cover and the list always held, the fit always converged, and the small frontiers matched a model written from NOTES.md.
- 300 straight limits with quiet hours under them, which all came back exactly. Shuffled rows changed no table. Giving a week twice at `--cover 100` changed 3 envelopes of 100, and no frontier.
- About 55 odd texts, such as byte-order marks, Unicode spaces, lone CRs, stray quotes, control characters and a second header, and 28 odd command lines.
- A link, a pipe as the file, the report as input, a full disk, and closed input and output.
- A million hours over all 10,000 counts: 16 s for the envelope, and under 5 s for the frontier.

## 2027-01-07, at a3f4851
The same code, so the bug above is still there. I looked where that review didn't: at how the envelope moves when the cover or one hour changes, and at the reader, byte by byte. There are two more bugs, both in the envelope. The one above is too high at few arrivals, and these are too high at many. All three may share a cause.

### Bug: a lower cover can give an envelope that's higher, and nowhere lower

    awk 'BEGIN { print "arrivals,departures"
      for (i = 0; i < 720; i++) { a = 10 + i % 31; print a "," (a < 24 ? 46 : 70 - a) - i % 17 } }' > /tmp/busy.csv
    tmp/main /tmp/busy.csv --cover 100
    tmp/main /tmp/busy.csv

- **Right answer:** at the default cover of 99, the table that `--cover 100` prints, or one that's lower somewhere. That table is 70 − a, from 60 down to 30. It keeps the shape rules and covers every hour, so it meets any cover, and whole steps force nothing higher. SPEC.md asks for a curve that "hugs the busiest hours".
- **What it did:** the same rows up to 29 arrivals, and then 41 to the end. That's higher in 11 rows and lower in none, and it lists no hour either. At 40 arrivals it promises 41 departures, where 30 is the most flown, and no hour has over 70 movements together. There's no warning, and the last line says 6.3.

Ordinary traffic does it, above all in a file of just the busy hours, which is how the ticket's author runs it. I simulated an airport with random counts around a daily pattern, and limits of 44 arrivals, 46 departures and 72 together. For the hours from 06:00 to 21:00, the default table was nowhere below that of `--cover 100`, and 5 or more above it somewhere, in 65 of 100 years (by up to 13) and 15 of 100 months (by up to 15). With the nights left in, it was none of 100 years and 5 of 100 months. README.md says only of the frontier that a lower cover can raise some rows.

### Bug: one mistyped arrival count raises the envelope's other rows, though the cover could leave it out

    awk 'BEGIN { print "arrivals,departures"
      for (i = 0; i < 720; i++) { a = i % 41; print a "," (a < 20 ? 50 : 70 - a) } }' > /tmp/month.csv
    tmp/main /tmp/month.csv
    (cat /tmp/month.csv; echo 300,40) | tmp/main

The added hour is an ordinary one, (30, 40), with an extra 0.

- **Right answer:** the rows for 0 to 40 arrivals as they are without that hour, or none higher. That table ends at 40 departures, so carried on level it covers the hour too, and seven hours may be above it anyway. README.md says that stray counts "leave the envelope's other rows alone". The tests of that add quiet hours or impossibly busy ones.
- **What it did:** every row from 21 to 40 arrivals rose, and none fell. Those from 30 on went from 40 to 50. The count gets its warning, but no hour is listed, and the last line goes from 5.2 to 10.2. Adding (30, 40) or (300, 0) instead moves none of those rows, and the frontier lists (300, 40) and keeps its rows.

In the simulated months of busy hours, one more hour with an extra digit in its arrivals raised some row by 5 or more, and the mean row too, in 67 of 200 (by up to 18). In 37 of those no row fell, and in none was the hour listed. It happened in 1 of 200 years.

### For the owner to decide
These follow the seven above. Each was tried.

8. **A stray quote in the header can swallow hours without a word.** Take the header `arrivals,departures,"notes`, and the rows `2,40,fog`, `3,38,clear`, `4,35,snow 2"` and `5,10,clear`. The first three rows become part of a heading, and it reports on 1 hour and exits with 0. It's valid CSV, and README.md lets a heading span lines. The same slip in a row is refused.
9. **A spreadsheet's row of totals is read as an hour.** With `Total,45,125` after examples/morning.csv, every row of the envelope is 125. Both counts get a warning, but the report itself shows nothing wrong.
10. **`--cover 0.99` means 0.99%, and draws no warning.** Someone who meant 99% gets a table that 9 of the 10 hours of examples/morning.csv are above.

### What else was tried
- 60,000 small files, damaged at random with quotes, commas, CRs, line ends and odd spaces, against a reader written from NOTES.md. They agreed on what's refused, on the line of a bad row, on the number of hours, and on the lines and counts that were printed. That reader takes no heading that spans lines, so 538 accepted files whose header it refused weren't compared.
- 1,500 files of ordinary traffic with up to three odd hours: extra digits in either count or both, 9,999 as a filler, closed hours, and a day's totals. Only mistyped arrivals with ordinary departures raised the mean row by a departure or more, beyond what comes of using up the hours that the cover allows.
- 4,000 limits that a table can follow exactly, with wide gaps and sparse counts, at covers from 50 to 100. The straight ones came back exactly, and the bent ones mostly did, and otherwise were about one departure off.
- 3,000 files made of crowds of equal hours, up to 50,000 in a crowd, with counts up to 9,999 and covers from 0.01 to 100. The fit always converged.
- Time, with dozens of wide gaps in the arrivals, a frontier over a quarter circle of 10,000 counts, 16,000 columns, a 10 MB name, and a million quoted rows. None took over 2 s.
- Input that comes slowly, pipes that don't block, a report appended to its own input, a folder, two files, a file name that isn't UTF-8, Latin-1 text, semicolons, and escapes and direction overrides in a name.
