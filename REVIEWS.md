# Reviews

## 2027-01-07, at 3f8f3c1
One bug, in the envelope's shape. The frontier, the list of hours and the reading of files had none that I could find.

### Bug: the envelope can rise far above the busiest hour, where a level table covers every hour

    printf 'arrivals,departures\n0,0\n20,40\n40,30\n' | tmp/main

- **Right answer:** 40 in every row, or some other table that isn't higher throughout. Level 40 never increases, has no negative second difference and covers all three hours. SPEC.md asks for a curve that "hugs the busiest hours".
- **What it did:** 60 at 0 arrivals, falling by one to 40 at 20, and then 40 to the end. That's higher than level 40 in 20 rows and lower in none, and promises half as much again as was ever flown. There's no warning, and the last line says 10.3, half of the 20.

README.md allows for "ten departures or so" where whole steps force it, and for rows with few hours. Here nothing forces it, and it happens with over 140 hours in every row, too:

    awk 'BEGIN { print "arrivals,departures"
      for (i = 0; i < 8760; i++) { a = i % 61; print a "," (a <= 30 ? 2 * a : 75 - int((a + 1) / 2)) } }' | tmp/main

No hour has over 60 departures, so level 60 covers them all. The table starts at 82 and comes down to 60 at 22 arrivals, and the last line says 11.0.

Ordinary traffic does it. I simulated an airport with quiet nights, random counts around a daily pattern, and limits of 44 arrivals, 46 departures and 72 together. At the default cover, the table was nowhere below a level table that meets the cover, and 5 or more above it at its start, in 24 of 60 months (by up to 17) and 19 of 60 years (by up to 8). With twice the traffic and `--cover 100`, one year got 120 at 0 arrivals. Its busiest hour had 92, and its 1,159 hours with no arrivals had 6 at most.

### For the owner to decide
Each of these was tried, and each could mislead a planner. README.md or NOTES.md warns of all but the last two.

1. **`--from-zero` doesn't repeat a falling envelope's first row, as the ticket asks.** The hours (30, 40), (31, 20), (32, 18), as arrivals and departures, get 640 departures at 0 arrivals, where the ticket wants 40. The last line says 0.0. This is the open question in NOTES.md: SPEC.md's rule on second differences forbids the ticket's rows.
2. **One closed hour does the same without the option.** Fifty each of (30, 40), (31, 30), (32, 28), (33, 27) and one (0, 0) get 340 at 0 arrivals, with no warning and a last line of 0.1.
3. **One odd hour in a short file lifts the rows before it above itself.** Take (a, 40 − a) for a from 5 to 28. Adding (10, 65) turns the first row from 35 to 98, with no warning and a last line of 1.2. Adding (10, 300) makes it 514, with a warning.
4. **The envelope can't follow some common capacities.** A year on 70 − a/2, for a up to 60, gets 85 down to 55 in place of 70 down to 40. That's more than README.md's "ten or so". A year that's level at 50 and then falls to 10 gets 50 throughout, with a last line of 0.2.
5. **The frontier runs across a sag, and a lower cover can raise a row.** Fifty each of (0, 60), (20, 30), (40, 25) give 42 at 20 arrivals. With (9, 2), (7, 7), (6, 13), (6, 5), (5, 14), the row for 8 is 0 at `--cover 80` and 4 at `--cover 60`.
6. **The envelope rounds off a sharp corner that a table could follow.** A year on max(114 − 4a, 2), for a up to 60, gets 11 at 28 arrivals in place of 2. The last line says 1.2. SPEC.md does ask for a smooth curve.
7. **A file that's cut inside its last count is read as whole.** `4,1`, cut from `4,15`, became a frontier's corner. Only the missing line end shows it, and many good files lack one.

### What else was tried
- 4,000 generated files of 1 to 720 hours, with ties, gaps, counts up to 9,999 and covers from 0.01 to 100. Each went through both tables, with and without `--from-zero`. The shape rules, the cover and the list always held, the fit always converged, and the small frontiers matched a model written from NOTES.md.
- 300 straight limits with quiet hours under them, which all came back exactly. Shuffled rows changed no table. Giving a week twice at `--cover 100` changed 3 envelopes of 100, and no frontier.
- About 55 odd texts, such as byte-order marks, Unicode spaces, lone CRs, stray quotes, control characters and a second header, and 28 odd command lines.
- A link, a pipe as the file, the report as input, a full disk, and closed input and output.
- A million hours over all 10,000 counts: 16 s for the envelope, and under 5 s for the frontier.
