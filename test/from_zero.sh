#!/bin/sh
# Runs the built program with --from-zero on the highest counts, where it adds the most rows.
set -eu

# check_report STEP OPTION... expects the report that's printed without --from-zero, with rows added
# that each have STEP more departures than the next.
check_report() {
  step=$1
  shift
  "$PROGRAM" hours.csv "$@" > plain
  "$PROGRAM" hours.csv "$@" --from-zero > report
  awk -v step="$step" '
    NR == 3 { for (at = 0; at < $1; at++) printf "%8d%12d\n", at, $2 + step * ($1 - at) }
    { print }
  ' plain | cmp - report
}

# The steepest table rises to eight digits, which still fit their column.
printf 'arrivals,departures\n9998,9999\n9999,0\n' > hours.csv
check_report 9999
check_report 0 --frontier

# A million hours keep reaching a limit that falls by two for each arrival, and a few go above it.
awk 'BEGIN {
  print "arrivals,departures"
  for (hour = 0; hour < 1000000; hour++) {
    arrivals = 9950 + hour % 50
    print arrivals "," 100 + 2 * (9999 - arrivals) + (hour % 997 ? -(hour % 7) : 30)
  }
}' > hours.csv
check_report 2
check_report 0 --frontier
