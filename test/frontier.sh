#!/bin/sh
# Runs the built program with --frontier on a million hours, and checks the rules on what it prints.
set -eu

# make_hours writes a million hours, whose counts the awk statements $1 set.
make_hours() {
  awk 'BEGIN {
    srand(1)
    print "hour,arrivals,departures"
    for (hour = 0; hour < 1000000; hour++) {
      '"$1"'
      printf "h%d,%d,%d\n", hour, arrivals, departures
    }
  }' > hours.csv
}

# check_report COVER ALLOWED. A run takes a second or so, and comparing all pairs would take hours.
check_report() {
  timeout 60 "$PROGRAM" hours.csv --frontier --cover "$1" > report
  awk '
    function refuse(why) { print why ": " $0 > "/dev/stderr"; refused = 1; exit 1 }
    BEGIN { done = 0 }
    FILENAME == "report" && NF == 2 && $1 ~ /^[0-9]+$/ {
      if ($1 != rows++) refuse("a row is missing")
      limit[$1] = $2
      if ($2 < 0 || ($1 >= 1 && $2 > limit[$1 - 1])) refuse("a row rises or is negative")
    }
    FILENAME == "report" && NF == 4 && $1 ~ /^[0-9]+$/ {
      for (; done <= $2; done++) {
        height = corners ? int((d * ($2 - done) + $3 * (done - a)) / ($2 - a)) : $3
        if (limit[done] != height) refuse("row " done " is off the line")
      }
      corners++; a = $2; d = $3
      unseen[$2 " " $3] = $1 " " $4
    }
    FILENAME != "report" && FNR > 1 {
      if (!($2 in limit)) refuse("an hour has no row")
      if (($2 " " $3) in unseen) {
        if (unseen[$2 " " $3] != FNR " " $1) refuse("a corner shows another hour than its first")
        delete unseen[$2 " " $3]
      }
      if ($3 > limit[$2]) print FNR, $2, $3, limit[$2], $3 - limit[$2], $1
    }
    END {
      if (refused) exit 1
      for (corner in unseen) refuse("no hour has the counts " corner)
      for (; done < rows; done++) if (limit[done] != 0) refuse("row " done " is not 0")
    }
  ' report FS=, hours.csv > expected
  awk '$6 ~ /^h[0-9]/ { $1 = $1; print }' report > reported
  cmp expected reported
  [ "$(wc -l < reported)" -le "$2" ]
}

# Nearly every hour has counts of its own, and at the lowest cover nearly every one is listed.
make_hours 'arrivals = int(10000 * rand()); departures = int(10000 * rand())'
check_report 99 10000
check_report 0.01 999900

# A quarter circle has hundreds of corners, and its hours come last.
make_hours '
  arrivals = hour % 10000
  departures = hour < 990000 ? 0 : int(sqrt(9999 * 9999 - arrivals * arrivals))'
check_report 100 0
[ "$(awk 'NF == 4' report | wc -l)" -gt 300 ]
