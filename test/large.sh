#!/bin/sh
# Runs the built program on a year, a century and the widest counts, and checks the rules on what
# it prints.
set -eu

# make_hours HOURS MOST_ARRIVALS MOST_DEPARTURES writes hours under a curved capacity, with a few
# well above it.
make_hours() {
  awk -v hours="$1" -v most_arrivals="$2" -v most_departures="$3" 'BEGIN {
    srand(1)
    print "hour,arrivals,departures"
    for (hour = 0; hour < hours; hour++) {
      arrivals = hour % (most_arrivals + 1)
      capacity = most_departures * (0.2 + 0.6 * exp(-3 * arrivals / most_arrivals))
      printf "h%d,%d,%d\n", hour, arrivals, hour % 997 ? capacity * rand() : most_departures
    }
  }' > hours.csv
}

# Prints the usual peak of the column $1.
usual_peak() {
  left=$((($(wc -l < hours.csv) - 1) * 9 / 10))
  tail -n +2 hours.csv | cut -d , -f "$1" | sort -n | sed -n "${left}p"
}

check_warnings() {
  awk -F , -v arrivals="$(usual_peak 2)" -v departures="$(usual_peak 3)" '
    function check(count, kind, peak) {
      if (count <= 2 * peak + 10) return
      print "runway: warning: line " NR ":", count, kind, "is far above the usual peak of", peak
    }
    NR > 1 { check($2, "arrivals", arrivals); check($3, "departures", departures) }
  ' hours.csv | diff - warnings
}

check_report() {
  "$PROGRAM" hours.csv > report 2> err
  # A development build adds a note of its own when it starts to skip a slow `require`.
  sed '/^note: Testing a `require` .* this development build/d' err > warnings
  check_warnings
  awk '
    function refuse(why) { print why ": " $0 > "/dev/stderr"; exit 1 }
    FILENAME == "report" && NF == 2 && $1 ~ /^[0-9]+$/ {
      if ($1 != rows++) refuse("a row is missing")
      limit[$1] = $2
      if ($1 >= 1 && $2 > limit[$1 - 1]) refuse("the table rises")
      if ($1 >= 2 && $2 - 2 * limit[$1 - 1] + limit[$1 - 2] < 0) refuse("the table is not convex")
    }
    FILENAME != "report" && FNR > 1 {
      if (!($2 in limit)) refuse("an hour has no row")
      hours++
      if ($3 >= limit[$2]) reached++
    }
    END { if (reached * 100 <= hours) refuse("the table could be lower") }
    FILENAME != "report" && FNR > 1 && $3 > limit[$2] {
      print FNR, $2, $3, limit[$2], $3 - limit[$2], $1
    }
  ' report FS=, hours.csv > expected
  awk '$6 ~ /^h[0-9]/ { $1 = $1; print }' report > reported
  diff expected reported
  [ -s reported ]
  [ $(($(wc -l < reported) * 100)) -lt "$(wc -l < hours.csv)" ]
}

make_hours 8784 50 80
check_report
make_hours 876600 50 80
check_report
make_hours 50000 9999 9999
check_report

# Two stray hours make the table as long as it can be, but change none of a year's own rows.
make_hours 8760 50 80
check_report
head -n 53 report > year
printf 'h8760,100,10\nh8761,9999,0\n' >> hours.csv
check_report
head -n 53 report | diff year -
[ -s warnings ]

# With two arrival counts and the most departures, there are thousands of straight tables to try.
make_hours 876600 1 9999
check_report

# In a century on a straight limit, thousands of mistyped arrival counts raise no row.
awk 'BEGIN {
  print "hour,arrivals,departures"
  for (hour = 0; hour < 876600; hour++) {
    arrivals = hour % 41
    printf "h%d,%d,%d\n", hour, hour % 113 ? arrivals : 100 + arrivals, 70 - arrivals
  }
}' > hours.csv
check_report
awk 'NR > 2 && NR <= 43 && $2 != 70 - $1 { exit 1 }' report
