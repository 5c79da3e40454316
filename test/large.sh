#!/bin/sh
# Checks a large schedule that runs through a smear, and a small one where everything conflicts.
set -eu

examples=$(dirname "$0")/../examples
count=${CONTACTS:-200000}

with_commas() { echo "$1" | sed -E -e :again -e 's/([0-9])([0-9]{3})(,|$)/\1,\2\3/' -e 't again'; }

# Runs check, and expects exit code 1 and this summary.
expect_summary() {
  code=0
  "$PROGRAM" --leaps "$examples/leap-seconds.list" --network network check contacts > out || code=$?
  test "$code" = 1
  echo "$1" > expected
  tail -n 1 out | diff expected -
}

# On each of 1,000 antennas, Dublin and Goldstone take turns from the start of the smear. By the
# clocks, each contact is 100 s long and leaves 100 s. Dublin's clock lags more and more, so the gap
# is too short after each of its contacts, and long enough after each of Goldstone's.
cp "$examples/network.txt" network
awk 'BEGIN { for (a = 0; a < 1000; a++) print "antenna A" a " turnaround 100s" }' >> network
awk -v count="$count" '
  function smeared(s) {
    s += 43200
    day = s < 86400 ? "2016-12-31" : sprintf("2017-01-%02d", int(s / 86400))
    return sprintf("%sT%02d:%02d:%02d", day, int(s / 3600) % 24, int(s / 60) % 60, s % 60)
  }
  BEGIN {
    print "station,antenna,satellite,start,end"
    for (i = count / 2 - 1; i >= 0; i--) {
      s = int(i / 1000) * 400
      print "Dublin,A" i % 1000 ",S" i "," smeared(s) "," smeared(s + 100)
      printf "Goldstone,A%d,T%d,%d,%d\n", i % 1000, i, 1861876836 + s + 200, 1861876836 + s + 300
    }
  }' > contacts
short=$(with_commas $((count / 2)))
expect_summary "$(with_commas "$count") contacts, 0 overlaps, $short short turnarounds."

awk 'BEGIN {
  print "station,antenna,satellite,start,end"
  for (i = 0; i < 500; i++) print "Canberra,North,S" i ",1930:0,1930:600"
}' > contacts
expect_summary "500 contacts, 124,750 overlaps, 0 short turnarounds."
