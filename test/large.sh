#!/bin/sh
# Checks a large schedule that runs through a smear, and a small one where everything conflicts.
# Then plans half a million contacts at one antenna, with and without locks.
set -eu

examples=$(dirname "$0")/../examples
count=${CONTACTS:-200000}

with_commas() { echo "$1" | sed -E -e :again -e 's/([0-9])([0-9]{3})(,|$)/\1,\2\3/' -e 't again'; }

passes() { "$PROGRAM" --leaps "$examples/leap-seconds.list" --network network "$@"; }

# Runs a command, and expects exit code 1 and this summary.
expect_summary() {
  code=0
  passes "$1" contacts > out || code=$?
  test "$code" = 1
  echo "$2" > expected
  tail -n 1 out | diff expected -
}

# On each of 1,000 antennas, Dublin and Goldstone take turns from the start of the smear. By the
# clocks, each contact is 100 s long and leaves 100 s. Dublin's clock lags more and more, so the gap
# is too short after each of its contacts, and long enough after each of Goldstone's.
cp "$examples/network.txt" network
awk 'BEGIN { for (a = 0; a < 1000; a++) print "antenna A" a " turnaround 100s" }' >> network
awk -v count="$count" '
  function smeared(s) {
    s += 43200
    day = s < 86400 ? "2016-12-31" : sprintf("2017-01-%02d", int(s / 86400))
    return sprintf("%sT%02d:%02d:%02d", day, int(s / 3600) % 24, int(s / 60) % 60, s % 60)
  }
  BEGIN {
    print "station,antenna,satellite,start,end"
    for (i = count / 2 - 1; i >= 0; i--) {
      s = int(i / 1000) * 400
      print "Dublin,A" i % 1000 ",S" i "," smeared(s) "," smeared(s + 100)
      printf "Goldstone,A%d,T%d,%d,%d\n", i % 1000, i, 1861876836 + s + 200, 1861876836 + s + 300
    }
  }' > contacts
short=$(with_commas $((count / 2)))
expect_summary check "$(with_commas "$count") contacts, 0 overlaps, $short short turnarounds."

awk 'BEGIN {
  print "station,antenna,satellite,start,end"
  for (i = 0; i < 500; i++) print "Canberra,North,S" i ",1930:0,1930:600"
}' > contacts
expect_summary check "500 contacts, 124,750 overlaps, 0 short turnarounds."

# Expects this summary of a plan, and that check finds this many contacts in its CSV, all clear.
expect_plan() {
  expect_summary plan "$1"
  code=0
  passes plan contacts --csv > planned 2> err || code=$?
  test "$code" = 1
  diff expected err
  passes check planned > out
  echo "$2, 0 overlaps, 0 short turnarounds." > expected
  tail -n 1 out | diff expected -
}

# Each hour has four contacts, of which two are kept, one is trimmed to fit between them, and one is
# dropped. The hours are shuffled and their priorities differ, so most are placed among others.
awk 'BEGIN {
  print "station,antenna,satellite,start,end,priority"
  row = "Goldstone,North,S%d,%d.5,%d.5,%s\n"
  for (i = 0; i < 125000; i++) {
    s = 1500000000 + i * 7919 % 125000 * 3600
    printf row, i, s + 500, s + 900, ""
    printf row, i, s + 300, s + 1500, 51 + i % 49
    printf row, i, s, s + 600, 1 + i % 50
    printf row, i, s + 1200, s + 1800, 50 - i % 47
  }
}' > contacts
expect_plan "500,000 contacts, 250,000 kept, 125,000 trimmed, 125,000 dropped." "375,000 contacts"

# Lock that plan, and ask urgently for each hour's last contact and the time after it.
sed '1!s/[^,]*$/locked/' planned > sent
awk 'BEGIN {
  print "station,antenna,satellite,start,end,priority"
  for (i = 0; i < 125000; i++) {
    s = 1500000000 + i * 3600
    printf "Goldstone,North,U%d,%d,%d,1\n", i, s + 1200, s + 3000
  }
}' > contacts
tail -n +2 sent | tee locked >> contacts
expect_plan "500,000 contacts, 375,000 kept, 125,000 trimmed, 0 dropped." "500,000 contacts"
grep ',locked$' planned | cmp locked -

# Every pair of these conflicts, but each has only one rival that was placed.
awk 'BEGIN {
  print "station,antenna,satellite,start,end,priority"
  for (i = 0; i < 500000; i++) print "Canberra,North,S" i ",1930:0,1930:600," 99 - i % 99
}' > contacts
expect_plan "500,000 contacts, 1 kept, 0 trimmed, 499,999 dropped." "1 contact"

# If they're all locked, there's no plan, and a message for each but the first, not for each pair.
sed '1!s/[^,]*$/locked/' contacts > sent
code=0
passes plan sent > out 2> err || code=$?
test "$code" = 2
test ! -s out
test "$(grep -c 'conflicts with the locked contact at sent:2:' err)" = 499999
