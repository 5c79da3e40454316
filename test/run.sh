#!/bin/sh
# Tests the output and exit codes of the built program, $PROGRAM. It runs in an empty folder.
set -eu

# Runs a command, saves what it prints in the files out and err, and checks its exit code.
expect_exit() {
  expected_code=$1
  shift
  code=0
  "$@" > out 2> err || code=$?
  if [ "$code" != "$expected_code" ]; then
    echo "$*: expected exit code $expected_code, but got $code: $(cat err)"
    exit 1
  fi
}

expect_text() {
  grep -qF -- "$2" "$1" || { echo "expected '$2' in $1, but got: $(cat "$1")"; exit 1; }
}

examples=$(dirname "$0")/../examples
passes() { "$PROGRAM" --leaps "$examples/leap-seconds.list" --network "$examples/network.txt" "$@"; }

expect_exit 1 passes check "$examples/contacts.csv"
diff "$examples/sheets.txt" out

expect_exit 1 passes plan "$examples/contacts.csv" --csv
expect_text err '5 contacts, 3 kept, 2 trimmed, 0 dropped.'
mv out planned
expect_exit 0 passes check planned

# The README's late request gives way to that plan, once it's locked.
sed '1!s/[^,]*$/locked/' planned > sent
expect_exit 1 passes plan sent "$examples/late.csv" --csv
echo Canberra,North,URGENT,1930:737,1930:1100,1 | cat sent - | diff - out

# If a column follows the priority, that recipe puts the locks there, and there's no plan.
sed 's/$/,notes/' planned | sed '1!s/[^,]*$/locked/' > noted
expect_exit 2 passes plan noted "$examples/late.csv"
expect_text err "noted:2: 'locked' is in a column that's ignored"
test ! -s out

# Sheets that were lost mustn't pass for a verdict.
if [ -w /dev/full ]; then
  to_full_disk() { "$@" > /dev/full; }
  for command in check plan 'plan --csv'; do
    expect_exit 3 to_full_disk passes $command "$examples/contacts.csv"
    expect_text err 'the output is incomplete'
  done
fi

# Nor must sheets whose reader has gone. These are far more than a pipe holds.
awk 'BEGIN {
  print "station,antenna,satellite,start,end"
  for (i = 0; i < 50000; i++) print "Canberra,North,S," i ":0," i ":600"
}' > many
for command in check plan 'plan --csv'; do
  { code=0; passes $command many || code=$?; echo "$code" > code; } | head -n 1 > /dev/null
  echo 141 | diff - code
done

expect_exit 0 passes convert --from utc --to cloud 2016-12-31T23:59:60
expect_exit 0 passes convert --from cloud --to utc "$(cat out)"
echo 2016-12-31T23:59:60 | diff - out

expect_exit 2 passes convert --from utc --to gps 2017-12-31T23:59:60
expect_text err 'the leap table inserts none there'

expect_exit 0 "$PROGRAM" --help
expect_text out usage
