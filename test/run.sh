#!/bin/sh
# Tests the output and exit codes of the built program, $PROGRAM. It runs in an empty folder.
set -eu

# Runs a command, saves what it prints in the files out and err, and checks its exit code.
expect_exit() {
  expected_code=$1
  shift
  code=0
  "$@" > out 2> err || code=$?
  if [ "$code" != "$expected_code" ]; then
    echo "$*: expected exit code $expected_code, but got $code: $(cat err)"
    exit 1
  fi
}

expect_text() {
  grep -qF -- "$2" "$1" || { echo "expected '$2' in $1, but got: $(cat "$1")"; exit 1; }
}

# The log moves between two files, so this finds the one that has the records in a folder.
live_log() {
  grep -laF 'Ana Ruiz' "$1"/assignments.[01]
}

expect_exit 3 "$PROGRAM" interpreters
expect_text err 'no ledger'

expect_exit 0 "$PROGRAM" add 'Ana Ruiz' Spanish
expect_exit 0 "$PROGRAM" interpreters
expect_text out 'Ana Ruiz: Spanish'

# Twenty runs compete for the same hour. Each of the three interpreters goes to just one of them.
expect_exit 0 "$PROGRAM" add Ben Spanish
expect_exit 0 "$PROGRAM" add Cho Spanish
for n in $(seq 20); do
  (
    code=0
    "$PROGRAM" book 2027-01-11 "case-$n" --from 09:00 --to 10:00 --language Spanish --room "$n" \
      > /dev/null 2>&1 || code=$?
    echo "$code" > "code-$n"
  ) &
done
wait
[ "$(cat code-* | grep -cx 0)" = 3 ]
[ "$(cat code-* | grep -cx 1)" = 17 ]
expect_exit 0 "$PROGRAM" day 2027-01-11
[ "$(grep -c 'turn 09:00-10:00' out)" = 3 ]
mv out handed-out

# A write that was torn by a crash is dropped, and the sheets come out the same.
printf '\n12345 half a rec' >> "$(live_log data)"
expect_exit 0 "$PROGRAM" day 2027-01-11
diff handed-out out

# Damage to an earlier record is reported, and no sheet is printed.
cp -r data damaged
log=$(live_log damaged)
offset=$(grep -aboF 'Ana Ruiz' "$log" | cut -d: -f1)
printf X | dd of="$log" bs=1 seek="$offset" conv=notrunc 2> /dev/null
expect_exit 3 "$PROGRAM" --data damaged day 2027-01-11
expect_text err 'the ledger is damaged'
[ ! -s out ]

# A change that was saved isn't reported as a failure to save.
if [ -w /dev/full ]; then
  expect_exit 4 sh -c '"$PROGRAM" add Dee Korean > /dev/full'
  expect_exit 0 "$PROGRAM" interpreters
  expect_text out 'Dee: Korean'
fi

expect_exit 0 "$PROGRAM" --help
expect_text out usage
expect_text out 'drop NAME LANGUAGES...'
