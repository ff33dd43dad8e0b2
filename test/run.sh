#!/bin/sh
# Tests the output and exit codes of the built program, $PROGRAM. It runs in an empty folder.
set -eu

# Runs a command, saves what it prints in the files out and err, and checks its exit code.
expect_exit() {
  expected_code=$1
  shift
  code=0
  "$@" > out 2> err || code=$?
  if [ "$code" != "$expected_code" ]; then
    echo "$*: expected exit code $expected_code, but got $code: $(cat err)"
    exit 1
  fi
}

expect_text() {
  grep -qF -- "$2" "$1" || { echo "expected '$2' in $1, but got: $(cat "$1")"; exit 1; }
}

examples=$(dirname "$0")/../examples

expect_exit 0 "$PROGRAM" check "$examples/north-quay.json"
expect_text out 'The file is in order'

expect_exit 0 "$PROGRAM" limits "$examples/north-quay.json" --layout standard --from 90
expect_text out '"aft breast 1" at 31 kt'

expect_exit 0 "$PROGRAM" forecast "$examples/north-quay.json" "$examples/forecast.csv" --layout storm
expect_text out 'Close the gangways at 2027-01-09T12:00:00+01:00.'

expect_exit 0 "$PROGRAM" compare "$examples/working-loads.json"
expect_text out 'Working loads apply to lines and bollards.'
expect_text out 'Highest limit in its worst direction: soft'

# Without a working load, this limit is 23 kt.
expect_exit 0 "$PROGRAM" limits "$examples/north-quay.json" --layout mixed --from 90 --working-load 50
expect_text out '19 kt  line "aft breast 1" is overloaded  "fore breast 1" at 24 kt'

# With B2 open, this limit is 20 kt.
expect_exit 0 "$PROGRAM" limits "$examples/north-quay.json" --layout standard --from 90 --close-bollard B2
expect_text out 'In layout standard, line "aft breast 2" moves from bollard "B2" to "storm aft".'
expect_text out '19 kt  gangway "aft" must close  "fore breast 1" at 33 kt'

expect_exit 1 "$PROGRAM" compare "$examples/north-quay.json" --close-bollard 'storm aft'
expect_text err 'line "aft storm 1" has nowhere to go'
[ ! -s out ]

# The work is spread over the cores, which mustn't change the answer.
expect_exit 0 "$PROGRAM" limits "$examples/small.json"
"$PROGRAM" limits "$examples/small.json" | diff out -

sed 's/"places": 2/"places": 1/' "$examples/north-quay.json" > overfull.json
expect_exit 1 "$PROGRAM" compare overfull.json
expect_text err 'has 1 place, but gets 2 lines'

expect_exit 2 "$PROGRAM" check missing
expect_text err 'no such file or folder'

expect_exit 0 "$PROGRAM" --help
expect_text out usage
