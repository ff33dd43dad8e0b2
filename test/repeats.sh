#!/bin/sh
# A wind that a forecast has tried once should cost next to nothing when it comes up again.
set -eu

quay=$(dirname "$0")/../examples/north-quay.json
sed 's/"places"/"safe_load_kn": 1500, &/' "$quay" > rated.json

# Reads lines of "from_deg,wind_kt,gust_kt" as hourly rows, and prints how long their forecast takes
# with these options. That's in milliseconds of the processor's time, which other work can't use up.
cost_ms() {
  awk 'BEGIN { print "time,from_deg,wind_kt,gust_kt" }
    { printf "2027-01-%02dT%02d:00:00Z,%s\n", 1 + (NR - 1) / 24, (NR - 1) % 24, $0 }' > winds.csv
  ("$PROGRAM" forecast rated.json winds.csv "$@" > out && times > spent)
  awk -F '[ms ]' 'NR == 2 { printf "%d\n", ($1 * 60 + $2) * 1000 }' spent
}

# The winds in the file many are all tried for those in the file few, so they should cost as much.
# The margin is for a noisy machine.
expect_same_cost() {
  what=$1
  shift
  few_ms=$(cost_ms "$@" < few)
  many_ms=$(cost_ms "$@" < many)
  if [ "$many_ms" -gt $((2 * few_ms + 200)) ]; then
    echo "$what: $(wc -l < many) rows took $many_ms ms, but $(wc -l < few) took $few_ms ms"
    exit 1
  fi
}

awk 'BEGIN { for (h = 0; h < 240; h++) printf "%d,%d,\n", 200 + h % 4 * 10, 20 + h % 5 }' > many
head -n 21 many > few
expect_same_cost 'ten days' --working-load 50
[ "$(grep -c '^2027' out)" = 720 ]
