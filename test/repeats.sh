#!/bin/sh
# A wind that a forecast has tried once should cost next to nothing when it comes up again.
set -eu

quay=$(dirname "$0")/../examples/north-quay.json
sed 's/"places"/"safe_load_kn": 1500, &/' "$quay" > rated.json

# Reads lines of "from_deg,wind_kt,gust_kt" as hourly rows, and prints how long their forecast takes
# with these options. That's in milliseconds of the processor's time, which other work can't use up.
cost_ms() {
  awk 'BEGIN { print "time,from_deg,wind_kt,gust_kt" }
    { printf "2027-01-%02dT%02d:00:00Z,%s\n", 1 + (NR - 1) / 24, (NR - 1) % 24, $0 }' > winds.csv
  ("$PROGRAM" forecast rated.json winds.csv "$@" > out && times > spent)
  awk -F '[ms ]' 'NR == 2 { printf "%d\n", ($1 * 60 + $2) * 1000 }' spent
}

status=0

# The winds in the file many are all tried for those in the file few, so they should cost as much.
# The margin is for a noisy machine.
expect_same_cost() {
  what=$1
  shift
  few_ms=$(cost_ms "$@" < few)
  many_ms=$(cost_ms "$@" < many)
  if [ "$many_ms" -gt $((2 * few_ms + 200)) ]; then
    echo "$what: $(wc -l < many) rows took $many_ms ms, but $(wc -l < few) took $few_ms ms"
    status=1
  fi
}

awk 'BEGIN { for (h = 0; h < 240; h++) printf "%d,%d,\n", 200 + h % 4 * 10, 20 + h % 5 }' > many
head -n 21 many > few
expect_same_cost 'ten days' --working-load 50
[ "$(grep -c '^2027' out)" = 720 ]

# Prints this many rows. The expression for each can use below(n), which draws a whole number.
draw() {
  awk "function below(n) { state = (state * 75 + 74) % 65537; return int(state / 7) % n }
    BEGIN { state = 1; for (i = 0; i < $1; i++) print $2 }"
}

# Any winds at all, safe or not, there and back again.
draw 5 'below(360) "," (mean = below(40)) "," mean + below(20)' > few
for _ in 1 2 3 4; do cat few; sed '1!G;h;$!d' few; done > many
expect_same_cost 'the same rows' --layout standard --seed 1

# She's lost before 40 knots, so these repeat a sequence of failures too.
echo '90,40,' > few
draw 40 '"90," below(41) ","' > many
expect_same_cost 'lower speeds' --layout standard

printf '195,25,\n345,25,\n' > few
draw 20 '195 + 15 * below(11) "," below(26) ","' > many
expect_same_cost 'the bearings of a turn' --layout standard --seed 1

exit $status
