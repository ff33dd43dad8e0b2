#!/bin/sh
# Runs the built program on the real-sized ship, at the far end of each range.
set -eu

quay=$(dirname "$0")/../examples/north-quay.json

with_testing() {
  sed "s/\"orientation\"/\"testing\": $1, &/" "$quay" > quay.json
}

with_testing '{"directions": 360, "top_speed_kt": 200, "seeds": [1], "minutes": 1}'
"$PROGRAM" compare quay.json --layout standard > out
[ "$(grep -c '°' out)" = 360 ]

# A whole day of moderate gusts mustn't build up a swing that isn't there.
with_testing '{"minutes": 1440}'
"$PROGRAM" run quay.json --from 90 --wind 12 > out
[ "$(grep -c '^0 of 5 seeds' out)" = 3 ]

"$PROGRAM" run "$quay" --from 90 --wind 200 --gust-factor 10 > out
[ "$(grep -c '^5 of 5 seeds' out)" = 3 ]

# Every line that parts in that wind is listed as overloaded too.
sed 's/"places"/"safe_load_kn": 1000, &/' "$quay" > rated.json
"$PROGRAM" run rated.json --from 90 --wind 200 --gust-factor 10 --working-load 99.9 > out
[ "$(grep -c '^Bollard' out)" = 3 ]
[ "$(grep -c 'line .* is overloaded' out)" -ge "$(grep -c 'line .* parts' out)" ]

# Standard has four places to spare, and this takes them all.
"$PROGRAM" compare "$quay" --layout standard --close-bollard B2 --close-bollard B3 > out
[ "$(grep -c '^In layout standard' out)" = 4 ]
[ "$(grep -c '°' out)" = 12 ]

# Ten days, hour by hour.
awk 'BEGIN {
  print "time,from_deg,wind_kt,gust_kt"
  for (h = 0; h < 240; h++) printf "2027-01-%02dT%02d:00:00Z,%d,%d,\n", 1 + h / 24, h % 24, h * 7 % 360, h % 40
}' > long.csv
"$PROGRAM" forecast "$quay" long.csv --layout standard --seed 1 > out
[ "$(grep -c '^2027' out)" = 240 ]
