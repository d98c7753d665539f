#!/bin/sh
# Checks a survey of 4 million cells against a year of small ones: 50 of 100 by 100 cells, each given
# as waste and as an earlier survey. They have to find what one file for the same ground does.
set -e
. "$(dirname "$0")/helpers.sh"

grid 2000 2000 1 0 0 50.00 > survey.asc
grid 1000 500 1 300 700 49.71 > whole.asc
echo '{"max_slope": "3H:1V", "min_cover_cm": 30}' > site.json

parts=
for i in $(seq 0 49); do
  grid 100 100 1 $((300 + i % 10 * 100)) $((700 + i / 10 * 100)) 49.71 > "part$i.asc"
  parts="$parts --waste part$i.asc --earlier part$i.asc"
done

for options in "--waste whole.asc" "$parts"; do
  exits_with 1 survey.asc --permit survey.asc --site site.json $options > report.txt
  cat report.txt
  grep -qxF 'Thin cover: 1 area, 500,000 m², 5,000.00 m³' report.txt
  grep -qx 'C1  *300.500  *1199.500  *500,000  *0.01  *5,000.00' report.txt
done

test "$(grep -c '^part[0-9]*\.asc  *10,000  *2,900.00  *0.00  *0.00$' report.txt)" = 50
