#!/bin/sh
# Checks a survey of 4 million cells against a year of small ones: 50 of 100 by 100 cells, each given
# as waste and as an earlier survey. They have to find what one file for the same ground does.
set -e

grid() {
  awk -v columns="$1" -v rows="$2" -v height="$3" -v west="$4" -v south="$5" 'BEGIN {
    print "ncols " columns "\nnrows " rows "\nxllcorner " west "\nyllcorner " south "\ncellsize 1"
    for (i = 0; i < columns; i++) row = row " " height
    for (i = 0; i < rows; i++) print row
  }'
}

grid 2000 2000 50.00 0 0 > survey.asc
grid 1000 500 49.71 300 700 > whole.asc
echo '{"max_slope": "3H:1V", "min_cover_cm": 30}' > site.json

parts=
for i in $(seq 0 49); do
  grid 100 100 49.71 $((300 + i % 10 * 100)) $((700 + i / 10 * 100)) > "part$i.asc"
  parts="$parts --waste part$i.asc --earlier part$i.asc"
done

for options in "--waste whole.asc" "$parts"; do
  code=0
  "$PROGRAM" survey.asc --permit survey.asc --site site.json $options > report.txt || code=$?
  cat report.txt
  test "$code" = 1
  grep -qxF 'Thin cover: 1 area, 500,000 m², 5,000.00 m³' report.txt
  grep -qx 'C1  *300.500  *1199.500  *500,000  *0.01  *5,000.00' report.txt
done

test "$(grep -c '^part[0-9]*\.asc  *10,000  *2,900.00  *0.00  *0.00$' report.txt)" = 50
