#!/bin/sh
# Checks grids of 4 million half-meter cells that each lie somewhere else. The survey sees 1,500 by
# 1,000 cells of the permit, and 500 by 500 of those are in the waste and the earlier survey too.
set -e

grid() {
  awk -v height="$1" -v west="$2" -v south="$3" 'BEGIN {
    print "ncols 2000\nnrows 2000\nxllcorner " west "\nyllcorner " south "\ncellsize 0.5"
    for (i = 0; i < 2000; i++) row = row " " height
    for (i = 0; i < 2000; i++) print row
  }'
}

grid 50.00 0 0 > survey.asc
grid 50.00 -250 500 > permit.asc
grid 49.70 500 -250 > waste.asc
echo '{"max_slope": "3H:1V", "min_cover_cm": 30}' > site.json

code=0
"$PROGRAM" survey.asc --permit permit.asc --site site.json \
  --waste waste.asc --earlier waste.asc > report.txt || code=$?
cat report.txt
test "$code" = 3
grep -qxF 'Footprint  1,000,000.00 m², with cover checked on 62,500.00 m²' report.txt
grep -qxF 'Unsurveyed: 1 area, 625,000.00 m²' report.txt
grep -qx 'waste.asc  *62,500.00  *18,750.0000  *0.0000  *93,750.0000' report.txt

code=0
"$PROGRAM" survey.asc --permit permit.asc --site site.json --svg > plan.svg || code=$?
test "$code" = 3
grep -qF '>2500 x 3000 cells of 0.50 m from -250.000 E, 0.000 N.' plan.svg
