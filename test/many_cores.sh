#!/bin/sh
# Checks 4 million cells that make one overfill of 1 cm. Every fourth cell is 6 cm over the permit,
# so it has a million cores of one half-meter cell each.
set -e

grid() {
  awk -v core="$1" -v rest="$2" 'BEGIN {
    print "ncols 2000\nnrows 2000\nxllcorner 0\nyllcorner 0\ncellsize 0.5"
    for (i = 0; i < 1000; i++) { cored = cored " " core " " rest; plain = plain " " rest " " rest }
    for (i = 0; i < 1000; i++) print cored "\n" plain
  }'
}

grid 50.06 50.01 > survey.asc
grid 50.00 50.00 > permit.asc

check_with_area() {
  echo '{"max_slope": "3H:1V", "min_cover_cm": 30, "tolerance_cm": 5,
    "max_noise_area_m2": '"$1"', "max_noise_depth_cm": 15}' > site.json
  code=0
  "$PROGRAM" survey.asc --permit permit.asc --site site.json > report.txt || code=$?
  tail report.txt
}

check_with_area 1
test "$code" = 0
grep -qxF 'Overfill: none' report.txt
grep -qx 'Overfill  *1  *1,000,000.00  *0.06  *22,500.0000' report.txt

check_with_area 0
test "$code" = 1
grep -qxF 'Overfill: 1 area, 1,000,000.00 m², 22,500.0000 m³' report.txt
test "$(grep -c '^O1\.' report.txt)" = 1000000
grep -qxF 'Result: 1 violation.' report.txt
