#!/bin/sh
# Checks 4 million cells that make one hollow, whose volume is known: a flat floor of 1,998 by 1,998
# half-meter cells, 7 cm below a notch in its rim.
set -e
. "$(dirname "$0")/helpers.sh"

awk 'BEGIN {
  print "ncols 2000\nnrows 2000\nxllcorner 0\nyllcorner 0\ncellsize 0.5"
  for (i = 0; i < 1998; i++) { rim = rim " 50.10"; floor = floor " 50.00" }
  print "50.07" rim " 50.10"
  for (i = 0; i < 1998; i++) print "50.10" floor " 50.10"
  print "50.10" rim " 50.10"
}' > basin.asc
echo '{"max_slope": "3H:1V", "min_cover_cm": 30}' > site.json

exits_with 1 basin.asc --permit basin.asc --site site.json > report.txt
cat report.txt
grep -qxF 'Hollows: 1 area, 998,001.00 m², 69,860.0700 m³' report.txt
grep -qF 'spills at 50.07 m over 0.250 E, 999.750 N' report.txt
grep -qxF 'Result: 1 violation.' report.txt

# Open the notch down to the floor, and park a truck just inside it. That leaves no hollow, but the
# whole floor may fill to the rim, apart from the truck's cell.
awk 'NR == 6 { $1 = "50.00" } NR == 7 { $2 = "53.00" } { print }' basin.asc > dammed.asc

exits_with 3 dammed.asc --permit basin.asc --site site.json > report.txt
cat report.txt
grep -qxF 'Hollows: none' report.txt
grep -qxF 'Possible hollows: 1 area, 998,000.75 m², 99,800.0750 m³' report.txt
grep -qF 'may fill to 50.10 m' report.txt
