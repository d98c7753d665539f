#!/bin/sh
# Checks 4 million cells that make one overfill of 1 cm. Every fourth cell is 6 cm over the permit,
# so it has a million cores of one half-meter cell each.
set -e
. "$(dirname "$0")/helpers.sh"

grid 2000 2000 0.5 0 0 "50.06 50.01" 50.01 > survey.asc
grid 2000 2000 0.5 0 0 50.00 > permit.asc

limit_noise_area() {
  echo '{"max_slope": "3H:1V", "min_cover_cm": 30, "tolerance_cm": 5,
    "max_noise_area_m2": '"$1"', "max_noise_depth_cm": 15}' > site.json
}

limit_noise_area 1
exits_with 0 survey.asc --permit permit.asc --site site.json > report.txt
tail report.txt
grep -qxF 'Overfill: none' report.txt
grep -qx 'Overfill  *1  *1,000,000.00  *0.06  *22,500.0000' report.txt

limit_noise_area 0
exits_with 1 survey.asc --permit permit.asc --site site.json > report.txt
tail report.txt
grep -qxF 'Overfill: 1 area, 1,000,000.00 m², 22,500.0000 m³' report.txt
test "$(grep -c '^O1\.' report.txt)" = 1000000
grep -qxF 'Result: 1 violation.' report.txt
