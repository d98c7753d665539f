#!/bin/sh
# Checks grids of 4 million half-meter cells that each lie somewhere else. The survey sees 1,500 by
# 1,000 cells of the permit, and 500 by 500 of those are in the waste and the earlier survey too.
set -e
. "$(dirname "$0")/helpers.sh"

grid 2000 2000 0.5 0 0 50.00 > survey.asc
grid 2000 2000 0.5 -250 500 50.00 > permit.asc
grid 2000 2000 0.5 500 -250 49.70 > waste.asc
echo '{"max_slope": "3H:1V", "min_cover_cm": 30}' > site.json

exits_with 3 survey.asc --permit permit.asc --site site.json \
  --waste waste.asc --earlier waste.asc > report.txt
cat report.txt
grep -qxF 'Footprint  1,000,000.00 m², with cover checked on 62,500.00 m²' report.txt
grep -qxF 'Unsurveyed: 1 area, 625,000.00 m²' report.txt
grep -qx 'waste.asc  *62,500.00  *18,750.0000  *0.0000  *93,750.0000' report.txt

exits_with 3 survey.asc --permit permit.asc --site site.json --svg > plan.svg
grep -qF '>2500 x 3000 cells of 0.50 m from -250.000 E, 0.000 N.' plan.svg
