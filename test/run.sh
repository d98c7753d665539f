#!/bin/sh
# Runs the built program, $PROGRAM, in an empty folder.
set -e

printf 'ncols 3\nnrows 1\nxllcorner 0\nyllcorner 0\ncellsize 1\n5 5 5\n' > flat.asc
echo '{"max_slope": "3H:1V", "min_cover_cm": 30}' > site.json
"$PROGRAM" flat.asc --permit flat.asc --site site.json > report
grep -qx "Result: no violations, but cover wasn't checked." report
