#!/bin/sh
# Checks the example site with the built program, $PROGRAM. It runs in an empty folder.
set -e

example=$(dirname "$0")/../example
python3 "$example/make_site.py" .

code=0
"$PROGRAM" survey.asc --permit permit.asc --site site.json \
  --waste waste.asc --earlier earlier.asc > report.txt || code=$?
diff "$example/report.txt" report.txt
test "$code" = 1

# A report that can't be written mustn't exit as if it had been.
if [ -w /dev/full ]; then
  code=0
  "$PROGRAM" survey.asc --permit permit.asc --site site.json > /dev/full 2> error.txt || code=$?
  grep -qF 'the report is incomplete' error.txt
  test "$code" = 2
fi
