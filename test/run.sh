#!/bin/sh
# Checks the example site with the built program, $PROGRAM. It runs in an empty folder.
set -e
. "$(dirname "$0")/helpers.sh"

example=$(dirname "$0")/../example
python3 "$example/make_site.py" .

exits_with 1 survey.asc --permit permit.asc --site site.json \
  --waste waste.asc --earlier earlier.asc > report.txt
diff "$example/report.txt" report.txt

# A report that can't be written mustn't exit as if it had been.
if [ -w /dev/full ]; then
  exits_with 2 survey.asc --permit permit.asc --site site.json > /dev/full 2> error.txt
  grep -qF 'the report is incomplete' error.txt
fi
