#!/bin/sh
# Runs the built program, $PROGRAM, in an empty folder.
set -e

printf 'ncols 3\nnrows 1\nxllcorner 0\nyllcorner 0\ncellsize 1\n0 -9999 2\n' > survey.asc
test "$("$PROGRAM" survey.asc)" = "3 cells, 1 unsurveyed"
