# What the scripts beside this one share. It has no #! line, so it isn't run as a test.

# grid COLUMNS ROWS CELL_SIZE WEST SOUTH PATTERN...
# Prints a grid. A pattern is one or more heights, which are repeated to fill a row, and the rows
# take the patterns in turn.
grid() {
  printf 'ncols %s\nnrows %s\ncellsize %s\nxllcorner %s\nyllcorner %s\n' "$1" "$2" "$3" "$4" "$5"
  awk 'BEGIN {
    patterns = ARGC - 6
    for (p = 0; p < patterns; p++) {
      count = split(ARGV[6 + p], heights)
      for (i = 0; i < ARGV[1] + 0; i++) row[p] = row[p] " " heights[i % count + 1]
    }
    for (i = 0; i < ARGV[2] + 0; i++) print row[i % patterns]
  }' "$@"
}

# exits_with CODE ARGUMENT...
# Runs the built program, and fails unless it exits with this code.
exits_with() {
  expected=$1
  shift
  code=0
  "$PROGRAM" "$@" || code=$?
  if [ "$code" != "$expected" ]; then
    echo "expected exit code $expected, but got $code" >&2
    return 1
  fi
}
