#!/bin/bash
# Checks that the built program, $PROGRAM, takes about as long on wide rows as on narrow ones.
set -e

cells=${CELLS:-600000}

# Writes the files model and objects, for this many cells in rows of about this many columns.
generate() {
  awk -v width="$1" -v cells="$cells" '
    # Joins the numbers below `count`, each put in the format.
    function each(format, count,    text, i) {
      for (i = 0; i < count; i++) text = text sprintf(format, i)
      return text
    }

    BEGIN {
      types = int(width / 6)
      print "abstract entity A stored as single { key id: int }" > "model"
      for (t = 0; t < types; t++) print "entity A" t " extends A {", each("f%04d: int ", 6), "}" > "model"

      for (i = 0; i < cells / width; i++) {
        printf "%s{\"$type\": \"A%d\", \"id\": %d%s}\n", i ? "," : "[", i % types, i, each(", \"f%04d\": 7", 6)
      }
      print "]"
    }' > objects
}

# Runs a command on the model and a file, and prints the milliseconds of processor time that it took.
measure() {
  local TIMEFORMAT='%3U %3S'
  { time "$PROGRAM" "$1" model "$2" > out 2>&3; } 3>&2 2> seconds || exit 1
  tr -d ., < seconds | awk '{ print $1 + $2 }'
}

for width in 24 1596; do
  generate "$width"
  "$PROGRAM" split model objects > rows
  took[width]=$(measure rebuild rows)
done

echo "rebuild: ${took[24]} ms if narrow, ${took[1596]} ms if wide"
test "${took[1596]}" -le $((3 * took[24] + 100))
