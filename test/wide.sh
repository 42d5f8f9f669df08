#!/bin/bash
# Checks that the built program, $PROGRAM, takes about as long on wide rows and objects as on narrow
# ones with as many cells, whatever makes them wide, and whatever order their members are in.
set -e

cells=${CELLS:-400000}
narrow=24
wide=1596

# Writes the files model and objects, for a kind of model and a number of columns.
generate() {
  awk -v kind="$1" -v width="$2" -v cells="$cells" '
    # Joins `count` copies of the text, each with its own number for any # in it.
    function each(text, count,    all, one, i) {
      for (i = 0; i < count; i++) {
        one = text
        gsub(/#/, sprintf("%04d", i), one)
        all = all one
      }
      return all
    }

    function declare(text) { print text > "model" }

    BEGIN {
      types = 1
      members = each(", \"f#\": 0", width)
      if (kind == "subtypes") {
        types = width / 6
        declare("abstract entity Top stored as single { key id: int }")
        for (t = 0; t < types; t++) declare("entity A" t " extends Top { " each("f#: int ", 6) "}")
        members = each(", \"f#\": 0", 6)
      } else if (kind == "fields") {
        declare("entity A0 { key id: int " each("f#: int? g#: int? ", width / 2) "}")
        members = each(", \"f#\": 0", width / 2)
      } else if (kind == "values") {
        declare("value V { " each("f#: int ", width) "} entity A0 { key id: int, v: list<V> }")
        members = ", \"v\": [{" substr(members, 3) "}]"
      } else if (kind == "inverses") {
        declare("entity A0 { key id: int " each("g#: set<A0> inverse of f# ", width))
        declare(each("f#: A0? ", width) "}")
        members = each(", \"g#\": []", width)
      } else if (kind == "ancestors") {
        declare("entity A" width " stored as single { key id: int }")
        for (t = 1; t < width; t++) declare("entity A" t " extends A" (t + 1) " {}")
        declare("entity A0 extends A1 { " each("f#: A" width " ", width) "}")
      }

      for (i = 0; i < cells / width; i++) {
        printf "%s{\"$type\": \"A%d\", \"id\": %d", i ? "," : "[", i % types, i
        print members "}"
      }
      print "]"
    }' > objects
}

# Gives the cells of each row an order of their own.
shuffle() {
  awk -F '[{}]' '
    NF < 3 { print; next }
    {
      printf "{"
      for (left = split($2, cells, ", "); left > 0; left--) {
        at = 1 + int(rand() * left) % left
        printf "%s%s", cells[at], (left > 1 ? ", " : "}" $3 "\n")
        cells[at] = cells[left]
      }
    }'
}

# Runs a command from one file to another, and notes its processor time in milliseconds.
declare -A took
measure() {
  local TIMEFORMAT='%3U %3S'
  { time "$PROGRAM" "$1" model "$2" > "$3" 2>&3; } 3>&2 2> seconds
  took[$1,$width]=$(tr -d ., < seconds | awk '{ print $1 + $2 }')
}

status=0
for kind in subtypes fields values inverses ancestors; do
  for width in $narrow $wide; do
    generate $kind $width
    measure split objects rows
    shuffle < rows > shuffled
    measure rebuild shuffled rebuilt
    measure check objects report
    "$PROGRAM" split model rebuilt | cmp - rows
  done

  for command in split rebuild check; do
    if_narrow=${took[$command,$narrow]} if_wide=${took[$command,$wide]}
    echo "$kind, $command: $if_narrow ms if narrow, $if_wide ms if wide"
    if ((if_wide > 3 * if_narrow + 100)); then status=1; fi
  done
done

exit $status
