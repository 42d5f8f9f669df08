#!/bin/sh
# Takes many objects, a long list and a large model through the built program, $PROGRAM.
set -e

count=${COUNT:-50000}
entities=${ENTITIES:-2000}

# Each entity refers to the next, so their tables form one long cycle.
awk -v entities="$entities" 'BEGIN {
  print "value Line { note: text?, counts: list<int> }"
  for (i = 0; i < entities; i++)
    printf "entity E%d { key id: int, next: E%d?, lines: list<Line> }\n", i, (i + 1) % entities
}' > model

# The objects are written just as rebuild prints them. The first has a long list.
awk -v count="$count" -v entities="$entities" 'BEGIN {
  print "["
  for (i = 0; i < count; i++) {
    printf "  {\"$type\": \"E%d\", \"id\": %d, \"next\": null, ", i * entities / count, i
    printf "\"lines\": [{\"note\": \"n%d\", \"counts\": [", i
    for (n = i ? 2 : count; n > 0; n--) printf "%d, ", n
    printf "0]}]}%s\n", i + 1 < count ? "," : ""
  }
  print "]"
}' > objects

"$PROGRAM" tables model > tables
test "$(grep -c '^ALTER TABLE' tables)" = "$entities"

"$PROGRAM" split model objects > rows
"$PROGRAM" rebuild model rows > rebuilt
cmp objects rebuilt

"$PROGRAM" split model objects --sql > inserts
test "$(grep -c '^  (' inserts)" = $((6 * count - 2))

"$PROGRAM" check model objects > report
tail -n 1 report | grep -q 'came back the same'
