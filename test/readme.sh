#!/bin/sh
# Runs the commands in README.md's console blocks with the built program, $PROGRAM, and checks that
# they print just what's shown.
set -e

project=$(cd "$(dirname "$0")/.." && pwd)
mkdir out
ln -s "$PROGRAM" out/tablemap
ln -s "$project/examples" examples

awk '/^```/ { is_inside = ($0 == "```console"); next } is_inside' "$project/README.md" > shown
sed -n 's/^\$ //p' shown > commands
test -s commands

while IFS= read -r command; do
  printf '$ %s\n' "$command"
  sh -c "$command" < /dev/null
done < commands > printed

diff shown printed
