#!/bin/sh
# Runs the benchmark on small files, which take less time than one tick of the clock.
set -eu

folder=$(mktemp -d)
trap 'rm -r "$folder"' EXIT
stet build bench/main.stet -o "$folder/bench"

for size in 1 300 2500; do
  head -c "$size" FORMAT.md > "$folder/input"
  "$folder/bench" "$folder/input" > "$folder/table"
  cat "$folder/table"

  # Each of the four block sizes has a row, with a ratio and two speeds.
  rows=$(grep -Ec '^ +[0-9]+ +[0-9]+\.[0-9]{2}( +[1-9][0-9]*){2}$' "$folder/table" || true)
  if [ "$rows" != 4 ]; then
    echo "a speed for the $size-byte file isn't a positive number"
    exit 1
  fi
done
