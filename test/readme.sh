#!/bin/sh
# Runs each example in README.md. Every line that one prints ends with the result of a check.
set -eu

# They go inside the project, where the package is imported as plain `squeeze`.
mkdir -p tmp
folder=$(mktemp -d tmp/readme_XXXXXX)
trap 'rm -r "$folder"' EXIT

awk -v folder="$folder" '
  /^```$/ { file = "" }
  file { sub(/^import local\/squeeze$/, "import squeeze"); print > file }
  /^```stet$/ { file = folder "/line_" NR ".stet" }
' README.md

for example in "$folder"/*.stet; do
  stet run "$example" > "$folder/printed"
  cat "$folder/printed"
  if [ ! -s "$folder/printed" ] || grep -qv ': true$' "$folder/printed"; then
    echo "the example at $(basename "$example" .stet) of README.md doesn't pass its checks"
    exit 1
  fi
done
