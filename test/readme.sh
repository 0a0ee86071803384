#!/bin/sh
# Runs each example in README.md as a separate program. A comment after a print is what it prints.
set -e
. test/caller.sh

count=$(grep -c '^```stet$' README.md)
for number in $(seq "$count"); do
  awk -v wanted="$number" '/^```/ { inside = /stet/ && ++seen == wanted; next } inside' \
    "$package/README.md" > "$scratch/example"
  new_program "example_$number" < "$scratch/example"
  stet run > "$scratch/printed"
  sed -n 's|.*Console\.print(.*)  // ||p' src/main.stet | diff - "$scratch/printed"
done
