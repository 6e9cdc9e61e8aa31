#!/bin/sh
# Runs each example in README.md as it's shown, and checks that it prints what its comments say.
set -e
. test/support/importer.sh

examples=$(grep -c '^```stet$' "$package/README.md")
for number in $(seq "$examples"); do
  awk -v wanted="$number" '/^```/ { inside = ($0 == "```stet" && ++seen == wanted); next } inside' \
    "$package/README.md" > src/main.stet
  stet run > printed
  sed -n 's|.*Console.print.*  // ||p' src/main.stet | diff - printed
done
