#!/bin/sh
# Proves and releases each of README.md's examples, and expects it to print what's shown there.
set -e
. test/importing.sh

# Takes a language and a number, and prints that block of README.md.
block() {
  awk -v fence='```'"$1" -v wanted="$2" '
    /^```/ { is_inside = $0 == fence && ++seen == wanted; next }
    is_inside' "$package/README.md"
}

example_count=$(grep -c '^```stet$' README.md)
for n in $(seq "$example_count"); do
  start "example$n" tool
  block stet "$n" >src/main.stet
  release "$(block text "$n")"
done
