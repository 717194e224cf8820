#!/bin/sh
# Adds the package to new projects as README.md says, and proves and releases each with no other
# step. An importer proves some of the package's claims again, and can fail where the package didn't.
set -e

package=$PWD
folder=$(mktemp -d)
trap 'rm -rf "$folder"' EXIT

# Runs stet, and shows what it said only if it fails.
quietly() {
  stet "$@" >"$folder/log" 2>&1 </dev/null ||
    { cat "$folder/log"; echo "${PWD##*/}: stet $* failed"; exit 1; }
}

# Takes a name and a starter, and goes to a new project that has added the package.
start() {
  cd "$folder"
  quietly new "$1" "$2"
  cd "$1"
  rm -f src/* test/*
  quietly add "$package" me/crossings
}

# Takes what the program has to print.
release() {
  quietly prove
  quietly release
  got=$(out/main)
  [ "$got" = "$1" ] || { echo "${PWD##*/}: expected $1, but got $got"; exit 1; }
}

# Takes a language and a number, and prints that block of README.md.
block() {
  awk -v fence='```'"$1" -v wanted="$2" '
    /^```/ { is_inside = $0 == fence && ++seen == wanted; next }
    is_inside' "$package/README.md"
}

example_count=$(grep -c '^```stet$' README.md)
for n in $(seq "$example_count"); do
  start "example$n" tool
  block stet "$n" >src/main.stet
  release "$(block text "$n")"
done
