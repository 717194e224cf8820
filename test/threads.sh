#!/bin/sh
# Runs large drawings on real threads, and expects the same list at every thread count.
# Each run takes a few seconds at most. One that compared every pair would reach the time limit.
set -e

folder=$(mktemp -d)
trap 'rm -rf "$folder"' EXIT
stet build bench/main.stet -o "$folder/bench"

# Takes a shape, a number of segments, and how the output has to begin if that's known.
check() {
  first=$(STET_CORES=1 timeout 120 "$folder/bench" "$1" "$2")
  case $first in
    "$3"*) ;;
    *) echo "$1: expected $3, but got $first"; exit 1 ;;
  esac

  for threads in 2 3 8; do
    again=$(STET_CORES=$threads timeout 120 "$folder/bench" "$1" "$2")
    [ "$again" = "$first" ] || { echo "$1: $first on 1 thread, but $again on $threads"; exit 1; }
  done
}

check map 1000000
check illustration 1000000
check scatter 2000000
check wide 1000000
check roads 2000000
check hatching 1000000
check rings 1000000 "0 crossings, 1000000 touches, 0 overlaps"
check fan 1000000
check tangle 3000
check grid 2000 "1000000 crossings, 0 touches, 0 overlaps"
check star 1000 "499500 crossings, 0 touches, 0 overlaps"
