#!/bin/sh
# Runs large drawings on real threads, and expects the same list at every thread count.
# Each run takes a few seconds at most. One that compared every pair would reach the time limit.
set -e

folder=$(mktemp -d)
trap 'rm -rf "$folder"' EXIT
stet build bench/main.stet -o "$folder/bench"

# Takes a shape, a number of segments, the checksums of its intersections and its cut points, and how
# the output has to begin if that's known. The checksums are from earlier versions, and all but
# raster's from one that used only integers.
check() {
  first=$(STET_CORES=1 timeout 120 "$folder/bench" "$1" "$2")
  case $first in
    "$5"*"checksum $3"*"checksum $4") ;;
    *) echo "$1: expected $5 with checksums $3 and $4, but got $first"; exit 1 ;;
  esac

  for threads in 2 3 8; do
    again=$(STET_CORES=$threads timeout 120 "$folder/bench" "$1" "$2")
    [ "$again" = "$first" ] || { echo "$1: $first on 1 thread, but $again on $threads"; exit 1; }
  done
}

check map 8000000 31bc78177ccd1ba9 1f2ac213440f1fea
check illustration 5000000 30a38ed62a6c7367 5f378d537ab700de
check scatter 2000000 12e0681f179d9008 cc05296b26ed1c57
check wide 1000000 8d032c561ae934a2 418a4f1aebb46385
check roads 2000000 7329586b3cdc221a cd5d27f8dc02468d
check hatching 1000000 20266a09f254fdca da430dd5e6b2f603
check rings 1000000 4597eb697eba01a2 0000000000000000 "0 crossings, 1000000 touches, 0 overlaps"
check fan 1000000 be252deeb1066de7 ba7bb2c79d7d05f0
for shape in steep shallow leaning; do
  check $shape 32000 0000000000000000 0000000000000000 "0 crossings, 0 touches, 0 overlaps"
done
check bundles 250000 7dd00f326141f588 3232bd34c1ac1762
check raster 250000 12531c6d3a79a6f6 29aca9754f374a83 "0 crossings, 0 touches, 124750 overlaps"
check tangle 3000 af06d4bc337195ca 71a94776cf10bd62
check grid 2000 a00397fbd244ec25 e9867ae05b8949f9 "1000000 crossings, 0 touches, 0 overlaps"
check star 1000 c7c6c6d27ba1666d 0ae91c125968ab05 "499500 crossings, 0 touches, 0 overlaps"
