#!/bin/sh
# Cleans large drawings on real threads, and expects the same network at every thread count.
set -e

folder=$(mktemp -d)
trap 'rm -rf "$folder"' EXIT
stet build bench/network.stet -o "$folder/network"

# Takes a shape, a number of segments, its network's checksum and perhaps `loose`. The last run
# checks the rules too.
check() {
  for threads in 1 2 3 8; do
    if [ $threads = 8 ]; then option=check; else option=; fi
    got=$(STET_CORES=$threads timeout 240 "$folder/network" "$1" "$2" $4 $option)
    case $got in
      *"checksum $3") ;;
      *) echo "$1: expected checksum $3, but got $got on $threads threads"; exit 1 ;;
    esac
  done
}

check map 1000000 065547a871a25082
check illustration 300000 6a0410770fb3dc11
check wide 200000 f67fc590f5cf7456
check hatching 200000 b597a0302eecec0b
check rings 200000 cf1cc78d1e5245e0
check fan 50000 c02045b3f87db760
check tangle 2000 310a6792699b0a93
check grid 1000 69136c3d688c0c90
check star 1000 9214e2114c03f22c
check steep 1000 aede224ff5dc6804
check shallow 1000 166cffc620a66f78
check leaning 32000 067cf2a4aff284f1
check bundles 250000 86801c175d3337cf
check raster 250000 0bc4bdae8f4d279d
check markers 300000 e11183a86abaf197
check markers 300000 6c5e6e27a8387497 loose
check sheaf 1000000 9d76a20626d3b8ea loose
check addresses 1000001 4a08a10f325995fc
check trips 1000000 2b6e525442292b2a
check trips 1000000 2b6e525442292b2a loose
check junction 1000000 fda68f0e4e7e009a
check junction 1000000 ba84e974e2ac8ef3 loose

# The largest maps take seconds, so each is only run once.
timeout 240 "$folder/network" map 8000000 | grep "checksum 9bdae7af6808cd8f"
timeout 240 "$folder/network" markers 8000000 loose | grep "checksum b45e1680e9d6a711"
