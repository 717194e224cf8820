#!/bin/bash
# Checks that the time for a drawing with few intersections doesn't grow with the square of its size.
#
# With 32 times the segments, these take 30 to 70 times as long, and the square would be 1,024. It
# counts one thread's processor time, so neither a slow machine nor a busy one changes the ratio much.
set -e

folder=$(mktemp -d)
trap 'rm -rf "$folder"' EXIT

# Runs a shape at a size, and sets `ms`.
run() {
  TIMEFORMAT=%3U
  { time STET_CORES=1 timeout 120 "$folder/bench" "$1" "$2" >"$folder/out" 2>&1; } 2>"$folder/time" ||
    { cat "$folder/out"; echo "$1: it failed, or reached the time limit"; exit 1; }
  ms=$((10#$(tr -cd 0-9 <"$folder/time")))
}

# Takes a shape, the smaller size, and what the larger one has to print.
check() {
  run "$1" "$2"
  small=$ms
  run "$1" $((32 * $2))
  echo "$1: $small ms, and then $ms ms"
  grep -q "$3" "$folder/out" || { echo "$1: expected $3, but got $(cat "$folder/out")"; exit 1; }
  [ "$ms" -le $((160 * (small + 10))) ] || { echo "$1: its time grows too fast"; exit 1; }
}

stet build bench/main.stet -o "$folder/bench"
check hatching 31250 "checksum 20266a09f254fdca"
check rings 31250 "checksum 4597eb697eba01a2"
check fan 31250 "checksum be252deeb1066de7"
for shape in steep shallow leaning; do
  check $shape 31250 "^0 crossings, 0 touches, 0 overlaps"
done
check bundles 250000 "7994756 overlaps, checksum d8f83f7f16b87f0c"
check raster 250000 "3997378 overlaps, checksum 64c318a644f1c088"

stet build bench/network.stet -o "$folder/bench"
check hatching 20000 "checksum e07ff2d3fa61497b"
check rings 20000 "checksum e54d64b8698484ba"
check leaning 20000 "checksum 5740cd63669c3247"
check addresses 1000 "checksum 7862d5b455874941"
check trips 1000 "checksum a16d90d639b7065f"
check junction 1000 "checksum 4e51a0b4d335aaf6"
