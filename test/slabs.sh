#!/bin/sh
# Every slab of two layers with even sides up to 32 holds together in 2x4s and 2x2s, within 10 s.
set -eu

printf '999 2x4 red\n999 2x2 red\n' > stock

try_slab() {
  awk -v rows="$1" -v columns="$2" 'BEGIN {
    while (length(row) < columns) row = row "R"
    print "R = red"
    for (y = 0; y < 2 * rows; y++) print (y % rows ? "" : "---\n") row
  }' > "$1x$2.model"
  timeout 10 "$PROGRAM" "$1x$2.model" stock > /dev/null || echo "$1x$2 exits with $?" >> failures
}

: > failures
for lane in 2 4 6 8; do
  for rows in $(seq 2 2 32); do
    for columns in $(seq $lane 8 32); do
      if [ "$rows" -le "$columns" ]; then try_slab "$rows" "$columns"; fi
    done
  done &
done
wait

# No plan can use these, so they mustn't get in the way.
printf '5 %s blue\n' 1x1 1x2 1x3 1x4 1x6 1x8 2x2 2x3 2x4 2x6 2x8 4x4 4x6 4x8 6x6 6x8 8x8 >> stock
try_slab 32 32

cat failures
[ ! -s failures ] && [ "$(ls ./*.model | wc -l)" -eq 136 ]
