#!/bin/sh
# Every slab of two layers with even sides up to 32 holds together in 2x4s and 2x2s, within 10 s.
. "$(dirname "$0")/helpers.sh"

printf '999 2x4 red\n999 2x2 red\n' > stock

try_slab() {
  draw_block 2 "$1" "$2" > "$1x$2.model"
  timeout 10 "$PROGRAM" "$1x$2.model" stock > /dev/null || fail "$1x$2 exits with $?"
}

for lane in 2 4 6 8; do
  for rows in $(seq 2 2 32); do
    for columns in $(seq $lane 8 32); do
      if [ "$rows" -le "$columns" ]; then try_slab "$rows" "$columns"; fi
    done
  done &
done
wait

# No plan can use these, so they mustn't get in the way.
printf '5 %s blue\n' $usual_sizes 4x4 4x6 4x8 6x6 6x8 8x8 >> stock
try_slab 32 32

[ "$(ls ./*.model | wc -l)" -eq 136 ] || fail "not every slab was tried"
