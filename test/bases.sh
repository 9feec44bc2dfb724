#!/bin/sh
# Draws ragged bases of two layers, and expects each to hold together.
#
# A base is the squares of a winding path. So it has such a plan: a long brick joins each square to
# the next, in one layer and then the other, and a square brick finishes each end.
. "$(dirname "$0")/helpers.sh"

# Takes a seed, the side of a square, and the top layer's letter.
draw_base() {
  awk -v seed="$1" -v side="$2" -v top="$3" '
  function below(n) { seed = seed * 16807 % 2147483647; return seed % n }
  function is_free(y, x) { return 0 <= y && y < size && 0 <= x && x < size && !((y, x) in taken) }
  function put(at, y, x) { ys[at] = y; xs[at] = x; taken[y, x] = 1 }
  BEGIN {
    size = 8 + below(7)
    for (count = 0; count < size; count++) put(count, int(size / 2), count)

    # The path grows by detours, each of which pushes one of its steps sideways.
    for (tries = 0; tries < 4 * size * size; tries++) {
      at = below(count - 1); sign = 2 * below(2) - 1
      dy = sign * (xs[at + 1] - xs[at]); dx = sign * (ys[at + 1] - ys[at])
      if (!is_free(ys[at] + dy, xs[at] + dx) || !is_free(ys[at + 1] + dy, xs[at + 1] + dx)) continue
      for (i = count - 1; i > at; i--) put(i + 2, ys[i], xs[i])
      put(at + 1, ys[at] + dy, xs[at] + dx)
      put(at + 2, ys[at + 3] + dy, xs[at + 3] + dx)
      count += 2
    }

    print "R = red\nB = blue"
    for (layer = 0; layer < 2; layer++) {
      print "---"
      for (y = 0; y < size * side; y++) {
        row = ""
        for (x = 0; x < size * side; x++)
          row = row (is_free(int(y / side), int(x / side)) ? "." : layer ? top : "R")
        print row
      }
    }
  }'
}

for seed in $(seq 1 24); do
  side=$((seed % 4 ? 2 : 1))
  if [ $((seed % 3)) -eq 0 ]; then top=B; else top=R; fi
  draw_base "$seed" $side $top > model
  for size in ${side}x$((2 * side)) ${side}x$side; do
    printf '999 %s red\n999 %s blue\n' $size $size
  done > stock

  "$PROGRAM" model stock > plan || fail "base $seed exits with $?"
done
