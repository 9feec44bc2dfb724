#!/bin/sh
# Plans models of a few thousand cubes, and takes a few bricks out of a box of just those that were
# used. With a shop that sells everything, each has to hold together again within 10 s, for at most
# a quarter more than those bricks cost. It then has to do so on a budget of just what it paid.
set -eu

for color in red white gray; do
  for short in 1 2; do
    for long in $(seq $short 8); do
      printf '9999 %dx%d %s @ 0.%02d\n' $short "$long" $color $((3 + 2 * short * long))
    done
  done
done > shop

# Takes a name, the layers, rows and columns, what's at (z, y, x), and the sizes to build it from.
try_model() {
  awk "BEGIN {
    print \"R = red\nW = white\"; R = \"R\"; W = \"W\"; none = \".\"
    for (z = 0; z < $2; z++) {
      print \"---\"
      for (y = 0; y < $3; y++) {
        row = \"\"
        for (x = 0; x < $4; x++) row = row ($5)
        print row
      }
    }
  }" > model
  for size in $6; do printf '9999 %s red\n9999 %s white\n' "$size" "$size"; done > plenty
  "$PROGRAM" model plenty > plan

  lacking=$(awk '$2 == 9999 {
    lost = int((seen + $1) / 50) - int(seen / 50)
    seen += $1
    split($3, sides, "x")
    cents += lost * (3 + 2 * sides[1] * sides[2])
    print $1 - lost, $3, $4 > "stock"
  } END { print cents }' plan)

  timeout 10 "$PROGRAM" model stock --shop shop > plan || { echo "$1 exits with $?"; exit 1; }
  paid=$(awk '/^Bricks to buy/ { sub(/\./, "", $6); print $6 + 0 }' plan)
  [ "$paid" -gt 0 ] && [ $((4 * paid)) -le $((5 * lacking)) ] ||
    { echo "$1 lacks $lacking cents' worth of bricks, and buys $paid"; exit 1; }

  budget=$(awk '/^Bricks to buy/ { print $6 }' plan)
  timeout 10 "$PROGRAM" model stock --shop shop --budget "$budget" > plan ||
    { echo "$1 exits with $? on a budget of $budget"; exit 1; }
}

usual='1x1 1x2 1x3 1x4 1x6 1x8 2x2 2x3 2x4 2x6 2x8'
try_model block 10 16 20 'R' "$usual"
try_model 'block of 2x4s' 10 20 20 'R' '2x4'
try_model ball 18 18 18 '(z-8.5)^2 + (y-8.5)^2 + (x-8.5)^2 > 81 ? none : x < 9 ? R : W' "$usual"
try_model house 14 24 30 'y > 1 && y < 22 && x > 1 && x < 28 ? none : z % 4 < 2 ? R : W' "$usual"
try_model slab 4 28 32 'z % 2 ? R : W' '1x1 1x2 2x2 2x3 2x4 2x6'
try_model base 2 32 32 'R' '2x2 2x4'
