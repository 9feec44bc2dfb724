#!/bin/sh
# Plans models that only hold together with bought bricks, from a shop that has plenty.
set -eu

# Takes the layers, rows and columns.
draw_block() {
  awk -v layers="$1" -v rows="$2" -v columns="$3" 'BEGIN {
    while (length(row) < columns) row = row "R"
    print "R = red"
    for (y = 0; y < layers * rows; y++) print (y % rows ? "" : "---\n") row
  }' > model
}

sell() {
  for size in "$@"; do
    printf '999999 %s red @ 0.%02d\n' "$size" $((3 + 2 * ${size%x*} * ${size#*x}))
  done > shop
}

: > failures

# Takes the block's three sides, the most to pay in cents, and the counts and sizes in stock.
expect_joined() {
  draw_block "$1" "$2" "$3"
  name="$1x$2x$3 from $5" most=$4
  shift 4
  printf '%s red\n' "$@" > stock
  "$PROGRAM" model stock --shop shop > plan || echo "$name exits with $?" >> failures
  paid=$(awk '/^Bricks to buy/ { sub(/\./, "", $6); print $6 + 0 }' plan)
  [ "$paid" -le "$most" ] || echo "$name costs $paid cents" >> failures
}

sell 1x1 1x2 1x3 1x4 1x6 1x8 2x2 2x3 2x4 2x6 2x8
expect_joined 2 48 48 9500 '4608 1x1'
expect_joined 2 48 48 6500 '4000 1x1' '300 1x2' '50 2x2' '50 2x4'
expect_joined 30 30 30 6000 '27000 1x1'

# These may cost what all their studs would at the shop's best rate, which is 0.35 for 16.
expect_joined 2 36 36 5670 '2592 1x1'
expect_joined 2 64 64 17920 '8192 1x1'

draw_block 2 12 24
: > stock
"$PROGRAM" model stock --shop shop --postage 3.50 --budget 16.13 > plan ||
  echo "12x24 exits with $? on a budget of its quote" >> failures

awk 'BEGIN {
  print "A = red\nB = white"
  for (z = -7.5; z < 8; z++) {
    print "---"
    for (y = -7.5; y < 8; y++) {
      row = ""
      for (x = -7.5; x < 8; x++) row = row (x*x + y*y + z*z > 64 ? "." : z < 0 ? "B" : "A")
      print row
    }
  }
}' > model

skin='13 1x1 26 1x2 9 1x3 15 1x4 17 2x2 9 2x3 15 2x4 4 1x6 2 2x6'
core='62 1x1 123 1x2 41 1x3 72 1x4 82 2x2 41 2x3 72 2x4 16 1x6 6 2x6'
{ printf '%s %s white\n' $skin; printf '%s %s gray\n' $core; printf '%s %s red\n' $skin; } > stock
for color in gray red white; do
  if [ $color = gray ]; then base=2; else base=3; fi
  for size in 1x1 1x2 1x3 1x4 2x2 2x3 2x4 1x6 2x6 1x8 2x8; do
    printf '5000 %s %s @ 0.%02d\n' $size $color $((base + 2 * ${size%x*} * ${size#*x}))
  done
done > shop

"$PROGRAM" model stock --shop shop --budget 0.22 > plan ||
  echo "the ball exits with $? on a budget of its quote" >> failures

"$PROGRAM" model stock --shop shop --budget 0.01 2>&1 | grep -q 'the lowest total was 0.22' ||
  echo "the ball's lowest total isn't its quote" >> failures

# Takes the stock's one line, and prints how many cubes are loose.
loose_from() {
  echo "$1" > stock
  "$PROGRAM" model stock --shop shop > plan || [ $? -eq 1 ] || echo "$1 gives no plan" >> failures
  awk -F '[(]' '/ from layer / { gsub(/,/, ""); loose += $2 } END { print loose + 0 }' plan
}

# With only these sizes a large base is hard to join, so much depends on where the search starts.
sell 2x2 2x4
for side in 40 48; do
  draw_block 2 $side $side
  from_nothing=$(loose_from '')
  for box in '9999 1x1 red' '9999 2x2 red' '0 2x4 red'; do
    loose=$(loose_from "$box")
    [ "$loose" -le "$from_nothing" ] ||
      echo "${side}x$side has $loose loose from $box, and $from_nothing from nothing" >> failures
  done
done

cat failures
[ ! -s failures ]
