#!/bin/sh
# With a shop and no budget, no stock leaves more cubes of a large base loose than an empty one.
. "$(dirname "$0")/helpers.sh"
give_way

# Takes the stock's one line, and prints how many cubes are loose.
loose_from() {
  echo "$1" > stock
  "$PROGRAM" model stock --shop shop > plan || [ $? -eq 1 ] || fail "$1 gives no plan"
  grep -q '^Loose sections' plan || fail "$1 gives no list of loose sections"
  awk -F '[(]' '/ from layer / { gsub(/,/, ""); loose += $2 } END { print loose + 0 }' plan
}

# With only these sizes a large base is hard to join, so much depends on where the search starts.
price_list 999999 red 3 '2x2 2x4' > shop
for side in 40 48; do
  draw_block 2 $side $side > model
  from_nothing=$(loose_from '')
  for box in '9999 1x1 red' '9999 2x2 red' '0 2x4 red'; do
    loose=$(loose_from "$box")
    [ "$loose" -le "$from_nothing" ] ||
      fail "${side}x$side has $loose loose from $box, and $from_nothing from nothing"
  done
done
