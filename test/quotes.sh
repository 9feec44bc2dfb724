#!/bin/sh
# A budget of the total that's quoted with none is enough, and a lower one is told that total.
. "$(dirname "$0")/helpers.sh"
give_way

draw_block 2 12 24 > model
: > stock
price_list 999999 red 3 "$usual_sizes" > shop
"$PROGRAM" model stock --shop shop --postage 3.50 --budget 16.13 > plan ||
  fail "12x24 exits with $? on a budget of its quote"

draw_ball 16 'dz < 0 ? W : R' > model
skin='13 1x1 26 1x2 9 1x3 15 1x4 17 2x2 9 2x3 15 2x4 4 1x6 2 2x6'
core='62 1x1 123 1x2 41 1x3 72 1x4 82 2x2 41 2x3 72 2x4 16 1x6 6 2x6'
{ printf '%s %s white\n' $skin; printf '%s %s gray\n' $core; printf '%s %s red\n' $skin; } > stock
sizes='1x1 1x2 1x3 1x4 2x2 2x3 2x4 1x6 2x6 1x8 2x8'
{
  price_list 5000 gray 2 "$sizes"
  price_list 5000 red 3 "$sizes"
  price_list 5000 white 3 "$sizes"
} > shop

"$PROGRAM" model stock --shop shop --budget 0.22 > plan ||
  fail "the ball exits with $? on a budget of its quote"

"$PROGRAM" model stock --shop shop --budget 0.01 2>&1 | grep -q 'the lowest total was 0.22' ||
  fail "the ball's lowest total isn't its quote"
