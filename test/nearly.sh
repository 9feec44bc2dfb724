#!/bin/sh
# Plans models of a few thousand cubes, and takes a few bricks out of a box of just those that were
# used. With a shop that sells everything, each has to hold together again within 10 s, for at most
# a quarter more than those bricks cost. It then has to do so on a budget of just what it paid.
. "$(dirname "$0")/helpers.sh"

for color in red white gray; do
  price_list 9999 $color 3 '1x1 1x2 1x3 1x4 1x5 1x6 1x7 1x8 2x2 2x3 2x4 2x5 2x6 2x7 2x8'
done > shop

# Takes a name, the sizes to build the model from, and the command that draws it.
try_model() {
  name=$1 sizes=$2
  shift 2
  "$@" > model
  for size in $sizes; do printf '9999 %s red\n9999 %s white\n' "$size" "$size"; done > plenty
  "$PROGRAM" model plenty > plan || fail "$name exits with $? from plenty"

  # The stock lacks every 50th brick of that plan, and this is what those cost in the shop.
  lacking=$(awk '$2 == 9999 {
    lost = int((seen + $1) / 50) - int(seen / 50)
    seen += $1
    split($3, sides, "x")
    cents += lost * (3 + 2 * sides[1] * sides[2])
    print $1 - lost, $3, $4 > "stock"
  } END { print cents }' plan)

  timeout 10 "$PROGRAM" model stock --shop shop > plan || { fail "$name exits with $?"; return; }
  paid=$(cents_paid plan)
  [ "$paid" -gt 0 ] && [ $((4 * paid)) -le $((5 * lacking)) ] ||
    fail "$name lacks $lacking cents' worth of bricks, and buys $paid"

  timeout 10 "$PROGRAM" model stock --shop shop --budget "$(money "$paid")" > plan ||
    fail "$name exits with $? on a budget of $paid cents"
}

try_model block "$usual_sizes" draw_block 10 16 20
try_model 'block of 2x4s' 2x4 draw_block 10 20 20
try_model ball "$usual_sizes" draw_ball 18 'dx < 0 ? R : W'
try_model house "$usual_sizes" \
  draw 14 24 30 'y > 1 && y < 22 && x > 1 && x < 28 ? none : z % 4 < 2 ? R : W'
try_model slab '1x1 1x2 2x2 2x3 2x4 2x6' draw 4 28 32 'z % 2 ? R : W'
try_model base '2x2 2x4' draw_block 2 32 32
