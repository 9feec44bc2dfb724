#!/bin/sh
# Plans models that only hold together with bought bricks, from a shop that has plenty.
. "$(dirname "$0")/helpers.sh"
give_way

price_list 999999 red 3 "$usual_sizes" > shop

# Takes the block's three sides, the most to pay in cents, and the counts and sizes in stock.
expect_joined() {
  draw_block "$1" "$2" "$3" > model
  name="$1x$2x$3 from $5" most=$4
  shift 4
  printf '%s red\n' "$@" > stock
  "$PROGRAM" model stock --shop shop > plan || fail "$name exits with $?"
  paid=$(cents_paid plan)
  [ "$paid" -le "$most" ] || fail "$name costs $paid cents"
}

expect_joined 2 48 48 9500 '4608 1x1'
expect_joined 2 48 48 6500 '4000 1x1' '300 1x2' '50 2x2' '50 2x4'
expect_joined 30 30 30 6000 '27000 1x1'

# These may cost what all their studs would at the shop's best rate, which is 0.35 for 16.
expect_joined 2 36 36 5670 '2592 1x1'
expect_joined 2 64 64 17920 '8192 1x1'
