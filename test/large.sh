#!/bin/sh
# Plans the example, and then a ball of 113,000 cubes whose core has to come from gray bricks.
. "$(dirname "$0")/helpers.sh"

expect_one_piece() {
  "$PROGRAM" "$1" "$2" > plan || fail "$1 exits with $?"
  grep -qx 'Loose sections: none' plan || fail "$1 has loose sections"
}

examples=$(dirname "$0")/../examples
expect_one_piece "$examples/duck.model" "$examples/box.stock"

draw_ball 60 'dx * dy > 0 ? R : W' > model
for size in 1x1 1x2 1x3 1x4 2x2 2x3 2x4; do
  printf '600 %s red\n600 %s white\n4000 %s gray\n' $size $size $size
done > stock

expect_one_piece model stock

cubes=$(grep -v = model | tr -cd RW | wc -c)
studs=$(awk '/^Bricks used/ { listing = 1 }
  listing && split($3, sides, "x") == 2 { total += $1 * sides[1] * sides[2] }
  END { print total }' plan)
[ "$studs" -eq "$cubes" ] || fail "$studs studs are listed for $cubes cubes"

"$PROGRAM" model stock | cmp - plan || fail "a second run gives another plan"

# Expects the list to charge for just the plan's tan bricks, and this many cents of postage.
expect_bill() {
  bought=$(awk '$2 == 0 && $4 == "tan" { total += $1 } END { print total }' plan)
  cents=$((bought * 5 + $1))
  grep -qx "Bricks to buy: $bought, for $(money $cents)" plan ||
    fail "expected $bought bricks for $cents cents, but got: $(grep 'to buy' plan)"
}

# Without the gray bricks, most of the core has to be bought, in the cheaper of two colors.
grep -v gray stock > small.stock
sed -n 's/gray/gray @ 0.07/p' stock > shop
sed -n 's/4000\(.*\)gray/99999\1tan @ 0.05/p' stock >> shop
"$PROGRAM" model small.stock --shop shop > plan || fail "buying the core exits with $?"
expect_bill 0

# Postage is added once, however many bricks are bought, and a budget of just that much will do.
budget=$((cents + 350))
"$PROGRAM" model small.stock --shop shop --postage 3.50 --budget "$(money $budget)" > plan ||
  fail "buying the core on a budget exits with $?"
expect_bill 350
[ "$cents" -eq "$budget" ] || fail "a budget of $budget cents gives a total of $cents"
[ "$(grep postage plan)" = '  postage 3.50' ] || fail "the postage isn't listed just once"
