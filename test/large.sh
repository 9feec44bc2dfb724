#!/bin/sh
# Plans the example, and then a ball of 113,000 cubes whose core has to come from gray bricks.
set -eu

examples=$(dirname "$0")/../examples
"$PROGRAM" "$examples/duck.model" "$examples/box.stock" > plan
grep -qx 'Loose sections: none' plan

awk 'BEGIN {
  print "R = red\nW = white"
  for (z = -29.5; z < 30; z++) {
    print "---"
    for (y = -29.5; y < 30; y++) {
      row = ""
      for (x = -29.5; x < 30; x++) row = row (x*x + y*y + z*z > 900 ? "." : x*y > 0 ? "R" : "W")
      print row
    }
  }
}' > model

for size in 1x1 1x2 1x3 1x4 2x2 2x3 2x4; do
  printf '600 %s red\n600 %s white\n4000 %s gray\n' $size $size $size
done > stock

"$PROGRAM" model stock > plan
grep -qx 'Loose sections: none' plan

cubes=$(grep -v = model | tr -cd RW | wc -c)
studs=$(awk '/^Bricks used/ { listing = 1 }
  listing && split($3, sides, "x") == 2 { total += $1 * sides[1] * sides[2] }
  END { print total }' plan)
[ "$studs" -eq "$cubes" ] || { echo "$studs studs are listed for $cubes cubes"; exit 1; }

"$PROGRAM" model stock | cmp - plan

# Expects the list to charge for just the plan's tan bricks, and this many cents of postage.
expect_bill() {
  bought=$(awk '$2 == 0 && $4 == "tan" { total += $1 } END { print total }' plan)
  cents=$((bought * 5 + $1))
  grep -qx "Bricks to buy: $bought, for $(money $cents)" plan ||
    { echo "expected $bought bricks for $cents cents, but got: $(grep 'to buy' plan)"; exit 1; }
}

money() { printf '%d.%02d' $(($1 / 100)) $(($1 % 100)); }

# Without the gray bricks, most of the core has to be bought, in the cheaper of two colors.
grep -v gray stock > small.stock
sed -n 's/gray/gray @ 0.07/p' stock > shop
sed -n 's/4000\(.*\)gray/99999\1tan @ 0.05/p' stock >> shop
"$PROGRAM" model small.stock --shop shop > plan
expect_bill 0

# Postage is added once, however many bricks are bought, and a budget of just that much will do.
budget=$((cents + 350))
"$PROGRAM" model small.stock --shop shop --postage 3.50 --budget "$(money $budget)" > plan
expect_bill 350
[ "$cents" -eq "$budget" ]
[ "$(grep postage plan)" = '  postage 3.50' ]
