import random
import ./fixtures { covered }
import ./supply { Need }

test "prices that were raised come back down, even if the overdraft stays" {
  (grid, layout) = covered("RRR", "9 1x2 red")
  single = Need { shape: 0, color: 0 }
  var search = Search { layout, rng: random.new(1) }
  balance(edit search, grid, 500)
  expect search.layout.supply.overdraft > 0
  expect search.layout.supply.surcharge(single) == layout.supply.surcharge(single)
}
