import ./samples { brick_at }

fn order_for(count: Int, box: Str, prices: Str, postage: Price = 0) -> Order {
  bricks = List.filled_by(count, layer => brick_at((layer, 0, 0), 1 + layer % 2, 2 - layer % 2))
  Order(bricks, stock.parse(box), Shop { ..shop.parse(prices), postage })
}

test "the stock is used up first, and then the cheapest line" {
  prices = "9 1x2 red @ 7\n5 1x2 red @ 0.1\n0 1x2 red @ 0\n2 1x2 red @ 0.04\n9 1x2 blue @ 0"
  order = order_for(4, "1 1x2 red", prices)
  expect order.lots == shop.parse("2 1x2 red @ 0.04\n1 1x2 red @ 0.10").lots
  expect order.brick_count() == 3 and order.total() == 0.18
}

test "nothing is ordered while the stock lasts, even for free" {
  expect order_for(4, "4 1x2 red", "9 1x2 red @ 0").lots.is_empty()
}

test "a total is exact, even far above the highest price" {
  expect order_for(1001, "", "{Int.max_value()} 1x2 red @ 999999.99").total() == 1000999989.99
}

test "postage is charged once for any bricks, even free ones, and not for none" {
  (used, total) = each((1, "0.00"), (2, "3.50"), (3, "3.60"), (5, "3.80"))
  order = order_for(used, "1 1x2 red", "1 1x2 red @ 0\n9 1x2 red @ 0.10", postage: 3.50)
  expect order.brick_count() == used - 1 and "{order.total()}" == total
}
