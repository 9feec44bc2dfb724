import ../shop
import ../stock
import ./fixtures { covered }

// The block has 42 visible cubes, around three hidden ones.
fn hidden_colors(box: Str, prices: Str) -> List<Text> {
  (grid, layout) = covered("RRR RRR RRR/".repeat(5), "")
  bricks = bricks_of(layout, grid, stock.parse(box), shop.parse(prices))
  [13, 22, 31].map(cube => bricks[cube].color)
}

test "a hidden brick is only bought when none of its size is spare" {
  expect hidden_colors("43 1x1 red\n1 1x1 pink", "9 1x1 gray @ 0") == ["red", "pink", "gray"]
}

test "a hidden brick is the cheapest that the visible ones leave" {
  prices = "9 1x1 red @ 4\n9 1x1 tan @ 3\n1 1x1 gray @ 2\n3 1x1 red @ 1\n0 1x1 pink @ 0"
  expect hidden_colors("40 1x1 red", prices) == ["red", "gray", "tan"]
  expect hidden_colors("38 1x1 red", prices) == ["gray", "tan", "tan"]
}
