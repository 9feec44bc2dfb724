import ./samples { brick_at, model_of }
import ./stock

fn passes(bricks: [Brick], layers: Str, box: Str = "9 1x1 red\n9 1x2 red\n9 1x2 blue") -> Bool {
  are_valid(bricks, model_of(layers), stock.parse(box))
}

test "a gap, an overhang, a collision and a wrong color are each refused" {
  pair = brick_at((0, 0, 0), 1, 2)
  expect passes([pair], "RR")
  expect not passes([pair], "RRR")
  expect not passes([pair], "R")
  expect not passes([pair, brick_at((0, 0, 1), 1, 1)], "RR")
  expect not passes([pair], "RB")
}

test "a turned brick comes from the same stock" {
  bricks = [brick_at((0, 0, 0), 1, 2), brick_at((0, 0, 2), 2, 1)]
  expect passes(bricks, "RRR ..R", "2 1x2 red")
  expect not passes(bricks, "RRR ..R", "1 1x2 red\n1 1x2 blue")
}

test "a hidden cube may be any color, until its lid comes off" {
  open_box = [
    brick_at((0, 0, 0), 3, 3),
    brick_at((1, 0, 0), 1, 3),
    brick_at((1, 1, 0), 1, 1),
    brick_at((1, 1, 1), 1, 1, "pink"),
    brick_at((1, 1, 2), 1, 1),
    brick_at((1, 2, 0), 1, 3),
  ]
  box = "2 3x3 red\n2 1x3 red\n2 1x1 red\n1 1x1 pink"
  expect passes(open_box + [brick_at((2, 0, 0), 3, 3)], "RRR RRR RRR/RRR RRR RRR/RRR RRR RRR", box)
  expect not passes(open_box, "RRR RRR RRR/RRR RRR RRR", box)
}
