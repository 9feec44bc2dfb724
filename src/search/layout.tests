import ./fixtures { covered }

// What it costs to lay the first brick in the top layer, where only 1x2 bricks are in stock.
fn cost_on_top(layers: Str) -> Int {
  (grid, start) = covered(layers, "9 1x2 red")
  piece = start.piece_at(4) else panic("the model is covered")
  var layout = copy start
  layout.lift(grid, piece)
  layout.cost(grid, piece)
}

test "bridging one stud's length of joint is worth one more brick, but not two" {
  brick = cost_on_top("RRRR/RR")
  joint = cost_on_top("RRRR/RRRR") - brick
  expect brick < joint < 2 * brick
}
