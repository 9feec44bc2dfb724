import random
import ../samples { model_of, random_layers }
import ../stock
import ../validity
import ./fixtures { covered, piece_sizes }
import ./paint
import ./survey { survey }

// The pieces' sizes after an exchange at the first cube, or none if it's refused.
fn exchanged(layers: Str, box: Str) -> List<Int>? {
  (grid, layout) = covered(layers, box)
  expect layout.supply.overdraft == 0
  var search = Search { layout, rng: random.new(1) }
  above = grid.cubes[0].above else panic("the model has two layers")
  if exchange_layers(edit search, grid, 0, above) { return piece_sizes(search.layout) }
  expect search.layout.pieces == layout.pieces
  none
}

const plenty = "99 1x2 red\n99 1x1 red\n99 1x2 blue\n99 1x1 blue"

test "a chain changes layers, and nothing else does" {
  expect piece_sizes(covered("RRR.RRR/BBB.BBB/RR", plenty).1) == [2, 1, 2, 1, 1, 2, 1, 2, 2]
  expect exchanged("RRR.RRR/BBB.BBB/RR", plenty) == [1, 2, 2, 1, 2, 1, 1, 2, 2]
}

test "an exchange is refused if a piece would stick out, mix colors or be out of stock" {
  expect exchanged("RRRR/RRR", plenty) is none
  expect exchanged("RRR/RBB", plenty) is none
  expect exchanged("RR/BB", "1 1x2 red\n2 1x1 blue") is none
}

test "exchanges keep the plan valid, and every cube in its section" (seed: Int) {
  var rng = random.new(seed)
  layers = random_layers((3, 3, 3), "RRRRRRRRB.", edit rng, start: "R")
  box = "3 2x2 red\n9 1x2 red\n1 1x2 blue\n27 1x1 red\n27 1x1 blue"
  (grid, layout) = covered(layers, box)
  sections = survey(layout, grid).labels(grid.cubes.size)
  var search = Search { layout, rng }
  for index, cube in grid.cubes {
    other = [cube.below, cube.above][search.rng.below(2)] else continue
    _ = exchange_layers(edit search, grid, index, other)
  }

  expect survey(search.layout, grid).labels(grid.cubes.size) == sections
  bricks = paint.bricks_of(search.layout, grid, stock.parse(box))
  expect validity.are_valid(bricks, model_of(layers), stock.parse(box))
}
