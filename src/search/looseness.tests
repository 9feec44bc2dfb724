import random
import ../samples { random_layers }
import ../sections
import ../stock
import ./fixtures { covered }
import ./paint

const box = "999 1x1 red\n999 1x2 red\n999 1x1 blue"

test "measuring every piece agrees with the proved sections" (seed: u16) {
  var rng = random.new(seed)
  layers = random_layers((4, 3, 4), "RRRB.", edit rng, start: "R")
  (grid, layout) = covered(layers, box)
  groups = sections.split(paint.bricks_of(layout, grid, stock.parse(box)))
  expect measure(layout, grid, layout.laid_pieces()).sections == groups.size
  expect total_looseness(layout, grid)
    == groups[1..].sum(section => section.cube_count() + section_weight)
}

test "a loose post is measured without walking the long wall beside it" {
  row = "B" + "R".repeat(400)
  (grid, layout) = covered("{row}/{row}", box)
  found = measure(layout, grid, layout.pieces[..2].filter_map(piece => piece))
  expect found.looseness == 2 + section_weight and found.pieces_visited < 10
}

test "a chain's first and last pieces are ends, and so is a piece on its own" {
  (grid, layout) = covered("RRR.R/RRR", box)
  ends = layout.laid_pieces().filter(piece => is_end(layout, grid, piece))
  expect ends.map(piece => piece.corner) == [2, 3, 4]
}
