import ./fixtures { covered }

const layers = "RRRB RRRB R.RR/RRRR RRRB RRRR/RRR. RRRR .RRR"
const box = "2 2x2 red\n1 2x3 red\n6 1x2 red\n1 1x2 blue\n2 1x1 red"

test "a move covers its two cubes with one piece, leaves none bare, and can be undone" (seed: u16) {
  (grid, before) = covered(layers, box)
  var layout = copy before, rng = random.new(seed)
  change = rework(edit layout, grid, 1, 2, edit rng) else return
  expect layout.owners[1] == layout.owners[2] and not layout.owners.has(none)
  expect layout.pieces.sum(piece => piece?.studs() else 0) == grid.cubes.size

  change.undo(edit layout, grid)
  expect layout.pieces == before.pieces and layout.owners == before.owners
  expect layout.supply.overdraft == before.supply.overdraft
}

test "no move joins two visible colors" (seed: u16) {
  (grid, before) = covered(layers, box)
  var layout = copy before, rng = random.new(seed)
  expect rework(edit layout, grid, 2, 3, edit rng) is none
  expect layout.pieces == before.pieces
}

test "moves that lead back to the start cost nothing in all" {
  (grid, start) = covered("RRRR/RRRR", "3 1x2 red\n1 1x1 red")
  var layout = copy start, rng = random.new(1), total = 0, returns = 0
  for _ in 0..2000 {
    cube = rng.below(8)
    total += (rework(edit layout, grid, cube, cube, edit rng)?.cost else 0)
    if layout.pieces == start.pieces {
      expect total == 0
      returns += 1
    }
  }

  expect returns > 10
}
