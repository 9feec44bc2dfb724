import ./fixtures { covered }

const layers = "RRRB RRRB R.RR/RRRR RRRB RRRR/RRR. RRRR .RRR"
const box = "2 2x2 red\n1 2x3 red\n6 1x2 red\n1 1x2 blue\n2 1x1 red"

test "a move covers its two cubes with one piece, leaves none bare, and can be undone" (seed: u16) {
  (grid, before) = covered(layers, box)
  var layout = copy before, rng = random.new(seed)
  change = rework(edit layout, grid, 1, 2, edit rng) else return
  expect layout.owners[1] == layout.owners[2] and not layout.owners.has(none)
  expect layout.pieces.sum(piece => piece?.studs() else 0) == grid.cubes.size

  change.undo(edit layout, grid)
  expect layout.pieces == before.pieces and layout.owners == before.owners
  expect layout.supply.overdraft == before.supply.overdraft
}

test "no move joins two visible colors" (seed: u16) {
  (grid, before) = covered(layers, box)
  var layout = copy before, rng = random.new(seed)
  expect rework(edit layout, grid, 2, 3, edit rng) is none
  expect layout.pieces == before.pieces
}

test "moves that lead back to the start cost nothing in all" {
  (grid, start) = covered("RRRR/RRRR", "3 1x2 red\n1 1x1 red")
  var layout = copy start, rng = random.new(1), total = 0, returns = 0
  for _ in 0..2000 {
    cube = rng.below(8)
    total += (rework(edit layout, grid, cube, cube, edit rng)?.cost else 0)
    if layout.pieces == start.pieces {
      expect total == 0
      returns += 1
    }
  }

  expect returns > 10
}

test "a piece is enlarged in each direction, flush with its own sides" {
  (grid, start) = covered("RRRRRR ".repeat(6), "9 2x2 red\n1 2x4 pink")
  middle = start.piece_at(14) else panic("the model is covered")
  var rng = random.new(1), seen = Set<(Int, Int, Int)>()
  for _ in 0..50 {
    var layout = copy start
    expect enlarge(edit layout, grid, middle, edit rng) is not none
    expect not layout.owners.has(none)
    if layout.piece_at(14) is some(larger) {
      seen.add((larger.corner, larger.rows, larger.columns))
    }
  }

  expect seen.keys().sorted() == [(2, 4, 2), (12, 2, 4), (14, 2, 4), (14, 4, 2)]
}

test "a piece that no larger one can cover is left alone" {
  (grid, start) = covered(each("RRRRRRRR", "RRBB"), "9 1x4 red\n9 1x2 red\n9 1x2 blue")
  first = start.piece_at(0) else panic("the model is covered")
  var layout = copy start, rng = random.new(1)
  expect enlarge(edit layout, grid, first, edit rng) is none and layout.pieces == start.pieces
}
