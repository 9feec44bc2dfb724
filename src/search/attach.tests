import random
import ../samples { model_of }
import ../stock
import ./fixtures { covered, section_count }
import ./state { Trial }
import ./supply { Need, Supply }

// The number of sections before and after the retries.
fn retried(layers: Str, box: Str) -> (Int, Int) {
  (grid, layout) = covered(layers, box)
  expect layout.supply.overdraft == 0
  before = section_count(layout, grid)
  var search = Search { layout, rng: random.new(1) }
  attach_sections(edit search, grid, 5000)
  expect search.layout.supply.overdraft == 0
  (before, section_count(search.layout, grid))
}

test "an overhang that the first pass left in the air is attached" {
  expect retried("RRRR/RRRRR", "9 1x4 red\n9 1x1 red") == (2, 1)
}

test "a join borrows the brick that it needs from another layer" {
  expect retried("RR/BB/RRR", "1 1x2 red\n3 1x1 red\n1 1x2 blue") == (2, 1)
}

test "a join that the stock can't pay for is taken back" {
  expect retried("RRRR/RRRR", "2 1x2 red\n4 1x1 red") == (2, 2)
}

test "a floating part has no seam, so no work is spent on it" {
  (grid, layout) = covered("RR/./RR", "2 1x2 red")
  var search = Search { layout, rng: random.new(1) }
  attach_sections(edit search, grid, 5000)
  expect search.work_done == 0
}

// Two posts are tied only at the top, by a brick that takes the stud which an overhang needs.
// They could be tied at the bottom instead, but no seam shows that until they've come apart.
test "a gamble cuts a section off in order to attach it somewhere far away" {
  grid = Grid(model_of("RR/" + "RB/".repeat(12) + "RR R"))
  var layout = Layout(grid, Supply(stock.parse("9 1x2 red\n99 1x1 red\n99 1x1 blue"), grid))
  layout.lay(grid, Piece { corner: 26, rows: 1, columns: 2, need: Need { shape: 1, color: 0 } })
  for corner, cube in grid.cubes {
    single = Piece { corner, rows: 1, columns: 1, need: Need { shape: 0, color: cube.color } }
    if layout.owners[corner] is none { layout.lay(grid, single) }
  }

  var search = Search { layout, rng: random.new(1) }
  retry_seams(edit search, grid, 5000)
  expect section_count(search.layout, grid) == 2
  attach_sections(edit search, grid, 5000)
  expect section_count(search.layout, grid) == 1
}

test "a trial that cuts something off is taken back" {
  (grid, layout) = covered("RR/RR", "1 1x2 red\n4 1x1 red")
  var search = Search { layout, rng: random.new(1) }
  pair = layout.piece_at(0) else panic("the model is covered")
  single = Piece { corner: 0, rows: 1, columns: 1, need: Need { shape: 0, color: 0 } }
  change = Change { lifted: [pair], laid: [single, Piece { ..single, corner: 1 }] }
  has_gained = search.run_trial(grid, (edit tried) => {
    change.redo(edit tried.layout, grid)
    tried.trial = Trial { changes: [change], loosening: tried.effect_of(grid, change).loosening }
  })

  expect not has_gained and search.layout.pieces == layout.pieces
}
