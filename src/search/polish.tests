import random
import ../samples { model_of, random_layers }
import ../stock
import ./attach { attach_sections }
import ./fixtures { covered, piece_sizes }
import ./layout { Layout, Piece }
import ./looseness { total_looseness }
import ./supply { Need, Supply }

test "a scrambled wall is brought back to a running bond" {
  (grid, layout) = covered("RRRRRRRR/RRRRRRRR", "16 1x4 red\n16 1x2 red\n16 1x1 red")
  var search = Search { layout, rng: random.new(1) }
  for cube in 0..16 { _ = search.rework(grid, cube, cube) }
  expect piece_sizes(search.layout).size > 5
  polish(edit search, grid, 5000)
  expect piece_sizes(search.layout).sorted() == [2, 2, 4, 4, 4]
}

test "a brick isn't saved by leaving an overhang in the air" {
  (grid, layout) = covered(".RRRRR/RRRRRRR", "1 1x5 red\n1 1x6 red\n9 1x2 red\n9 1x1 red")
  expect piece_sizes(layout) == [5, 6, 1]
  var search = Search { layout, rng: random.new(1) }
  attach_sections(edit search, grid, 2000)
  polish(edit search, grid, 2000)
  expect search.layout.owners[5] == search.layout.owners[6]
  expect search.layout.owners[10] == search.layout.owners[11]
}

// The 1x23 would bridge so many joints that it would pay for the 1x1 that it needs beside it.
test "a brick that isn't in stock isn't used, however much it would gain" {
  grid = Grid(model_of(["B", "R", "B"].map(letter => letter.repeat(24)).join("/")))
  var layout = Layout(grid, Supply(stock.parse("24 1x2 blue\n12 1x2 red\n1 1x23 red"), grid))
  for corner in 0..grid.cubes.size by 2 {
    need = Need { shape: 1, color: grid.cubes[corner].color }
    layout.lay(grid, Piece { corner, rows: 1, columns: 2, need })
  }

  var search = Search { layout, rng: random.new(1) }
  polish(edit search, grid, 5000)
  expect search.layout.pieces == layout.pieces
}

fn random_model(edit rng: random.Rng) -> Text {
  random_layers((4, 3, 5), "RRRRB.", edit rng, start: "R")
}

// The larger bricks are scarce, so many moves overdraw the stock.
fn expect_no_stage_to_lose(seed: Int) {
  var rng = random.new(seed)
  layers = random_model(edit rng)
  (grid, layout) =
    covered(layers, "4 2x2 red\n4 1x3 red\n6 1x2 red\n2 1x2 blue\n60 1x1 red\n60 1x1 blue")
  var search = Search { layout, rng }
  for stage in 0..4 {
    before = total_looseness(search.layout, grid)
    if stage % 2 == 0 {
      attach_sections(edit search, grid, 400)
    } else {
      polish(edit search, grid, 100)
    }

    expect search.layout.supply.overdraft == 0
    expect total_looseness(search.layout, grid) <= before
  }
}

test "attaching and polishing stay in stock, and never leave the layout looser" (seed: u16) {
  set_time_limit(120s)
  expect_no_stage_to_lose(seed)
}

// With these seeds, a move enlarges one loose section by cutting the others into more.
test "growing a loose section doesn't pay for a new one" {
  (seed, once_failed) = each(
    (11888, "RRRRR R.BBR BRRRR/RRRRR RR... R..RB/RRR.. RRBBB B.RRR/RRRRR RBB.R BRR.R/"),
    (13944, "RRBBR RRRRR RRRBB/...R. R.BBR BRRR./B.BRR R..RB .B..B/RRRRR RR.RR BRBRR/"),
    (14290, "R.B.R RR.RR RRBRR/RR.RR R.R.R .R..R/.B..B R.R.. RBRRR/.R.RB RR.RB RR.RR/"),
  )
  var rng = random.new(seed)
  expect random_model(edit rng) == once_failed
  expect_no_stage_to_lose(seed)
}
