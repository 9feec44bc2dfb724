import random
import ../samples { random_layers }
import ./attach { attach_sections }
import ./fixtures { covered, section_count }
import ./survey { survey }

const plenty = "999 2x4 red\n999 2x2 red"

// Two layers, in which each mark of the outline is two cubes by two.
fn base(outline: Str) -> Text {
  layer = outline.words().map(row => "{row.replace("R", "RR").replace(".", "..")} ".repeat(2))
  "{layer.join("")}/".repeat(2)
}

test "a base is joined into one chain, whatever the seed" (seed: Int) {
  set_time_limit(120s)
  outline = each("RRRRRR ".repeat(6), "RRRRRR RRRRRR RR..RR RRRRRR RRRRR")
  (grid, layout) = covered(base(outline) + each("", "RRRR RRRR"), plenty)
  expect section_count(layout, grid) > 1
  var search = Search { layout, rng: random.new(seed) }
  chase_ends(edit search, grid, 300_000)
  expect section_count(search.layout, grid) == 1 and search.layout.supply.overdraft == 0
}

// A chain has two ends, so it can only reach two of the three knobs.
test "where one chain can't cover a base, as little as possible is left loose" {
  set_time_limit(120s)
  (grid, layout) = covered(base("R.R.R RRRRR RRRRR RRRRR RRRRR RRRRR"), plenty)
  var search = Search { layout, rng: random.new(each(0..4)) }
  chase_ends(edit search, grid, 30_000)
  expect section_count(search.layout, grid) == 2
  sizes = survey(search.layout, grid).labels(grid.cubes.size).group_by(label => label)
  expect sizes.any((_, cubes) => cubes.size == 8)
}

test "a chase that joins nothing stops early, and leaves the layout as it was" {
  (grid, layout) = covered(base("RRRR RRRR"), "1 2x4 red\n99 2x2 red")
  work = each(8000, 16_000)
  var search = Search { layout, rng: random.new(1) }
  chase_ends(edit search, grid, work)
  expect search.layout.pieces == layout.pieces
  expect work / 8 <= search.work_done < work / 7
}

test "no work is spent where there's no seam" {
  (grid, layout) = covered(each("RR/RR", "RR/./RR"), "2 1x2 red")
  var search = Search { layout, rng: random.new(1) }
  chase_ends(edit search, grid, 5000)
  expect search.work_done == 0
}

test "chasing stays in stock, and changes the layout only to make it less loose" (seed: Int) {
  set_time_limit(120s)
  var rng = random.new(seed)
  outline = "R" + random_layers((1, 4, 4), "RRR.", edit rng).trim_suffix("/")
  (grid, layout) = covered(base(outline), "{rng.below(16)} 2x4 red\n99 2x2 red")
  var search = Search { layout, rng }
  attach_sections(edit search, grid, 400)
  before = copy search.layout
  chase_ends(edit search, grid, 800)
  expect search.layout.supply.overdraft == 0 and not search.layout.owners.has(none)
  expect search.layout.pieces == before.pieces
    or total_looseness(search.layout, grid) < total_looseness(before, grid)
}
