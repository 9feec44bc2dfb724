import ../samples { model_of, red_block }
import ../stock
import ../validity
import ./fixtures { covered }
import ./paint

// Retiles what the first pass left, and returns whether that brought it within the stock.
fn is_mended(layers: Str, box: Str, work: Int = 30_000) -> Bool {
  (grid, layout) = covered(layers, box)
  var search = Search { layout, rng: random.new(1) }
  retile_overdrawn(edit search, grid, work)
  overdraft = search.layout.supply.overdraft
  expect overdraft <= layout.supply.overdraft
  expect not search.layout.owners.has(none)
  expect search.layout.laid_pieces().sum(piece => piece.studs()) == grid.cubes.size

  bricks = paint.bricks_of(search.layout, grid, stock.parse(box))
  expect validity.are_valid(bricks, model_of(layers), stock.parse(box)) == (overdraft == 0)
  overdraft == 0
}

// The theorem of de Bruijn and Klarner says which rectangles those are.
test "every rectangle that one kind of brick can fill is filled" {
  set_time_limit(120s)
  (a, b) = each((1, 4), (2, 3), (2, 4), (4, 6))
  sides = List
    .filled_by(36, i => i + 1)
    .filter(side => List.filled_by(side / a + 1, i => side - i * a).any(rest => rest % b == 0))
  for rows in sides {
    for columns in sides {
      if [a, b].all(length => rows % length == 0 or columns % length == 0) {
        expect is_mended(red_block(1, rows, columns), "999 {a}x{b} red")
      }
    }
  }
}

// A ragged layer that bricks of these sizes fill.
fn ragged_layer(sizes: [(Int, Int)], edit rng: random.Rng) -> Text {
  var marks = List.filled(12, List.filled(12, "."))
  for turn in 0..100 {
    (a, b) = sizes[rng.below(sizes.size)]
    (rows, columns) = if turn % 2 == 0 { (a, b) } else { (b, a) }
    (top, left) = (rng.below(13 - rows), rng.below(13 - columns))
    places = List.filled_by(a * b, i => (top + i / columns, left + i % columns))
    letter = if rng.chance(0.8) { "R" } else { "B" }
    if places.all(((row, column)) => marks[row][column] == ".") {
      for (row, column) in places { marks[row][column] = letter }
    }
  }

  marks.map(row => row.join("")).join(" ")
}

test "a ragged layer is filled from plenty of the two shapes that it was built from" {
  set_time_limit(120s)
  var rng = random.new(each(0..200))
  box = "99 2x4 red\n99 1x3 red\n99 2x4 blue\n99 1x3 blue"
  expect is_mended(ragged_layer([(2, 4), (1, 3)], edit rng), box)
}

test "with too few bricks or too little work, no cube is left bare and no overdraft grows" (
  seed: Int,
) {
  set_time_limit(120s)
  var rng = random.new(seed)
  layers = List.filled_by(3, _ => ragged_layer([(2, 3), (1, 2)], edit rng)).join("/")
  kinds = ["2x3 red", "1x2 red", "2x3 blue", "1x2 blue", "1x1 pink"]
  box = kinds.map(kind => "{rng.below(60)} {kind}").join("\n")
  _ = is_mended(layers, box, work: rng.below(3000))
}

test "a patch that's covered again bridges the joints of the layer below" {
  (grid, layout) = covered("BBBBBB/RRRRRRR", "2 1x3 blue\n9 1x3 red\n9 1x2 red\n1 1x6 red")
  expect layout.supply.overdraft > 0
  var search = Search { layout, rng: random.new(1) }
  retile_overdrawn(edit search, grid, 1000)
  expect search.layout.supply.overdraft == 0 and search.layout.owners[8] == search.layout.owners[9]
}
