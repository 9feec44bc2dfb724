import ../samples { model_of, random_layers }
import ../shop
import ../stock
import ../validity
import ./choice { best_of, choose, tries }

// A budget gets only the search that's made within it, so that no other can cover for that one.
fn best_score(layers: Str, box: Str, seller: Shop, budget: Price?, work: Int) -> Score {
  (model, held) = (model_of(layers), stock.parse(box))
  grid = Grid(model)
  job = Job { model, grid, stock: held, shop: seller, seed: 1, work, polish_work: work / 50 }
  bricks = if budget is none {
    choose(job, none, held, seller, none)
  } else {
    copy best_of(tries(job, none, budget), budget).bricks
  }

  expect validity.are_valid(bricks, model, seller.added_to(held))
  Score(bricks, held, seller)
}

// The loose cubes, the total and the number of bricks bought.
fn outcome(
  layers: Str,
  box: Str,
  prices: Str,
  budget: Price? = none,
  work: Int = 20_000,
  postage: Price = 0,
) -> Text {
  found = best_score(layers, box, Shop { ..shop.parse(prices), postage }, budget, work)
  "{found.loose_cubes} loose, {found.bricks_bought} for {found.total}"
}

test "of two plans with one total, the one that buys fewer bricks wins" {
  expect outcome("BBBB/RRRR", "1 1x4 blue", "9 1x1 red @ 1\n9 1x2 red @ 2") == "0 loose, 2 for 4.00"
  expect outcome("BBBB/RRRR", "1 1x4 blue\n2 1x1 red", "9 1x2 red @ 0") == "0 loose, 1 for 0.00"
}

test "a kind is only bought while its cheap line lasts" {
  prices = "1 1x2 red @ 0.01\n9 1x2 red @ 0.21\n9 1x1 red @ 0.10"
  expect outcome("BBBB/RRRR", "1 1x4 blue", prices) == "0 loose, 3 for 0.21"
}

// Each of the three arms needs a 1x4, and the top one a blue one.
const comb = "RRRR/R/RRRR/R/BBBB"
const singles = "99 1x1 red\n99 1x1 blue"

test "with no budget, a join is worth any price" {
  prices = "9 1x4 red @ 0.01\n9 1x4 blue @ 1000000\n9 1x2 blue @ 0.01"
  expect outcome(comb, singles, prices) == "0 loose, 3 for 1000000.02"
}

test "a budget that can't join everything joins what it can" {
  prices = "9 1x4 red @ 1\n9 1x4 blue @ 2"
  expect outcome(comb, singles, prices, 4) == "0 loose, 3 for 4.00"
  expect outcome(comb, singles, prices, 3.99) == "3 loose, 2 for 2.00"
  expect outcome(comb, singles, prices, 1) == "6 loose, 1 for 1.00"
  expect outcome(comb, singles, prices, 0) == "9 loose, 0 for 0.00"
}

test "a budget joins what it can after postage, and buys nothing if that's too much" {
  prices = "9 1x4 red @ 1\n9 1x4 blue @ 2"
  expect outcome(comb, singles, prices, 7.50, postage: 3.50) == "0 loose, 3 for 7.50"
  expect outcome(comb, singles, prices, 7.49, postage: 3.50) == "3 loose, 2 for 5.50"
  expect outcome(comb, singles, prices, 4.50, postage: 3.50) == "6 loose, 1 for 4.50"
  expect outcome(comb, singles, prices, 4.49, postage: 3.50) == "9 loose, 0 for 0.00"
  expect outcome(comb, singles, prices, 0, postage: 3.50) == "9 loose, 0 for 0.00"
}

test "free bricks are only bought if the budget covers their postage" {
  prices = "9 1x4 red @ 0\n9 1x4 blue @ 0.01"
  expect outcome(comb, singles, prices, 3.50, postage: 3.50) == "3 loose, 2 for 3.50"
  expect outcome(comb, singles, prices, 3.49, postage: 3.50) == "9 loose, 0 for 0.00"
}

test "a brick is bought in order to free one that makes a join" {
  expect outcome(
    "RRRR/BBBB/B/RRRR",
    "1 1x4 red\n4 1x1 red\n1 1x4 blue\n1 1x1 blue",
    "9 1x4 red @ 5",
  ) == "0 loose, 0 for 0.00"
  expect outcome(
    "RRRR/BBBB/B/RRRR",
    "1 1x4 red\n1 1x4 blue\n1 1x1 blue",
    "9 1x4 red @ 5\n9 1x2 red @ 1",
  ) == "0 loose, 2 for 2.00"
}

test "the largest counts, sizes and prices don't overflow" {
  huge = Int.max_value()
  box = "{huge} 1x1 red\n{huge} 1x1 pink\n{huge} 1x1 gray\n1 1x2 red"
  prices = "{huge} {huge}x{huge} red @ 1\n{huge} 1x1 red @ 1\n{huge} 1x2 red @ 1000000\n{huge} 1x2 red @ 999999"
  expect outcome("RRR/RRR", box, prices) == "0 loose, 1 for 999999.00"
}

test "with a 1x1 on sale for every cube, there's a plan however little work is done" {
  layers = "RRRR RRRR RRRR/RRRR RGGR RRRR/BBBB BBBB BBBB"
  prices = "22 1x1 red @ 9\n2 1x1 green @ 0.01\n12 1x1 blue @ 9\n1 1x4 tan @ 0.01\n1 2x2 tan @ 0.01"
  _ = outcome(layers, each("", "1 3x4 red", "9 2x3 pink\n1 1x2 blue"), prices, work: 0)
}

// So little work leaves a small model as unfinished as the usual work does a large one.
test "with no budget, no box leaves more cubes loose than an empty one" (seed: Int) {
  set_time_limit(120s)
  var rng = random.new(seed), box = ""
  var prices = "999 1x1 red @ 0.05\n999 1x1 blue @ 0.05\n"
  sides = (rng.between(1, 4), rng.between(1, 6), rng.between(2, 6))
  marks = ["R", "RRRRR.", "RRRRRRB."][rng.below(3)]
  layers = "R" + random_layers(sides, marks, edit rng)
  for size in ["1x1", "1x2", "1x3", "2x2", "2x4"] {
    for color in ["red", "blue"] {
      if rng.chance(0.5) { box.add("{rng.below(60)} {size} {color}\n") }
      if rng.chance(0.7) {
        prices.add("{rng.below(60)} {size} {color} @ 0.{rng.below(99)}\n")
      }
    }
  }

  (seller, work) = (shop.parse(prices), rng.between(100, 400))
  expect best_score(layers, box, seller, none, work).loose_cubes
    <= best_score(layers, "", seller, none, work).loose_cubes
}
