import ./samples { brick_at, model_of, red_block }
import ./shop
import ./stock { Shape }

fn planned(layers: Str, box: Str) -> List<Brick> { plan(model_of(layers), stock.parse(box)).bricks }

fn refusal(layers: Str, box: Str, prices: Str = "") -> Refusal? {
  _ = plan(model_of(layers), stock.parse(box), shop: shop.parse(prices)) catch Refusal(reason) {
    return reason
  }

  none
}

const block = "RRR RRR RRR/RRR RGR RRR/RRR RRR RRR"

test "a hidden cube takes a color that's left over" {
  expect planned(block, "26 1x1 red\n1 1x1 pink").has(brick_at((1, 1, 1), 1, 1, "pink"))
}

test "too few studs are reported for each visible color, and for the whole model" {
  expect refusal(block, "25 1x1 red\n9 1x1 pink")
    == :too_few_studs([Shortage { color: "red", cubes: 26, studs: 25 }])
  expect refusal(block, "13 1x2 red")
    == :too_few_studs([Shortage { color: none, cubes: 27, studs: 26 }])
}

test "a search that gives up says what it lacked" {
  one_more = Map.of_pairs([(Kind { color: "red", shape: Shape(1, 1) }, 1)])
  expect refusal("RRR", "2 1x2 red") == :not_found(one_more)
}

test "the largest counts and sizes don't overflow" {
  huge = Int.max_value()
  expect planned("RR", "{huge} {huge}x{huge} red\n{huge} 1x2 red\n{huge} 1x2 pink").size == 1
}

test "a plan is found where taking the largest brick first is a dead end" {
  expect planned("RRRRRR", "1 1x4 red\n2 1x3 red").map(brick => brick.columns) == [3, 3]
}

test "a lower layer gives up a brick that only it can do without" {
  expect planned("RRR RRR/RRRRRR", "2 1x3 red\n1 2x2 red\n1 1x2 red").size == 4
}

test "a brick of a visible color isn't wasted on a hidden cube" {
  bricks = planned(block, "2 3x3 red\n2 1x3 red\n2 1x1 red\n1 1x1 pink")
  expect bricks.has(brick_at((1, 1, 1), 1, 1, "pink"))
}

// A square can be covered either way round at the same cost, so each of these is a free choice.
test "a seed always gives the same plan, and other seeds give others" {
  model = model_of(List.filled(12, "RR RR/BB BB").join("/"))
  box = stock.parse("24 1x2 red\n12 2x2 blue")
  seeds = [1, 2, 0, -1, Int.min_value(), Int.max_value()]
  plans = seeds.map(seed => plan(model, box, seed).bricks)
  expect plans == seeds.map(seed => plan(model, box, seed).bricks)
  expect Set.of(plans).size == seeds.size
}

// The first pass covers the red row with 4, 1 and 1, which is in stock and holds together.
test "a plan is polished, so that it has no more bricks than it needs" {
  bricks = planned("BBBBBB/RRRRRR", "1 1x6 blue\n9 1x4 red\n9 1x3 red\n9 1x1 red")
  expect bricks.map(brick => brick.columns) == [6, 3, 3]
}

// Neither of the first two jobs can be done, and polishing is never finished, so each uses up all
// the work that it's given.
test "twice the effort is twice the work, for balancing, attaching and polishing" {
  set_time_limit(120s)
  (layers, box) =
    each(("RRR", "2 1x2 red"), ("RRRR/RRRR", "2 1x2 red\n4 1x1 red"), ("RR", "1 1x2 red"))
  (grid, held) = (Grid(model_of(layers)), stock.parse(box))
  usual = lay_out(grid, held, seed: 1, effort: 1).work_done
  doubled = lay_out(grid, held, seed: 1, effort: 2).work_done
  expect usual > 0 and (doubled - 2 * usual).abs() <= usual / 50
}

test "a larger model is given more work" {
  set_time_limit(120s)

  // The first stock can't be balanced, and with the second there's only polishing to do.
  held = stock.parse(each("999 1x2 red", "999 1x3 red"))
  small = lay_out(Grid(model_of("RRR")), held, seed: 1, effort: 1).work_done
  large = lay_out(Grid(model_of("RRR/".repeat(500))), held, seed: 1, effort: 1).work_done
  expect large >= small + 3 * 500
}

test "a hidden brick takes the color that has the most to spare" {
  (box, color) = each(
    ("28 1x1 red\n3 1x1 pink\n1 1x1 gray", "pink"),
    ("28 1x1 red\n1 1x1 pink\n3 1x1 gray", "gray"),
    ("30 1x1 red\n3 1x1 pink", "red"),
  )
  expect planned(block, box).has(brick_at((1, 1, 1), 1, 1, color))
}

test "a hidden brick that's lacking is listed in a color of the model" {
  one_more = Map.of_pairs([(Kind { color: "red", shape: Shape(1, 1) }, 1)])
  expect refusal(block, "0 1x1 gray\n26 1x1 red\n1 4x4 pink") == :not_found(one_more)
}

test "a plain block is planned from a box of one brick" {
  set_time_limit(120s)
  expect planned(red_block(2, 6, 8), "999 4x6 red").size == 4
  expect planned(red_block(10, 20, 20), "999 2x4 red").size == 500
}

// The block is a band of bricks that lie one way, and then maybe a band that lie the other way.
test "any block that one kind of brick fills is planned, with or without bricks to spare" {
  set_time_limit(120s)
  var rng = random.new(each(0..12))
  (short, long) = [(1, 6), (2, 3), (2, 4), (2, 6), (4, 6)][rng.below(5)]
  across = short * long / short.gcd(long) * rng.between(1, 4)
  along = short * rng.between(1, 6) + long * rng.below(2)
  (rows, columns) = if rng.chance(0.5) { (across, along) } else { (along, across) }
  layers = rng.between(1, 3)
  needed = layers * rows * columns / (short * long)
  box = "{needed * rng.between(1, 2)} {short}x{long} red"
  expect planned(red_block(layers, rows, columns), box).size == needed
}

test "a plan that holds together isn't changed by a shop, even a free one" {
  model = model_of(List.filled(12, "RR RR/BB BB").join("/"))
  (box, seed, effort) = (stock.parse("24 1x2 red\n12 2x2 blue"), each(1, 2), each(1, 2))
  expect plan(model, box, seed, effort, shop.parse("99 2x2 red @ 0"))
    == plan(model, box, seed, effort)
}

// The 1x2s would save bricks, but only a 1x4 could hold the arm's tip.
test "a loose plan is kept if buying would leave it as loose" {
  set_time_limit(120s)
  (model, box) =
    (model_of("RRRR/B/BBB/RRR"), stock.parse("9 1x1 red\n1 1x3 red\n1 1x1 blue\n1 1x3 blue"))
  expect plan(model, box, shop: shop.parse("9 1x2 red @ 0")) == plan(model, box)
}

test "there's a plan if the shop and the budget just cover what the last try lacked" {
  set_time_limit(120s)
  (layers, box) = each(("RRR/RRRRR", "9 1x2 red"), (block, "26 1x1 red\n1 4x4 pink"))
  some(:not_found(lacked)) = refusal(layers, box) else panic("the search should give up")
  prices = shop.parse(lacked.map((kind, count) => "{count} {kind.name()} @ 1").join("\n"))
  budget = shop.parse_price("{lacked.values().sum()}")
  expect plan(model_of(layers), stock.parse(box), shop: prices, budget: budget) succeeds
}

test "with a shop, a search that gives up says what neither had" {
  set_time_limit(120s)
  one_more = Map.of_pairs([(Kind { color: "red", shape: Shape(1, 1) }, 1)])
  expect refusal("RRRRR", "1 1x2 red", "9 1x2 red @ 1") == :not_found(one_more)
}

// The stock has no blue, so something has to be bought whatever the budget.
test "adding postage to both the shop and the budget changes no brick" {
  set_time_limit(120s)
  (model, box) = (model_of("RRRR/B/RRRR/B/RRRR"), stock.parse("99 1x1 red"))
  prices = shop.parse("9 1x1 blue @ 0.50\n9 1x4 red @ 1")
  budget: Price = each(2, 4)
  plain = plan(model, box, shop: prices, budget: budget)
  posted = plan(model, box, shop: Shop { ..prices, postage: 3.50 }, budget: budget + 3.50)
  expect posted.bricks == plain.bricks and posted.order.total() == budget + 3.50
}

// Two layers, so that no cube is hidden.
fn random_slab(edit rng: random.Rng) -> Model {
  (rows, columns) = (rng.between(2, 7), rng.between(2, 7))
  model_of(red_block(1, rows, columns) + red_block(1, rows, columns).replace("R", "B"))
}

// Green has a letter in the model, but no cube.
test "with no cube hidden, lines in colors that no cube has change nothing" {
  set_time_limit(120s)
  seed = each(0..12)
  var rng = random.new(seed)
  model = random_slab(edit rng)
  plenty = ["1x1", "1x2", "1x3", "2x2", "2x3"].flat_map(size => ["99 {size} red", "99 {size} blue"])

  // Most boxes are enough, since shopping is slow.
  must_buy = seed < 2
  var box: List<Text> = if must_buy { ["1 1x2 red"] } else { copy plenty }
  var prices: List<Text> = if must_buy { plenty.map(line => "{line} @ 0.10") } else { [] }
  without = plan(model, stock.parse(box.join("\n")), shop: shop.parse(prices.join("\n")))
  for color in ["green", "pink", "green", "pink"] {
    line = "{rng.below(9)} {rng.between(1, 4)}x{rng.between(1, 4)} {color}"
    box.insert(rng.below(box.size + 1), line)
    prices.insert(rng.below(prices.size + 1), "{line} @ 0.{rng.below(99)}")
  }

  expect plan(model, stock.parse(box.join("\n")), shop: shop.parse(prices.join("\n"))) == without
}
