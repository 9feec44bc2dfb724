// Plans random models, reads the printed plan back as a builder would, and judges the result by
// the spec's words. The judging shares no code with the program.
import random
import ./brick { Brick }
import ./drawing
import ./order { Order }
import ./planner
import ./read_back { Part, Place, Printout, part_at, read_back }
import ./report
import ./samples { brick_at }
import ./sections
import ./shop
import ./stock

const side = 5
const faces: List<Place> = [(1, 0, 0), (-1, 0, 0), (0, 1, 0), (0, -1, 0), (0, 0, 1), (0, 0, -1)]

fn plus(a: Place, b: Place) -> Place { (a.0 + b.0, a.1 + b.1, a.2 + b.2) }

// A color, a short side and a long side.
type Sort = (Text, Int, Int)

fn sort_of(part: Part) -> Sort {
  rows = Set.of(part.places.map(place => place.1)).size
  columns = part.places.size / rows
  (part.color, min(rows, columns), max(rows, columns))
}

fn name_of(sort: Sort) -> Text { "{sort.1}x{sort.2} {sort.0}" }

// How many of each sort there are, by color and then size.
fn counted(parts: [Part]) -> List<(Text, Int)> {
  sorts = parts.map(sort_of).sorted()
  sorts.group_by(name_of).map((name, group) => (name, group.size))
}

fn grips(part: Part, other: Part) -> Bool {
  part.places.any(place => faces[..2].any(step => other.places.has(plus(place, step))))
}

fn place_within(size: Place, edit rng: random.Rng) -> Place {
  (rng.below(size.0), rng.below(size.1), rng.below(size.2))
}

// Builds something that holds together, so that a plan for it is known to exist.
fn random_build(seed: Int, size: Place = (side, side, side)) -> List<Part> {
  var rng = random.new(seed), parts = List<Part>(), taken = Set<Place>()
  tries = [10, 40, 600][rng.below(3)]
  for turn in 0..tries {
    corner = if turn == 0 { (2, 0, 0) } else { place_within(size, edit rng) }
    part = part_at(corner, 1 + rng.below(3), 1 + rng.below(4), ["red", "red", "blue"][rng.below(3)])
    is_free =
      part.places.all(place => place.1 < size.1 and place.2 < size.2 and not taken.has(place))
    if is_free and (turn == 0 or parts.any(other => grips(part, other))) {
      taken.extend(part.places)
      parts.push(part)
    }
  }

  parts
}

fn colors_of(parts: [Part]) -> Map<Place, Text> {
  Map.of_pairs(parts.flat_map(part => part.places.map(place => (place, part.color))))
}

fn model_file(cubes: Map<Place, Text>) -> Text {
  var layers = List<List<List<Text>>>()
  for (layer, row, column), color in cubes {
    layers.grow_to(layer + 1, [])
    layers[layer].grow_to(row + 1, ["."])
    layers[layer][row].grow_to(column + 1, ".")
    layers[layer][row][column] = color.first_bytes(1)
  }

  drawn = layers.map(rows => "---\n" + rows.map(row => "{row.join("")}\n").join(""))
  "r = red\nb = blue\n{drawn.join("")}"
}

// Whether a path of empty places leads from the cube to one that's beyond all the cubes.
fn is_seen(cube: Place, cubes: Map<Place, Text>) -> Bool {
  reaches = faces.map(face => cubes.keys().map(place => distance_along(face, place)).max())
  var air: List<Place> = [cube], at = 0
  while at < air.size {
    for index, step in faces {
      next = plus(air[at], step)
      if distance_along(step, next) > (reaches[index] else 0) { return true }
      if not cubes.has(next) { air.push_unique(next) }
    }

    at += 1
  }

  false
}

fn distance_along(face: Place, place: Place) -> Int {
  face.0 * place.0 + face.1 * place.1 + face.2 * place.2
}

// The stock is just the bricks of the build, but those that can't be seen are swapped for pink.
fn box_for(build: [Part]) -> List<Text> {
  cubes = colors_of(build)
  build.map(part => {
    is_hidden = not part.places.any(place => is_seen(place, cubes))
    name_of(sort_of(if is_hidden { Part { ..part, color: "pink" } } else { part }))
  })
}

fn clumps(parts: [Part]) -> List<List<Part>> {
  var groups = List<List<Part>>()
  for part in parts {
    gripped = groups.filter(group => group.any(other => grips(part, other)))
    groups.retain(group => not gripped.has(group))
    groups.push(gripped.flat_map(group => group) + [part])
  }

  groups
}

fn places_of(parts: [Part]) -> List<Place> { parts.flat_map(part => part.places).sorted() }
fn in_order(parts: [Part]) -> List<Part> { parts.sorted_by(part => part.places[0]) }
fn stock_file(box: [Text]) -> Text { box.map(name => "1 {name}").join("\n") }

fn part_of(brick: Brick) -> Part {
  corner = (brick.corner.layer, brick.corner.row, brick.corner.column)
  part_at(corner, brick.rows, brick.columns, brick.color)
}

fn expect_layers(printout: Printout, parts: [Part]) {
  height = 1 + (parts.map(part => part.places[0].0).max() else 0)
  expect printout.layers.size == height
  for index, layer in printout.layers {
    laid = in_order(parts.filter(part => part.places[0].0 == index))
    expect layer.parts == laid

    needed = counted(laid).map(((name, count)) => "{count} of {name}").join(", ")
    expect layer.heading
      == "Layer {index + 1} of {height}: {if laid.is_empty() { "empty" } else { needed }}"

    covered = places_of(laid)
    studs = places_of(parts).map(place => plus(place, (1, 0, 0))).filter(place => place.0 == index)
    expect laid.is_empty() or layer.dots == studs.filter(place => not covered.has(place))
  }
}

fn expect_bricks_used(printout: Printout, parts: [Part], box: [Text]) {
  rows = counted(parts).map(((name, used)) => "{used} {box.count(held => held == name)} {name}")
  expect printout.bricks_used == ["Bricks used: {parts.size}", "used in stock brick"] + rows
}

fn expect_loose_sections(printout: Printout, parts: [Part]) {
  ranked = clumps(parts).sorted_by(group => (-places_of(group).size, places_of(group)[0]))
  loose = ranked[1..]
  expect printout.layers.flat_map(layer => layer.loose) == in_order(loose.flat_map(group => group))

  lines = loose.map(group => {
    places = places_of(group)
    (layer, row, column) = plus(places[0], (1, 1, 1))
    size = "{group.size.with_noun("brick")} ({places.size.with_noun("cube")})"
    "{size} from layer {layer}, row {row}, column {column}"
  })

  count = if loose.is_empty() { "none" } else { "{loose.size}" }
  expect printout.loose_sections == ["Loose sections: {count}"] + lines
}

// Prints the bricks, and expects every part of the report to show just those.
fn printout_of(
  bricks: [Brick],
  palette: Map<Char, Text>,
  box: [Text],
  order: Order? = none,
) -> Printout {
  printout =
    read_back(report.write(sections.split(bricks), palette, stock.parse(stock_file(box)), order))
  expect printout.bricks_to_buy.is_empty() == (order is none)
  parts = bricks.map(part_of)
  expect printout.colors.values().sorted() == Set.of(parts.map(part => part.color)).keys().sorted()
  expect_layers(printout, parts)
  expect_bricks_used(printout, parts, box)
  expect_loose_sections(printout, parts)
  printout
}

fn expect_model(parts: [Part], cubes: Map<Place, Text>) {
  expect places_of(parts) == cubes.keys().sorted()
  for place, color in colors_of(parts) {
    expect cubes.get(place) == color or not is_seen(place, cubes)
  }
}

// Plans the cubes, and expects what's printed to fill them, show their colors and stay in stock.
fn planned_by_the_rules(cubes: Map<Place, Text>, box: [Text]) -> Printout {
  drawn = drawing.parse(model_file(cubes))
  bricks = planner.plan(drawn.model, stock.parse(stock_file(box))).bricks
  printout = printout_of(bricks, drawn.palette, box)
  parts = printout.layers.flat_map(layer => layer.parts)
  expect_model(parts, cubes)
  for (name, used) in counted(parts) { expect used <= box.count(held => held == name) }
  printout
}

test "a build is planned in one piece again, from just its own bricks" {
  set_time_limit(120s)
  build = random_build(each(0..40))
  printout = planned_by_the_rules(colors_of(build), box_for(build))
  expect printout.loose_sections == ["Loose sections: none"]
}

test "scattered cubes are planned by the rules, with every loose section reported" {
  set_time_limit(120s)
  var rng = random.new(each(0..12)), cubes = Map<Place, Text>()
  for _ in 0..[20, 100, 300][rng.below(3)] {
    cubes[(rng.below(side), rng.below(side), rng.below(side))] = ["red", "blue"][rng.below(2)]
  }

  var box = cubes.map((_, color) => "1x1 {color}")
  for _ in 0..30 {
    box.push("1x{2 + rng.below(2)} {["red", "blue", "pink"][rng.below(3)]}")
  }

  _ = planned_by_the_rules(cubes, box)
}

test "a block with only enough red for its skin gets a pink core, around a sealed hollow" {
  var cubes = colors_of(List.filled_by(side, layer => part_at((layer, 0, 0), side, side, "red")))
  cubes.swap_remove((2, 2, 2))
  box = [
    (17, "1x4 red"),
    (6, "1x3 red"),
    (6, "1x2 red"),
    (6, "1x3 pink"),
    (4, "1x2 pink"),
  ].flat_map(((count, name)) => List.filled(count, "{name}"))
  _ = planned_by_the_rules(cubes, box)
}

test "a build is planned and drawn where its numbers gain a digit" {
  set_time_limit(120s)
  offset = each((7, 7, 7), (0, 97, 0), (0, 0, 97), (97, 97, 97), (0, 0, 997), (0, 997, 0))
  build = random_build(each(1..4))
  cubes = Map.of_pairs(colors_of(build).map((place, color) => (plus(place, offset), color)))
  expect planned_by_the_rules(cubes, box_for(build)).loose_sections == ["Loose sections: none"]
}

test "a build that's more than ten cubes long, wide or tall is planned by the rules" {
  set_time_limit(120s)
  build = random_build(each(1..5), each((3, 12, 12), (12, 4, 4), (3, 3, 24)))
  box = box_for(build)
  _ = planned_by_the_rules(colors_of(build), box + box)
}

// These bricks don't come from the search, so they're in no order, and have more colors than
// there are digits.
test "any bricks are printed as they are" (seed: Int) {
  set_time_limit(120s)
  var rng = random.new(seed), bricks = List<Brick>(), taken = Set<Place>()
  size = [(2, 3, 1), (4, 6, 6), (12, 12, 12), (3, 3, 110), (3, 110, 3)][rng.below(5)]
  for _ in 0..1 + rng.below(50) {
    (rows, columns) = (1 + rng.below(3), 1 + rng.below([1, 4, 12][rng.below(3)]))
    color = ["red", "light gray", "shade {rng.below(30)}", "shade {rng.below(30)}"][rng.below(4)]
    brick = brick_at(place_within(size, edit rng), rows, columns, color)
    places = part_of(brick).places
    if places.any(place => taken.has(place)) { continue }
    taken.extend(places)
    bricks.push(brick)
  }

  palette: Map<Char, Text> =
    Map.of_pairs([('g', "light gray"), ('G', "light gray"), ('R', "red"), ('B', "blue")])
  names = bricks.map(brick => name_of(sort_of(part_of(brick))))
  printout = printout_of(bricks, palette, names + names[..names.size / 2])
  for mark, color in printout.colors {
    is_lettered = palette.values().has(color)
    expect if is_lettered { palette.get(Char(mark[0])) == color } else { mark.to_int() is not none }
  }
}

// One brick that's on sale.
type Offer { name: Text, cents: Int }

fn money(cents: Int) -> Text { "{cents / 100}.{(cents % 100).zero_pad(2)}" }

// Goes shopping for the parts one at a time. Returns what's bought, and leaves what's unused.
fn go_shopping(parts: [Part], edit box: List<Text>, edit offers: List<Offer>) -> List<Offer> {
  var bought = List<Offer>()
  offers.sort_by(offer => offer.cents)
  for name in parts.map(sort_of).sorted().map(name_of) {
    if box.find(name) is some(at) {
      _ = box.remove(at)
    } else {
      at = offers.find_where(offer => offer.name == name) else panic("{name} is sold out")
      bought.push(offers.remove(at))
    }
  }

  bought
}

// Plans the cubes with a shop, and expects the shopping list to be right. Returns its total.
fn bought_by_the_rules(cubes: Map<Place, Text>, box: [Text], offers: [Offer], budget: Int) -> Int {
  drawn = drawing.parse(model_file(cubes))
  seller = shop.parse(offers.map(offer => "1 {offer.name} @ {money(offer.cents)}").join("\n"))
  held = stock.parse(stock_file(box))
  plan = planner.plan(drawn.model, held, shop: seller, budget: shop.parse_price(money(budget)))
  printout = printout_of(plan.bricks, drawn.palette, box, plan.order)
  parts = printout.layers.flat_map(layer => layer.parts)
  expect_model(parts, cubes)
  expect printout.loose_sections == ["Loose sections: none"]

  var unused = copy box, unsold = copy offers
  bought = go_shopping(parts, edit unused, edit unsold)
  total = bought.sum(offer => offer.cents)
  lines = bought
    .group_by(offer => "{offer.name} @ {money(offer.cents)}")
    .map((line, group) => "{group.size} {line}")
  expect printout.bricks_to_buy == ["Bricks to buy: {bought.size}, for {money(total)}"] + lines

  for part in parts.filter(part => not part.places.any(place => is_seen(place, cubes))) {
    name = name_of(sort_of(part))
    size = name.trim_suffix(part.color)
    dearest =
      bought.filter(offer => offer.name == name).map(offer => offer.cents).max() else continue
    expect not unused.any(other => other.starts_with(size))
    expect not unsold.any(offer => offer.name.starts_with(size) and offer.cents < dearest)
  }

  total
}

test "a build whose box lacks some bricks is planned in one piece, for no more than those cost" {
  set_time_limit(120s)
  seed = each(0..8)
  build = random_build(seed)
  var rng = random.new(seed), box = box_for(build), offers = List<Offer>()
  for _ in 0..box.size.ceil_div(3) {
    offers.push(Offer { name: box.remove(rng.below(box.size)), cents: rng.below(150) })
  }

  budget = offers.sum(offer => offer.cents)
  for _ in 0..40 {
    name = "1x{1 + rng.below(3)} {["red", "blue", "pink", "gray"][rng.below(4)]}"
    offers.push(Offer { name, cents: 10 * rng.below(5) })
  }

  expect bought_by_the_rules(colors_of(build), box, offers, budget) <= budget
}

// The five spare 1x1s and the four cheapest that the skin leaves go into the core.
test "a block's core is filled from the box, and then from the shop's cheapest" {
  cubes = colors_of(List.filled_by(3, layer => part_at((layer, 0, 0), side, side, "red")))
  box = [(2, "5x5 red"), (14, "1x1 red"), (5, "1x1 pink")].flat_map(
    ((count, name)) => List.filled(count, "{name}")
  )
  offers = [(3, "red", 1), (9, "red", 9), (2, "gray", 2), (9, "pink", 3)].flat_map(
    ((count, color, cents)) => List.filled(count, Offer { name: "1x1 {color}", cents })
  )
  expect bought_by_the_rules(cubes, box, offers, budget: 100) == 3 * 1 + 2 * 2 + 3
}
