// Why a shortage rules out every plan: the cubes are no more than the studs of the plan's bricks,
// and those are no more than the studs in stock.
part of shortage

spec fn studs_on(brick: Brick, color: Color?) -> Int {
  if color is none or color == brick.color { brick.rows * brick.columns } else { 0 }
}

spec fn supplies(brick: Brick, spot: Spot, color: Color?) -> Bool {
  covers(brick, spot) and (color is none or color == brick.color)
}

proof fn shortage_rules_out_plans(shortage: Shortage, model: Model, stock: Stock) {
  require is_real(shortage, model, stock)
  claim has_no_plan(model, stock)

  prove every bricks: List<Brick> {
    if keep_the_rules(bricks, model, stock) { shortage.cubes <= shortage.studs }
  } by {
    cubes_fit_in_plan(shortage.color, bricks, model, stock)
    plan_fits_in_stock(shortage.color, bricks, model, stock)
  }
}

proof fn cubes_fit_in_plan(color: Color?, bricks: [Brick], model: Model, stock: Stock) {
  require keep_the_rules(bricks, model, stock)
  claim cubes_needing(color, model) <= bricks.sum(brick => studs_on(brick, color))

  spots = model.cubes.entry_list().map(cube => cube.key)
  bricks_cover_their_studs(bricks, spots, color)
}

proof fn bricks_cover_their_studs(bricks: [Brick], spots: [Spot], color: Color?) {
  require spots.all_distinct(spot => spot)
  decreases bricks.size
  claim spots.count(spot => any brick in bricks { supplies(brick, spot, color) })
    <= bricks.sum(brick => studs_on(brick, color))

  if bricks.size > 0 {
    last = bricks[bricks.size - 1]
    rest = bricks[..bricks.size - 1]
    bricks_cover_their_studs(rest, spots, color)
    brick_covers_its_studs(last, spots)
  }
}

proof fn brick_covers_its_studs(brick: Brick, spots: [Spot]) {
  require spots.all_distinct(spot => spot)
  claim spots.count(spot => covers(brick, spot)) <= brick.rows * brick.columns

  pigeonhole_in_range(
    spots.filter(spot => covers(brick, spot)),
    spot => (spot.row - brick.corner.row) * brick.columns + (spot.column - brick.corner.column),
    0,
    brick.rows * brick.columns,
  )
}

proof fn plan_fits_in_stock(color: Color?, bricks: [Brick], model: Model, stock: Stock) {
  require keep_the_rules(bricks, model, stock)
  claim bricks.sum(brick => studs_on(brick, color)) <= studs_held(color, stock)

  entries = stock.counts.entry_list()
  prove every brick in bricks {
    studs_on(brick, color)
      == entries.sum(held => if is_of(brick, held.key) { studs_in(held.key, color) } else { 0 })
  } by {
    brick_is_listed_once(brick, color, bricks, model, stock)
  }

  prove every held in entries {
    bricks.sum(brick => if is_of(brick, held.key) { studs_in(held.key, color) } else { 0 })
      <= held.value * studs_in(held.key, color)
  } by {
    kind_fits(held.key, held.value, studs_in(held.key, color), bricks)
  }

  sum_by_rows_or_columns(
    bricks,
    entries,
    (brick, held) => if is_of(brick, held.key) { studs_in(held.key, color) } else { 0 },
    brick => studs_on(brick, color),
    held => bricks.sum(brick => if is_of(brick, held.key) { studs_in(held.key, color) } else { 0 }),
  )
}

proof fn kind_fits(kind: Kind, held: Int, studs: Int, bricks: [Brick]) {
  require studs >= 0, bricks.count(brick => is_of(brick, kind)) <= held
  claim bricks.sum(brick => if is_of(brick, kind) { studs } else { 0 }) <= held * studs
}

proof fn brick_is_listed_once(
  brick: Brick,
  color: Color?,
  bricks: [Brick],
  model: Model,
  stock: Stock,
) {
  require keep_the_rules(bricks, model, stock), bricks.has(brick)
  claim studs_on(brick, color) == stock.counts.entry_list()
    .sum(held => if is_of(brick, held.key) { studs_in(held.key, color) } else { 0 })

  kind = brick.kind()
  entries = stock.counts.entry_list()
  if entries.find_where(held => held.key == kind) is some(at) {
    sum_differs_at(
      entries,
      at,
      held => if is_of(brick, held.key) { studs_in(held.key, color) } else { 0 },
      _ => 0,
    )
  }
}
