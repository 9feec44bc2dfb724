// The three rules that a plan's bricks have to keep, and the check that every plan goes through.
import ./brick { Brick, covers, never_collide, owners }
import ./model { Model, Spot, can_be_seen }
import ./stock { Kind, Stock }

// Every cube is in exactly one brick, and nothing else is in any.
pub spec fn fill_exactly(bricks: [Brick], model: Model) -> Bool {
  never_collide(bricks) and every spot: Spot {
    model.cubes.has(spot) == any brick in bricks { covers(brick, spot) }
  }
}

// A cube in a brick of another color has no face in the open air.
pub spec fn show_right_colors(bricks: [Brick], model: Model) -> Bool {
  every brick in bricks {
    every spot, color in model.cubes {
      if covers(brick, spot) and brick.color != color { not can_be_seen(spot, model.cubes) }
    }
  }
}

pub spec fn stay_in_stock(bricks: [Brick], stock: Stock) -> Bool {
  every kind: Kind {
    bricks.count(brick => is_of(brick, kind)) <= (stock.counts.get(kind) else 0)
  }
}

pub spec fn is_of(brick: Brick, kind: Kind) -> Bool {
  brick.color == kind.color
    and ((brick.rows == kind.shape.short and brick.columns == kind.shape.long)
      or (brick.rows == kind.shape.long and brick.columns == kind.shape.short))
}

pub spec fn keep_the_rules(bricks: [Brick], model: Model, stock: Stock) -> Bool {
  fill_exactly(bricks, model) and show_right_colors(bricks, model) and stay_in_stock(bricks, stock)
}

pub fn are_valid(bricks: [Brick], model: Model, stock: Stock) -> Bool {
  claim result == keep_the_rules(bricks, model, stock)

  covered = owners(bricks) else return false
  model.cubes.all((spot, _) => covered.has(spot))
    and covered.all((spot, index) => may_cover(bricks[index], spot, model))
    and tally(bricks).all((kind, used) => used <= stock.count(kind))
}

fn may_cover(brick: Brick, spot: Spot, model: Model) -> Bool {
  color = model.cubes.get(spot) else return false
  brick.color == color or not model.is_visible(spot)
}

// How many of each kind there are.
pub fn tally(bricks: [Brick]) -> Map<Kind, Int> {
  claim every kind: Kind {
    (result.get(kind) else 0) == bricks.count(brick => is_of(brick, kind))
  }

  var counts = Map<Kind, Int>()
  for brick in bricks { counts.increment(brick.kind()) }
  counts
}

pub fn missing_from(stock: Stock, bricks: [Brick]) -> Map<Kind, Int> {
  claim every kind: Kind {
    (result.get(kind) else 0)
      == max(bricks.count(brick => is_of(brick, kind)) - (stock.counts.get(kind) else 0), 0)
  }

  claim every _, count in result { count > 0 }
  claim result.is_empty() == stay_in_stock(bricks, stock)

  var missing = Map<Kind, Int>()
  for kind, used in tally(bricks) {
    if used > stock.count(kind) { missing[kind] = used - stock.count(kind) }
  }

  missing
}
