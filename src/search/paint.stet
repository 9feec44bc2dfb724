// Turns a finished layout into bricks, and chooses colors for the hidden ones.
import ../brick { Brick }
import ../model { Color }
import ../shop { Lot, Shop }
import ../stock { Kind, Shape, Stock }
import ./grid { Grid }
import ./layout { Layout }

// The bricks are in order of layer, row and column.
pub fn bricks_of(layout: Layout, grid: Grid, stock: Stock, shop: Shop = Shop {}) -> List<Brick> {
  pieces = layout.laid_pieces()
  var spares = Map<Shape, Map<Color, Int>>()
  for kind, count in stock.counts {
    spares.get_or_insert(kind.shape, Map()).put(kind.color, count)
  }

  for piece in pieces {
    color = grid.colors[piece.need.color else continue]
    spares.get_or_insert(Shape(piece.rows, piece.columns), Map()).get_or_insert(color, 0) -= 1
  }

  var bricks = List<Brick>(), on_sale = left_on_sale(shop, edit spares)
  for piece in pieces {
    color = if piece.need.color is some(visible) {
      grid.colors[visible]
    } else {
      // Only an overdrawn layout runs out, and then any color will do for the brick that's missing.
      shape = Shape(piece.rows, piece.columns)
      take_spare(edit spares, shape) else take_cheapest(edit on_sale, shape) else grid.colors[0]
    }

    corner = grid.cubes[piece.corner].spot
    bricks.push(Brick { color, corner, rows: piece.rows, columns: piece.columns })
  }

  bricks
}

// Takes a brick of the color that has the most to spare.
fn take_spare(edit spares: Map<Shape, Map<Color, Int>>, shape: Shape) -> Color? {
  edit counts = spares.get(shape) else return none
  entries = counts.entry_list()
  most = try entries.max_by(entry => entry.value)
  if most.value <= 0 { return none }
  counts[most.key] = most.value - 1
  most.key
}

// Buys the visible bricks that the spares are short of. Returns the lots that are then left of each
// shape, with the cheapest first.
fn left_on_sale(shop: Shop, edit spares: Map<Shape, Map<Color, Int>>) -> Map<Shape, Deque<Lot>> {
  var left = Map<Shape, Deque<Lot>>()
  for lot in shop.lots.sorted_by(lot => lot.price) {
    edit spare = spares.get_or_insert(lot.kind.shape, Map()).get_or_insert(lot.kind.color, 0)
    bought = min(lot.count, max(-spare, 0))
    spare += bought
    if bought < lot.count {
      left.get_or_insert(lot.kind.shape, Deque())
        .push_back(Lot { ..lot, count: lot.count - bought })
    }
  }

  left
}

fn take_cheapest(edit on_sale: Map<Shape, Deque<Lot>>, shape: Shape) -> Color? {
  edit lots = on_sale.get(shape) else return none
  lot = try lots.pop_front()
  if lot.count > 1 { lots.push_front(Lot { ..lot, count: lot.count - 1 }) }
  lot.kind.color
}
