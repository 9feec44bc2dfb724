// Turns a finished layout into bricks, and chooses colors for the hidden ones.
import ../brick { Brick }
import ../model { Color }
import ../stock { Kind, Shape, Stock }
import ./grid { Grid }
import ./layout { Layout }

// The bricks are in order of layer, row and column.
pub fn bricks_of(layout: Layout, grid: Grid, stock: Stock) -> List<Brick> {
  pieces = layout.laid_pieces()
  var spares = Map<Shape, Map<Color, Int>>()
  for kind, count in stock.counts {
    spares.get_or_insert(kind.shape, Map()).put(kind.color, count)
  }

  for piece in pieces {
    color = grid.colors[piece.need.color else continue]
    spares.get_or_insert(Shape(piece.rows, piece.columns), Map()).get_or_insert(color, 0) -= 1
  }

  var bricks = List<Brick>()
  for piece in pieces {
    color = if piece.need.color is some(visible) {
      grid.colors[visible]
    } else {
      // Only an overdrawn layout runs out, and then any color will do for the brick that's missing.
      take_spare(edit spares, Shape(piece.rows, piece.columns)) else grid.colors[0]
    }

    corner = grid.cubes[piece.corner].spot
    bricks.push(Brick { color, corner, rows: piece.rows, columns: piece.columns })
  }

  bricks
}

// Takes a brick of the color that has the most to spare.
fn take_spare(edit spares: Map<Shape, Map<Color, Int>>, shape: Shape) -> Color? {
  edit counts = spares.get(shape) else return none
  entries = counts.entry_list()
  most = try entries.max_by(entry => entry.value)
  if most.value <= 0 { return none }
  counts[most.key] = most.value - 1
  most.key
}
