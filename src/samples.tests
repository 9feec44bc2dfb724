// Bricks, models and stocks for the other tests to share.
import ./brick { Brick }
import ./drawing
import ./model { Model, Spot }
import ./stock { Side }

// The corner is a layer, a row and a column.
pub fn brick_at(corner: (Int, Int, Int), rows: Side, columns: Side, color: Str = "red") -> Brick {
  Brick { color, corner: Spot { layer: corner.0, row: corner.1, column: corner.2 }, rows, columns }
}

// A model in red, blue and green. A space ends a row, and a slash ends a layer.
pub fn model_of(layers: Str) -> Model {
  rows = layers.replace("/", " --- ").replace(" ", "\n")
  drawing.parse("R = red\nB = blue\nG = green\n---\n{rows}").model
}
