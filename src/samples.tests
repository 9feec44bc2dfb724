// Bricks, models and stocks for the other tests to share.
import random { Rng }
import ./brick { Brick }
import ./drawing
import ./model { Model, Spot }
import ./stock { Side }

// The corner is a layer, a row and a column.
pub fn brick_at(corner: (Int, Int, Int), rows: Side, columns: Side, color: Str = "red") -> Brick {
  Brick { color, corner: Spot { layer: corner.0, row: corner.1, column: corner.2 }, rows, columns }
}

// A model in red, blue and green. A space ends a row, and a slash ends a layer.
pub fn model_of(layers: Str) -> Model {
  rows = layers.replace("/", " --- ").replace(" ", "\n")
  drawing.parse("R = red\nB = blue\nG = green\n---\n{rows}").model
}

// The layers of a solid block, as model_of reads them.
pub fn red_block(layers: Int, rows: Int, columns: Int) -> Text {
  layer = "{"R".repeat(columns)} ".repeat(rows)
  "{layer}/".repeat(layers)
}

// The size is in layers, rows and columns. The first places are given by `start`, and each of the
// others is one of the marks. A slash ends every layer. Some tests pin a seed, so keep the order of
// the draws.
pub fn random_layers(size: (Int, Int, Int), marks: Str, edit rng: Rng, start: Str = "") -> Text {
  (height, rows, columns) = size
  var layers = ""
  for place in 0..height * rows * columns {
    layers.push(if place < start.size { start[place] } else { marks[rng.below(marks.size)] })
    if (place + 1) % columns == 0 {
      layers.add(if (place + 1) % (rows * columns) == 0 { "/" } else { " " })
    }
  }

  layers
}
