// The model as the search sees it: numbered cubes that know their neighbors.
import ../model { Color, Model, Spot }

// East is the next column, and south is the next row.
pub data Cube {
  spot: Spot,
  color: Int?,  // an index into the grid's colors, or none if the cube is hidden
  west: Int?,
  east: Int?,
  north: Int?,
  south: Int?,
  below: Int?,
  above: Int?,
}

// The cubes are in order of layer, row and column, so an unbroken row has consecutive numbers.
// The colors are those that can be seen.
pub type Grid { pub readonly cubes: List<Cube>, pub readonly colors: List<Color>, has_hidden: Bool }

pub fn Grid.new(model: Model) -> Grid {
  spots = Set.of(model.cubes.keys().sorted())
  var cubes = List<Cube>(), colors = Set<Color>()
  for spot in spots {
    var color: Int? = none
    if model.cubes.get(spot) is some(name) and model.is_visible(spot) {
      colors.add(name)
      color = colors.position(name)
    }

    cubes.push(Cube {
      spot,
      color,
      west: spots.position(Spot { ..spot, column: spot.column - 1 }),
      east: spots.position(Spot { ..spot, column: spot.column + 1 }),
      north: spots.position(Spot { ..spot, row: spot.row - 1 }),
      south: spots.position(Spot { ..spot, row: spot.row + 1 }),
      below: spots.position(Spot { ..spot, layer: spot.layer - 1 }),
      above: spots.position(Spot { ..spot, layer: spot.layer + 1 }),
    })
  }

  has_hidden = cubes.any(cube => cube.color is none)
  Grid { cubes, colors: colors.into_list(), has_hidden }
}

// Whether any cube may be in a brick of this color.
pub fn Grid.can_use(self, color: Color) -> Bool { @has_hidden or @colors.has(color) }

// Whether the colors of two cubes let them be in one brick.
pub fn Grid.can_share(self, a: Int, b: Int) -> Bool {
  go_together(@cubes[a].color, @cubes[b].color)
}

pub fn go_together(a: Int?, b: Int?) -> Bool { a is none or b is none or a == b }
