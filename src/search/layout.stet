// The bricks that the search has laid so far.
import ./grid { Grid, go_together }
import ./supply { Need, Supply }

// One of the supply's shapes, turned one way.
pub data Footprint { shape: Int, rows: Int, columns: Int }

// A brick during the search. It goes by the number of its corner cube.
pub data Piece { corner: Int, rows: Int, columns: Int, need: Need }

pub fn Piece.studs(self) -> Int { @rows * @columns }

pub fn Piece.each_cube(self, grid: Grid, visit: fn(Int)) {
  var next_row: Int? = @corner
  for _ in 0..@rows {
    first = next_row else panic("a piece lies inside the model")
    for cube in first..first + @columns { visit(cube) }
    next_row = grid.cubes[first].south
  }
}

pub type Layout {
  pub supply: Supply,
  pub readonly footprints: List<Footprint>,
  pub readonly owners: List<Int?>,    // for each cube, the corner of its piece
  pub readonly pieces: List<Piece?>,  // for each cube, the piece whose corner it is
}

pub fn Layout.new(grid: Grid, take supply: Supply) -> Layout {
  var footprints = List<Footprint>()
  for index, shape in supply.shapes {
    footprints.push(Footprint { shape: index, rows: shape.short, columns: shape.long })
    if shape.short != shape.long {
      footprints.push(Footprint { shape: index, rows: shape.long, columns: shape.short })
    }
  }

  size = grid.cubes.size
  Layout { supply, footprints, owners: List.filled(size, none), pieces: List.filled(size, none) }
}

// In order of layer, row and column.
pub fn Layout.laid_pieces(self) -> List<Piece> { @pieces.filter_map(piece => piece) }

pub fn Layout.piece_at(self, cube: Int) -> Piece? { @pieces[try @owners[cube]] }

// For a cube that's known to be covered.
pub fn Layout.piece_over(self, cube: Int) -> Piece {
  @piece_at(cube) else panic("no cube is bare between moves")
}

// The piece with this corner and footprint, if the model has its cubes, they're all allowed, and
// one color will do for them.
pub fn fit(grid: Grid, corner: Int, footprint: Footprint, is_allowed: fn(Int) -> Bool) -> Piece? {
  var color: Int? = none, next_row: Int? = corner
  for _ in 0..footprint.rows {
    var next = next_row
    for _ in 0..footprint.columns {
      index = try next
      cube = grid.cubes[index]
      if not is_allowed(index) or not go_together(color, cube.color) { return none }
      color = color else cube.color
      next = cube.east
    }

    next_row = grid.cubes[try next_row].south
  }

  need = Need { shape: footprint.shape, color }
  Piece { corner, rows: footprint.rows, columns: footprint.columns, need }
}

pub fn Layout.lay(edit self, grid: Grid, piece: Piece) {
  piece.each_cube(grid, cube => { @owners[cube] = piece.corner })
  @pieces[piece.corner] = piece
  @supply.draw(piece.need, piece.corner)
}

pub fn Layout.lift(edit self, grid: Grid, piece: Piece) {
  piece.each_cube(grid, cube => { @owners[cube] = none })
  @pieces[piece.corner] = none
  @supply.put_back(piece.need, piece.corner)
}

// It's worth one more brick to bridge a joint.
const brick_cost = 10
const stacked_joint_cost = 12

// What it would cost to lay this piece. Each joint is charged to the piece to its west or north, so
// that it's only counted once.
pub fn Layout.cost(self, grid: Grid, piece: Piece) -> Int {
  corner = grid.cubes[piece.corner].spot
  var stacked = 0
  piece.each_cube(grid, index => {
    cube = grid.cubes[index]
    if cube.spot.column == corner.column + piece.columns - 1 and cube.east is some(east) {
      stacked += @joints_in_line(grid, index, east)
    }

    if cube.spot.row == corner.row + piece.rows - 1 and cube.south is some(south) {
      stacked += @joints_in_line(grid, index, south)
    }
  })

  brick_cost + stacked * stacked_joint_cost + @supply.surcharge(piece.need)
}

// Counts the joints just below and above the line between two cubes, if a brick could bridge it.
fn Layout.joints_in_line(self, grid: Grid, a: Int, b: Int) -> Int {
  if not grid.can_share(a, b) { return 0 }
  Int(@is_joint(grid.cubes[a].below, grid.cubes[b].below))
    + Int(@is_joint(grid.cubes[a].above, grid.cubes[b].above))
}

fn Layout.is_joint(self, a: Int?, b: Int?) -> Bool {
  a is some(first) and b is some(second) and @owners[first] != @owners[second]
}
