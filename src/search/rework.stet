// The search's main move: force a piece into a layer, and cover again whatever that lays bare.
import random { Rng }
import ./cover { best_piece }
import ./grid { Grid }
import ./layout { Footprint, Layout, Piece, fit }

// The cost is how much the layout's cost went up.
pub data Change { lifted: List<Piece> = [], laid: List<Piece> = [], cost: Int = 0 }

pub fn Change.undo(self, edit layout: Layout, grid: Grid) {
  for piece in @laid { layout.lift(grid, piece) }
  for piece in @lifted { layout.lay(grid, piece) }
}

pub fn Change.redo(self, edit layout: Layout, grid: Grid) {
  for piece in @lifted { layout.lift(grid, piece) }
  for piece in @laid { layout.lay(grid, piece) }
}

const placing_tries = 30
const most_widening_tries = 8
const most_noise = 4.0

// Changes the layer at random so that one piece covers both cubes. `last` is `first` itself, or its
// neighbor to the east or south. Returns none, with nothing changed, if it finds no such piece.
pub fn rework(edit layout: Layout, grid: Grid, first: Int, last: Int, edit rng: Rng) -> Change? {
  for _ in 0..placing_tries {
    footprint = layout.footprints[rng.below(layout.footprints.size)]
    piece = place_over(grid, first, last, footprint, edit rng) else continue
    return force(edit layout, grid, piece, edit rng)
  }

  none
}

fn place_over(grid: Grid, first: Int, last: Int, footprint: Footprint, edit rng: Rng) -> Piece? {
  (from, to) = (grid.cubes[first].spot, grid.cubes[last].spot)
  row_choices = footprint.rows - (to.row - from.row)
  column_choices = footprint.columns - (to.column - from.column)
  if row_choices == 0 or column_choices == 0 { return none }

  var corner = first
  for _ in 0..rng.below(row_choices) { corner = try grid.cubes[corner].north }
  for _ in 0..rng.below(column_choices) { corner = try grid.cubes[corner].west }
  fit(grid, corner, footprint, _ => true)
}

// Changes the layer at random so that a larger piece covers all of this one. The two are flush on
// two sides, so that the larger lines up with the pieces nearby. Returns none, with nothing
// changed, if it finds no such piece.
pub fn enlarge(edit layout: Layout, grid: Grid, piece: Piece, edit rng: Rng) -> Change? {
  for _ in 0..placing_tries {
    footprint = layout.footprints[rng.below(layout.footprints.size)]
    larger = place_around(grid, piece, footprint, edit rng) else continue
    return force(edit layout, grid, larger, edit rng)
  }

  none
}

fn place_around(grid: Grid, piece: Piece, footprint: Footprint, edit rng: Rng) -> Piece? {
  (more_rows, more_columns) = (footprint.rows - piece.rows, footprint.columns - piece.columns)
  if more_rows < 0 or more_columns < 0 or more_rows + more_columns == 0 { return none }
  place_flush(grid, piece, footprint, edit rng)
}

// Changes the layer at random so that a new piece has one of this one's four corners, and so lines
// up with the pieces nearby. Returns none, with nothing changed, if it finds no such piece.
pub fn reshape(edit layout: Layout, grid: Grid, piece: Piece, edit rng: Rng) -> Change? {
  for _ in 0..placing_tries {
    footprint = layout.footprints[rng.below(layout.footprints.size)]
    other = place_flush(grid, piece, footprint, edit rng) else continue
    return force(edit layout, grid, other, edit rng)
  }

  none
}

fn place_flush(grid: Grid, piece: Piece, footprint: Footprint, edit rng: Rng) -> Piece? {
  var corner = piece.corner
  north = (footprint.rows - piece.rows) * rng.below(2)
  for _ in 0..north { corner = try grid.cubes[corner].north }
  for _ in north..0 { corner = try grid.cubes[corner].south }
  west = (footprint.columns - piece.columns) * rng.below(2)
  for _ in 0..west { corner = try grid.cubes[corner].west }
  for _ in west..0 { corner = try grid.cubes[corner].east }
  fit(grid, corner, footprint, _ => true)
}

fn force(edit layout: Layout, grid: Grid, forced: Piece, edit rng: Rng) -> Change {
  var change = Change {}, bared = List<Int>()
  forced.each_cube(grid, cube => change.lift_at(edit layout, grid, cube, edit bared))

  // Lifting a few neighbors too gives the leftover cubes something to merge with.
  for _ in 0..rng.below(most_widening_tries) {
    cube = grid.cubes[bared[rng.below(bared.size)]]
    neighbor = [cube.west, cube.east, cube.north, cube.south][rng.below(4)] else continue
    change.lift_at(edit layout, grid, neighbor, edit bared)
  }

  change.lay(edit layout, grid, forced)
  bared.sort()
  noise = most_noise * rng.float()
  for cube in bared {
    if layout.owners[cube] is none {
      piece = best_piece(layout, grid, cube, noise, edit rng)
      change.lay(edit layout, grid, piece)
    }
  }

  change
}

fn Change.lift_at(edit self, edit layout: Layout, grid: Grid, cube: Int, edit bared: List<Int>) {
  piece = layout.piece_at(cube) else return
  layout.lift(grid, piece)
  piece.each_cube(grid, each => bared.push(each))
  @cost -= layout.cost(grid, piece)
  @lifted.push(piece)
}

fn Change.lay(edit self, edit layout: Layout, grid: Grid, piece: Piece) {
  @cost += layout.cost(grid, piece)
  layout.lay(grid, piece)
  @laid.push(piece)
}
