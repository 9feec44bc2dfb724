// A move in which part of one layer trades pieces with the next.
import ./grid { Grid }
import ./layout { Footprint, Piece, fit }
import ./rework { Change }
import ./state { Search }

// Exchanging this many pieces takes about as long as any other move.
const pieces_per_move = 5

// Takes two stacked cubes. Their pieces change layers, and so do all that a chain of overlaps
// within those two layers joins to them. So every cube stays in its section. Returns false, with
// the layout unchanged, if the model's shape or colors don't allow that, or it would be in debt.
pub fn exchange_layers(edit search: Search, grid: Grid, a: Int, b: Int) -> Bool {
  edit layout = search.layout
  lower = grid.cubes[min(a, b)].spot.layer
  var lifted = Set.of([layout.piece_over(a)]), laid = List<Piece>()
  while laid.size < lifted.size {
    if laid.size % pieces_per_move == 0 { search.work_done += 1 }
    moved = in_other_layer(grid, lifted.key_at(laid.size), lower) else return false
    moved.each_cube(grid, cube => { lifted.add(layout.piece_over(cube)) })
    laid.push(moved)
  }

  change = Change { lifted: lifted.into_list(), laid }
  change.redo(edit layout, grid)
  if not layout.supply.is_in_debt(search.allowance) { return true }
  change.undo(edit layout, grid)
  false
}

fn in_other_layer(grid: Grid, piece: Piece, lower: Int) -> Piece? {
  cube = grid.cubes[piece.corner]
  corner = try if cube.spot.layer == lower { cube.above } else { cube.below }
  footprint = Footprint { shape: piece.need.shape, rows: piece.rows, columns: piece.columns }
  fit(grid, corner, footprint, _ => true)
}
