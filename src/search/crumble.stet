// The last resort for an overdrawn layout.
import ./grid { Grid }
import ./layout { Layout, Piece }
import ./rework { Change }
import ./supply { Need, one_by_one }

// Breaks the pieces that can't be had into 1x1s. That clears the overdraft if there's a 1x1 for
// every cube in its drawn color. If it doesn't, the layout is left as it was.
pub fn crumble_overdrawn(edit layout: Layout, grid: Grid) {
  var change = Change {}
  for piece in layout.laid_pieces() {
    if not layout.supply.is_overdrawn(piece.need) { continue }
    layout.lift(grid, piece)
    change.lifted.push(piece)
    piece.each_cube(grid, corner => {
      need = Need { shape: one_by_one, color: grid.cubes[corner].color }
      single = Piece { corner, rows: 1, columns: 1, need }
      layout.lay(grid, single)
      change.laid.push(single)
    })
  }

  if layout.supply.overdraft > 0 { change.undo(edit layout, grid) }
}
