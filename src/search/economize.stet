// Lowers the bill for a layout.
import ./bill { Spending, usual_thrift }
import ./balance { is_clear_gain, moves_per_pool, place_to_relieve }
import ./cover { cover_layers }
import ./grid { Grid }
import ./rework { Change, reshape }
import ./state { Search }

// Covering this many cubes takes about as long as a move.
const cubes_per_move = 20

// Covers the whole model again and again, and keeps the cover with the lowest bill. With few small
// bricks in stock, one cover can need ten times as much bought as the next.
pub fn cover_cheaply(edit search: Search, grid: Grid, work: Int) {
  limit = search.work_done + work
  edit layout = search.layout
  while search.work_done < limit {
    search.work_done += grid.cubes.size.ceil_div(cubes_per_move)
    (lifted, lowest) = (layout.laid_pieces(), layout.supply.spent())
    for piece in lifted { layout.lift(grid, piece) }
    cover_layers(edit layout, grid, edit search.rng)
    if layout.supply.spent() >= lowest {
      Change { lifted, laid: layout.laid_pieces() }.undo(edit layout, grid)
    }
  }
}

pub type Care = may_loosen | keep_attached

// The lowest bill so far, the work that had been done when it was reached, and the moves since.
type Record { spent: Spending, work_done: Int, later_changes: List<Change> = [] }

// Money comes before staggering, so large bricks, whose joints are long, may take long detours.
const detour_cost_per_stud = 16

fn detour_cost(change: Change) -> Int {
  detour_cost_per_stud * change.laid.sum(piece => piece.studs()) / change.laid.size
}

// It's worth going on for this many times the patience, while the bill keeps falling.
const most_work_per_patience = 3

// This is balancing under an allowance of nothing, so that every brick that's bought is a debt.
// That can seldom be repaid in full, so it stops when `patience` work has saved nothing, and goes
// back to the lowest bill that it saw.
pub fn economize(edit search: Search, grid: Grid, patience: Int, care: Care) {
  search.within(Spending {}, (edit frugal) => repay(edit frugal, grid, patience, care))
}

fn repay(edit search: Search, grid: Grid, patience: Int, care: Care) {
  limit = search.work_done + most_work_per_patience * patience
  var record = Record { spent: search.layout.supply.spent(), work_done: search.work_done }
  var rounds_left = 0
  while search.is_in_debt() and search.work_done < min(limit, record.work_done + patience) {
    // Markups would drown out the shop's prices, so they start again every 4 to 32 rounds.
    if rounds_left == 0 {
      search.layout.supply.reset_prices()
      rounds_left = 4 << search.rng.below(4)
    }

    rounds_left -= 1
    search.layout.supply.set_thrift(usual_thrift)
    for pool in search.pools_in_debt() {
      if not relieve(edit search, grid, pool, care, edit record) {
        search.layout.supply.raise_price(pool)
      }
    }
  }

  for change in reverse record.later_changes { change.undo(edit search.layout, grid) }
  search.layout.supply.reset_prices()
}

// Returns whether any move was a clear gain.
fn relieve(edit search: Search, grid: Grid, pool: Int, care: Care, edit record: Record) -> Bool {
  var has_gained = false
  for _ in 0..moves_per_pool {
    cube = place_to_relieve(edit search, grid, pool) else break
    change = move_at(edit search, grid, cube) else continue
    if change.cost > detour_cost(change)
        or (care == :keep_attached and search.effect_of(grid, change).adds_cubes_or_sections()) {
      change.undo(edit search.layout, grid)
      continue
    }

    if is_clear_gain(change.cost) { has_gained = true }
    spent = search.layout.supply.spent()
    if spent < record.spent {
      record = Record { spent, work_done: search.work_done }
    } else {
      record.later_changes.push(change)
    }
  }

  has_gained
}

// Most moves line up with the pieces nearby, since wide bricks that are out of line by a stud leave
// gaps that thin ones have to be bought for.
fn move_at(edit search: Search, grid: Grid, cube: Int) -> Change? {
  if search.rng.below(4) == 0 { return search.rework(grid, cube, cube) }
  search.work_done += 1
  piece = search.layout.piece_over(cube)
  reshape(edit search.layout, grid, piece, edit search.rng)
}
