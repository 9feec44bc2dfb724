// Brings a layout out of debt, so that it's within the stock, the shop and any allowance.
import ./grid { Grid }
import ./state { Search, detour_cost }

pub const moves_per_pool = 50

// A pool that stays in debt gets dearer, until it pays to borrow from another one instead. So the
// debt wanders from kind to kind, until it meets bricks that are spare.
pub fn balance(edit search: Search, grid: Grid, work: Int) {
  limit = search.work_done + work
  while search.is_in_debt() and search.work_done < limit {
    for pool in search.pools_in_debt() {
      if not relieve(edit search, grid, pool) { search.layout.supply.raise_price(pool) }
    }
  }

  search.layout.supply.reset_prices()
}

// Returns whether any move was a clear gain.
fn relieve(edit search: Search, grid: Grid, pool: Int) -> Bool {
  var has_gained = false
  for _ in 0..moves_per_pool {
    cube = place_to_relieve(edit search, grid, pool) else break
    if is_clear_gain(search.try_move(grid, cube)) { has_gained = true }
  }

  has_gained
}

// A cube to make a move at, or none if the pool isn't in debt.
pub fn place_to_relieve(edit search: Search, grid: Grid, pool: Int) -> Int? {
  user = try search.layout.supply.debtor(pool, search.allowance, edit search.rng)

  // Some moves are made anywhere, since that may free a brick that can stand in for this one.
  if search.rng.below(4) == 0 { search.rng.below(grid.cubes.size) } else { user }
}

pub fn is_clear_gain(cost: Int) -> Bool { cost < -2 * detour_cost }
