// A search in progress, and how it decides whether to keep a move.
import random { Rng }
import ./grid { Grid }
import ./layout { Layout }
import ./rework { rework }

pub data Search { layout: Layout, rng: Rng, work_done: Int = 0 }

// A move that adds a few bricks is often on the way to a better one.
pub const detour_cost = 40

// Reworks the layer around two cubes, and keeps the result unless it costs more than `tolerance`.
// Returns how much the cost went up.
pub fn Search.try_move(edit self, grid: Grid, first: Int, last: Int, tolerance: Int) -> Int {
  @work_done += 1
  change = rework(edit @layout, grid, first, last, edit @rng) else return 0
  if change.cost <= tolerance { return change.cost }
  change.undo(edit @layout, grid)
  0
}
