// A search in progress, and how it decides whether to keep a move.
import random { Rng }
import ./bill { Spending }
import ./grid { Grid }
import ./layout { Layout }
import ./looseness { measure, section_weight }
import ./rework { Change, rework }

// Moves that stand or fall together, and how much looser they've made the layout.
pub data Trial { changes: List<Change> = [], loosening: Int = 0 }

pub data Search {
  layout: Layout,
  rng: Rng,
  work_done: Int = 0,
  trial: Trial? = none,
  allowance: Spending? = none,  // the most that the bill may come to, which only `within` sets
}

// Runs the stages under this allowance. With none, they may spend anything, and so may any stage
// that's run outside this call.
pub fn Search.within(edit self, allowance: Spending?, stages: fn(edit Search)) {
  outer = replace(edit @allowance, allowance)
  stages(edit self)
  @allowance = outer
}

pub fn Search.is_in_debt(self) -> Bool { @layout.supply.is_in_debt(@allowance) }
pub fn Search.pools_in_debt(self) -> List<Int> { @layout.supply.pools_in_debt(@allowance) }

// A move that adds a few bricks is often on the way to a better one.
pub const detour_cost = 40

// Attaching a section is worth a debt, which the trial then has to repay.
const looseness_cost = 1000

// Visiting this many pieces takes about as long as a move.
const visits_per_move = 10

// Reworks the layer around a cube, and keeps the result unless it costs more than a detour.
// Returns how much the cost went up.
pub fn Search.try_move(edit self, grid: Grid, cube: Int) -> Int {
  change = @rework(grid, cube, cube) else return 0
  if change.cost <= detour_cost { return @weigh(grid, change) }
  change.undo(edit @layout, grid)
  0
}

pub fn Search.rework(edit self, grid: Grid, first: Int, last: Int) -> Change? {
  @work_done += 1
  rework(edit @layout, grid, first, last, edit @rng)
}

// In a trial, adds looseness to the cost of the latest change, and then records it or undoes it.
// Returns how much the cost went up.
pub fn Search.weigh(edit self, grid: Grid, take change: Change) -> Int {
  if @trial is none { return change.cost }
  loosening = @effect_of(grid, change).loosening
  cost = change.cost + loosening * looseness_cost
  if cost <= detour_cost and edit @trial is some(trial) {
    trial.changes.push(change)
    trial.loosening += loosening
    return cost
  }

  change.undo(edit @layout, grid)
  0
}

pub data Effect { loosening: Int, added_sections: Int }

// Whether more cubes or more sections are loose, even if there are fewer of the other.
pub fn Effect.adds_cubes_or_sections(self) -> Bool {
  @added_sections > 0 or @loosening > @added_sections * section_weight
}

// What the latest change did to the sections that it touched.
pub fn Search.effect_of(edit self, grid: Grid, change: Change) -> Effect {
  change.undo(edit @layout, grid)
  before = measure(@layout, grid, change.lifted)
  change.redo(edit @layout, grid)
  after = measure(@layout, grid, change.laid)
  @work_done += (before.pieces_visited + after.pieces_visited) / visits_per_move
  Effect {
    loosening: after.looseness - before.looseness,
    added_sections: after.sections - before.sections,
  }
}

// Runs the moves, and takes them all back if they leave the supply in debt or the layout looser.
// Returns whether it ended up less loose.
pub fn Search.run_trial(edit self, grid: Grid, moves: fn(edit Search)) -> Bool {
  @trial = Trial {}
  moves(edit self)
  trial = @trial.take() else panic("trials aren't nested")
  if not @is_in_debt() and trial.loosening <= 0 { return trial.loosening < 0 }
  for change in reverse trial.changes { change.undo(edit @layout, grid) }
  false
}
