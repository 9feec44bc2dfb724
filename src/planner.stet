// Makes a plan. The search proposes the bricks, and the proved check decides whether they'll do.
import random
import ./brick { Brick }
import ./model { Model }
import ./search/attach { attach_sections }
import ./search/balance { balance }
import ./search/chase { chase_ends }
import ./search/cover
import ./search/grid { Grid }
import ./search/layout { Layout }
import ./search/paint
import ./search/polish { polish }
import ./search/retile { retile_overdrawn }
import ./search/state { Search }
import ./search/supply { Supply }
import ./shortage { Shortage, has_no_plan }
import ./stock { Kind, Stock }
import ./validity

pub type Refusal =
  | too_few_studs(List<Shortage>)  // no plan exists
  | not_found(Map<Kind, Int>)      // the search gave up, and its last try lacked these bricks

// How many times the usual work the search may do. The limit keeps that amount inside an Int.
pub type Effort = Int where 1 <= it <= 1_000_000

// Work is counted in moves and not in time, so that the same input always gives the same plan.
const base_work = 300_000
const work_per_cube = 10
const base_polish = 5_000
const polish_per_cube = 5

pub fn plan(model: Model, stock: Stock, seed: Int = 1, effort: Effort = 1) -> List<Brick> {
  claim if succeeds { validity.fill_exactly(result, model) }
  claim if succeeds { validity.show_right_colors(result, model) }
  claim if succeeds { validity.stay_in_stock(result, stock) }
  claim if fails Refusal.too_few_studs(shortages) {
    has_no_plan(model, stock)
      and shortages.size > 0
      and every each in shortages { shortage.is_real(each, model, stock) }
  }

  claim if fails Refusal.not_found(_) {
    shortage.has_enough_studs(model, stock)
      and any search(_, _, _, _) returned bricks { not validity.stay_in_stock(bricks, stock) }
  }

  shortages = shortage.find(model, stock)
  if not shortages.is_empty() { fail Refusal.too_few_studs(shortages) }

  bricks = search(model, stock, seed, effort)
  missing = validity.missing_from(stock, bricks)
  if not missing.is_empty() { fail Refusal.not_found(missing) }
  if not validity.are_valid(bricks, model, stock) { panic("the search's bricks break a rule") }
  bricks
}

fn search(model: Model, stock: Stock, seed: Int, effort: Effort) -> List<Brick> {
  grid = Grid(model)
  paint.bricks_of(lay_out(grid, stock, seed, effort).layout, grid, stock)
}

fn lay_out(grid: Grid, stock: Stock, seed: Int, effort: Effort) -> Search {
  var layout = Layout(grid, Supply(stock, grid)), rng = random.new(seed)
  cover.cover_layers(edit layout, grid, edit rng)
  var state = Search { layout, rng }
  work = effort * (base_work + work_per_cube * grid.cubes.size)
  balance(edit state, grid, work)
  if state.layout.supply.overdraft > 0 { retile_overdrawn(edit state, grid, work) }
  if state.layout.supply.overdraft == 0 {
    attach_sections(edit state, grid, work)
    chase_ends(edit state, grid, work)
    polish(edit state, grid, effort * (base_polish + polish_per_cube * grid.cubes.size))
  }

  state
}
