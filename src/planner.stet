// Makes a plan. The search proposes the bricks, and the proved check decides whether they'll do.
import random
import ./brick { Brick }
import ./model { Model }
import ./search/cover
import ./search/grid { Grid }
import ./search/layout { Layout }
import ./search/paint
import ./search/supply { Supply }
import ./shortage { Shortage }
import ./stock { Kind, Stock }
import ./validity

pub type Refusal =
  | too_few_studs(List<Shortage>)  // no plan exists
  | not_found(Map<Kind, Int>)      // the search gave up, and its closest try lacked these bricks

pub fn plan(model: Model, stock: Stock, seed: Int = 1) -> List<Brick> {
  claim if succeeds { validity.fill_exactly(result, model) }
  claim if succeeds { validity.show_right_colors(result, model) }
  claim if succeeds { validity.stay_in_stock(result, stock) }

  shortages = shortage.find(model, stock)
  if not shortages.is_empty() { fail Refusal.too_few_studs(shortages) }

  bricks = search(model, stock, seed)
  missing = missing_from(stock, bricks)
  if not missing.is_empty() { fail Refusal.not_found(missing) }
  if not validity.are_valid(bricks, model, stock) { panic("the search's bricks break a rule") }
  bricks
}

fn search(model: Model, stock: Stock, seed: Int) -> List<Brick> {
  grid = Grid(model)
  var layout = Layout(grid, Supply(stock, grid)), rng = random.new(seed)
  cover.cover_layers(edit layout, grid, edit rng)
  paint.bricks_of(layout, grid, stock)
}

fn missing_from(stock: Stock, bricks: [Brick]) -> Map<Kind, Int> {
  var missing = Map<Kind, Int>()
  for kind, used in validity.tally(bricks) {
    if used > stock.count(kind) { missing[kind] = used - stock.count(kind) }
  }

  missing
}
