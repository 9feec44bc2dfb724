// Makes a plan. The search proposes the bricks, and the proved check decides whether they'll do.
import random
import ./brick { Brick }
import ./model { Model }
import ./order { Order, cents_for, is_in_budget, is_shopping_list }
import ./search/attach { attach_sections }
import ./search/balance { balance }
import ./search/chase { chase_ends }
import ./search/choice { choose }
import ./search/cover
import ./search/grid { Grid }
import ./search/layout { Layout }
import ./search/paint
import ./search/polish { polish }
import ./search/retile { retile_overdrawn }
import ./search/shopping
import ./search/state { Search }
import ./search/supply { Supply }
import ./shop { Amount, Price, Shop }
import ./shortage { Shortage, has_no_plan }
import ./stock { Kind, Stock }
import ./validity

pub data Plan { bricks: List<Brick>, order: Order }

pub type Refusal =
  | too_few_studs(List<Shortage>)  // no plan exists
  | not_found(Map<Kind, Int>)      // the search gave up, and its last try lacked these bricks
  | over_budget(Amount)            // the total of the cheapest plan that was found

// How many times the usual work the search may do. The limit keeps that amount inside an Int.
pub type Effort = Int where 1 <= it <= 1_000_000

// Work is counted in moves and not in time, so that the same input always gives the same plan.
const base_work = 300_000
const work_per_cube = 10
const base_polish = 5_000
const polish_per_cube = 5

pub fn plan(
  model: Model,
  stock: Stock,
  seed: Int = 1,
  effort: Effort = 1,
  shop: Shop = Shop {},
  budget: Price? = none,
) -> Plan {
  claim if succeeds { validity.fill_exactly(result.bricks, model) }
  claim if succeeds { validity.show_right_colors(result.bricks, model) }
  claim if succeeds { validity.stay_in_stock(result.bricks, shop.added_to(stock)) }
  claim if succeeds { is_shopping_list(result.order, result.bricks, stock, shop) }
  claim if succeeds { is_in_budget(result.order, budget) }

  // Nothing is ever paid for a plan of one's own bricks.
  claim if succeeds and validity.stay_in_stock(result.bricks, stock) {
    cents_for(result.order) == 0
  }

  claim if fails Refusal.too_few_studs(shortages) {
    has_no_plan(model, shop.added_to(stock))
      and shortages.size > 0
      and every each in shortages { shortage.is_real(each, model, shop.added_to(stock)) }
  }

  claim if fails Refusal.not_found(_) {
    shortage.has_enough_studs(model, shop.added_to(stock))
      and any search(_, _, _, _, _, _) returned bricks {
        not validity.stay_in_stock(bricks, shop.added_to(stock))
      }
  }

  claim if fails Refusal.over_budget(total) {
    budget is some(most) and total > most and any search(_, _, _, _, _, _) returned bricks {
      validity.keep_the_rules(bricks, model, shop.added_to(stock))
        and total.units == cents_for(Order(bricks, stock, shop))
    }
  }

  available = shop.added_to(stock)
  shortages = shortage.find(model, available)
  if not shortages.is_empty() { fail Refusal.too_few_studs(shortages) }

  bricks = search(model, stock, seed, effort, shop, budget)
  missing = validity.missing_from(available, bricks)
  if not missing.is_empty() { fail Refusal.not_found(missing) }
  if not validity.are_valid(bricks, model, available) { panic("the search's bricks break a rule") }

  order = Order(bricks, stock, shop)
  if order.exceeds(budget) { fail Refusal.over_budget(order.total()) }
  Plan { bricks, order }
}

// A budget that covers the total with no budget gives that same plan.
pub proof fn quote_is_honored(
  model: Model,
  stock: Stock,
  seed: Int,
  effort: Effort,
  shop: Shop,
  budget: Price,
) {
  claim if plan(model, stock, seed, effort, shop, none) returns quoted {
    if plan(model, stock, seed, effort, shop, budget) fails _ {
      not is_in_budget(quoted.order, budget)
    }
  }

  claim if plan(model, stock, seed, effort, shop, none) returns quoted {
    if plan(model, stock, seed, effort, shop, budget) returns capped {
      if is_in_budget(quoted.order, budget) { capped == quoted }
    }
  }

  prove if plan(model, stock, seed, effort, shop, none) returns quoted {
    quoted.bricks == search(model, stock, seed, effort, shop, none)
  }

  prove if plan(model, stock, seed, effort, shop, none) returns quoted {
    quoted.order == Order(quoted.bricks, stock, shop)
  }

  prove if search(model, stock, seed, effort, shop, none) returns bricks {
    if search(model, stock, seed, effort, shop, budget) returns capped {
      if Order(bricks, stock, shop) returns order {
        if is_in_budget(order, budget) { capped == bricks }
      }
    }
  }
}

fn search(
  model: Model,
  stock: Stock,
  seed: Int,
  effort: Effort,
  shop: Shop,
  budget: Price?,
) -> List<Brick> {
  grid = Grid(model)
  (box, seller) = usable(stock, shop, grid)
  if seller.lots.is_empty() {
    return paint.bricks_of(lay_out(grid, box, seed, effort).layout, grid, box)
  }

  own = try_without_shop(model, grid, box, seed, effort)
  (work, polish_work) = (work_for(grid, effort), polish_for(grid, effort))
  job = shopping.Job { model, grid, stock: box, shop: seller, seed, work, polish_work }
  choose(job, own, stock, shop, budget)
}

// This is just what a run without the shop would try.
fn try_without_shop(model: Model, grid: Grid, stock: Stock, seed: Int, effort: Effort) -> Layout? {
  if not shortage.find(model, stock).is_empty() { return none }
  lay_out(grid, stock, seed, effort).layout
}

// Even bricks that can't be laid would take moves from the search, and sway its going rate.
fn usable(stock: Stock, shop: Shop, grid: Grid) -> (Stock, Shop) {
  counts = stock.counts.filter((kind, _) => grid.can_use(kind.color))
  lots = shop.lots.filter(lot => grid.can_use(lot.kind.color))
  (Stock { counts }, Shop { ..shop, lots })
}

fn work_for(grid: Grid, effort: Effort) -> Int {
  effort * (base_work + work_per_cube * grid.cubes.size)
}

fn polish_for(grid: Grid, effort: Effort) -> Int {
  effort * (base_polish + polish_per_cube * grid.cubes.size)
}

fn lay_out(grid: Grid, stock: Stock, seed: Int, effort: Effort) -> Search {
  var layout = Layout(grid, Supply(stock, grid)), rng = random.new(seed)
  cover.cover_layers(edit layout, grid, edit rng)
  var state = Search { layout, rng }
  work = work_for(grid, effort)
  balance(edit state, grid, work)
  if state.layout.supply.overdraft > 0 { retile_overdrawn(edit state, grid, work) }
  if state.layout.supply.overdraft == 0 {
    attach_sections(edit state, grid, work)
    chase_ends(edit state, grid, work)
    polish(edit state, grid, polish_for(grid, effort))
  }

  state
}
