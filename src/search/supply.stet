// Tracks how a layout draws on the supply, which is the stock and any shop together.
//
// A brick that's wholly hidden gets its color last, from whatever is left over. So each shape has a
// pool for each visible color, and one for all of its colors together. A visible brick draws on two
// pools, and a hidden one only on the last.
//
// With a shop, the pools hold its bricks too, and a bill says what those cost.
//
// The search may go too far for a while, at a price, and there's a word for each way to do so:
// - Overdrawn: it uses more of a brick than the stock and the shop hold. Money plays no part.
// - Overspent: its bill is above the allowance, which is the most that a stage may spend.
// - In debt: it's overdrawn or overspent.
import random { Rng }
import ../shop { Shop }
import ../stock { Kind, Shape, Stock }
import ./bill { Bill, Spending }
import ./grid { Grid }

// An index into the supply's shapes, and one into the grid's colors unless any color will do.
pub data Need { shape: Int, color: Int? }

// The users are the corner cubes of the bricks that draw on the pool.
type Pool { owned: Int, limit: Int, price: Int, markup: Int = 0, users: Set<Int> = Set() }

pub type Supply {
  pub readonly shapes: List<Shape>,
  pools_per_shape: Int,
  pools: List<Pool>,
  bill: Bill?,
  marked_up: Set<Int> = Set(),      // the pools whose price has been raised
  pub readonly overdraft: Int = 0,  // in studs, added up over the pools
}

// The 1x1 is always the first of the shapes.
pub const one_by_one = 0

const first_price_per_stud = 100
const price_step = 20

pub fn Supply.new(stock: Stock, grid: Grid, shop: Shop = Shop {}) -> Supply {
  available = shop.added_to(stock)
  (totals, owned_totals) = (usable_totals(available, grid), usable_totals(stock, grid))
  var pools = List<Pool>()
  for shape, total in totals {
    price = first_price_per_stud * shape.studs()
    for color in grid.colors {
      kind = Kind { color, shape }
      pools.push(Pool { owned: stock.count(kind), limit: available.count(kind), price })
    }

    pools.push(Pool { owned: owned_totals.get(shape) else 0, limit: total, price })
  }

  shapes = totals.keys()
  bill = if shop.lots.is_empty() { none } else { some(Bill(shapes, grid, stock, shop)) }
  Supply { shapes, pools_per_shape: grid.colors.size + 1, pools, bill }
}

fn usable_totals(stock: Stock, grid: Grid) -> Map<Shape, Int> {
  // With a 1x1 there's always a way to finish a layer, even if it has to be overdrawn.
  var totals = Map.of_pairs([(Shape(1, 1), 0)])
  for kind, count in stock.counts {
    usable = min(count, grid.cubes.size / kind.shape.short / kind.shape.long)
    if usable > 0 { totals.get_or_insert(kind.shape, 0) += usable }
  }

  totals
}

fn Supply.shape_pool(self, need: Need) -> Int { (need.shape + 1) * @pools_per_shape - 1 }
fn Supply.color_pool(self, need: Need) -> Int? { need.shape * @pools_per_shape + (try need.color) }

fn Pool.is_used_up(self) -> Bool { @users.size >= @limit }
fn Pool.is_overdrawn(self) -> Bool { @users.size > @limit }

fn Pool.surcharge(self) -> Int {
  if @users.size < @owned { 0 } else if @users.size < @limit { @markup } else { @price + @markup }
}

// What one more such brick would cost, which is nothing while the stock alone has one.
pub fn Supply.surcharge(self, need: Need) -> Int {
  for_color = if @color_pool(need) is some(pool) { @pools[pool].surcharge() } else { 0 }
  for_buying = if @bill is some(bill) { bill.surcharge(need) } else { 0 }
  for_color + @pools[@shape_pool(need)].surcharge() + for_buying
}

// Whether the stock or the shop has one more such brick.
pub fn Supply.has(self, need: Need) -> Bool {
  not (@color_pool(need) is some(pool) and @pools[pool].is_used_up())
    and not @pools[@shape_pool(need)].is_used_up()
}

pub fn Supply.spent(self) -> Spending { @bill?.spent else Spending {} }

fn Supply.is_overspent(self, allowance: Spending?) -> Bool {
  allowance is some(most) and @spent() > most
}

pub fn Supply.is_in_debt(self, allowance: Spending?) -> Bool {
  @overdraft > 0 or @is_overspent(allowance)
}

// While the allowance is overspent, every pool that buys a brick shares the debt.
fn Supply.is_pool_in_debt(self, pool: Pool, allowance: Spending?) -> Bool {
  pool.users.size > if @is_overspent(allowance) { pool.owned } else { pool.limit }
}

pub fn Supply.set_thrift(edit self, thrift: Int) {
  if edit @bill is some(bill) { bill.set_thrift(thrift) }
}

pub fn Supply.is_overdrawn(self, need: Need) -> Bool {
  (@color_pool(need) is some(pool) and @pools[pool].is_overdrawn())
    or @pools[@shape_pool(need)].is_overdrawn()
}

pub fn Supply.draw(edit self, need: Need, user: Int) {
  if edit @bill is some(bill) { bill.draw(need) }
  for index in [@color_pool(need), @shape_pool(need)] {
    edit pool = @pools[index else continue]
    pool.users.add(user)
    if pool.is_overdrawn() { @overdraft += @shapes[need.shape].studs() }
  }
}

pub fn Supply.put_back(edit self, need: Need, user: Int) {
  if edit @bill is some(bill) { bill.put_back(need) }
  for index in [@color_pool(need), @shape_pool(need)] {
    edit pool = @pools[index else continue]
    if pool.is_overdrawn() { @overdraft -= @shapes[need.shape].studs() }
    pool.users.swap_remove(user)
  }
}

pub fn Supply.pools_in_debt(self, allowance: Spending?) -> List<Int> {
  var found = List<Int>()
  for index, pool in @pools {
    if @is_pool_in_debt(pool, allowance) { found.push(index) }
  }

  found
}

// One of the pool's users at random, or none if the pool isn't in debt.
pub fn Supply.debtor(self, index: Int, allowance: Spending?, edit rng: Rng) -> Int? {
  pool = @pools[index]
  if @is_pool_in_debt(pool, allowance) {
    pool.users.key_at(rng.below(pool.users.size))
  } else {
    none
  }
}

pub fn Supply.raise_price(edit self, index: Int) {
  @pools[index].markup += price_step
  @marked_up.add(index)
}

pub fn Supply.reset_prices(edit self) {
  for index in @marked_up { @pools[index].markup = 0 }
  @marked_up.clear()
}
