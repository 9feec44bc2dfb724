// Tracks how a layout draws on the stock. The search may overdraw it for a while, at a price.
//
// A brick that's wholly hidden gets its color last, from whatever is left over. So each shape has a
// pool for each visible color, and one for all of its colors together. A visible brick draws on two
// pools, and a hidden one only on the last.
import random { Rng }
import ../stock { Kind, Shape, Stock }
import ./grid { Grid }

// An index into the supply's shapes, and one into the grid's colors unless any color will do.
pub data Need { shape: Int, color: Int? }

// The users are the corner cubes of the bricks that draw on the pool.
type Pool { limit: Int, price: Int, users: Set<Int> = Set() }

pub type Supply {
  pub readonly shapes: List<Shape>,
  pools_per_shape: Int,
  pools: List<Pool>,
  markups: Map<Int, Int> = Map(),   // how far each pool's price has been raised
  pub readonly overdraft: Int = 0,  // in studs, added up over the pools
}

const first_price_per_stud = 100
const price_step = 20

pub fn Supply.new(stock: Stock, grid: Grid) -> Supply {
  // With a 1x1 there's always a way to finish a layer, even if it has to be overdrawn.
  var totals = Map.of_pairs([(Shape(1, 1), 0)])
  for kind, count in stock.counts {
    usable = min(count, grid.cubes.size / kind.shape.short / kind.shape.long)
    if usable > 0 { totals.get_or_insert(kind.shape, 0) += usable }
  }

  var pools = List<Pool>()
  for shape, total in totals {
    price = first_price_per_stud * shape.studs()
    for color in grid.colors {
      pools.push(Pool { limit: stock.count(Kind { color, shape }), price })
    }

    pools.push(Pool { limit: total, price })
  }

  Supply { shapes: totals.keys(), pools_per_shape: grid.colors.size + 1, pools }
}

fn Supply.shape_pool(self, need: Need) -> Int { (need.shape + 1) * @pools_per_shape - 1 }
fn Supply.color_pool(self, need: Need) -> Int? { need.shape * @pools_per_shape + (try need.color) }

fn Pool.is_overdrawn(self) -> Bool { @users.size > @limit }

fn Pool.surcharge(self) -> Int {
  if @users.size >= @limit { @price } else { 0 }
}

// What one more such brick would cost, which is nothing while it's in stock.
pub fn Supply.surcharge(self, need: Need) -> Int {
  for_color = if @color_pool(need) is some(pool) { @pools[pool].surcharge() } else { 0 }
  for_color + @pools[@shape_pool(need)].surcharge()
}

pub fn Supply.is_overdrawn(self, need: Need) -> Bool {
  (@color_pool(need) is some(pool) and @pools[pool].is_overdrawn())
    or @pools[@shape_pool(need)].is_overdrawn()
}

pub fn Supply.draw(edit self, need: Need, user: Int) {
  for index in [@color_pool(need), @shape_pool(need)] {
    edit pool = @pools[index else continue]
    pool.users.add(user)
    if pool.is_overdrawn() { @overdraft += @shapes[need.shape].studs() }
  }
}

pub fn Supply.put_back(edit self, need: Need, user: Int) {
  for index in [@color_pool(need), @shape_pool(need)] {
    edit pool = @pools[index else continue]
    if pool.is_overdrawn() { @overdraft -= @shapes[need.shape].studs() }
    pool.users.swap_remove(user)
  }
}

pub fn Supply.overdrawn_pools(self) -> List<Int> {
  var found = List<Int>()
  for index, pool in @pools {
    if pool.is_overdrawn() { found.push(index) }
  }

  found
}

// One of the pool's users at random, or none if the pool isn't overdrawn.
pub fn Supply.excess_user(self, index: Int, edit rng: Rng) -> Int? {
  pool = @pools[index]
  if pool.is_overdrawn() { pool.users.key_at(rng.below(pool.users.size)) } else { none }
}

pub fn Supply.raise_price(edit self, index: Int) {
  @pools[index].price += price_step
  @markups.get_or_insert(index, 0) += price_step
}

pub fn Supply.reset_prices(edit self) {
  for index, markup in @markups { @pools[index].price -= markup }
  @markups.clear()
}
