// Tracks the least that a layout's bricks can be had for.
//
// Each shape has a shelf for each visible color, and one for all the other colors. A shelf holds
// the stock's bricks and then the shop's, cheapest first. A visible brick comes from its own shelf,
// and the hidden ones are the cheapest that those leave.
import ../shop { Shop }
import ../stock { Kind, Shape, Stock }
import ./grid { Grid }
import ./supply { Need }

// The lower one is the better, and each field only breaks a tie in those before it.
pub data Spending { bricks_lacking: Int = 0, cents: Int = 0, bricks_bought: Int = 0 }

pub Spending is Ordered

// The bricks of a shelf that come before the end, and after the run before, each cost this much.
type Run { end: Int, cost: Spending }

type Shelf { runs: List<Run> = [], taken: Int = 0, visible: Int = 0 }

fn Shelf.add(edit self, count: Int, cost: Spending) {
  @runs.push(Run { end: (@runs.last()?.end else 0) + count, cost })
}

fn Shelf.cost_at(self, place: Int) -> Spending {
  @runs.get(@runs.partition_point(run => run.end <= place))?.cost
    else Spending { bricks_lacking: 1 }
}

// The shelves of one shape, and which of them has the cheapest brick that's left.
type Rack { studs: Int, shelves: List<Shelf>, cheapest: Int = 0 }

fn Rack.find_cheapest(edit self) {
  @cheapest =
    @shelves.find_min_by(shelf => shelf.cost_at(shelf.taken)) else panic("a rack has a shelf")
}

// If a hidden brick has the color that's needed, it can give that up for any other.
fn Rack.shelf_for(self, color: Int?) -> Int {
  if color is some(own) and @shelves[own].taken == @shelves[own].visible { own } else { @cheapest }
}

// Thrift is what the search is charged for buying one stud at the going rate.
pub const usual_thrift = 100  // as much as for overdrawing a pool
pub const low_thrift = 20     // so little that a join is worth any price

pub type Bill {
  racks: List<Rack>,
  pub readonly spent: Spending = Spending {},
  studs_bought: Int = 0,
  cents_per_stud: F64,  // the going rate
  thrift: Int = usual_thrift,
}

pub fn Bill.new(shapes: [Shape], grid: Grid, stock: Stock, shop: Shop) -> Bill {
  var racks = Map.of(
    shapes,
    shape => (
      shape,
      Rack { studs: shape.studs(), shelves: List.filled(grid.colors.size + 1, Shelf {}) },
    ),
  )
  for kind, count in stock.counts { shelve(edit racks, grid, kind, count, Spending {}) }
  for lot in shop.lots.sorted_by(lot => lot.price) {
    shelve(edit racks, grid, lot.kind, lot.count, Spending {
      cents: lot.price.units,
      bricks_bought: 1,
    })
  }

  // Until something has been bought, the going rate is the shop's median.
  rates = shop.lots
    .filter(lot => lot.price > 0 and lot.count > 0 and racks.has(lot.kind.shape))
    .map(lot => F64(lot.price.units) / F64(lot.kind.shape.studs()))
    .sorted_by(rate => rate)
  var bill = Bill { racks: racks.values(), cents_per_stud: rates.get(rates.size / 2) else 1.0 }
  for edit rack in bill.racks { rack.find_cheapest() }
  bill
}

fn shelve(edit racks: Map<Shape, Rack>, grid: Grid, kind: Kind, count: Int, cost: Spending) {
  edit rack = racks.get(kind.shape) else return
  usable = min(count, grid.cubes.size)
  rack.shelves[grid.colors.find(kind.color) else grid.colors.size].add(usable, cost)
}

// What one more such brick would add.
pub fn Bill.cost_of(self, need: Need) -> Spending {
  rack = @racks[need.shape]
  shelf = rack.shelves[rack.shelf_for(need.color)]
  shelf.cost_at(shelf.taken)
}

// Also makes the going rate the one that's now being paid.
pub fn Bill.set_thrift(edit self, thrift: Int) {
  @thrift = thrift
  if @spent.cents > 0 { @cents_per_stud = F64(@spent.cents) / F64(@studs_bought) }
}

// A free brick is charged too, since buying few comes before staggering.
const studs_per_purchase = 0.1

// A dearer brick is charged as if it cost this many times the going rate, so that it's still tried.
const highest_rate = 4

// What the search is charged for one more such brick.
pub fn Bill.surcharge(self, need: Need) -> Int {
  cost = @cost_of(need)
  studs = @racks[need.shape].studs
  if cost.bricks_bought == 0 { return cost.bricks_lacking * @thrift * studs }
  most = highest_rate * @thrift * (studs + 1)
  (F64(@thrift) * (F64(cost.cents) / @cents_per_stud + studs_per_purchase)).to_int_clamped(0, most)
}

pub fn Bill.draw(edit self, need: Need) {
  @charge(need, 1)
  edit rack = @racks[need.shape]
  source = rack.shelf_for(need.color)
  rack.shelves[source].taken += 1
  if need.color is some(color) { rack.shelves[color].visible += 1 }
  if source == rack.cheapest { rack.find_cheapest() }
}

// The brick that goes back is the dearest of those that no visible place needs.
pub fn Bill.put_back(edit self, need: Need) {
  edit rack = @racks[need.shape]
  if need.color is some(color) { rack.shelves[color].visible -= 1 }
  dearest = rack.shelves.find_max_by(
    shelf => (shelf.taken > shelf.visible, shelf.cost_at(shelf.taken - 1))
  ) else panic("a rack has a shelf")
  rack.shelves[dearest].taken -= 1
  rack.find_cheapest()
  @charge(need, -1)
}

fn Bill.charge(edit self, need: Need, times: Int) {
  cost = @cost_of(need)
  @spent.bricks_lacking += times * cost.bricks_lacking
  @spent.cents += times * cost.cents
  @spent.bricks_bought += times * cost.bricks_bought
  @studs_bought += times * cost.bricks_bought * @racks[need.shape].studs
}
