// Decides which of two tries at a plan is the better.
import ./brick { Brick }
import ./order { Order }
import ./sections
import ./shop { Amount, Price, Shop }
import ./stock { Stock }
import ./validity { missing_from }

// The lower rank is the better, and each field only breaks a tie in those before it.
pub data Rank {
  bricks_lacking: Int,
  total_if_over_budget: Amount,
  loose_cubes: Int,
  loose_sections: Int,
  total: Amount,
  bricks_bought: Int,
}

pub Rank is Ordered

pub fn Rank.is_looser_than(self, other: Rank) -> Bool {
  (@loose_cubes, @loose_sections) > (other.loose_cubes, other.loose_sections)
}

pub fn rank(bricks: [Brick], stock: Stock, shop: Shop, budget: Price?) -> Rank {
  order = Order(bricks, stock, shop)
  groups = sections.split(bricks)
  Rank {
    bricks_lacking: missing_from(stock, bricks).values().sum() - order.brick_count(),
    total_if_over_budget: if order.exceeds(budget) { order.total() } else { 0 },
    loose_cubes: groups[1..].sum(section => section.cube_count()),
    loose_sections: groups.size - 1,
    total: order.total(),
    bricks_bought: order.brick_count(),
  }
}
