// Decides which of two tries at a plan is the better.
import ./brick { Brick }
import ./order { Order }
import ./sections
import ./shop { Amount, Price, Shop }
import ./stock { Stock }
import ./validity { missing_from }

// What a try is judged by. None of it depends on the budget, so it's only worked out once.
pub data Score {
  bricks_lacking: Int,
  loose_cubes: Int,
  loose_sections: Int,
  total: Amount,
  bricks_bought: Int,
}

pub fn Score.new(bricks: [Brick], stock: Stock, shop: Shop) -> Score {
  order = Order(bricks, stock, shop)
  groups = sections.split(bricks)
  Score {
    bricks_lacking: missing_from(stock, bricks).values().sum() - order.brick_count(),
    loose_cubes: groups[1..].sum(section => section.cube_count()),
    loose_sections: groups.size - 1,
    total: order.total(),
    bricks_bought: order.brick_count(),
  }
}

pub fn Score.is_looser_than(self, other: Score) -> Bool {
  (@loose_cubes, @loose_sections) > (other.loose_cubes, other.loose_sections)
}

// The lower rank is the better, and each part only breaks a tie in those before it.
pub fn Score.rank(self, budget: Price?) -> (Int, Amount, Int, Int, Amount, Int) {
  total_if_over_budget: Amount = if budget is some(most) and @total > most { @total } else { 0 }
  (@bricks_lacking, total_if_over_budget, @loose_cubes, @loose_sections, @total, @bricks_bought)
}
