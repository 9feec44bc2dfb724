// The shopping list: what a plan needs beyond the stock, and what that costs.
import ./brick { Brick }
import ./shop { Amount, Lot, Price, Shop, count_at, count_of }
import ./stock { Kind, Stock }
import ./validity { is_of, missing_from, stay_in_stock }

// The cheapest lots come first.
pub data Order { lots: List<Lot>, postage: Price = 0 }

pub fn Order.brick_count(self) -> Int { @lots.sum(lot => lot.count) }

pub fn Order.total(self) -> Amount {
  claim result.units == cents_for(self)

  @lots.sum(lot => lot.price * lot.count) + @postage
}

pub spec fn cents_for(order: Order) -> Int {
  order.lots.sum(lot => lot.price.units * lot.count) + order.postage.units
}

pub fn Order.exceeds(self, budget: Price?) -> Bool { budget is some(most) and @total() > most }

pub spec fn is_in_budget(order: Order, budget: Price?) -> Bool {
  if budget is some(most) { cents_for(order) <= most.units } else { true }
}

pub spec fn is_shopping_list(order: Order, bricks: [Brick], stock: Stock, shop: Shop) -> Bool {
  (every kind: Kind {
    count_of(order.lots, kind) == beyond_stock(kind, bricks, stock)
  })
    and are_on_offer(order.lots, shop.lots)
    and are_cheapest(order.lots, shop.lots)
    and order.lots.is_empty() == stay_in_stock(bricks, stock)
    and order.postage == if stay_in_stock(bricks, stock) { 0 } else { shop.postage }
}

pub spec fn beyond_stock(kind: Kind, bricks: [Brick], stock: Stock) -> Int {
  max(bricks.count(brick => is_of(brick, kind)) - (stock.counts.get(kind) else 0), 0)
}

pub spec fn are_on_offer(bought: [Lot], offered: [Lot]) -> Bool {
  every kind: Kind {
    every price: Price {
      count_at(bought, kind, price) <= count_at(offered, kind, price)
    }
  }
}

// No brick is bought while one of its kind is left for less.
pub spec fn are_cheapest(bought: [Lot], offered: [Lot]) -> Bool {
  every lot in bought {
    every price: Price {
      if price < lot.price {
        count_at(bought, lot.kind, price) == count_at(offered, lot.kind, price)
      }
    }
  }
}

// Orders as much as the shop has of what the stock lacks.
pub fn Order.new(bricks: [Brick], stock: Stock, shop: Shop) -> Order {
  claim every kind: Kind {
    count_of(result.lots, kind) == min(beyond_stock(kind, bricks, stock), count_of(shop.lots, kind))
  }

  claim are_on_offer(result.lots, shop.lots) and are_cheapest(result.lots, shop.lots)
  claim if stay_in_stock(bricks, stock) { result.lots.is_empty() }
  claim result.postage == if result.lots.is_empty() { 0 } else { shop.postage }

  lots = pick(missing_from(stock, bricks), shop.lots.sorted_by(lot => lot.price))
  Order { lots, postage: if lots.is_empty() { 0 } else { shop.postage } }
}

fn pick(take wanted: Map<Kind, Int>, offered: [Lot]) -> List<Lot> {
  proved require every _, count in wanted { count >= 0 }
  proved require every j in 0..offered.size {
    every i in 0..j { offered[i].price <= offered[j].price }
  }

  claim every kind: Kind {
    count_of(result, kind) == min((old wanted).get(kind) else 0, count_of(offered, kind))
  }

  claim are_on_offer(result, offered) and are_cheapest(result, offered)
  claim every lot in result { lot.count > 0 }

  var bought = List<Lot>()
  for at, lot in offered {
    invariant every kind: Kind {
      count_of(bought, kind) == min((old wanted).get(kind) else 0, count_of(offered[..at], kind))
        and (wanted.get(kind) else 0) == ((old wanted).get(kind) else 0) - count_of(bought, kind)
    }

    invariant are_on_offer(bought, offered[..at]) and are_cheapest(bought, offered[..at])
    invariant every earlier in bought {
      every later in offered[at..] { earlier.price <= later.price }
    }

    // Nothing has been passed over of a kind that's still wanted.
    invariant every kind: Kind {
      every price: Price {
        if (wanted.get(kind) else 0) > 0 {
          count_at(bought, kind, price) == count_at(offered[..at], kind, price)
        }
      }
    }

    lacking = wanted.get(lot.kind) else 0
    count = min(lot.count, lacking)
    if count > 0 {
      bought.push(Lot { ..lot, count })
      wanted[lot.kind] = lacking - count
    }
  }

  bought
}
