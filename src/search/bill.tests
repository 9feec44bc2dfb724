import random
import ../order { Order }
import ../shop
import ../stock
import ../validity { missing_from }
import ./fixtures { covered }
import ./paint
import ./rework { rework }

test "after any moves, the bill is what the painted bricks would be ordered for" (seed: Int) {
  set_time_limit(120s)
  var rng = random.new(seed), box = "", prices = ""
  for size in ["1x1", "1x2", "2x2"] {
    for color in ["red", "blue", "pink", "gray"] {
      box.add("{rng.below(4)} {size} {color}\n")
      for _ in 0..rng.below(3) {
        prices.add("{rng.below(6)} {size} {color} @ {rng.below(5)}\n")
      }
    }
  }

  (held, seller) = (stock.parse(box), shop.parse(prices))
  (grid, start) = covered("RRRRR RRRRR BBBBB BBBBB/".repeat(4), "9 1x1 red\n9 1x2 red\n9 2x2 blue")
  var layout = start, bill = Bill(layout.supply.shapes, grid, held, seller)
  for piece in layout.laid_pieces() { bill.draw(piece.need) }
  for _ in 0..20 {
    cube = rng.below(grid.cubes.size)
    change = rework(edit layout, grid, cube, cube, edit rng) else continue
    for piece in change.lifted { bill.put_back(piece.need) }
    for piece in change.laid { bill.draw(piece.need) }

    bricks = paint.bricks_of(layout, grid, held, seller)
    order = Order(bricks, held, seller)
    expect bill.spent == Spending {
      bricks_lacking: missing_from(seller.added_to(held), bricks).values().sum(),
      cents: order.total().units,
      bricks_bought: order.brick_count(),
    }
  }
}
