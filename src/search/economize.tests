import random
import ../samples { model_of, random_layers }
import ../shop
import ../stock
import ./cover { cover_layers }
import ./layout { Layout }
import ./looseness { total_looseness }
import ./supply { Supply }

test "economizing never raises the bill, and with care it never loosens the layout" (seed: u16) {
  set_time_limit(120s)
  var rng = random.new(seed), box = "", prices = "99 1x1 red @ 9\n"

  // Each layer ends in one more cube, so that none is empty.
  layers = random_layers((3, 3, 4), "RRRR.", edit rng).replace("/", "R/")
  for size in ["1x1", "1x2", "1x3", "2x2"] {
    box.add("{rng.below(4)} {size} red\n")
    prices.add("{rng.below(9)} {size} red @ {rng.below(20)}\n")
  }

  grid = Grid(model_of(layers))
  var layout = Layout(grid, Supply(stock.parse(box), grid, shop.parse(prices)))
  cover_layers(edit layout, grid, edit rng)
  var covering = Search { layout, rng }
  cover_cheaply(edit covering, grid, 10)
  expect covering.layout.supply.spent() <= layout.supply.spent()

  for care in Care.all {
    var search = Search { layout, rng }
    economize(edit search, grid, 200, care)
    expect search.layout.supply.spent() <= layout.supply.spent()
    expect care == :may_loosen
      or total_looseness(search.layout, grid) <= total_looseness(layout, grid)
  }
}
