import ../samples { model_of }
import ../shop
import ../stock

fn supply_of(box: Str) -> Supply { Supply(stock.parse(box), Grid(model_of("RRRRRRRR"))) }

const red_pair = Need { shape: 1, color: 0 }
const hidden_pair = Need { shape: 1, color: none }

test "a hidden brick leaves the last red one for a visible place" {
  var supply = supply_of("1 1x2 red\n1 1x2 pink")
  supply.draw(hidden_pair, 0)
  expect supply.surcharge(red_pair) == 0
  supply.draw(red_pair, 2)
  expect supply.overdraft == 0 and supply.surcharge(hidden_pair) > 0
}

test "an overdraft lasts until a brick is put back" {
  var supply = supply_of("1 1x2 red\n5 1x2 pink")
  supply.draw(red_pair, 0)
  supply.draw(red_pair, 2)
  expect supply.overdraft == 2
  supply.put_back(red_pair, 0)
  expect supply.overdraft == 0
}

test "shapes that are used up or larger than the model are left out" {
  huge = Int.max_value()
  supply = supply_of("0 1x3 red\n1 {huge}x{huge} red\n{huge} 1x2 red\n{huge} 1x2 pink")
  expect supply.shapes == [Shape(1, 1), Shape(1, 2)]
}

test "a bought brick is a debt while the allowance is overspent, but never an overdraft" {
  grid = Grid(model_of("RRRRRRRR"))
  var supply = Supply(stock.parse(""), grid, shop.parse("1 1x2 red @ 0.10"))
  supply.draw(red_pair, 0)
  expect supply.overdraft == 0 and not supply.is_overdrawn(red_pair)
  expect supply.is_in_debt(Spending {}) and not supply.pools_in_debt(Spending {}).is_empty()
  expect not supply.is_in_debt(supply.spent()) and supply.pools_in_debt(none).is_empty()
}
