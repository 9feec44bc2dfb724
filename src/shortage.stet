// Spots a stock that's too small for any plan, by counting studs.
import ./model { Color, Model }
import ./stock { Stock }

// With a color, it's about the visible cubes of that color. Without one, it's about all the cubes.
pub data Shortage { color: Color?, cubes: Int, studs: Int }

pub fn find(model: Model, stock: Stock) -> List<Shortage> {
  var demands = Map<Color?, Int>()
  for spot, color in model.cubes {
    if model.is_visible(spot) { demands.increment(color) }
  }

  demands[none] = model.cubes.size
  demands.filter_map((color, cubes) => shortage_of(color, cubes, stock))
}

fn shortage_of(color: Color?, cubes: Int, stock: Stock) -> Shortage? {
  var studs = 0
  for kind, count in stock.counts {
    if color is none or color == kind.color {
      // More studs than an Int can hold are more than any model has cubes.
      more = try (try count.checked_mul(kind.shape.short)).checked_mul(kind.shape.long)
      studs = try studs.checked_add(more)
    }
  }

  if studs < cubes { Shortage { color, cubes, studs } } else { none }
}
