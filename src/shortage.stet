// Spots a stock that's too small for any plan, by counting studs.
import ./brick { Brick, covers }
import ./model { Color, Model, Spot, can_be_seen }
import ./stock { Kind, Stock }
import ./validity { is_of, keep_the_rules }

part proofs/shortage

// With a color, it's about the visible cubes of that color. Without one, it's about all the cubes.
pub data Shortage { color: Color?, cubes: Int, studs: Int }

pub spec fn has_no_plan(model: Model, stock: Stock) -> Bool {
  every bricks: List<Brick> { not keep_the_rules(bricks, model, stock) }
}

// Whether both of its numbers are right, and the studs are fewer.
pub spec fn is_real(shortage: Shortage, model: Model, stock: Stock) -> Bool {
  shortage.cubes == cubes_needing(shortage.color, model)
    and shortage.studs == studs_held(shortage.color, stock)
    and shortage.studs < shortage.cubes
}

pub spec fn has_enough_studs(model: Model, stock: Stock) -> Bool {
  every color: Color? { studs_held(color, stock) >= cubes_needing(color, model) }
}

spec fn cubes_needing(color: Color?, model: Model) -> Int {
  model.cubes.entry_list()
    .count(cube => color is none or (color == cube.value and can_be_seen(cube.key, model.cubes)))
}

spec fn studs_held(color: Color?, stock: Stock) -> Int {
  stock.counts.entry_list().sum(held => held.value * studs_in(held.key, color))
}

spec fn studs_in(kind: Kind, color: Color?) -> Int {
  if color is none or color == kind.color { kind.shape.short * kind.shape.long } else { 0 }
}

pub fn find(model: Model, stock: Stock) -> List<Shortage> {
  claim every shortage in result { is_real(shortage, model, stock) }
  claim result.is_empty() or has_no_plan(model, stock)
  claim every color: Color? {
    if studs_held(color, stock) < cubes_needing(color, model) {
      any shortage in result { shortage.color == color }
    }
  }

  shortages = demands(model).filter_map((color, cubes) => shortage_of(color, cubes, stock))
  prove if shortages.size > 0 { has_no_plan(model, stock) } by {
    shortage_rules_out_plans(shortages[0], model, stock)
  }

  shortages
}

fn demands(model: Model) -> Map<Color?, Int> {
  claim every color: Color? { (result.get(color) else 0) == cubes_needing(color, model) }

  var counts = Map<Color?, Int>()
  for spot, color in model.cubes {
    if model.is_visible(spot) { counts.increment(color) }
  }

  counts[none] = model.cubes.size
  counts
}

fn shortage_of(color: Color?, cubes: Int, stock: Stock) -> Shortage? {
  claim (result is not none) == (studs_held(color, stock) < cubes)
  claim if result is some(found) {
    found.color == color and found.cubes == cubes and found.studs == studs_held(color, stock)
  }

  var studs = 0
  for kind, count in stock.counts {
    if color is none or color == kind.color {
      // More studs than an Int can hold are more than any model has cubes.
      more = try (try count.checked_mul(kind.shape.short)).checked_mul(kind.shape.long)
      studs = try studs.checked_add(more)
    }
  }

  if studs < cubes { Shortage { color, cubes, studs } } else { none }
}
