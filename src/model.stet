// The sculpture: which cubes it has, their colors, and which of them can be seen.

part proofs/model

// A color's name, in the one spelling that the model, the stock and the shop are read into.
pub type Color = Text

// A place for a cube. Layers count up from the bottom, and all three numbers start at 0.
pub data Spot { layer: Int, row: Int, column: Int }

pub Spot is Ordered

pub type Model { pub readonly cubes: Map<Spot, Color>, pub readonly hollows: Set<Spot> }
  // No path through empty spots leads from a hollow to the open air.
  claim every spot in @hollows { is_enclosed(spot, @cubes, @hollows) }
  // The hollows are just the empty spots that the open air doesn't reach.
  claim are_hollows(@hollows, @cubes)

pub spec fn are_hollows(hollows: Set<Spot>, cubes: Map<Spot, Color>) -> Bool {
  every spot: Spot {
    is_open_air(spot, cubes) == (not cubes.has(spot) and not hollows.has(spot))
  }
}

// Whether the cube at this spot has a face in the open air. The underside counts.
pub spec fn can_be_seen(spot: Spot, cubes: Map<Spot, Color>) -> Bool {
  any other: Spot { share_a_face(spot, other) and is_open_air(other, cubes) }
}

spec data Walk { steps: Int }

pub spec fn is_open_air(spot: Spot, cubes: Map<Spot, Color>) -> Bool {
  any walk: Walk { leads_outside(spot, cubes, walk.steps) }
}

// Whether that many steps through empty spots lead from this one to the outside.
spec fn leads_outside(spot: Spot, cubes: Map<Spot, Color>, steps: Int) -> Bool {
  if cubes.has(spot) { return false }
  if steps <= 0 { return is_outside(spot, cubes) }
  any next: Spot {
    share_a_face(spot, next) and leads_outside(next, cubes, steps - 1)
  }
}

// Whether the spot is before its row begins, or after its row's last cube.
spec fn is_outside(spot: Spot, cubes: Map<Spot, Color>) -> Bool {
  spot.column < 0 or not any cube, _ in cubes { comes_before(spot, cube) }
}

spec fn comes_before(spot: Spot, other: Spot) -> Bool {
  spot.layer == other.layer and spot.row == other.row and spot.column < other.column
}

// Whether each of the spot's six faces is against a cube or a hollow.
pub spec fn is_enclosed(spot: Spot, cubes: Map<Spot, Color>, hollows: Set<Spot>) -> Bool {
  every other: Spot {
    if share_a_face(spot, other) { cubes.has(other) or hollows.has(other) }
  }
}

pub spec fn share_a_face(a: Spot, b: Spot) -> Bool {
  (a.layer - b.layer).abs() + (a.row - b.row).abs() + (a.column - b.column).abs() == 1
}

fn Spot.neighbors(self) -> [Spot; 6] {
  claim every other: Spot { result.has(other) == share_a_face(self, other) }

  [
    Spot { ..self, layer: @layer - 1 },
    Spot { ..self, layer: @layer + 1 },
    Spot { ..self, row: @row - 1 },
    Spot { ..self, row: @row + 1 },
    Spot { ..self, column: @column - 1 },
    Spot { ..self, column: @column + 1 },
  ]
}

fn is_exposed(spot: Spot, cubes: Map<Spot, Color>, hollows: Set<Spot>) -> Bool {
  claim result == not is_enclosed(spot, cubes, hollows)

  spot.neighbors().any(other => not cubes.has(other) and not hollows.has(other))
}

// The empty spots that have a cube further along their row. Only those can be sealed in.
fn gaps_before(cubes: Map<Spot, Color>) -> Set<Spot> {
  claim every spot: Spot {
    result.has(spot) == (not cubes.has(spot) and not is_outside(spot, cubes))
  }

  var gaps = Set<Spot>()
  for spot, _ in cubes {
    invariant every gap in gaps { not cubes.has(gap) and not is_outside(gap, cubes) }
    invariant every cube, _ in cubes { _rest.has(cube) or has_run_before(cube, cubes, gaps) }

    spec before = gaps
    for column in reverse 0..spot.column {
      invariant every other: Spot {
        gaps.has(other)
          == (before.has(other) or (comes_before(other, spot) and other.column >= column))
      }

      gap = Spot { ..spot, column }
      if cubes.has(gap) { break }
      gaps.add(gap)
    }
  }

  proof runs_cover_the_inside(cubes, gaps)
  gaps
}

// Lets the open air into the gaps, and returns those that it doesn't reach.
fn sealed_hollows(cubes: Map<Spot, Color>) -> Set<Spot> {
  claim every spot in result { is_enclosed(spot, cubes, result) }
  claim are_hollows(result, cubes)

  var hollows = gaps_before(cubes)
  var pending = hollows.keys()
  proof outside_is_open(cubes)
  while not pending.is_empty() {
    invariant every spot in hollows { pending.has(spot) or is_enclosed(spot, cubes, hollows) }
    invariant every spot in hollows { not cubes.has(spot) and not is_outside(spot, cubes) }
    invariant every spot: Spot {
      cubes.has(spot) or hollows.has(spot) or is_open_air(spot, cubes)
    }

    gap = pending.remove(pending.size - 1)
    if hollows.has(gap) and is_exposed(gap, cubes, hollows) {
      proof air_spreads(gap, cubes)
      hollows.swap_remove(gap)
      pending.extend(gap.neighbors())
    }
  }

  proof air_stays_out(cubes, hollows)
  hollows
}

pub fn Model.new(take cubes: Map<Spot, Color>) -> Model {
  require every spot, _ in cubes { spot.column >= 0 }
  claim result.cubes == cubes

  hollows = sealed_hollows(cubes)
  Model { cubes, hollows }
}

pub fn Model.is_visible(self, spot: Spot) -> Bool {
  claim result == not is_enclosed(spot, @cubes, @hollows)
  claim result == can_be_seen(spot, @cubes)

  is_exposed(spot, @cubes, @hollows)
}
