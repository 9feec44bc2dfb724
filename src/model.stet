// The sculpture: which cubes it has, their colors, and which of them can be seen.

// A color's name, in lower case.
pub type Color = Text

// A place for a cube. Layers count up from the bottom, and all three numbers start at 0.
pub data Spot { layer: Int, row: Int, column: Int }

pub Spot is Ordered

pub type Model { pub readonly cubes: Map<Spot, Color>, pub readonly hollows: Set<Spot> }
  // No path through empty spots leads from a hollow to the open air.
  claim every spot in @hollows { is_enclosed(spot, @cubes, @hollows) }

// Whether each of the spot's six faces is against a cube or a hollow.
pub spec fn is_enclosed(spot: Spot, cubes: Map<Spot, Color>, hollows: Set<Spot>) -> Bool {
  every other: Spot {
    if share_a_face(spot, other) { cubes.has(other) or hollows.has(other) }
  }
}

pub spec fn share_a_face(a: Spot, b: Spot) -> Bool {
  (a.layer - b.layer).abs() + (a.row - b.row).abs() + (a.column - b.column).abs() == 1
}

fn Spot.neighbors(self) -> [Spot; 6] {
  claim every other: Spot { result.has(other) == share_a_face(self, other) }

  [
    Spot { ..self, layer: @layer - 1 },
    Spot { ..self, layer: @layer + 1 },
    Spot { ..self, row: @row - 1 },
    Spot { ..self, row: @row + 1 },
    Spot { ..self, column: @column - 1 },
    Spot { ..self, column: @column + 1 },
  ]
}

fn is_exposed(spot: Spot, cubes: Map<Spot, Color>, hollows: Set<Spot>) -> Bool {
  claim result == not is_enclosed(spot, cubes, hollows)

  spot.neighbors().any(other => not cubes.has(other) and not hollows.has(other))
}

// The empty spots that have a cube further along their row. Only those can be sealed in.
fn gaps_before(cubes: Map<Spot, Color>) -> Set<Spot> {
  var gaps = Set<Spot>()
  for spot, _ in cubes {
    for column in reverse 0..spot.column {
      gap = Spot { ..spot, column }
      if cubes.has(gap) { break }
      gaps.add(gap)
    }
  }

  gaps
}

// Lets the open air into the gaps, and returns those that it doesn't reach.
fn sealed_hollows(cubes: Map<Spot, Color>) -> Set<Spot> {
  claim every spot in result { is_enclosed(spot, cubes, result) }

  var hollows = gaps_before(cubes)
  var pending = hollows.keys()
  while not pending.is_empty() {
    invariant every spot in hollows { pending.has(spot) or is_enclosed(spot, cubes, hollows) }

    gap = pending.remove(pending.size - 1)
    if hollows.has(gap) and is_exposed(gap, cubes, hollows) {
      hollows.swap_remove(gap)
      pending.extend(gap.neighbors())
    }
  }

  hollows
}

pub fn Model.new(take cubes: Map<Spot, Color>) -> Model {
  hollows = sealed_hollows(cubes)
  Model { cubes, hollows }
}

// Whether the cube at this spot has a face in the open air. The underside counts.
pub fn Model.is_visible(self, spot: Spot) -> Bool {
  claim result == not is_enclosed(spot, @cubes, @hollows)

  is_exposed(spot, @cubes, @hollows)
}
