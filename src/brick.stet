// A brick in its place.
import ./model { Color, Spot }
import ./stock { Kind, Shape, Side }

// The corner is the brick's spot with the lowest row and column.
pub data Brick { color: Color, corner: Spot, rows: Side, columns: Side }

pub fn Brick.kind(self) -> Kind { Kind { color: @color, shape: Shape(@rows, @columns) } }

pub fn Brick.raised(self, layers: Int) -> Brick {
  Brick { ..self, corner: Spot { ..@corner, layer: @corner.layer + layers } }
}

pub spec fn covers(brick: Brick, spot: Spot) -> Bool {
  spot.layer == brick.corner.layer
    and brick.corner.row <= spot.row < brick.corner.row + brick.rows
    and brick.corner.column <= spot.column < brick.corner.column + brick.columns
}

pub fn Brick.spots(self) -> List<Spot> {
  claim every spot: Spot { result.has(spot) == covers(self, spot) }

  var spots = List<Spot>()
  for row in @corner.row..@corner.row + @rows {
    for column in @corner.column..@corner.column + @columns {
      spots.push(Spot { layer: @corner.layer, row, column })
    }
  }

  spots
}

pub spec fn never_collide(bricks: [Brick]) -> Bool {
  every i in 0..bricks.size {
    every j in 0..i {
      every spot: Spot { not (covers(bricks[i], spot) and covers(bricks[j], spot)) }
    }
  }
}

// Maps each covered spot to the index of its brick. Returns none if two bricks collide.
pub fn owners(bricks: [Brick]) -> Map<Spot, Int>? {
  claim (result is not none) == never_collide(bricks)
  claim if result is some(found) { are_owners(found, bricks) }

  var found = Map<Spot, Int>()
  for index, brick in bricks {
    invariant are_owners(found, bricks[..index])

    spots = brick.spots()
    prove every spot in spots {
      if found.get(spot) is some(other) {
        0 <= other < index and covers(bricks[other], spot) and covers(bricks[index], spot)
      }
    }

    if spots.any(spot => found.has(spot)) { return none }

    spec before = found
    for at, spot in spots {
      invariant every other: Spot {
        found.get(other) == if spots[..at].has(other) { index } else { before.get(other) }
      }

      found[spot] = index
    }
  }

  found
}

pub spec fn are_owners(found: Map<Spot, Int>, bricks: [Brick]) -> Bool {
  (every _, index in found { 0 <= index < bricks.size }) and every index, brick in bricks {
    every spot: Spot { covers(brick, spot) == (found.get(spot) == index) }
  }
}
