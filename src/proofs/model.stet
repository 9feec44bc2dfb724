// Lemmas about where the open air reaches.
part of model

// The gaps have every spot between this cube and the one before it in its row.
spec fn has_run_before(cube: Spot, cubes: Map<Spot, Color>, gaps: Set<Spot>) -> Bool {
  every spot: Spot {
    if comes_before(spot, cube) and spot.column >= 0 and not cubes.has(spot) {
      gaps.has(spot)
        or any other, _ in cubes { comes_before(spot, other) and comes_before(other, cube) }
    }
  }
}

proof fn runs_cover_the_inside(cubes: Map<Spot, Color>, gaps: Set<Spot>) {
  require every cube, _ in cubes { has_run_before(cube, cubes, gaps) }
  claim every spot: Spot { cubes.has(spot) or is_outside(spot, cubes) or gaps.has(spot) }

  prove every spot: Spot {
    every cube, _ in cubes {
      if comes_before(spot, cube) and spot.column >= 0 and not cubes.has(spot) { gaps.has(spot) }
    }
  } by {
    is_in_a_run(spot, cube, cubes, gaps)
  }
}

proof fn is_in_a_run(spot: Spot, later: Spot, cubes: Map<Spot, Color>, gaps: Set<Spot>) {
  require every cube, _ in cubes { has_run_before(cube, cubes, gaps) }
  require cubes.has(later), comes_before(spot, later), spot.column >= 0, not cubes.has(spot)
  decreases later.column - spot.column
  claim gaps.has(spot)

  prove every nearer, _ in cubes {
    if comes_before(spot, nearer) and comes_before(nearer, later) { gaps.has(spot) }
  } by {
    is_in_a_run(spot, nearer, cubes, gaps)
  }
}

proof fn outside_is_open(cubes: Map<Spot, Color>) {
  claim every spot: Spot {
    if not cubes.has(spot) and is_outside(spot, cubes) { is_open_air(spot, cubes) }
  }
}

proof fn is_open_by(spot: Spot, cubes: Map<Spot, Color>, walk: Walk) {
  require leads_outside(spot, cubes, walk.steps)
  claim is_open_air(spot, cubes)
}

proof fn air_spreads(spot: Spot, cubes: Map<Spot, Color>) {
  require not cubes.has(spot), can_be_seen(spot, cubes)
  claim is_open_air(spot, cubes)

  prove every next: Spot {
    every walk: Walk {
      if share_a_face(spot, next) and leads_outside(next, cubes, walk.steps) {
        is_open_air(spot, cubes)
      }
    }
  } by {
    is_open_by(spot, cubes, Walk { steps: max(walk.steps, 0) + 1 })
  }
}

proof fn air_stays_out(cubes: Map<Spot, Color>, hollows: Set<Spot>) {
  require every spot in hollows {
    is_enclosed(spot, cubes, hollows) and not is_outside(spot, cubes)
  }

  claim every spot: Spot {
    if cubes.has(spot) or hollows.has(spot) { not is_open_air(spot, cubes) }
  }

  prove every spot: Spot {
    every walk: Walk {
      if cubes.has(spot) or hollows.has(spot) { not leads_outside(spot, cubes, walk.steps) }
    }
  } by {
    no_walk_leaves(spot, cubes, hollows, walk.steps)
  }
}

proof fn no_walk_leaves(from: Spot, cubes: Map<Spot, Color>, hollows: Set<Spot>, steps: Int) {
  require every spot in hollows {
    is_enclosed(spot, cubes, hollows) and not is_outside(spot, cubes)
  }

  require cubes.has(from) or hollows.has(from)
  decreases steps
  claim not leads_outside(from, cubes, steps)

  if steps > 0 and hollows.has(from) {
    prove every next: Spot {
      if share_a_face(from, next) { not leads_outside(next, cubes, steps - 1) }
    } by {
      no_walk_leaves(next, cubes, hollows, steps - 1)
    }
  }
}
