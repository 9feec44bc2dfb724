// Covers bare cubes with pieces.
import random { Rng }
import ./grid { Grid }
import ./layout { Layout, Piece, fit }

// Picks the piece to lay with its corner on a bare cube: the one that costs least for each cube it
// covers. Each cost is first raised at random, by up to `noise` times itself.
pub fn best_piece(layout: Layout, grid: Grid, corner: Int, noise: F64, edit rng: Rng) -> Piece {
  var best: Piece? = none, lowest = F64.infinity()
  for footprint in layout.footprints {
    piece = fit(grid, corner, footprint, cube => layout.owners[cube] is none) else continue
    cost = F64(layout.cost(grid, piece)) / F64(piece.studs()) * (1.0 + noise * rng.float())
    if cost < lowest {
      best = piece
      lowest = cost
    }
  }

  best else panic("a 1x1 fits any bare cube")
}

const tie_breaking_noise = 0.01

// Covers the whole model, a layer at a time from the bottom.
pub fn cover_layers(edit layout: Layout, grid: Grid, edit rng: Rng) {
  for cube in 0..grid.cubes.size {
    if layout.owners[cube] is none {
      piece = best_piece(layout, grid, cube, tie_breaking_noise, edit rng)
      layout.lay(grid, piece)
    }
  }
}
