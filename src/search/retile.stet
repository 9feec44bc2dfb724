// Covers an overdrawn patch again from bare, by backtracking.
//
// With few shapes to be had, one misplaced piece can leave a gap on the far side of its layer, and
// no small move brings the two together.
import graph { UnionFind }
import random
import ./grid { Grid }
import ./layout { Footprint, Layout, Piece, fit }
import ./rework { Change }
import ./state { Search }
import ./supply { Need }

// Which piece to try first. Staggering gives the best cover, and plain rows are likelier to fit.
type Preference = staggered | along_rows | along_columns

// Never adds to the overdraft. It takes no notice of an allowance.
pub fn retile_overdrawn(edit search: Search, grid: Grid, work: Int) {
  overdrawn = patches(grid).filter(patch => is_overdrawn(search.layout, patch))
  cube_count = overdrawn.sum(patch => patch.size)
  for patch in overdrawn {
    // An earlier patch may have given back the bricks that this one lacked.
    if is_overdrawn(search.layout, patch) {
      retile(edit search, grid, patch, work / cube_count * patch.size)
    }
  }
}

// Splits the layers wherever no brick can cross. Each patch's cubes are in order.
fn patches(grid: Grid) -> List<List<Int>> {
  var joined = UnionFind()
  for index, cube in grid.cubes {
    for neighbor in [cube.east, cube.south] {
      other = neighbor else continue
      if grid.can_share(index, other) { _ = joined.union(index, other) }
    }
  }

  labels = joined.labels(grid.cubes.size)
  List.filled_by(grid.cubes.size, cube => cube).group_by(cube => labels[cube]).values()
}

fn is_overdrawn(layout: Layout, patch: [Int]) -> Bool {
  patch.any(cube => layout.pieces[cube] is some(piece) and layout.supply.is_overdrawn(piece.need))
}

// Lays the cheapest cover that's found in the supply, or else leaves the patch as it was.
fn retile(edit search: Search, grid: Grid, patch: [Int], work: Int) {
  old_pieces = patch.filter_map(cube => search.layout.pieces[cube])
  for piece in old_pieces { search.layout.lift(grid, piece) }

  var covers = List<Change>()
  for preference in Preference.all {
    limit = search.work_done + work / Preference.all.size
    cover = backtrack(edit search, grid, patch, preference, limit) else continue
    cover.undo(edit search.layout, grid)
    covers.push(cover)
  }

  pieces = covers.min_by(cover => cover.cost)?.laid else old_pieces
  for piece in pieces { search.layout.lay(grid, piece) }
}

// A partial cover, and the ways to go on from it.
type Choice {
  first_bare: Int = 0,   // an index into the patch
  fingerprint: u64 = 0,  // of the cubes that are covered, whichever pieces cover them
  cost: Int = 0,
  untried: List<Piece>,
}

// Lays a cover of a bare patch and returns it, or else leaves the patch bare.
//
// A dead end isn't tried again, even if other bricks lead to it and so leave others spare. That
// can only lose a cover if some kind runs out.
fn backtrack(
  edit search: Search,
  grid: Grid,
  patch: [Int],
  preference: Preference,
  limit: Int,
) -> Change? {
  edit layout = search.layout
  var laid = List<Piece>(), dead_ends = Set<u64>()
  var choices: List<Choice> = [Choice { untried: options(layout, grid, patch[0], preference) }]
  while search.work_done < limit {
    edit choice = choices[laid.size]
    piece = choice.untried.pop() else {
      dead_ends.add(choice.fingerprint)
      _ = choices.pop()
      layout.lift(grid, try laid.pop())
      continue
    }

    search.work_done += 1
    fingerprint = choice.fingerprint ^ fingerprint_of(piece, grid)
    if dead_ends.has(fingerprint) { continue }

    cost = choice.cost + layout.cost(grid, piece)
    layout.lay(grid, piece)
    laid.push(piece)
    skipped = patch[choice.first_bare..].find_where(cube => layout.owners[cube] is none)
    first_bare = choice.first_bare + (skipped else return Change { laid, cost })
    untried = if strands_a_cube(layout, grid, piece) {
      []
    } else {
      options(layout, grid, patch[first_bare], preference)
    }

    choices.push(Choice { first_bare, fingerprint, cost, untried })
  }

  for piece in laid { layout.lift(grid, piece) }
  none
}

fn fingerprint_of(piece: Piece, grid: Grid) -> u64 {
  var fingerprint: u64 = 0
  piece.each_cube(grid, cube => {
    var rng = random.new(cube)
    fingerprint ^= rng.next()
  })

  fingerprint
}

// Whether a bare cube beside the piece has no room left for any other.
fn strands_a_cube(layout: Layout, grid: Grid, piece: Piece) -> Bool {
  var beside = List<Int>()
  piece.each_cube(grid, index => {
    cube = grid.cubes[index]
    for neighbor in [cube.west, cube.east, cube.south] {
      if neighbor is some(other) and layout.owners[other] is none { beside.push(other) }
    }
  })

  beside.any(
    cube => not layout.footprints.any(footprint => has_room(layout, grid, cube, footprint))
  )
}

// Whether the footprint fits somewhere over this cube.
fn has_room(layout: Layout, grid: Grid, cube: Int, footprint: Footprint) -> Bool {
  // A box that nearly suffices has run out of most shapes, so this saves trying every place.
  need = Need { shape: footprint.shape, color: grid.cubes[cube].color }
  if not layout.supply.has(need) { return false }

  var top = cube
  for _ in 0..footprint.rows {
    var corner = top
    for _ in 0..footprint.columns {
      if fit_in_supply(layout, grid, corner, footprint) is not none { return true }
      corner = grid.cubes[corner].west else break
    }

    top = grid.cubes[top].north else break
  }

  false
}

// The pieces in the supply that fit with their corner on this cube. The preferred one is last.
fn options(layout: Layout, grid: Grid, corner: Int, preference: Preference) -> List<Piece> {
  var pieces =
    layout.footprints.filter_map(footprint => fit_in_supply(layout, grid, corner, footprint))
  match preference {
    :staggered => pieces.sort_by(piece => F64(piece.studs()) / F64(layout.cost(grid, piece)))
    :along_rows => pieces.sort_by(piece => (piece.studs(), piece.columns))
    :along_columns => pieces.sort_by(piece => (piece.studs(), piece.rows))
  }

  pieces
}

fn fit_in_supply(layout: Layout, grid: Grid, corner: Int, footprint: Footprint) -> Piece? {
  piece = try fit(grid, corner, footprint, cube => layout.owners[cube] is none)
  if layout.supply.has(piece.need) { piece } else { none }
}
