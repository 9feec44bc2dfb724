// Finds the places where two sections could be joined.
import graph { UnionFind }
import ./grid { Grid }
import ./layout { Layout }

// Two cubes side by side, in different sections, that one brick could cover. Stacked cubes are
// always attached, so the only way to join two sections is to cover a seam.
pub data Seam { first: Int, last: Int }

// Surveying this many cubes takes about as long as a move.
const cubes_per_move = 40

pub fn survey_work(grid: Grid) -> Int { grid.cubes.size.ceil_div(cubes_per_move) }

pub fn survey(layout: Layout, grid: Grid) -> UnionFind {
  var sections = UnionFind()
  for index, cube in grid.cubes {
    if layout.owners[index] is some(corner) { _ = sections.union(index, corner) }
    if cube.below is some(below) { _ = sections.union(index, below) }
  }

  sections
}

pub fn seams_between(sections: UnionFind, grid: Grid) -> List<Seam> {
  labels = sections.labels(grid.cubes.size)
  var seams = List<Seam>()
  for first, cube in grid.cubes {
    for neighbor in [cube.east, cube.south] {
      last = neighbor else continue
      if labels[first] != labels[last] and grid.can_share(first, last) {
        seams.push(Seam { first, last })
      }
    }
  }

  seams
}

pub fn seams_of(layout: Layout, grid: Grid) -> List<Seam> {
  seams_between(survey(layout, grid), grid)
}

// Whether one brick could still join any two sections.
pub fn has_seams(layout: Layout, grid: Grid) -> Bool { not seams_of(layout, grid).is_empty() }
