// Measures how loose a patch of the layout is, without visiting the whole model.
import graph { UnionFind }
import ./grid { Grid }
import ./layout { Layout, Piece }

// Looseness counts the loose cubes, and this much more for each section that they're in.
pub const section_weight = 4

pub data Measurement { looseness: Int, sections: Int, pieces_visited: Int }

// The part of a section that's been found so far.
type Group { weight: Int, unvisited: Int }

// The looseness of the sections that hold these pieces, if the largest of them is taken as fixed.
// That one may really be loose too, and then making it larger looks like a gain and isn't one.
//
// A search spreads from all the pieces at once. It can stop as soon as only one group is still
// growing and that one is the largest, so it seldom sees much of the model's main body.
pub fn measure(layout: Layout, grid: Grid, pieces: [Piece]) -> Measurement {
  var groups = pieces.map(piece => Group { weight: piece.studs() + section_weight, unvisited: 1 })
  var merged = UnionFind(), reached_from = Map<Int, Int>(), queue = Deque<(Piece, Int)>()
  for start, piece in pieces {
    reached_from[piece.corner] = start
    queue.push_back((piece, start))
  }

  var growing = pieces.size, sections = pieces.size, finished_weight = 0, heaviest = 0
  while queue.pop_front() is some((piece, start)) {
    if growing == 1 and groups[merged.find(start)].weight >= heaviest {
      return Measurement { looseness: finished_weight, sections, pieces_visited: reached_from.size }
    }

    each_attached(layout, grid, piece, other => {
      if reached_from.get(other.corner) is some(other_start) {
        if merge(edit groups, edit merged, start, other_start) {
          growing -= 1
          sections -= 1
        }
      } else {
        reached_from[other.corner] = start
        queue.push_back((other, start))
        edit grown = groups[merged.find(start)]
        grown.weight += other.studs()
        grown.unvisited += 1
      }
    })

    edit group = groups[merged.find(start)]
    group.unvisited -= 1
    if group.unvisited == 0 {
      growing -= 1
      finished_weight += group.weight
      heaviest = max(heaviest, group.weight)
    }
  }

  Measurement { looseness: finished_weight - heaviest, sections, pieces_visited: reached_from.size }
}

pub fn total_looseness(layout: Layout, grid: Grid) -> Int {
  measure(layout, grid, layout.laid_pieces()).looseness
}

// Whether the piece is attached to one other at most, and so holds nothing together.
pub fn is_end(layout: Layout, grid: Grid, piece: Piece) -> Bool {
  var first: Int? = none, has_second = false
  each_attached(layout, grid, piece, other => {
    first = first else other.corner
    if first != other.corner { has_second = true }
  })

  not has_second
}

// Visits a piece once for each stud that attaches it to this one.
fn each_attached(layout: Layout, grid: Grid, piece: Piece, visit: fn(Piece)) {
  piece.each_cube(grid, cube => {
    for next in [grid.cubes[cube].below, grid.cubes[cube].above] {
      if layout.piece_at(next else continue) is some(other) { visit(other) }
    }
  })
}

// Returns false if the two were one group already.
fn merge(edit groups: [Group], edit merged: UnionFind, a: Int, b: Int) -> Bool {
  (first, second) = (groups[merged.find(a)], groups[merged.find(b)])
  if not merged.union(a, b) { return false }
  groups[merged.find(a)] = Group {
    weight: first.weight + second.weight - section_weight,
    unvisited: first.unvisited + second.unvisited,
  }

  true
}
