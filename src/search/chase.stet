// Joins sections that no change beside a seam can join.
//
// Where a brick can only grip two others, as with 2x4s in a base of two layers, a section is a
// chain, and covering a seam cuts it somewhere else. Two chains only become one where their ends
// meet. Enlarging an end cuts a neighbor short and makes that an end, so the ends can travel.
import ./exchange { exchange_layers }
import ./grid { Grid }
import ./looseness { is_end, measure, total_looseness }
import ./rework { Change, enlarge }
import ./state { Search }
import ./survey { has_seams, seams_of, survey_work }

// No move may go against the goal.
type Goal = few_sections | little_looseness

// Finding the seams and the ends takes about as long as this many surveys.
const surveys_per_round = 4

const cubes_per_chase = 100
const moves_per_chase = 32
const moves_per_exchange = 16

// Needs a layout that isn't in debt, and keeps it so. It leaves the layout less loose, or else
// as it was.
pub fn chase_ends(edit search: Search, grid: Grid, work: Int) {
  if not has_seams(search.layout, grid) { return }
  saved = copy search.layout
  before = measure(saved, grid, saved.laid_pieces())

  // Ends get stuck if the sections' sizes count, so at first only their number does.
  chase_for(edit search, grid, :few_sections, work / 8)

  // Most models that are still loose have another cause, so only go on if a tenth have been joined.
  after = measure(search.layout, grid, search.layout.laid_pieces())
  if 10 * (before.sections - after.sections) >= before.sections {
    chase_for(edit search, grid, :few_sections, work / 2)

    // If several sections are left, the main one now has to win its cubes back.
    chase_for(edit search, grid, :little_looseness, work / 8)
  }

  if total_looseness(search.layout, grid) >= before.looseness { search.layout = saved }
}

fn chase_for(edit search: Search, grid: Grid, goal: Goal, work: Int) {
  limit = search.work_done + work
  while search.work_done < limit {
    seams = seams_of(search.layout, grid)
    if seams.is_empty() { return }
    ends = search.layout.laid_pieces().filter(piece => is_end(search.layout, grid, piece))
    search.work_done += surveys_per_round * survey_work(grid)

    for _ in 0..grid.cubes.size.ceil_div(cubes_per_chase) {
      if search.work_done >= limit { return }
      if search.rng.chance(0.5) and search.rng.choice(ends) is some(end) {
        chase(edit search, grid, goal, end.corner)
      } else {
        // A closed loop has no ends, until covering a seam cuts it open.
        seam = seams[search.rng.below(seams.size)]
        change = search.rework(grid, seam.first, seam.last) else continue
        _ = keep_or_undo(edit search, grid, goal, change)
      }
    }
  }
}

// Takes the end that covers this cube on a random walk.
fn chase(edit search: Search, grid: Grid, goal: Goal, start: Int) {
  var at = start
  for _ in 0..moves_per_chase {
    // A step that would cut a loop off the chain in one layer leaves it whole in the other.
    if search.rng.below(moves_per_exchange) == 0 {
      stacked = [grid.cubes[at].below, grid.cubes[at].above].filter_map(cube => cube)
      if search.rng.choice(stacked) is some(other) {
        if exchange_layers(edit search, grid, at, other) { at = other }
      }
    }

    search.work_done += 1
    end = search.layout.piece_over(at)
    change = enlarge(edit search.layout, grid, end, edit search.rng) else return
    if keep_or_undo(edit search, grid, goal, change) {
      cut_short = change.laid.min_by(piece => piece.studs()) else panic("a move lays a piece")
      at = cut_short.corner
    }
  }
}

// Returns whether the latest change was kept.
fn keep_or_undo(edit search: Search, grid: Grid, goal: Goal, change: Change) -> Bool {
  is_kept = not search.is_in_debt() and match goal {
    :few_sections => search.effect_of(grid, change).added_sections <= 0
    :little_looseness => search.effect_of(grid, change).loosening <= 0
  }

  if not is_kept { change.undo(edit search.layout, grid) }
  is_kept
}
