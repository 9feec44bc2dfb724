// Finds the sections that aren't attached, and retries the layers around them.
import ./balance { balance }
import ./grid { Grid }
import ./layout { Layout, Piece }
import ./looseness { total_looseness }
import ./rework { Change }
import ./survey { Seam, seams_between, seams_of, survey, survey_work }
import ./state { Search }

// Saving the layout and comparing with it takes about as long as this many surveys.
const surveys_per_gamble = 10

const moves_per_trial = 4

// Each round that gains nothing lets the next spend longer on repaying what a join borrows.
const repayment_step = 20

// Half of the work is kept for this many gambles.
const gambles = 100

// Needs a layout that isn't in debt, and keeps it so. It never leaves the layout looser.
pub fn attach_sections(edit search: Search, grid: Grid, work: Int) {
  limit = search.work_done + work
  start = search.layout.laid_pieces()
  retry_seams(edit search, grid, work / 2)
  while search.work_done < limit {
    seams = seams_of(search.layout, grid)
    seam = search.rng.choice(seams) else return
    gamble(edit search, grid, seam, work / 2 / gambles)
  }

  // A trial only measures the sections that it touches, so it can take a loss for a gain.
  go_back_if_looser(edit search.layout, grid, start)
}

fn go_back_if_looser(edit layout: Layout, grid: Grid, take earlier: List<Piece>) {
  looseness = total_looseness(layout, grid)
  way_back = Change { lifted: layout.laid_pieces(), laid: earlier }
  way_back.redo(edit layout, grid)
  if looseness <= total_looseness(layout, grid) { way_back.undo(edit layout, grid) }
}

// Covers a seam whatever that cuts off, in the hope that what's cut off can be attached elsewhere.
fn gamble(edit search: Search, grid: Grid, seam: Seam, work: Int) {
  saved = copy search.layout
  search.work_done += survey_work(grid) * surveys_per_gamble
  _ = search.rework(grid, seam.first, seam.last) else return
  balance(edit search, grid, work)
  if not search.is_in_debt() {
    retry_seams(edit search, grid, work)
    if total_looseness(search.layout, grid) <= total_looseness(saved, grid) { return }
  }

  search.layout = saved
}

fn retry_seams(edit search: Search, grid: Grid, work: Int) {
  limit = search.work_done + work
  var repayment_work = 0
  while search.work_done < limit {
    var sections = survey(search.layout, grid)
    var seams = seams_between(sections, grid)
    if seams.is_empty() { return }
    search.work_done += survey_work(grid)
    search.rng.shuffle(edit seams)

    // A large model with few seams goes over them several times, so that its survey pays off.
    var has_gained = false
    for turn in 0..max(seams.size, survey_work(grid) / (10 * moves_per_trial)) {
      if search.work_done >= limit { return }
      seam = seams[turn % seams.size]
      if sections.find(seam.first) == sections.find(seam.last) { continue }
      if search.run_trial(grid, (edit tried) => retry(edit tried, grid, seam, repayment_work)) {
        _ = sections.union(seam.first, seam.last)
        has_gained = true
      }
    }

    if not has_gained { repayment_work += repayment_step }
  }
}

fn retry(edit search: Search, grid: Grid, seam: Seam, repayment_work: Int) {
  for _ in 0..moves_per_trial {
    if search.rework(grid, seam.first, seam.last) is some(change) { _ = search.weigh(grid, change) }
    if search.trial is some(trial) and trial.loosening < 0 { break }

    // Covering the seam may cut something else off, until the bricks nearby have changed too.
    _ = search.try_move(grid, wander(edit search, grid, seam.first))
  }

  balance(edit search, grid, repayment_work)
}

const wandering_steps = 8

// A random cube near this one, in its own layer or those around it.
fn wander(edit search: Search, grid: Grid, start: Int) -> Int {
  var at = start
  for _ in 0..wandering_steps {
    cube = grid.cubes[at]
    ways = [cube.west, cube.east, cube.north, cube.south, cube.below, cube.above]
    at = ways[search.rng.below(ways.size)] else at
  }

  at
}
