// Tidies a layout, so that it has fewer bricks and fewer joints in line.
import ./grid { Grid }
import ./state { Effect, Search }

// Needs a layout that isn't in debt, and keeps it so. It never makes the layout looser.
pub fn polish(edit search: Search, grid: Grid, work: Int) {
  limit = search.work_done + work
  var cube = 0
  while search.work_done < limit {
    cube = (cube + 1) % grid.cubes.size
    change = search.rework(grid, cube, cube) else continue
    is_better = change.cost < 0 and not search.is_in_debt()
    if not is_better or may_loosen(search.effect_of(grid, change)) {
      change.undo(edit search.layout, grid)
    }
  }
}

// If the main section isn't among those touched, one more section is a loss whatever was measured.
fn may_loosen(effect: Effect) -> Bool { effect.loosening > 0 or effect.added_sections > 0 }
