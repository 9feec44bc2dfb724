// Tidies a layout, so that it has fewer bricks and fewer joints in line.
import ./grid { Grid }
import ./state { Search }

// Needs a layout that's within the stock, and keeps it so. It never makes the layout looser.
pub fn polish(edit search: Search, grid: Grid, work: Int) {
  limit = search.work_done + work
  var cube = 0
  while search.work_done < limit {
    cube = (cube + 1) % grid.cubes.size
    change = search.rework(grid, cube, cube) else continue
    is_better = change.cost < 0 and search.layout.supply.overdraft == 0
    if not is_better or search.loosening_by(grid, change) > 0 {
      change.undo(edit search.layout, grid)
    }
  }
}
