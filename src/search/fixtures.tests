// Sets up a search for the other tests.
import random
import ../samples { model_of }
import ../sections
import ../stock
import ./cover { cover_layers }
import ./grid { Grid }
import ./layout { Layout }
import ./paint
import ./supply { Supply }

pub fn covered(layers: Str, box: Str) -> (Grid, Layout) {
  grid = Grid(model_of(layers))
  var layout = Layout(grid, Supply(stock.parse(box), grid)), rng = random.new(1)
  cover_layers(edit layout, grid, edit rng)
  (grid, layout)
}

pub fn piece_sizes(layout: Layout) -> List<Int> {
  layout.pieces.filter_map(piece => piece?.studs())
}

// Counts by the proved code, since the search's own two ways of counting are under test.
pub fn section_count(layout: Layout, grid: Grid) -> Int {
  sections.split(paint.bricks_of(layout, grid, stock.parse(""))).size
}
