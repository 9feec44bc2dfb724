// Sets up a search for the other tests.
import random
import ../samples { model_of }
import ../stock
import ./cover { cover_layers }
import ./grid { Grid }
import ./layout { Layout }
import ./supply { Supply }

pub fn covered(layers: Str, box: Str) -> (Grid, Layout) {
  grid = Grid(model_of(layers))
  var layout = Layout(grid, Supply(stock.parse(box), grid)), rng = random.new(1)
  cover_layers(edit layout, grid, edit rng)
  (grid, layout)
}

pub fn piece_sizes(layout: Layout) -> List<Int> {
  layout.pieces.filter_map(piece => piece?.studs())
}
