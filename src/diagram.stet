// Draws one layer from above, with an outline around each brick.
import ./brick { Brick }

// A brick, and what to write on each of its studs.
pub data Marked { brick: Brick, mark: Text }

// The owner tells one brick from the next.
type Cell { owner: Int? = none, mark: Text = "" }

// Each row ends at its last mark, so that a sparse layer stays small.
type Sheet { rows: List<List<Cell>> = [] }

// Studs of the layer below that stay bare are dots, to show where this layer goes.
pub fn draw(layer: [Marked], below: [Marked]) -> Text {
  var sheet = Sheet {}
  for marked in below { sheet.stamp(marked.brick, Cell { mark: "·" }) }
  for index, marked in layer {
    sheet.stamp(marked.brick, Cell { owner: index, mark: marked.mark })
  }

  columns = sheet.rows.map(row => row.size).max() else 0
  var cell_width = max(3, "{columns}".size + 1)
  for marked in layer { cell_width = max(cell_width, marked.mark.size + 1) }

  margin = "{sheet.rows.size}".size + 2
  numbers = List.filled_by(columns, column => "  {column + 1}".pad_end(cell_width + 1))
  var text = line("", margin, numbers.join(""))
  for row in 0..sheet.rows.size {
    text.add(line("", margin, sheet.border_above(row, cell_width)))
    text.add(line("{row + 1}", margin, sheet.studs(row, cell_width)))
  }

  text + line("", margin, sheet.border_above(sheet.rows.size, cell_width))
}

fn line(label: Str, margin: Int, body: Str) -> Text {
  whole = "{label.pad_start(margin)} {body}"
  "{whole.trim_end()}\n"
}

fn Sheet.stamp(edit self, brick: Brick, cell: Cell) {
  for spot in brick.spots() {
    @rows.grow_to(spot.row + 1, [])
    @rows[spot.row].grow_to(spot.column + 1, Cell {})
    @rows[spot.row][spot.column] = cell
  }
}

fn Sheet.width(self, row: Int) -> Int { @rows.get(row)?.size else 0 }

fn Sheet.owner(self, row: Int, column: Int) -> Int? { (try (try @rows.get(row)).get(column)).owner }

fn Sheet.has_top_edge(self, row: Int, column: Int) -> Bool {
  @owner(row, column) != @owner(row - 1, column)
}

fn Sheet.has_left_edge(self, row: Int, column: Int) -> Bool {
  @owner(row, column) != @owner(row, column - 1)
}

// Indexed by which lines meet: 1 for up, 2 for down, 4 for left and 8 for right.
const junctions: List<Char> = " ╵╷│╴┘┐┤╶└┌├─┴┬┼".char_list()

fn Sheet.border_above(self, row: Int, cell_width: Int) -> Text {
  var text = ""
  for column in 0..=max(@width(row - 1), @width(row)) {
    (up, down) = (@has_left_edge(row - 1, column), @has_left_edge(row, column))
    (left, right) = (@has_top_edge(row, column - 1), @has_top_edge(row, column))
    text.push_char(junctions[Int(up) + 2 * Int(down) + 4 * Int(left) + 8 * Int(right)])
    text.add((if right { "─" } else { " " }).repeat(cell_width))
  }

  text
}

fn Sheet.studs(self, row: Int, cell_width: Int) -> Text {
  var text = ""
  for column in 0..=@width(row) {
    text.add(if @has_left_edge(row, column) { "│" } else { " " })
    if @rows[row].get(column) is some(cell) { text.add(" {cell.mark}".pad_end(cell_width)) }
  }

  text
}
