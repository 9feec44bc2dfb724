// Reads a printed plan as a builder would, finding each stud by the numbers at the diagram's edges.
// It shares no code with the program.

pub type Place = (Int, Int, Int)  // layer, row and column, from 0

// The places are in order.
pub data Part { color: Text, places: List<Place> }

pub data Layer { heading: Text, parts: List<Part>, loose: List<Part>, dots: List<Place> }

// The last three have a line for each item, with single spaces between its words.
pub data Printout {
  colors: Map<Text, Text>,  // by mark
  layers: List<Layer>,
  bricks_used: List<Text>,
  bricks_to_buy: List<Text>,
  loose_sections: List<Text>,
}

pub fn part_at(corner: Place, rows: Int, columns: Int, color: Str) -> Part {
  (layer, row, column) = corner
  Part {
    color,
    places: List.filled_by(rows * columns, i => (layer, row + i / columns, column + i % columns)),
  }
}

pub fn read_back(plan: Str) -> Printout {
  var paragraphs = List<List<Text>>()
  for line in plan.lines() {
    if ["Colors: ", "Layer ", "Bricks used", "Bricks to buy", "Loose sections"].any(
      start => line.starts_with(start)
    ) {
      paragraphs.push([])
    }

    paragraphs[paragraphs.size - 1].push(line)
  }

  for edit lines in paragraphs {
    while lines.last() == "" { _ = lines.pop() }
  }

  var colors = Map<Text, Text>()
  for entry in paragraphs[0][0].trim_prefix("Colors: ").split_text(", ") {
    (mark, some(color)) = entry.cut_text(" = ") else panic("not in a key: {entry}")
    expect not colors.has(mark)
    colors[mark] = color
  }

  has_shop = paragraphs[paragraphs.size - 2][0].starts_with("Bricks to buy")
  to_buy: List<Text> = if has_shop { paragraphs.remove(paragraphs.size - 2) } else { [] }
  layer_count = paragraphs.size - 3
  Printout {
    colors,
    layers: List.filled_by(layer_count, index => read_layer(index, paragraphs[index + 1], colors)),
    bricks_used: paragraphs[layer_count + 1].map(line => line.words().list().join(" ")),
    bricks_to_buy: to_buy.map(line => line.words().list().join(" ")),
    loose_sections: paragraphs[layer_count + 2].map(line => line.words().list().join(" ")),
  }
}

// A stud's mark starts below its column's number, and the brick's outline is two characters before
// that. Rows and columns go one past the last, where the outline closes.
type Picture { lines: List<List<Char>>, lefts: List<Int> }

fn read_picture(lines: [Text]) -> Picture {
  numbers = lines[0].words().list()
  expect numbers.map(word => word.to_int()) == List.filled_by(numbers.size, i => some(i + 1))
  var lefts = List<Int>()
  for x in 1..lines[0].size {
    if lines[0][x - 1] == ' ' and lines[0][x] != ' ' { lefts.push(x - 2) }
  }

  // A single column has no neighbor to measure its width by, but then its top edge shows it.
  characters = lines[1..].map(line => line.char_list())
  widest = characters.map(line => line.size).max() else 0
  lefts.push(if lefts.size > 1 { lefts[lefts.size - 1] + lefts[1] - lefts[0] } else { widest - 1 })
  for y, line in characters {
    label = line.first_items(lefts[0]).map(c => "{c}").join("")
    expect label.trim() == if y % 2 == 1 { "{y / 2 + 1}" } else { "" }
  }

  Picture { lines: characters, lefts }
}

fn Picture.at(self, y: Int, x: Int) -> Char { @lines.get(y)?.get(x) else ' ' }

fn Picture.has_left_edge(self, row: Int, column: Int) -> Bool {
  @at(2 * row + 1, @lefts[column]) == '│'
}

fn Picture.has_top_edge(self, row: Int, column: Int) -> Bool {
  if not 0 <= column < @lefts.size - 1 { return false }
  edge = @across(2 * row, column)
  expect edge.is_blank() or edge.char_list().all(c => c == '─')
  not edge.is_blank()
}

fn Picture.across(self, y: Int, column: Int) -> Text {
  var text = ""
  for x in @lefts[column] + 1..@lefts[column + 1] { text.push_char(@at(y, x)) }
  text
}

fn Picture.mark(self, row: Int, column: Int) -> Text {
  @across(2 * row + 1, column).trim_prefix(" ").trim_end()
}

fn read_layer(index: Int, lines: [Text], colors: Map<Text, Text>) -> Layer {
  var layer = Layer { heading: lines[0], parts: [], loose: [], dots: [] }
  if lines.size == 1 { return layer }

  picture = read_picture(lines[1..])
  (row_count, column_count) = (picture.lines.size / 2, picture.lefts.size - 1)
  var owners = Map<Place, Int>()
  for row in 0..row_count {
    for column in 0..column_count {
      mark = picture.mark(row, column)
      if mark == "·" { layer.dots.push((index, row, column)) }
      if mark == "·" or mark == "" or owners.has((index, row, column)) { continue }

      var rows = 1, columns = 1
      while row + rows < row_count and not picture.has_top_edge(row + rows, column) { rows += 1 }
      while not picture.has_left_edge(row, column + columns) { columns += 1 }
      color = colors.get(mark.trim_suffix("!")) else panic("not in the key: {mark}")
      part = part_at((index, row, column), rows, columns, color)
      for place in part.places {
        expect picture.mark(place.1, place.2) == mark
        owners[place] = layer.parts.size
      }

      layer.parts.push(part)
      if mark.ends_with("!") { layer.loose.push(part) }
    }
  }

  expect_outlines(picture, (row, column) => owners.get((index, row, column)))
  layer
}

// There's an edge just where two neighboring studs aren't in the same brick, and the edges meet.
fn expect_outlines(picture: Picture, owner: fn(Int, Int) -> Int?) {
  for row in 0..=picture.lines.size / 2 {
    for column, x in picture.lefts {
      (down, right) = (picture.has_left_edge(row, column), picture.has_top_edge(row, column))
      expect down == (owner(row, column) != owner(row, column - 1))
      expect right == (owner(row, column) != owner(row - 1, column))

      corner = "{picture.at(2 * row, x)}"
      expect "│┌┐├┤┬┼".contains(corner) == down
      expect "─┌└├┬┴┼".contains(corner) == right
      expect "│└┘├┤┴┼".contains(corner) == picture.has_left_edge(row - 1, column)
      expect "─┐┘┤┬┴┼".contains(corner) == picture.has_top_edge(row, column - 1)
    }
  }
}
