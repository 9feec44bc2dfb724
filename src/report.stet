// Writes a plan out: a diagram for each layer, the bricks to use and buy, and the loose sections.
import unicode
import ./brick { Brick }
import ./diagram { Marked }
import ./model { Color }
import ./order { Order }
import ./sections { Section }
import ./stock { Kind, Stock }
import ./validity { tally }

// The first group is the main section, and the rest are loose. Without a shop, there's no order.
pub fn write(
  groups: [Section],
  palette: Map<Char, Color>,
  stock: Stock,
  order: Order? = none,
) -> Text {
  bricks = groups.flat_map(section => section.bricks)
  marks = color_marks(bricks, palette)
  var parts = [key(marks)] + diagrams(groups, marks) + [bricks_used(bricks, stock)]
  if order is some(list) { parts.push(bricks_to_buy(list)) }
  parts.push(loose_sections(groups[1..]))
  parts.map(part => "{part.trim_end()}\n").join("\n")
}

// Such as "2 of 1x2 blue, 1 of 2x4 red".
pub fn list_of(counts: Map<Kind, Int>) -> Text {
  in_order(counts).map(((kind, count)) => "{count} of {kind.name()}").join(", ")
}

fn in_order<T: Copy>(by_kind: Map<Kind, T>) -> List<(Kind, T)> {
  var pairs = by_kind.map((kind, value) => (kind, value))
  pairs.sort_by(((kind, _)) => (kind.color[..], kind.shape.short, kind.shape.long))
  pairs
}

// A color is marked by its letter in the model. One that's only in the stock gets a number.
fn color_marks(bricks: [Brick], palette: Map<Char, Color>) -> Map<Color, Text> {
  used = Set.of(bricks.map(brick => brick.color))
  var marks = Map<Color, Text>()
  for letter, color in palette {
    if used.has(color) and not marks.has(color) { marks[color] = "{letter}" }
  }

  unlettered = used.keys().filter(color => not marks.has(color))
  for index, color in unlettered { marks[color] = "{index + 1}" }
  marks
}

fn key(marks: Map<Color, Text>) -> Text {
  """
    Colors: {marks.map((color, mark) => "{mark} = {color}").join(", ")}
    Layers are seen from above. A · is a bare stud of the layer below, and a ! marks a loose brick.
    """
}

fn diagrams(groups: [Section], marks: Map<Color, Text>) -> List<Text> {
  var layers = List<List<Marked>>()
  for rank, section in groups {
    for brick in section.bricks {
      mark = marks.get(brick.color) else panic("every color that's used has a mark")
      layers.grow_to(brick.corner.layer + 1, [])
      layers[brick.corner.layer].push(Marked {
        brick,
        mark: if rank == 0 { mark } else { "{mark}!" },
      })
    }
  }

  var texts = List<Text>()
  for index, layer in layers {
    heading = "Layer {index + 1} of {layers.size}"
    if layer.is_empty() {
      texts.push("{heading}: empty")
    } else {
      needed = list_of(tally(layer.map(marked => marked.brick)))
      picture = diagram.draw(layer, if index == 0 { [] } else { layers[index - 1] })
      texts.push("{heading}: {needed}\n{picture}")
    }
  }

  texts
}

fn bricks_used(bricks: [Brick], stock: Stock) -> Text {
  var rows: List<List<Text>> = [["", "used", "in stock", "brick"]]
  for (kind, used) in in_order(tally(bricks)) {
    rows.push(["", "{used}", "{stock.count(kind)}", kind.name()])
  }

  "Bricks used: {bricks.size}\n{unicode.format_table(rows, [:left, :right, :right])}"
}

fn bricks_to_buy(order: Order) -> Text {
  if order.lots.is_empty() { return "Bricks to buy: none" }
  var text = "Bricks to buy: {order.brick_count()}, for {order.total()}\n"
  for (kind, lots) in in_order(order.lots.group_by(lot => lot.kind)) {
    for lot in lots { text.add("  {lot.count} {kind.name()} @ {lot.price}\n") }
  }

  if order.postage > 0 { text.add("  postage {order.postage}\n") }
  text
}

fn loose_sections(loose: [Section]) -> Text {
  if loose.is_empty() { return "Loose sections: none" }
  var text = "Loose sections: {loose.size}\n"
  for section in loose {
    start = section.start()
    size = "{section.bricks.size.with_noun("brick")} ({section.cube_count().with_noun("cube")})"
    text.add(
      "  {size} from layer {start.layer + 1}, row {start.row + 1}, column {start.column + 1}\n"
    )
  }

  text
}
