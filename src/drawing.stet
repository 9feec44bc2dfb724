// Reads a model file, which names a letter for each color and then draws the layers, bottom first.
import ./color_name { ColorLine, has_no_leftovers }
import ./model { Color, Model, Spot }
import ./syntax { Line, Mistake }

pub data Drawing { model: Model, palette: Map<Char, Color> }

pub fn parse(file: Str) -> Drawing {
  claim if succeeds {
    every _, color in result.palette { has_no_leftovers(color) }
  }

  claim if succeeds {
    every _, color in result.model.cubes { has_no_leftovers(color) }
  }

  var palette = Map<Char, Color>(), layers = List<List<Line>>()
  for line in syntax.lines(file) {
    if line.text.starts_with("---") {
      if not syntax.is_set_off(line.text.trim_start_chars("-")) {
        fail line.mistake(
          "in a row, . is an empty place, and after ---, a label needs a space before it"
        )
      }

      layers.push([])
    } else if line.text.cut('=') is (letter, some(name)) {
      define(edit palette, line, letter.trim(), name)
    } else if edit layers.last() is some(rows) {
      rows.push(line)
    } else if not line.text.is_empty() {
      fail line.mistake("expected a color, as in R = red, or --- to begin the first layer")
    }
  }

  var cubes = Map<Spot, Color>()
  for layer, lines in layers {
    for row, line in rows_of(lines) {
      for column, mark in line.text.char_list() {
        if mark != '.' {
          cubes[Spot { layer, row, column }] = color_of(mark, palette, line)
        }
      }
    }
  }

  if cubes.is_empty() {
    fail Mistake { line_number: none, message: "the model has no cubes" }
  }

  Drawing { model: Model(cubes), palette }
}

fn is_letter(mark: Char) -> Bool { mark is 'A'..='Z' | 'a'..='z' }

fn define(edit palette: Map<Char, Color>, line: Line, symbol: Str, name: Str) {
  if symbol.size != 1 or not is_letter(Char(symbol[0])) {
    fail line.mistake("expected one letter before the =, as in R = red")
  }

  letter = Char(symbol[0])
  if palette.has(letter) { fail line.mistake("{letter} already stands for a color") }
  palette[letter] = ColorLine(line).color(name, :cube)
}

// A blank line between two rows could mean an empty row or a new layer, so it's refused.
fn rows_of(layer: [Line]) -> List<Line> {
  var rows = List<Line>()
  for index, line in layer {
    if line.text.is_empty() { continue }
    if not rows.is_empty() and layer[index - 1].text.is_empty() {
      fail line.mistake(
        "a blank line splits this layer: write --- for a new layer, or . for an empty row"
      )
    }

    rows.push(line)
  }

  rows
}

fn color_of(mark: Char, palette: Map<Char, Color>, line: Line) -> Color {
  if not is_letter(mark) {
    fail line.mistake("a row can only hold letters, and . for no cube")
  }

  palette.get(mark) else fail line.mistake("{mark} has no color: add a line such as {mark} = red")
}
