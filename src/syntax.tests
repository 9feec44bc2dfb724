import random
import ./drawing
import ./samples { model_of }
import ./shop
import ./stock

// No two of these are the same color.
const names: List<Text> = [
  "light gray", "lightgray", "grün", "grun", "weiß", "rosé pâle", "λευκός", "đỏ", "빨간 색",
]

fn chars_where(is_wanted: fn(Char) -> Bool) -> List<Char> {
  List.filled_by(0x10000, code => code).filter_map(code => Char.of(u32(code))).filter(is_wanted)
}

const spaces = chars_where(c => c == '\t' or (c.is_space() and not c.is_unsafe_to_print()))
const invisibles = "\u{ad}\u{200b}\u{200c}\u{200d}\u{2060}\u{fe0f}\u{feff}".char_list()

fn run_of(chars: [Char], at_least: Int, edit rng: random.Rng) -> Text {
  var text = ""
  for _ in 0..at_least + rng.below(2) { text.push_char(chars[rng.below(chars.size)]) }
  text
}

// The same name to a reader, in other characters.
fn retyped(name: Str, edit rng: random.Rng) -> Text {
  var text = run_of(spaces, 0, edit rng)
  for c in name.chars {
    letter = if rng.below(2) == 0 { "{c}" } else { unicode.upper("{c}") }
    typed = if rng.below(2) == 0 { letter } else { unicode.nfd(letter) }
    text.add(if c == ' ' { run_of(spaces, 1, edit rng) } else { typed })
    text.add(run_of(invisibles, 0, edit rng))
  }

  text + run_of(spaces + invisibles, 1, edit rng)
}

test "the two files agree on a color just when a reader would" (seed: Int) {
  var rng = random.new(seed)
  for drawn in names {
    color = drawing.parse("C ={retyped(drawn, edit rng)}\n---\nC").palette.values()[0]
    for held in names {
      kind = stock.parse("1 1x1 {retyped(held, edit rng)}").counts.keys()[0]
      expect (kind.color == color) == (held == drawn)
    }
  }
}

// Ends one of the lines in each way that an editor may show as a break.
fn with_odd_break(lines: [Str]) -> Text {
  at = each(1..lines.size)
  ending = each("\r", "\u{b}", "\u{c}", "\u{85}", "\u{2028}", "\u{2029}", "\n\r", "\r\r\n")
  lines[..at].join("\n") + ending + lines[at..].join("\n")
}

test "however a line ends, a model is read whole or refused" {
  model = ["# a", "R = red", "B = blue # b", "--- c", "RB # d", "BR", "# e", "RR", "---", "B"]
  found = drawing.parse(with_odd_break(model)) catch _ { return }
  expect found.model.cubes == drawing.parse(model.join("\n")).model.cubes
}

test "however a line ends, a stock is read whole or refused" {
  box = ["# a", "1 1x1 red", "2 1x2 red # b", "3 1x3 blue"]
  found = stock.parse(with_odd_break(box)) catch _ { return }
  expect found == stock.parse(box.join("\n"))
}

test "a stray break beside an LF hides nothing, so it's allowed" {
  expect stock.parse("1 1x1 red\r\r\n\u{c}\n\r1 1x2 red\r") == stock.parse("1 1x1 red\n1 1x2 red")
}

// Characters that aren't spaces, though some can't be seen.
const marks = chars_where(c => c is '!'..='~' | 'é' | '赤') + invisibles

test "after a color, a # starts a comment if a space or nothing follows, and is refused if not" {
  name = each("gray", "gray ", "gray\u{a0}", "gray 2 ")
  rest = each("", "1", " # old", " #2")
  for comment in ["#", "#\r"] + spaces.map(space => "#{space}{rest}") {
    expect drawing.parse("---\nC = {name}{comment}\nC").palette
      == drawing.parse("---\nC = {name}\nC").palette
    expect stock.parse("\n1 1x1 {name}{comment}\n") == stock.parse("1 1x1 {name}")
  }

  for mark in marks {
    typed = "{name}#{mark}{rest}"
    expect drawing.parse("---\nC = {typed}\nC") fails Mistake { line_number: some(2), .. }
    expect stock.parse("\n1 1x1 {typed}\n") fails Mistake { line_number: some(2), .. }
  }
}

test "names that end differently are never read as one color, whatever sign is in them" {
  stem = each("gray", "gray ") + "{each(marks)}"
  model = "A = {stem}1\nB = {stem}2\n---\nAB"
  expect drawing.parse(model) fails Mistake { .. }
    or Set.of(drawing.parse(model).palette.values()).size == 2

  box = "1 1x1 {stem}1\n1 1x1 {stem}2"
  expect stock.parse(box) fails Mistake { .. } or stock.parse(box).counts.size == 2
}

test "a comment needs no space on a line that names no color" {
  comment = each("#", " #") + "{each(marks)} = 2 1x2 #blue"
  model = "{comment}\nR = red\n---{comment}\nR.{comment}\n{comment}\n.R\n--- z = 2{comment}\nR"
  expect drawing.parse(model).model.cubes == model_of("R. .R/R").cubes
  expect stock.parse("{comment}\n\u{a0}{comment}\n1 1x1 red") == stock.parse("1 1x1 red")
}

test "dashes start a layer before nothing, a comment or a space, and are refused otherwise" {
  dashes = "-".repeat(each(3, 4, 6))
  label = each("", "RR", "z = 2", " top", "---", "#top")
  for rest in ["", "#{label}"] + spaces.map(space => "{space}{label}") {
    expect drawing.parse("R = red\n---\nR\n{dashes}{rest}\nR").model.cubes == model_of("R/R").cubes
  }

  for mark in marks.filter(c => c != '-' and c != '#') {
    line = "{dashes}{mark}{label}"
    expect drawing.parse("{line}\nR = red\n---\nR") fails Mistake { line_number: some(1), .. }
    expect drawing.parse("R = red\n---\nR\n{line}\nR") fails Mistake { line_number: some(4), .. }
  }
}

test "a row with a dash in any of its places is refused, unless it's all dashes" {
  var rows: List<Text> = [""]
  for _ in 0..6 {
    rows = rows.flat_map(row => ["R", ".", "-"].map(mark => "{row}{mark}"))
    for row in rows.filter(typed => 0 < typed.count("-") < typed.size) {
      expect drawing.parse("R = red\n---\nR\n{row}\nR") fails Mistake { line_number: some(4), .. }
    }
  }
}

test "each file refuses a name just when it holds an @ or ends in a comma" (seed: Int) {
  var rng = random.new(seed), name = ""
  for _ in 0..1 + rng.below(4) {
    name.add(["red", "é", ",", "@", " ,", ", dark", " 0.04"][rng.below(7)])
  }

  typed = retyped(name, edit rng)
  comment = each("", "# @ 0.04,")
  model = "---\nC ={typed}{comment}\nC"
  box = "\n1 1x1 {typed}{comment}"
  prices = "\n1 1x1 {typed}@ 0.10{comment}"
  if name.contains("@") or name.ends_with(",") {
    expect drawing.parse(model) fails Mistake { line_number: some(2), .. }
    expect stock.parse(box) fails Mistake { line_number: some(2), .. }
    expect shop.parse(prices) fails Mistake { line_number: some(2), .. }
  } else {
    expect drawing.parse(model).palette.values()[0] == name.trim()
    expect stock.parse(box).counts.keys()[0].color == name.trim()
    expect shop.parse(prices).lots[0].kind.color == name.trim()
  }
}
