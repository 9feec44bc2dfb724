import random
import ./drawing
import ./stock

// No two of these are the same color.
const names: List<Text> = [
  "light gray", "lightgray", "grün", "grun", "weiß", "rosé pâle", "λευκός", "đỏ", "빨간 색",
]

fn chars_where(is_wanted: fn(Char) -> Bool) -> List<Char> {
  List.filled_by(0x10000, code => code).filter_map(code => Char.of(u32(code))).filter(is_wanted)
}

const spaces = chars_where(c => c == '\t' or (c.is_space() and not c.is_unsafe_to_print()))
const invisibles = "\u{ad}\u{200b}\u{200c}\u{200d}\u{2060}\u{fe0f}\u{feff}".char_list()

fn run_of(chars: [Char], at_least: Int, edit rng: random.Rng) -> Text {
  var text = ""
  for _ in 0..at_least + rng.below(2) { text.push_char(chars[rng.below(chars.size)]) }
  text
}

// The same name to a reader, in other characters.
fn retyped(name: Str, edit rng: random.Rng) -> Text {
  var text = run_of(spaces, 0, edit rng)
  for c in name.chars {
    letter = if rng.below(2) == 0 { "{c}" } else { unicode.upper("{c}") }
    typed = if rng.below(2) == 0 { letter } else { unicode.nfd(letter) }
    text.add(if c == ' ' { run_of(spaces, 1, edit rng) } else { typed })
    text.add(run_of(invisibles, 0, edit rng))
  }

  text + run_of(spaces + invisibles, 1, edit rng)
}

test "the two files agree on a color just when a reader would" (seed: Int) {
  var rng = random.new(seed)
  for drawn in names {
    color = drawing.parse("C ={retyped(drawn, edit rng)}\n---\nC").palette.values()[0]
    for held in names {
      kind = stock.parse("1 1x1 {retyped(held, edit rng)}").counts.keys()[0]
      expect (kind.color == color) == (held == drawn)
    }
  }
}

// Ends one of the lines in each way that an editor may show as a break.
fn with_odd_break(lines: [Str]) -> Text {
  at = each(1..lines.size)
  ending = each("\r", "\u{b}", "\u{c}", "\u{85}", "\u{2028}", "\u{2029}", "\n\r", "\r\r\n")
  lines[..at].join("\n") + ending + lines[at..].join("\n")
}

test "however a line ends, a model is read whole or refused" {
  model = ["# a", "R = red", "B = blue # b", "--- c", "RB # d", "BR", "# e", "RR", "---", "B"]
  found = drawing.parse(with_odd_break(model)) catch _ { return }
  expect found.model.cubes == drawing.parse(model.join("\n")).model.cubes
}

test "however a line ends, a stock is read whole or refused" {
  box = ["# a", "1 1x1 red", "2 1x2 red # b", "3 1x3 blue"]
  found = stock.parse(with_odd_break(box)) catch _ { return }
  expect found == stock.parse(box.join("\n"))
}

test "a stray break beside an LF hides nothing, so it's allowed" {
  expect stock.parse("1 1x1 red\r\r\n\u{c}\n\r1 1x2 red\r") == stock.parse("1 1x1 red\n1 1x2 red")
}
