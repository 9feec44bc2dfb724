// The box of bricks, and the file that lists them.
import unicode
import ./color_name { ColorLine, has_no_leftovers }
import ./model { Color }
import ./syntax { Line }

pub type Side = Int where it >= 1
pub type Count = Int where it >= 0

// A brick's size in studs, whichever way it's turned. Every brick is one layer tall.
pub data Shape { short: Side, long: Side } where short <= long

pub fn Shape.new(a: Side, b: Side) -> Shape { Shape { short: min(a, b), long: max(a, b) } }
pub fn Shape.studs(self) -> Int { @short * @long }

// Bricks of one kind can stand in for each other.
pub data Kind { color: Color, shape: Shape }

pub fn Kind.name(self) -> Text { "{@shape.short}x{@shape.long} {@color}" }

pub data Stock { counts: Map<Kind, Count> }

pub fn Stock.count(self, kind: Kind) -> Count { @counts.get(kind) else 0 }

// Reads lines such as "12 2x4 light gray". Lines for the same kind add up.
pub fn parse(file: Str) -> Stock {
  claim if succeeds {
    every kind, _ in result.counts { has_no_leftovers(kind.color) }
  }

  var counts = Map<Kind, Count>()
  for line in syntax.lines(file) {
    (kind, count) = parse_line(line) else continue
    add_count(edit counts.get_or_insert(kind, 0), count, line)
  }

  Stock { counts }
}

// Returns none for a blank line.
pub fn parse_line(line: Line) -> (Kind, Count)? {
  words = unicode.words(line.text)
  if words.is_empty() { return none }
  color_line = ColorLine(line)
  if words.size < 3 {
    fail line.mistake("expected a count, a size and a color, as in 12 2x4 red")
  }

  count = whole_number(words[0]) else fail line.mistake("expected a count first, such as 12")
  shape = parse_shape(words[1]) else fail line.mistake("expected a size second, such as 2x4")
  color = color_line.color(words[2..].join(" "), :brick)
  (Kind { color, shape }, count)
}

pub fn add_count(edit total: Count, count: Count, line: Line) {
  total = total.checked_add(count) else fail line.mistake("that's too many bricks to count")
}

fn whole_number(digits: Str) -> Count? { Count.of(try digits.parse_digits(10)) }

pub fn parse_shape(word: Str) -> Shape? {
  lowered = word.lower_ascii()
  (first, second) = lowered.cut('x')
  Shape(try Side.of(try whole_number(first)), try Side.of(try whole_number(try second)))
}
