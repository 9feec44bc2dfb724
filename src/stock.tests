import ./syntax { Mistake }

fn listed(file: Str) -> List<Text> {
  parse(file).counts.map((kind, count) => "{count} {kind.name()}")
}

test "lines for one kind add up, however it's turned or spelled" {
  expect listed("3 2x4 light gray\n\n# more\n 4\t4X2 Light  GRAY # new\n0 2x4 red\n")
    == ["7 2x4 light gray", "0 2x4 red"]
}

test "case is ignored outside ASCII too" {
  expect listed("1 1x1 GRÜN\n2 1x1 grün") == ["3 1x1 grün"]
}

test "there are none of a kind that isn't listed" {
  expect parse("3 1x2 red").count(Kind { color: "blue", shape: Shape(1, 2) }) == 0
}

test "a bad line is refused" {
  line = each(
    "3 2x4",
    "-1 2x4 red",
    "many 2x4 red",
    "9223372036854775808 2x4 red",
    "9223372036854775807 1x1 red",
    "3 2 red",
    "3 0x4 red",
    "3 2x-4 red",
    "3 2x4x1 red",
  )
  expect parse("1 1x1 red\n{line}") fails Mistake { line_number: some(2), .. }
}

test "a damaged file is read or refused" (position: u8, mark: Char) {
  var file = "12 2x4 red # a\n1 1x1 light gray\n"
  file.insert(Int(position) % file.size, "{mark}")
  stock = parse(file) catch _ { return }
  expect stock.counts.size <= 2
}

test "two entries on one line are refused, whatever parts them" (count: u16, a: Side, b: Side) {
  parting = each(" ", ", ", ",", "; ", " and ", "\t", "\u{a0}", "")
  second = "{count} {a}{each("x", "X")}{b}{each(" ", "\u{3000}", "\u{200b} ")}{each("blue", "")}"
  first = "1 1x1 red\n2 1x4 light gray"
  expect parse("{first}{parting}{second}") fails Mistake { line_number: some(2), .. }
  expect parse("{first} # {parting}{second}") == parse(first)
}

test "a word can be in a color's name just when it can't be a size, unless a comma ends the name" {
  var words: List<Text> = [""]
  for _ in 0..5 {
    words = words.flat_map(word => ["0", "2", "x", ","].map(mark => "{word}{mark}"))
    for word in words {
      for name in [word, "red {word}", "{word} red", "red, {word} dark"] {
        if name.ends_with(",") {
          expect parse("1 1x1 {name}") fails Mistake { line_number: some(1), .. }
          continue
        }

        expect parse("1 {word} red") fails Mistake { .. }
          or parse("1 1x1 {name}") fails Mistake { line_number: some(1), .. }
        expect parse("1 {word} red") succeeds or listed("1 1x1 {name}") == ["1 1x1 {name}"]
      }
    }
  }
}

test "several mistakes on one line are named in a set order" {
  (line, words) = each(
    ("many 2x4 #ff0000", "can't hold a #"),
    ("many 2x4 red, 3 1x2 blue", "expected a count first"),
    ("2 1x4 r\u{1b}ed @ 0.10, 3 1x2 blue,", "1x2 is a second size"),
    ("2 1x4 r\u{1b}ed @ 0.10,", "control character"),
    ("2 1x4 red @ 0.10,", "can't hold an @"),
  )
  _ = parse(line) catch mistake {
    expect mistake.message.contains(words)
    return
  }

  expect false
}
