fn cubes_of(file: Str) -> List<Text> {
  parse(file).model.cubes.map((spot, color) => "{spot.layer},{spot.row},{spot.column} {color}")
}

test "layers go up, rows go down, and short rows end in empty spots" {
  expect cubes_of("R = red\nr = rose\n--- feet\nR.r\nR\n---\n---\n.\n.R\n")
    == ["0,0,0 red", "0,0,2 rose", "0,1,0 red", "2,1,1 red"]
}

test "comments, blank lines, CR LF, a byte-order mark and a name's case don't matter" {
  expect cubes_of(
    "\u{feff}# hi\r\nG=Light  Gray # old\r\n\r\n---\r\n\r\nG \r\n # next\r\nG\r\n\r\n"
  ) == ["0,0,0 light gray", "0,1,0 light gray"]
}

test "a mistake is reported with its line" {
  (file, line_number, words) = each(
    ("RR", 1, "--- to begin"),
    ("RR = red", 1, "one letter"),
    (". = red", 1, "one letter"),
    ("R =", 1, "name is missing"),
    ("R = r\u{1b}ed", 1, "control character"),
    ("R = red\nR = rose", 2, "already stands"),
    ("R = red\n---\nRB", 3, "B has no color"),
    ("R = red\n---\n R", 3, "only hold letters"),
    ("R = red\n---\nR\n\nR", 5, "blank line"),
  )
  _ = parse(file) catch mistake {
    expect mistake.line_number == line_number and mistake.message.contains(words)
    return
  }

  expect false
}

expect parse("") fails Mistake { line_number: none, .. }
expect parse("---\n...") fails Mistake { line_number: none, .. }

test "a damaged file is read or refused" (position: u8, mark: Char) {
  var file = "R = red # a\n--- b\nR.R\nRR\n\n---\nR\n"
  file.insert(Int(position) % file.size, "{mark}")
  drawing = parse(file) catch _ { return }
  expect drawing.model.cubes.size <= 6
}
