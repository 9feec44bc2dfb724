import ./syntax { Mistake }

fn listed(file: Str) -> List<Text> {
  parse(file).lots.map(lot => "{lot.count} {lot.kind.name()} for {lot.price}")
}

test "lines for one kind and price add up, however they're spelled" {
  file = "# a list\n5 2x1 Red @ 0.1\n\n1 1x2 red@0.04 # was @ 0.09\r\n\u{a0}\n1 1X2 RED\t@\u{a0}00.04 #\n"
  expect listed(file) == ["5 1x2 red for 0.10", "2 1x2 red for 0.04"]
}

test "a line with two prices is refused" {
  expect parse("3 1x1 red @ 2 @ 5") fails Mistake { line_number: some(1), .. }
}

test "a price is read back exactly" (price: Price) { expect parse_price("{price}") == price }

test "a price runs from 0 to a million, with any number of leading zeros" {
  expect listed("1 1x1 a @ 0\n1 1x1 a @ 1000000.00\n1 1x1 a @ {"0".repeat(500)}7.5")
    == ["1 1x1 a for 0.00", "1 1x1 a for 1000000.00", "1 1x1 a for 7.50"]
}

test "a bad price is refused" {
  price = each(
    "",
    ".",
    ".5",
    "1.",
    "0.045",
    "0.100",
    "1.2.3",
    "-0",
    "+1",
    "1e2",
    "1.e2",
    "1,5",
    "1 2",
    "$1",
    "1_0",
    "١",
    "1000000.01",
    "99999999999999999999",
  )
  expect parse("1 1x1 red @ 1\n1 1x1 red @ {price}") fails Mistake { line_number: some(2), .. }
}

test "a bad line is refused, and so are the stock's slips" {
  line = each(
    "3 2x4 red",
    "3 2x4 red # @ 1",
    "@ 1",
    "3 2x4 @ 1",
    "-3 2x4 red @ 1",
    "3 0x4 red @ 1",
    "9223372036854775807 1x1 red @ 1",
    "3 2x4 gray #1 @ 1",
    "3 2x4 red @ 1 #cheap",
    "3 2x4 red @ 1, 3 1x2 blue @ 2",
    "3 2x4 red @ 1\r3 1x2 blue @ 2",
  )
  expect parse("1 1x1 red @ 1\n{line}") fails Mistake { line_number: some(2), .. }
}

test "a damaged price list is read or refused" (position: u8, mark: Char) {
  var file = "12 2x4 red @ 0.12 # a\n1 1x1 light gray@3\n"
  file.insert(Int(position) % file.size, "{mark}")
  shop = parse(file) catch _ { return }
  expect shop.lots.size <= 2
}
