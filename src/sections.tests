import ./samples { brick_at }

fn sizes(bricks: [Brick]) -> List<Int> { split(bricks).map(section => section.cube_count()) }

test "bricks that only touch at a side or an edge, or are two layers apart, aren't attached" {
  other = brick_at(each((0, 0, 2), (0, 1, 0), (1, 0, 2), (1, 1, 0), (2, 0, 0)), 1, 3)
  expect sizes([brick_at((0, 0, 0), 1, 2), other]) == [3, 2]
}

test "a brick joins two others from above or from below" {
  bridge = brick_at((each(0, 2), 0, 1), 1, 2)
  expect sizes([brick_at((1, 0, 0), 1, 2), brick_at((1, 0, 2), 1, 2), bridge]) == [6]
}

test "of two equal sections, the earlier comes first" {
  bricks = [brick_at((0, 0, 0), 1, 1), brick_at((0, 0, 1), 1, 1)]
  expect split(bricks) == [Section { bricks: [bricks[0]] }, Section { bricks: [bricks[1]] }]
}

test "a tie goes to the lowest layer, then row, then column, whatever order the bricks come in" {
  corners = [(0, 0, 8), (0, 0, 9), (0, 1, 5), (1, 0, 0)]
  bricks = corners.map(corner => brick_at(corner, 1, 1))
  expect split(bricks.reversed()).flat_map(section => section.bricks) == bricks
}

test "a section starts at its lowest brick, even if that's listed last" {
  sections = split([brick_at((1, 0, 0), 2, 2), brick_at((0, 1, 1), 1, 3)])
  expect sections.map(section => section.start()) == [Spot { layer: 0, row: 1, column: 1 }]
}

test "the most cubes come first, and not the most bricks" {
  tower = [brick_at((0, 0, 0), 1, 1), brick_at((1, 0, 0), 1, 1), brick_at((2, 0, 0), 1, 1)]
  expect sizes(tower + [brick_at((2, 5, 5), 2, 2)]) == [4, 3]
}

expect split([]).is_empty()
