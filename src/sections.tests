import ./samples { brick_at }

fn sizes(bricks: [Brick]) -> List<Int> { split(bricks).map(section => section.cube_count()) }

test "bricks that only touch at a side or an edge, or are two layers apart, aren't attached" {
  other = brick_at(each((0, 0, 2), (0, 1, 0), (1, 0, 2), (1, 1, 0), (2, 0, 0)), 1, 3)
  expect sizes([brick_at((0, 0, 0), 1, 2), other]) == [3, 2]
}

test "a brick joins two others from above or from below" {
  bridge = brick_at((each(0, 2), 0, 1), 1, 2)
  expect sizes([brick_at((1, 0, 0), 1, 2), brick_at((1, 0, 2), 1, 2), bridge]) == [6]
}

test "of two equal sections, the earlier comes first" {
  bricks = [brick_at((0, 0, 0), 1, 1), brick_at((0, 0, 1), 1, 1)]
  expect split(bricks) == [Section { bricks: [bricks[0]] }, Section { bricks: [bricks[1]] }]
}

expect split([]).is_empty()
