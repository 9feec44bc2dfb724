import ./fixtures { covered, piece_sizes }

test "each layer of a wall bridges the joints in the one below" {
  (_, layout) = covered("RRRRRRRR/RRRRRRRR/RRRRRRRR", "9 1x4 red\n9 1x2 red")
  expect piece_sizes(layout) == [4, 4, 2, 4, 2, 4, 4]
}

test "a piece stops where the color changes, and is turned to fit" {
  (_, layout) = covered("R R B B", "9 1x4 red\n9 1x2 red\n9 1x2 blue")
  expect piece_sizes(layout) == [2, 2]
}

test "smaller bricks take over when the large ones run out" {
  (_, layout) = covered("RRRRRRRR", "1 1x4 red\n9 1x2 red")
  expect piece_sizes(layout) == [4, 2, 2] and layout.supply.overdraft == 0
}

test "a cube that nothing in stock fits is covered by an overdraft" {
  (_, layout) = covered("RRR", "9 1x2 red")
  expect piece_sizes(layout) == [2, 1] and layout.supply.overdraft > 0
}

test "a wall that runs along a column is staggered too" {
  wall = List.filled(3, List.filled(8, "R").join(" ")).join("/")
  expect piece_sizes(covered(wall, "9 1x4 red\n9 1x2 red").1) == [4, 4, 2, 4, 2, 4, 4]
}
