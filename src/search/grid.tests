import ../samples { model_of }

test "cubes are numbered in reading order, and linked across their faces only" {
  grid = Grid(model_of("RB .B/R.R"))
  expect grid.cubes.map(cube => cube.east) == [1, none, none, none, none]
  expect grid.cubes.map(cube => cube.north) == [none, none, 1, none, none]
  expect grid.cubes.map(cube => cube.above) == [3, none, none, none, none]
  expect grid.can_share(1, 2) and not grid.can_share(0, 1)
}

test "a hidden cube has no color, and can share a brick with any" {
  grid = Grid(model_of("RRR RRR RRR/RRR RGB RRR/RRR RRR RRR"))
  expect grid.colors == ["red", "blue"]
  expect grid.can_share(12, 13) and grid.can_share(13, 14)
}
