fn at(layer: Int, row: Int, column: Int) -> Spot { Spot { layer, row, column } }

fn block_without(side: Int, missing: [Spot]) -> Model {
  var cubes = Map<Spot, Color>()
  for index in 0..side * side * side {
    spot = at(index / (side * side), index / side % side, index % side)
    if not missing.has(spot) { cubes[spot] = "red" }
  }

  Model(cubes)
}

fn hidden_cubes(model: Model) -> List<Spot> {
  model.cubes.keys().filter(spot => not model.is_visible(spot))
}

test "only the middle of a solid block is hidden, and its underside isn't" {
  expect hidden_cubes(block_without(3, [])) == [at(1, 1, 1)]
}

test "a cube shows through a missing face, but not through an edge or a corner" {
  missing = at(each(0..3), each(0..3), each(0..3))
  is_edge_or_corner = [missing.layer, missing.row, missing.column].count(n => n == 1) < 2
  expect hidden_cubes(block_without(3, [missing])).size == Int(is_edge_or_corner)
}

test "the walls of a sealed hollow are hidden" {
  model = block_without(5, [at(2, 2, 2), at(2, 2, 3)])
  expect model.hollows.size == 2
  expect hidden_cubes(model).size == 25
}

test "a bent tunnel opens a hollow" {
  model = block_without(5, [at(2, 2, 2), at(2, 2, 3), at(1, 2, 3), at(0, 2, 3)])
  expect model.hollows.is_empty()
  expect model.is_visible(at(2, 2, 1))
}

test "a tunnel opens a hollow on any of the six sides" {
  (layer, row, column) = each((1, 0, 0), (-1, 0, 0), (0, 1, 0), (0, -1, 0), (0, 0, 1), (0, 0, -1))
  tunnel = List.filled_by(3, depth => at(2 + depth * layer, 2 + depth * row, 2 + depth * column))
  expect block_without(5, tunnel).hollows.is_empty()
  expect block_without(5, tunnel[..2]).hollows == Set.of(tunnel[..2])
}
