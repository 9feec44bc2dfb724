import ./samples { brick_at }

test "each brick has its own outline, and bare studs below are dots" {
  below = [Marked { brick: brick_at((0, 0, 0), 3, 4), mark: "R" }]
  layer = [
    Marked { brick: brick_at((1, 0, 1), 2, 2), mark: "R" },
    Marked { brick: brick_at((1, 0, 3), 1, 1), mark: "R" },
    Marked { brick: brick_at((1, 1, 3), 1, 2), mark: "B!" },
  ]
  expect draw(layer, below) == """
          1   2   3   4   5
            ┌───────┬───┐
      1   · │ R   R │ R │
            │       ├───┴───┐
      2   · │ R   R │ B!  B!│
            └───────┴───────┘
      3   ·   ·   ·   ·


    """
}

test "cells widen to fit a long mark" {
  expect draw([Marked { brick: brick_at((0, 0, 0), 1, 2), mark: "12!" }], []) == """
          1    2
        ┌─────────┐
      1 │ 12!  12!│
        └─────────┘

    """
}
