import ./samples { brick_at }
import ./shop
import ./stock

test "a report has a key, each layer, the totals and the loose sections" {
  bricks = [
    brick_at((0, 0, 0), 1, 1),
    brick_at((0, 0, 1), 1, 2),
    brick_at((1, 0, 2), 1, 1, "pink"),
    brick_at((3, 0, 1), 1, 2),
  ]
  palette: Map<Char, Color> = Map.of_pairs([('B', "blue"), ('R', "red")])
  box = stock.parse("5 1x2 red\n1 1x1 red\n3 1x1 pink")
  expect write(sections.split(bricks), palette, box) == """
    Colors: R = red, 1 = pink
    Layers are seen from above. A · is a bare stud of the layer below, and a ! marks a loose brick.

    Layer 1 of 4: 1 of 1x1 red, 1 of 1x2 red
          1   2   3
        ┌───┬───────┐
      1 │ R!│ R   R │
        └───┴───────┘

    Layer 2 of 4: 1 of 1x1 pink
          1   2   3
                ┌───┐
      1   ·   · │ 1 │
                └───┘

    Layer 3 of 4: empty

    Layer 4 of 4: 1 of 1x2 red
          1   2   3
            ┌───────┐
      1     │ R!  R!│
            └───────┘

    Bricks used: 4
      used  in stock  brick
         1         3  1x1 pink
         1         1  1x1 red
         2         5  1x2 red

    Loose sections: 2
      1 brick (2 cubes) from layer 4, row 1, column 2
      1 brick (1 cube) from layer 1, row 1, column 1

    """
}

test "the bricks to buy are in the order of the bricks used, and then cheapest first" {
  bricks = [
    brick_at((0, 0, 0), 1, 10),
    brick_at((1, 0, 0), 1, 2),
    brick_at((2, 0, 0), 1, 2),
    brick_at((3, 0, 0), 1, 2),
    brick_at((4, 0, 0), 2, 2, "blue"),
  ]
  box = stock.parse("")
  prices = shop.parse("9 1x2 red @ 1000000\n9 1x10 red @ 0\n1 1x2 red @ 9\n9 2x2 blue @ 10.5")
  expect write(sections.split(bricks), Map(), box, Order(bricks, box, prices)).ends_with("""
    Bricks used: 5
      used  in stock  brick
         1         0  2x2 blue
         3         0  1x2 red
         1         0  1x10 red

    Bricks to buy: 5, for 2000019.50
      1 2x2 blue @ 10.50
      1 1x2 red @ 9.00
      2 1x2 red @ 1000000.00
      1 1x10 red @ 0.00

    Loose sections: none

    """)
}

expect bricks_to_buy(Order { lots: [] }) == "Bricks to buy: none"

test "postage is the list's last line, and is in the total but not the count" {
  lots = shop.parse("2 1x2 red @ 0.04\n1 1x1 tan @ 0.10").lots
  expect bricks_to_buy(Order { lots, postage: 1000000 }) == """
    Bricks to buy: 3, for 1000000.18
      2 1x2 red @ 0.04
      1 1x1 tan @ 0.10
      postage 1000000.00

    """
}
