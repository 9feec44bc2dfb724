// What the command buys, and what it charges.
import server/scenarios { CommandResult }
import ./runs { Files, arch, drawn, joined_arch, legend, over_budget, post, post_plan, post_prices }

// Buying bricks

test "a kind is bought from its cheapest line first" with scenarios {
  prices = "# a seller's list\n5 2x1 Red @ 0.1\n1 1x2 red@0.04 # was @ 0.09\n20 1x1 red @ 0.06\n1 1x2 red @ 0.04\n"
  list = """
    Bricks to buy: 3, for 0.18
      2 1x2 red @ 0.04
      1 1x2 red @ 0.10
    """
  expect Files { model: post, stock: "1 1x2 red\n", shop: prices }.run()
    == post_plan(owned: 1, list: list)
}

test "a hidden brick is bought in the cheapest color" with scenarios {
  stdout = """
    Colors: R = red, 1 = gray
    {legend}

    Layer 1 of 3: 1 of 1x1 red
          1   2

      1
            ┌───┐
      2     │ R │
            └───┘

    Layer 2 of 3: 1 of 1x1 gray, 4 of 1x1 red
          1   2   3
            ┌───┐
      1     │ R!│
        ┌───┼───┼───┐
      2 │ R!│ 1 │ R!│
        └───┼───┼───┘
      3     │ R!│
            └───┘

    Layer 3 of 3: 1 of 1x1 red
          1   2   3

      1       ·
            ┌───┐
      2   · │ R │ ·
            └───┘
      3       ·

    Bricks used: 7
      used  in stock  brick
         1         0  1x1 gray
         6         5  1x1 red

    Bricks to buy: 2, for 0.11
      1 1x1 gray @ 0.03
      1 1x1 red @ 0.08

    Loose sections: 4
      1 brick (1 cube) from layer 2, row 1, column 2
      1 brick (1 cube) from layer 2, row 2, column 1
      1 brick (1 cube) from layer 2, row 2, column 3
      1 brick (1 cube) from layer 2, row 3, column 2

    """
  files = Files {
    model: "R = red\n---\n...\n.R.\n---\n.R.\nRRR\n.R.\n---\n...\n.R.\n",
    stock: "5 1x1 red\n",
    shop: "9 1x1 red @ 0.08\n9 1x1 gray @ 0.03\n9 1x1 blue @ 0.05\n",
  }

  expect files.run() == CommandResult { exit_code: 1, stdout }
}

test "a low total comes before few bricks" with scenarios {
  stdout = """
    Colors: R = red
    {legend}

    Layer 1 of 2: 1 of 1x4 red
          1   2   3   4
        ┌───────────────┐
      1 │ R   R   R   R │
        └───────────────┘

    Layer 2 of 2: 3 of 1x1 red
          1   2   3   4
        ┌───┬───┬───┐
      1 │ R │ R │ R │ ·
        └───┴───┴───┘

    Bricks used: 4
      used  in stock  brick
         3         0  1x1 red
         1         1  1x4 red

    Bricks to buy: 3, for 0.21
      3 1x1 red @ 0.07

    Loose sections: none

    """
  files = Files {
    model: "R = red\n---\nRRRR\n---\nRRR\n",
    stock: "1 1x4 red\n",
    shop: "9 1x3 red @ 1.00\n9 1x1 red @ 0.07\n",
  }

  expect files.run() == CommandResult { exit_code: 0, stdout }
}

test "an empty shop is still a shop" with scenarios {
  (box, words) =
    each(("4 1x2 red", "\n\nBricks to buy: none\n\n"), ("", "the stock and the shop are too small"))
  files = Files { model: post, stock: box, shop: "" }
  result = files.run()
  expect (result.stdout + result.stderr).contains(words)
}

// Postage

test "postage is listed last, and is part of the total" with scenarios {
  files = Files { model: post, stock: "1 1x2 red\n", shop: post_prices }
  list = """
    Bricks to buy: 3, for 3.68
      2 1x2 red @ 0.04
      1 1x2 red @ 0.10
      postage 3.50
    """
  expect files.run("--postage 3.5 {each("", "--budget 3.68")}") == post_plan(owned: 1, list: list)
}

test "with nothing to buy there's no postage, so any budget will do" with scenarios {
  files = Files { model: post, stock: "4 1x2 red\n", shop: post_prices }
  expect files.run("--postage 3.50 {each("", "--budget 0")}")
    == post_plan(owned: 4, list: "Bricks to buy: none")
}

test "a postage of 0 is the same as none" with scenarios {
  files = Files { model: post, stock: "1 1x2 red\n", shop: post_prices }
  list = """
    Bricks to buy: 3, for 0.18
      2 1x2 red @ 0.04
      1 1x2 red @ 0.10
    """
  expect files.run(each("--postage 0", "--postage 0.00", "")) == post_plan(owned: 1, list: list)
}

test "postage is paid on a free brick" with scenarios {
  files = Files { model: drawn("RR\n---\nRR\n"), stock: "1 1x2 red\n", shop: "3 1x2 red @ 0.00\n" }
  list = """
    Bricks to buy: 1, for 2.00
      1 1x2 red @ 0.00
      postage 2.00
    """
  expect files.run("--postage 2") == post_plan(owned: 1, list: list, height: 2)
}

test "a brick that leaves less loose is worth any postage" with scenarios {
  list = """
    Bricks to buy: 1, for 1000000.15
      1 1x4 red @ 0.15
      postage 1000000.00
    """
  expect arch("1 1x4 red @ 0.15\n").run("--postage 1000000") == joined_arch(list)
}

test "postage is paid once for several kinds, and on a loose plan too" with scenarios {
  stdout = """
    Colors: A = blue, B = red
    {legend}

    Layer 1 of 2: 1 of 1x1 blue, 1 of 1x2 red
          1   2   3   4
        ┌───────┐   ┌───┐
      1 │ B   B │   │ A!│
        └───────┘   └───┘

    Layer 2 of 2: 1 of 1x2 red
          1   2   3   4
        ┌───────┐
      1 │ B   B │     ·
        └───────┘

    Bricks used: 3
      used  in stock  brick
         1         0  1x1 blue
         2         1  1x2 red

    Bricks to buy: 2, for 1.11
      1 1x1 blue @ 0.05
      1 1x2 red @ 0.07
      postage 0.99

    Loose sections: 1
      1 brick (1 cube) from layer 1, row 1, column 4

    """
  files = Files {
    model: "A = blue\nB = red\n---\nBB.A\n---\nBB..\n",
    stock: "1 1x2 red\n",
    shop: "4 1x2 red @ 0.07\n4 1x1 blue @ 0.05\n",
  }

  expect files.run("--postage 0.99") == CommandResult { exit_code: 1, stdout }
}

// Budgets

test "a brick that holds the model together is bought, with all of the budget" with scenarios {
  files = arch("5 1x4 red @ 0.20\n9 1x1 red @ 0.01\n")
  expect files.run("--budget 0.2") == joined_arch("Bricks to buy: 1, for 0.20\n  1 1x4 red @ 0.20")
}

test "a plan stays loose if the brick that would hold it is over the budget" with scenarios {
  stdout = """
    Colors: R = red
    {legend}

    Layer 1 of 2: 2 of 1x1 red
          1   2   3   4
        ┌───┐       ┌───┐
      1 │ R │       │ R!│
        └───┘       └───┘

    Layer 2 of 2: 2 of 1x2 red
          1   2   3   4
        ┌───────┬───────┐
      1 │ R   R │ R!  R!│
        └───────┴───────┘

    Bricks used: 4
      used  in stock  brick
         2         2  1x1 red
         2         2  1x2 red

    Bricks to buy: none

    Loose sections: 1
      2 bricks (3 cubes) from layer 1, row 1, column 4

    """
  (prices, options) = each(
    ("5 1x4 red @ 0.20\n9 1x1 red @ 0.01\n", "--budget 0.19"),
    ("1 1x4 red @ 0.15\n", "--postage 3.50 --budget 3.64"),
  )
  expect arch(prices).run(options) == CommandResult { exit_code: 1, stdout }
}

test "if every plan is over the budget, the lowest total is given" with scenarios {
  files = Files { model: post, stock: "1 1x2 red\n", shop: "5 1x2 red @ 0.10\n2 1x2 red @ 0.04\n" }
  expect files.run("--budget 0.17") == over_budget("0.18")
}

test "a plan is refused if its postage takes it over the budget" with scenarios {
  files = Files { model: post, stock: "1 1x2 red\n", shop: post_prices }
  expect files.run("--postage 3.50 --budget {each("3.67", "3.50", "0.18", "0")}")
    == over_budget("3.68")
}
