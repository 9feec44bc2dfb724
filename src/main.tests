// Each way for a run to end. The command's other tests are in command/, by subject.
import server/scenarios { CommandResult, start_command }
import ./command/runs { Files, drawn, legend, post }

// Plans and their exit codes

test "a model that holds together exits with 0" with scenarios {
  files = Files { model: drawn("RRR\n---\nRRR"), stock: "2 1x2 red\n2 1x1 red" }
  result = files.run()
  expect result.exit_code == 0 and result.stderr == ""
  expect result.stdout.contains("Bricks used: 4\n")
  expect result.stdout.ends_with("Loose sections: none\n")
}

test "a plan with a loose section is printed, and exits with 1" with scenarios {
  files = Files { model: drawn("RRB\n---\nRRB"), stock: "2 1x2 red\n2 1x1 blue" }
  result = files.run()
  expect result.exit_code == 1 and result.stderr == ""
  expect result.stdout.ends_with(
    "Loose sections: 1\n  2 bricks (2 cubes) from layer 1, row 1, column 3\n"
  )
}

test "a wall's joints are staggered, and its loose post is marked" with scenarios {
  stdout = """
    Colors: R = red, B = blue
    {legend}

    Layer 1 of 2: 1 of 1x1 blue, 1 of 1x2 red, 1 of 1x4 red
          1   2   3   4   5   6   7
        ┌───────────────┬───────┬───┐
      1 │ R   R   R   R │ R   R │ B!│
        └───────────────┴───────┴───┘

    Layer 2 of 2: 1 of 1x1 blue, 1 of 1x2 red, 1 of 1x4 red
          1   2   3   4   5   6   7
        ┌───────┬───────────────┬───┐
      1 │ R   R │ R   R   R   R │ B!│
        └───────┴───────────────┴───┘

    Bricks used: 6
      used  in stock  brick
         2         5  1x1 blue
         2         2  1x2 red
         2         2  1x4 red

    Loose sections: 1
      2 bricks (2 cubes) from layer 1, row 1, column 7

    """
  files = Files {
    model: "R = red\nB = blue\n--- bottom\nRRRRRRB\n--- top\nRRRRRRB\n",
    stock: "2 1x4 red\n2 1x2 red\n5 1x1 blue\n",
  }

  expect files.run() == CommandResult { exit_code: 1, stdout }
}

test "several loose sections exit with 1 too" with scenarios {
  files = Files { model: drawn("RRR"), stock: "3 1x1 red" }
  expect files.run().exit_code == 1
}

test "a hidden cube takes the color with the most to spare, which gets a number" with scenarios {
  stdout = """
    Colors: R = red, 1 = pink
    {legend}

    Layer 1 of 3: 1 of 3x3 red
          1   2   3
        ┌───────────┐
      1 │ R   R   R │
        │           │
      2 │ R   R   R │
        │           │
      3 │ R   R   R │
        └───────────┘

    Layer 2 of 3: 1 of 1x1 pink, 4 of 1x1 red
          1   2   3
            ┌───┐
      1   · │ R │ ·
        ┌───┼───┼───┐
      2 │ R │ 1 │ R │
        └───┼───┼───┘
      3   · │ R │ ·
            └───┘

    Layer 3 of 3: 1 of 3x3 red
          1   2   3
        ┌───────────┐
      1 │ R   R   R │
        │           │
      2 │ R   R   R │
        │           │
      3 │ R   R   R │
        └───────────┘

    Bricks used: 7
      used  in stock  brick
         1         3  1x1 pink
         4         5  1x1 red
         2         2  3x3 red

    Loose sections: none

    """
  files = Files {
    model: "R = red\n---\nRRR\nRRR\nRRR\n---\n.R.\nRRR\n.R.\n---\nRRR\nRRR\nRRR\n",
    stock: "2 3x3 red\n5 1x1 red\n2 1x1 gray\n3 1x1 pink\n",
  }

  expect files.run() == CommandResult { exit_code: 0, stdout }
}

test "a reader that goes away ends the tool with 141" with scenarios {
  files = Files { model: drawn("R"), stock: "1 1x1 red" }
  files.with_machine(() => {
    process = start_command("model stock")
    process.close_output()
    expect process.wait_for_exit(1m) == 141
  })
}

// No plan

test "a stock that's too small exits with 3, and prints no plan" with scenarios {
  files = Files { model: drawn("RRB"), stock: "1 1x1 red\n9 1x1 blue" }
  stderr = "bricks: the stock is too small: the model has 2 visible red cubes, and there are only bricks for 1\n"
  expect files.run() == CommandResult { exit_code: 3, stderr }
}

test "a color's studs are counted, and not its bricks" with scenarios {
  files = Files { model: drawn("RRRB"), stock: "1 1x2 red\n9 1x1 blue\n" }
  stderr = "bricks: the stock is too small: the model has 3 visible red cubes, and there are only bricks for 2\n"
  expect files.run() == CommandResult { exit_code: 3, stderr }
}

test "every shortage gets its own line" with scenarios {
  files = Files { model: drawn("RRRB"), stock: "1 1x2 red" }
  stderr = """
    bricks: the stock is too small: the model has 3 visible red cubes, and there are only bricks for 2
    bricks: the stock is too small: the model has 1 visible blue cube, and there are only bricks for 0
    bricks: the stock is too small: the model has 4 cubes, and there are only bricks for 2

    """
  expect files.run() == CommandResult { exit_code: 3, stderr }
}

test "a search that gives up doesn't blame the stock" with scenarios {
  files = Files { model: drawn("RRR"), stock: "9 1x2 red" }
  stderr = """
    bricks: no plan was found, and the last try lacked 1 of 1x1 red
    bricks: a plan may still exist: try a higher --effort or another --seed

    """
  expect files.run() == CommandResult { exit_code: 3, stderr }
}

test "too few studs are counted over both files, whatever the budget" with scenarios {
  stderr = "bricks: the stock and the shop are too small: the model has 8 visible red cubes, and there are only bricks for 6\n"
  files = Files { model: post, stock: "1 1x2 red\n", shop: "2 1x2 red @ 0.04\n9 1x2 blue @ 0.01\n" }
  expect files.run(each("", "--budget 0")) == CommandResult { exit_code: 3, stderr }
}
