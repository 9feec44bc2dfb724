// These tests run the real main on a simulated machine.
import server/scenarios { CommandResult, run_command, start_command, write_file }

fn with_files(layers: Str, box: Str, scene: fn()) {
  model = "R = red\nB = blue\n---\n{layers}"
  scenarios.run(main, autostart: false, files: [("model", model), ("stock", box)], scene)
}

test "a model that holds together exits with 0" with scenarios {
  with_files("RRR\n---\nRRR", "2 1x2 red\n2 1x1 red", () => {
    result = run_command("model stock")
    expect result.exit_code == 0 and result.stderr == ""
    expect result.stdout.contains("Bricks used: 4\n")
    expect result.stdout.ends_with("Loose sections: none\n")
  })
}

test "a plan with a loose section is printed, and exits with 1" with scenarios {
  with_files("RRB\n---\nRRB", "2 1x2 red\n2 1x1 blue", () => {
    result = run_command("model stock")
    expect result.exit_code == 1 and result.stderr == ""
    expect result.stdout.ends_with(
      "Loose sections: 1\n  2 bricks (2 cubes) from layer 1, row 1, column 3\n"
    )
  })
}

test "several loose sections exit with 1 too" with scenarios {
  with_files("RRR", "3 1x1 red", () => { expect run_command("model stock").exit_code == 1 })
}

test "bad input is named, and exits with 2" with scenarios {
  with_files("R", "1 1x1 red", () => {
    write_file("empty", "")
    write_file("binary", [u8(255)])
    for (arguments, message) in [
      ("model nowhere", "nowhere: no such file or folder"),
      ("empty stock", "empty: the model has no cubes"),
      ("binary stock", "binary: it isn't UTF-8 text"),
      ("model model", "model:1: expected a count first, such as 12"),
    ] {
      expect run_command(arguments) == CommandResult { exit_code: 2, stderr: "bricks: {message}\n" }
    }

    expect run_command("model").exit_code == 2
    expect run_command("model stock --effort 0").exit_code == 2
  })
}

test "a stock that's too small exits with 3, and prints no plan" with scenarios {
  with_files("RRB", "1 1x1 red\n9 1x1 blue", () => {
    stderr = "bricks: the stock is too small: the model has 2 visible red cubes, and there are only bricks for 1\n"
    expect run_command("model stock") == CommandResult { exit_code: 3, stderr }
  })
}

test "every shortage gets its own line" with scenarios {
  with_files("RRRB", "1 1x2 red", () => {
    stderr = """
      bricks: the stock is too small: the model has 3 visible red cubes, and there are only bricks for 2
      bricks: the stock is too small: the model has 1 visible blue cube, and there are only bricks for 0
      bricks: the stock is too small: the model has 4 cubes, and there are only bricks for 2

      """
    expect run_command("model stock") == CommandResult { exit_code: 3, stderr }
  })
}

test "a search that gives up doesn't blame the stock" with scenarios {
  with_files("RRR", "9 1x2 red", () => {
    stderr = """
      bricks: no plan was found, and the last try lacked 1 of 1x1 red
      bricks: a plan may still exist: try a higher --effort or another --seed

      """
    expect run_command("model stock") == CommandResult { exit_code: 3, stderr }
  })
}

test "--seed picks the plan, and is 1 by default" with scenarios {
  with_files("RR\nRR\n---\nBB\nBB\n---\n".repeat(12), "24 1x2 red\n12 2x2 blue", () => {
    usual = run_command("model stock")
    other = run_command("model stock --seed 2")
    expect run_command("model stock --seed 1") == usual
    expect other.exit_code == 0 and other.stdout != usual.stdout
  })
}

fn bricks_used(arguments: Str) -> Int {
  lines = run_command(arguments).stdout.lines()
  count = lines.filter_map(line => (try line.strip_prefix("Bricks used: ")).to_int())
  count.first() else panic("a plan says how many bricks it uses")
}

// The usual effort isn't enough to polish every one of these layers.
test "a higher --effort finds a plan with fewer bricks" with scenarios {
  box = "300 1x6 blue\n999 1x4 red\n999 1x3 red\n999 1x1 red"
  with_files("BBBBBB\n---\nRRRRRR\n---\n".repeat(300), box, () => {
    expect bricks_used("model stock --effort 2") < bricks_used("model stock")
  })
}

test "a reader that goes away ends the tool with 141" with scenarios {
  with_files("R", "1 1x1 red", () => {
    process = start_command("model stock")
    process.close_output()
    expect process.wait_for_exit(1m) == 141
  })
}

test "a color is found in the stock, however each file types its name" with scenarios {
  (drawn, held) = each(
    ("grün", "gru\u{308}n"),
    ("weiß", "WEISS"),
    ("light gray", "light\u{a0}gray"),
    ("\u{3000}赤", "赤"),
    ("red", "red\u{200b}"),
  )
  with_files("C\nC = {drawn}", "1 1x1 {held}", () => {
    result = run_command("model stock")
    expect result.stderr == "" and result.exit_code == 0
  })
}

test "a line that ends in a bare CR doesn't swallow the next" with scenarios {
  (layers, box, place) = each(
    ("RR\n---\rRR\r", "2 1x2 red", "model:5"),
    ("RR", "1 1x1 red\r1 1x2 red\r", "stock:1"),
    ("RR", "# my box\r1 1x2 red\r", "stock:1"),
  )
  with_files(layers, box, () => {
    stderr =
      "bricks: {place}: a line has to end in LF or CR LF, and this has another kind of break\n"
    expect run_command("model stock") == CommandResult { exit_code: 2, stderr }
  })
}

fn expect_refusal(model: Str, box: Str, message: Str) {
  scenarios.run(main, autostart: false, files: [("model", model), ("stock", box)], () => {
    stderr = "bricks: {message}\n"
    expect run_command("model stock") == CommandResult { exit_code: 2, stderr }
  })
}

test "a # in a color's name is refused" with scenarios {
  (model, box, place) = each(
    ("A = gray #1\nB = gray #2\n---\nAABB\n---\nAABB\n", "4 1x4 gray\n", "model:1"),
    ("R = red\n---\nRRRR\n", "1 1x4 red\n2 1x4 red #spare\n", "stock:2"),
    ("R = #ff0000\n---\nR\n", "1 1x1 red\n", "model:1"),
    ("R = red\n---\nR\n", "1 1x1 #ff0000\n", "stock:1"),
  )
  message = "a color's name can't hold a #, and a comment needs a space after its #"
  expect_refusal(model, box, "{place}: {message}")
}

test "a row that begins with dashes is refused" with scenarios {
  expect_refusal(
    "R = red\n---\nRRRRR\n{each("---RR", "---top")}\nRRRRR\n",
    "4 1x5 red\n2 1x2 red\n",
    "model:4: in a row, . is an empty place, and after ---, a label needs a space before it",
  )
}

test "two kinds of brick on one line are refused" with scenarios {
  expect_refusal(
    "R = red\n---\nRRRR\n",
    each("2 1x4 red, 3 1x2 blue\n", "2 1x4 red @ 0.10, 3 1x2 blue,\n"),
    "stock:1: 1x2 is a second size, and each kind of brick needs its own line",
  )
}

test "files that only come close to a slip are planned" with scenarios {
  model = "#a post\nR = gray 2 # not #1\n------\nRR #foot\n--- RR\nRR\n--- z = 2\nRR\n---#top\nRR\n"
  box = "#my box\n3 1x2 gray 2 # and 1 2x4 lost\n2 1x2 gray 2 #\n"
  layers = List.filled_by(4, index => """
    Layer {index + 1} of 4: 1 of 1x2 gray 2
          1   2
        ┌───────┐
      1 │ R   R │
        └───────┘
    """)
  stdout = """
    Colors: R = gray 2
    Layers are seen from above. A · is a bare stud of the layer below, and a ! marks a loose brick.

    {layers.join("\n\n")}

    Bricks used: 4
      used  in stock  brick
         4         5  1x2 gray 2

    Loose sections: none

    """
  scenarios.run(main, autostart: false, files: [("model", model), ("stock", box)], () => {
    expect run_command("model stock") == CommandResult { exit_code: 0, stdout }
  })
}

fn shop_run(model: Str, box: Str, prices: Str, options: Str = "") -> CommandResult {
  var outcome = CommandResult { exit_code: 0 }
  scenarios.run(
    main,
    autostart: false,
    files: [("model", model), ("stock", box), ("shop", prices)],
    () => { outcome = run_command("model stock --shop shop {options}") },
  )

  outcome
}

const legend =
  "Layers are seen from above. A · is a bare stud of the layer below, and a ! marks a loose brick."

test "a brick that holds the model together is bought, with all of the budget" with scenarios {
  stdout = """
    Colors: R = red
    {legend}

    Layer 1 of 2: 2 of 1x1 red
          1   2   3   4
        ┌───┐       ┌───┐
      1 │ R │       │ R │
        └───┘       └───┘

    Layer 2 of 2: 1 of 1x4 red
          1   2   3   4
        ┌───────────────┐
      1 │ R   R   R   R │
        └───────────────┘

    Bricks used: 3
      used  in stock  brick
         2         2  1x1 red
         1         0  1x4 red

    Bricks to buy: 1, for 0.20
      1 1x4 red @ 0.20

    Loose sections: none

    """
  result = shop_run(
    "R = red\n---\nR..R\n---\nRRRR\n",
    "2 1x1 red\n2 1x2 red\n",
    "5 1x4 red @ 0.20\n9 1x1 red @ 0.01\n",
    "--budget 0.2",
  )
  expect result == CommandResult { exit_code: 0, stdout }
}

test "a plan stays loose if the brick that would hold it is over the budget" with scenarios {
  stdout = """
    Colors: R = red
    {legend}

    Layer 1 of 2: 2 of 1x1 red
          1   2   3   4
        ┌───┐       ┌───┐
      1 │ R │       │ R!│
        └───┘       └───┘

    Layer 2 of 2: 2 of 1x2 red
          1   2   3   4
        ┌───────┬───────┐
      1 │ R   R │ R!  R!│
        └───────┴───────┘

    Bricks used: 4
      used  in stock  brick
         2         2  1x1 red
         2         2  1x2 red

    Bricks to buy: none

    Loose sections: 1
      2 bricks (3 cubes) from layer 1, row 1, column 4

    """
  result = shop_run(
    "R = red\n---\nR..R\n---\nRRRR\n",
    "2 1x1 red\n2 1x2 red\n",
    "5 1x4 red @ 0.20\n9 1x1 red @ 0.01\n",
    "--budget 0.19",
  )
  expect result == CommandResult { exit_code: 1, stdout }
}

test "a kind is bought from its cheapest line first" with scenarios {
  stdout = """
    Colors: R = red
    {legend}

    Layer 1 of 4: 1 of 1x2 red
          1   2
        ┌───────┐
      1 │ R   R │
        └───────┘

    Layer 2 of 4: 1 of 1x2 red
          1   2
        ┌───────┐
      1 │ R   R │
        └───────┘

    Layer 3 of 4: 1 of 1x2 red
          1   2
        ┌───────┐
      1 │ R   R │
        └───────┘

    Layer 4 of 4: 1 of 1x2 red
          1   2
        ┌───────┐
      1 │ R   R │
        └───────┘

    Bricks used: 4
      used  in stock  brick
         4         1  1x2 red

    Bricks to buy: 3, for 0.18
      2 1x2 red @ 0.04
      1 1x2 red @ 0.10

    Loose sections: none

    """
  result = shop_run(
    "R = red\n---\nRR\n---\nRR\n---\nRR\n---\nRR\n",
    "1 1x2 red\n",
    "# a seller's list\n5 2x1 Red @ 0.1\n1 1x2 red@0.04 # was @ 0.09\n20 1x1 red @ 0.06\n1 1x2 red @ 0.04\n",
  )
  expect result == CommandResult { exit_code: 0, stdout }
}

test "a hidden brick is bought in the cheapest color" with scenarios {
  stdout = """
    Colors: R = red, 1 = gray
    {legend}

    Layer 1 of 3: 1 of 1x1 red
          1   2

      1
            ┌───┐
      2     │ R │
            └───┘

    Layer 2 of 3: 1 of 1x1 gray, 4 of 1x1 red
          1   2   3
            ┌───┐
      1     │ R!│
        ┌───┼───┼───┐
      2 │ R!│ 1 │ R!│
        └───┼───┼───┘
      3     │ R!│
            └───┘

    Layer 3 of 3: 1 of 1x1 red
          1   2   3

      1       ·
            ┌───┐
      2   · │ R │ ·
            └───┘
      3       ·

    Bricks used: 7
      used  in stock  brick
         1         0  1x1 gray
         6         5  1x1 red

    Bricks to buy: 2, for 0.11
      1 1x1 gray @ 0.03
      1 1x1 red @ 0.08

    Loose sections: 4
      1 brick (1 cube) from layer 2, row 1, column 2
      1 brick (1 cube) from layer 2, row 2, column 1
      1 brick (1 cube) from layer 2, row 2, column 3
      1 brick (1 cube) from layer 2, row 3, column 2

    """
  result = shop_run(
    "R = red\n---\n...\n.R.\n---\n.R.\nRRR\n.R.\n---\n...\n.R.\n",
    "5 1x1 red\n",
    "9 1x1 red @ 0.08\n9 1x1 gray @ 0.03\n9 1x1 blue @ 0.05\n",
  )
  expect result == CommandResult { exit_code: 1, stdout }
}

test "a low total comes before few bricks" with scenarios {
  stdout = """
    Colors: R = red
    {legend}

    Layer 1 of 2: 1 of 1x4 red
          1   2   3   4
        ┌───────────────┐
      1 │ R   R   R   R │
        └───────────────┘

    Layer 2 of 2: 3 of 1x1 red
          1   2   3   4
        ┌───┬───┬───┐
      1 │ R │ R │ R │ ·
        └───┴───┴───┘

    Bricks used: 4
      used  in stock  brick
         3         0  1x1 red
         1         1  1x4 red

    Bricks to buy: 3, for 0.21
      3 1x1 red @ 0.07

    Loose sections: none

    """
  result = shop_run(
    "R = red\n---\nRRRR\n---\nRRR\n",
    "1 1x4 red\n",
    "9 1x3 red @ 1.00\n9 1x1 red @ 0.07\n",
  )
  expect result == CommandResult { exit_code: 0, stdout }
}

const post = "R = red\n---\nRR\n---\nRR\n---\nRR\n---\nRR\n"

test "too few studs are counted over both files, whatever the budget" with scenarios {
  stderr = "bricks: the stock and the shop are too small: the model has 8 visible red cubes, and there are only bricks for 6\n"
  result =
    shop_run(post, "1 1x2 red\n", "2 1x2 red @ 0.04\n9 1x2 blue @ 0.01\n", each("", "--budget 0"))
  expect result == CommandResult { exit_code: 3, stderr }
}

test "if every plan is over the budget, the lowest total is given" with scenarios {
  stderr = """
    bricks: no plan was found that isn't over the budget, and the lowest total was 0.18
    bricks: a cheaper plan may still exist: try a higher --effort or another --seed

    """
  result = shop_run(post, "1 1x2 red\n", "5 1x2 red @ 0.10\n2 1x2 red @ 0.04\n", "--budget 0.17")
  expect result == CommandResult { exit_code: 3, stderr }
}

test "a bad line of the shop is named, even if there's nothing to buy" with scenarios {
  stderr =
    "bricks: shop:2: expected a price from 0 to 1000000 with at most two decimals, such as 0.12\n"
  result = shop_run(post, "4 1x2 red\n", "5 1x2 red @ 0.10\n2 1x2 red @ 0.045\n")
  expect result == CommandResult { exit_code: 2, stderr }
}

test "a bad budget exits with 2" with scenarios {
  budget = each("", "-1", "+1", ".5", "1.", "0.100", "1e2", "1000000.01", "lots")
  result = shop_run(post, "4 1x2 red\n", "", "--budget={budget}")
  expect result.exit_code == 2 and result.stdout == "" and result.stderr.contains("--budget")
}

test "a budget needs a shop" with scenarios {
  with_files("R", "1 1x1 red", () => {
    result = run_command("model stock --budget 1")
    expect result.exit_code == 2 and result.stdout == ""
    expect result.stderr.contains("--budget needs --shop")
  })
}

test "an empty shop is still a shop" with scenarios {
  (box, words) =
    each(("4 1x2 red", "\n\nBricks to buy: none\n\n"), ("", "the stock and the shop are too small"))
  result = shop_run(post, box, "")
  expect (result.stdout + result.stderr).contains(words)
}

const post_prices = "5 1x2 red @ 0.10\n2 1x2 red @ 0.04\n20 1x1 red @ 0.06\n"

// Plans a post of 1x2s, and expects all of its plan, with this shopping list.
fn expect_post(height: Int, owned: Int, prices: Str, options: Str, list: Str) {
  layers = List.filled_by(height, index => """
    Layer {index + 1} of {height}: 1 of 1x2 red
          1   2
        ┌───────┐
      1 │ A   A │
        └───────┘
    """)
  stdout = """
    Colors: A = red
    {legend}

    {layers.join("\n\n")}

    Bricks used: {height}
      used  in stock  brick
         {height}         {owned}  1x2 red

    {list}

    Loose sections: none

    """
  result = shop_run("A = red\n" + "---\nAA\n".repeat(height), "{owned} 1x2 red\n", prices, options)
  expect result == CommandResult { exit_code: 0, stdout }
}

test "postage is listed last, and is part of the total" with scenarios {
  expect_post(
    4,
    1,
    post_prices,
    "--postage 3.5 {each("", "--budget 3.68")}",
    """
      Bricks to buy: 3, for 3.68
        2 1x2 red @ 0.04
        1 1x2 red @ 0.10
        postage 3.50
      """,
  )
}

test "with nothing to buy there's no postage, so any budget will do" with scenarios {
  expect_post(4, 4, post_prices, "--postage 3.50 {each("", "--budget 0")}", "Bricks to buy: none")
}

test "a postage of 0 is the same as none" with scenarios {
  expect_post(4, 1, post_prices, each("--postage 0", "--postage 0.00", ""), """
    Bricks to buy: 3, for 0.18
      2 1x2 red @ 0.04
      1 1x2 red @ 0.10
    """)
}

test "postage is paid on a free brick" with scenarios {
  expect_post(
    2,
    1,
    "3 1x2 red @ 0.00\n",
    "--postage 2",
    """
      Bricks to buy: 1, for 2.00
        1 1x2 red @ 0.00
        postage 2.00
      """,
  )
}

test "a brick that leaves less loose is worth any postage" with scenarios {
  stdout = """
    Colors: A = red
    {legend}

    Layer 1 of 2: 2 of 1x1 red
          1   2   3   4
        ┌───┐       ┌───┐
      1 │ A │       │ A │
        └───┘       └───┘

    Layer 2 of 2: 1 of 1x4 red
          1   2   3   4
        ┌───────────────┐
      1 │ A   A   A   A │
        └───────────────┘

    Bricks used: 3
      used  in stock  brick
         2         2  1x1 red
         1         0  1x4 red

    Bricks to buy: 1, for 1000000.15
      1 1x4 red @ 0.15
      postage 1000000.00

    Loose sections: none

    """
  result = shop_run(
    "A = red\n---\nA..A\n---\nAAAA\n",
    "2 1x1 red\n2 1x2 red\n",
    "1 1x4 red @ 0.15\n",
    "--postage 1000000",
  )
  expect result == CommandResult { exit_code: 0, stdout }
}

test "postage is paid once for several kinds, and on a loose plan too" with scenarios {
  stdout = """
    Colors: A = blue, B = red
    {legend}

    Layer 1 of 2: 1 of 1x1 blue, 1 of 1x2 red
          1   2   3   4
        ┌───────┐   ┌───┐
      1 │ B   B │   │ A!│
        └───────┘   └───┘

    Layer 2 of 2: 1 of 1x2 red
          1   2   3   4
        ┌───────┐
      1 │ B   B │     ·
        └───────┘

    Bricks used: 3
      used  in stock  brick
         1         0  1x1 blue
         2         1  1x2 red

    Bricks to buy: 2, for 1.11
      1 1x1 blue @ 0.05
      1 1x2 red @ 0.07
      postage 0.99

    Loose sections: 1
      1 brick (1 cube) from layer 1, row 1, column 4

    """
  result = shop_run(
    "A = blue\nB = red\n---\nBB.A\n---\nBB..\n",
    "1 1x2 red\n",
    "4 1x2 red @ 0.07\n4 1x1 blue @ 0.05\n",
    "--postage 0.99",
  )
  expect result == CommandResult { exit_code: 1, stdout }
}

test "a plan is refused if its postage takes it over the budget" with scenarios {
  stderr = """
    bricks: no plan was found that isn't over the budget, and the lowest total was 3.68
    bricks: a cheaper plan may still exist: try a higher --effort or another --seed

    """
  options = "--postage 3.50 --budget {each("3.67", "3.50", "0.18", "0")}"
  expect shop_run(post, "1 1x2 red\n", post_prices, options)
    == CommandResult { exit_code: 3, stderr }
}

test "a bad postage exits with 2" with scenarios {
  postage = each(" 3.505", "", "=", " -1", " +1", " .5", " 1.", " 3,50", " 1000000.01", " free")
  result = shop_run(post, "4 1x2 red\n", post_prices, "--postage{postage}")
  expect result.exit_code == 2 and result.stdout == ""
  expect result.stderr.lines()[0].contains("--postage")
}

test "postage needs a shop" with scenarios {
  options = each("--postage 3.50", "--postage 0", "--budget 9 --postage 3.50")
  with_files("RR\n---\nRR\n---\nRR\n---\nRR\n", "4 1x2 red\n", () => {
    result = run_command("model stock {options}")
    expect result.exit_code == 2 and result.stdout == ""
    expect result.stderr.contains("--postage needs --shop")
  })
}

const stray_at = "a color's name can't hold an @, so remove it and any price that came with it"
const stray_comma = "a color's name can't end in a comma, so remove that comma"

test "a price or a comma after a stock's color is refused, and nothing is bought" with scenarios {
  (box, message) = each(
    ("1 1x2 red\n  2 1x2 red @ 0.04\n  1 1x2 red @ 0.10\n", "stock:2: {stray_at}"),
    ("4 1x2 red, # my box\n", "stock:1: {stray_comma}"),
  )
  expect shop_run(post, box, post_prices, "--postage 3.50")
    == CommandResult { exit_code: 2, stderr: "bricks: {message}\n" }
}

test "a shop's price, a comma inside a name and any comment are good" with scenarios {
  stdout = """
    Colors: R = red, dark
    {legend}

    Layer 1 of 2: 1 of 1x2 red, dark
          1   2
        ┌───────┐
      1 │ R   R │
        └───────┘

    Layer 2 of 2: 1 of 1x2 red, dark
          1   2
        ┌───────┐
      1 │ R   R │
        └───────┘

    Bricks used: 2
      used  in stock  brick
         2         1  1x2 red, dark

    Bricks to buy: 1, for 0.10
      1 1x2 red, dark @ 0.10

    Loose sections: none

    """
  result = shop_run(
    "R = red, dark # @ home,\n---\nRR\n---\nRR\n",
    "1 1x2 red, dark # @ 0.04,\n",
    "5 1x2 red, dark@0.10 # was @ 0.12,\n",
  )
  expect result == CommandResult { exit_code: 0, stdout }
}

test "a second shop is refused, and doesn't replace the first" with scenarios {
  with_files("RR", "", () => {
    write_file("a.shop", "1 1x2 red @ 0.04\n")
    write_file("b.shop", "1 1x2 red @ 0.50\n")
    result = run_command("model stock --shop a.shop --shop b.shop")
    expect result.exit_code == 2 and result.stdout == ""
    expect result.stderr.contains("--shop was given twice")
  })
}

test "any option that's given twice is refused by name, even with the same value" with scenarios {
  options = ["--seed 1", "--effort 1", "--shop shop", "--budget 9", "--postage 1"]
  again = options[each(0..options.size)]
  with_files("RR", "1 1x2 red", () => {
    write_file("shop", "")
    result = run_command("{again.replace(" ", each(" ", "="))} model stock {options.join(" ")}")
    expect result.exit_code == 2 and result.stdout == ""
    expect result.stderr.contains("{again.cut(' ').0} was given twice")
  })
}
