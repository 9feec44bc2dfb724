// These tests run the real main on a simulated machine.
import server/scenarios { CommandResult, run_command, start_command, write_file }

// Setting up a run

// The files of a run, each named as its field is.
data Files { model: Text, stock: Text, shop: Text? = none }

// For a test that types its own commands, on a machine that has the files.
fn Files.with_machine(self, scene: fn()) {
  scenarios.run(main, autostart: false, files: [("model", @model), ("stock", @stock)], () => {
    if @shop is some(prices) { write_file("shop", prices) }
    scene()
  })
}

// Runs the tool on the files, with --shop if there's a shop.
fn Files.run(self, options: Str = "") -> CommandResult {
  shop_option = if @shop is none { "" } else { "--shop shop" }
  var result = CommandResult {}
  @with_machine(() => { result = run_command("model stock {shop_option} {options}") })
  result
}

// Models and results that several tests share

// A model in red and blue, whose first row is on line 4.
fn drawn(layers: Str) -> Text { "R = red\nB = blue\n---\n{layers}" }

fn refused(message: Str) -> CommandResult {
  CommandResult { exit_code: 2, stderr: "bricks: {message}\n" }
}

const legend =
  "Layers are seen from above. A · is a bare stud of the layer below, and a ! marks a loose brick."

const post = "R = red\n---\nRR\n---\nRR\n---\nRR\n---\nRR\n"
const post_prices = "5 1x2 red @ 0.10\n2 1x2 red @ 0.04\n20 1x1 red @ 0.06\n"

// What's printed for a post of 1x2s. A run with no shop has no shopping list.
fn post_plan(owned: Int, list: Str?, height: Int = 4, color: Str = "red") -> CommandResult {
  layers = List.filled_by(height, index => """
    Layer {index + 1} of {height}: 1 of 1x2 {color}
          1   2
        ┌───────┐
      1 │ R   R │
        └───────┘
    """)
  to_buy = if list is some(lines) { "{lines}\n\n" } else { "" }
  stdout = """
    Colors: R = {color}
    {legend}

    {layers.join("\n\n")}

    Bricks used: {height}
      used  in stock  brick
         {height}         {owned}  1x2 {color}

    {to_buy}Loose sections: none

    """
  CommandResult { exit_code: 0, stdout }
}

// An arch that only holds together if a 1x4 is bought.
fn arch(prices: Str) -> Files {
  Files { model: "R = red\n---\nR..R\n---\nRRRR\n", stock: "2 1x1 red\n2 1x2 red\n", shop: prices }
}

fn joined_arch(list: Str) -> CommandResult {
  stdout = """
    Colors: R = red
    {legend}

    Layer 1 of 2: 2 of 1x1 red
          1   2   3   4
        ┌───┐       ┌───┐
      1 │ R │       │ R │
        └───┘       └───┘

    Layer 2 of 2: 1 of 1x4 red
          1   2   3   4
        ┌───────────────┐
      1 │ R   R   R   R │
        └───────────────┘

    Bricks used: 3
      used  in stock  brick
         2         2  1x1 red
         1         0  1x4 red

    {list}

    Loose sections: none

    """
  CommandResult { exit_code: 0, stdout }
}

fn over_budget(lowest_total: Str) -> CommandResult {
  stderr = """
    bricks: no plan was found that isn't over the budget, and the lowest total was {lowest_total}
    bricks: a cheaper plan may still exist: try a higher --effort or another --seed

    """
  CommandResult { exit_code: 3, stderr }
}

// Plans and their exit codes

test "a model that holds together exits with 0" with scenarios {
  files = Files { model: drawn("RRR\n---\nRRR"), stock: "2 1x2 red\n2 1x1 red" }
  result = files.run()
  expect result.exit_code == 0 and result.stderr == ""
  expect result.stdout.contains("Bricks used: 4\n")
  expect result.stdout.ends_with("Loose sections: none\n")
}

test "a plan with a loose section is printed, and exits with 1" with scenarios {
  files = Files { model: drawn("RRB\n---\nRRB"), stock: "2 1x2 red\n2 1x1 blue" }
  result = files.run()
  expect result.exit_code == 1 and result.stderr == ""
  expect result.stdout.ends_with(
    "Loose sections: 1\n  2 bricks (2 cubes) from layer 1, row 1, column 3\n"
  )
}

test "a wall's joints are staggered, and its loose post is marked" with scenarios {
  stdout = """
    Colors: R = red, B = blue
    {legend}

    Layer 1 of 2: 1 of 1x1 blue, 1 of 1x2 red, 1 of 1x4 red
          1   2   3   4   5   6   7
        ┌───────────────┬───────┬───┐
      1 │ R   R   R   R │ R   R │ B!│
        └───────────────┴───────┴───┘

    Layer 2 of 2: 1 of 1x1 blue, 1 of 1x2 red, 1 of 1x4 red
          1   2   3   4   5   6   7
        ┌───────┬───────────────┬───┐
      1 │ R   R │ R   R   R   R │ B!│
        └───────┴───────────────┴───┘

    Bricks used: 6
      used  in stock  brick
         2         5  1x1 blue
         2         2  1x2 red
         2         2  1x4 red

    Loose sections: 1
      2 bricks (2 cubes) from layer 1, row 1, column 7

    """
  files = Files {
    model: "R = red\nB = blue\n--- bottom\nRRRRRRB\n--- top\nRRRRRRB\n",
    stock: "2 1x4 red\n2 1x2 red\n5 1x1 blue\n",
  }

  expect files.run() == CommandResult { exit_code: 1, stdout }
}

test "several loose sections exit with 1 too" with scenarios {
  files = Files { model: drawn("RRR"), stock: "3 1x1 red" }
  expect files.run().exit_code == 1
}

test "a hidden cube takes the color with the most to spare, which gets a number" with scenarios {
  stdout = """
    Colors: R = red, 1 = pink
    {legend}

    Layer 1 of 3: 1 of 3x3 red
          1   2   3
        ┌───────────┐
      1 │ R   R   R │
        │           │
      2 │ R   R   R │
        │           │
      3 │ R   R   R │
        └───────────┘

    Layer 2 of 3: 1 of 1x1 pink, 4 of 1x1 red
          1   2   3
            ┌───┐
      1   · │ R │ ·
        ┌───┼───┼───┐
      2 │ R │ 1 │ R │
        └───┼───┼───┘
      3   · │ R │ ·
            └───┘

    Layer 3 of 3: 1 of 3x3 red
          1   2   3
        ┌───────────┐
      1 │ R   R   R │
        │           │
      2 │ R   R   R │
        │           │
      3 │ R   R   R │
        └───────────┘

    Bricks used: 7
      used  in stock  brick
         1         3  1x1 pink
         4         5  1x1 red
         2         2  3x3 red

    Loose sections: none

    """
  files = Files {
    model: "R = red\n---\nRRR\nRRR\nRRR\n---\n.R.\nRRR\n.R.\n---\nRRR\nRRR\nRRR\n",
    stock: "2 3x3 red\n5 1x1 red\n2 1x1 gray\n3 1x1 pink\n",
  }

  expect files.run() == CommandResult { exit_code: 0, stdout }
}

test "a reader that goes away ends the tool with 141" with scenarios {
  files = Files { model: drawn("R"), stock: "1 1x1 red" }
  files.with_machine(() => {
    process = start_command("model stock")
    process.close_output()
    expect process.wait_for_exit(1m) == 141
  })
}

// No plan

test "a stock that's too small exits with 3, and prints no plan" with scenarios {
  files = Files { model: drawn("RRB"), stock: "1 1x1 red\n9 1x1 blue" }
  stderr = "bricks: the stock is too small: the model has 2 visible red cubes, and there are only bricks for 1\n"
  expect files.run() == CommandResult { exit_code: 3, stderr }
}

test "a color's studs are counted, and not its bricks" with scenarios {
  files = Files { model: drawn("RRRB"), stock: "1 1x2 red\n9 1x1 blue\n" }
  stderr = "bricks: the stock is too small: the model has 3 visible red cubes, and there are only bricks for 2\n"
  expect files.run() == CommandResult { exit_code: 3, stderr }
}

test "every shortage gets its own line" with scenarios {
  files = Files { model: drawn("RRRB"), stock: "1 1x2 red" }
  stderr = """
    bricks: the stock is too small: the model has 3 visible red cubes, and there are only bricks for 2
    bricks: the stock is too small: the model has 1 visible blue cube, and there are only bricks for 0
    bricks: the stock is too small: the model has 4 cubes, and there are only bricks for 2

    """
  expect files.run() == CommandResult { exit_code: 3, stderr }
}

test "a search that gives up doesn't blame the stock" with scenarios {
  files = Files { model: drawn("RRR"), stock: "9 1x2 red" }
  stderr = """
    bricks: no plan was found, and the last try lacked 1 of 1x1 red
    bricks: a plan may still exist: try a higher --effort or another --seed

    """
  expect files.run() == CommandResult { exit_code: 3, stderr }
}

test "too few studs are counted over both files, whatever the budget" with scenarios {
  stderr = "bricks: the stock and the shop are too small: the model has 8 visible red cubes, and there are only bricks for 6\n"
  files = Files { model: post, stock: "1 1x2 red\n", shop: "2 1x2 red @ 0.04\n9 1x2 blue @ 0.01\n" }
  expect files.run(each("", "--budget 0")) == CommandResult { exit_code: 3, stderr }
}

// Reading the files

test "bad input is named, and exits with 2" with scenarios {
  files = Files { model: drawn("R"), stock: "1 1x1 red" }
  files.with_machine(() => {
    write_file("empty", "")
    write_file("binary", [u8(255)])
    for (arguments, message) in [
      ("model nowhere", "nowhere: no such file or folder"),
      ("empty stock", "empty: the model has no cubes"),
      ("binary stock", "binary: it isn't UTF-8 text"),
      ("model model", "model:1: expected a count first, such as 12"),
    ] {
      expect run_command(arguments) == refused(message)
    }

    expect run_command("model").exit_code == 2
    expect run_command("model stock --effort 0").exit_code == 2
  })
}

test "a bad line of the shop is named, even if there's nothing to buy" with scenarios {
  message = "shop:2: expected a price from 0 to 1000000 with at most two decimals, such as 0.12"
  files = Files { model: post, stock: "4 1x2 red\n", shop: "5 1x2 red @ 0.10\n2 1x2 red @ 0.045\n" }
  expect files.run() == refused(message)
}

test "a line that ends in a bare CR doesn't swallow the next" with scenarios {
  (layers, box, place) = each(
    ("RR\n---\rRR\r", "2 1x2 red", "model:5"),
    ("RR", "1 1x1 red\r1 1x2 red\r", "stock:1"),
    ("RR", "# my box\r1 1x2 red\r", "stock:1"),
  )
  files = Files { model: drawn(layers), stock: box }
  expect files.run()
    == refused("{place}: a line has to end in LF or CR LF, and this has another kind of break")
}

test "a color is found in the stock, however each file types its name" with scenarios {
  (typed, held) = each(
    ("grün", "gru\u{308}n"),
    ("weiß", "WEISS"),
    ("light gray", "light\u{a0}gray"),
    ("\u{3000}赤", "赤"),
    ("red", "red\u{200b}"),
  )
  files = Files { model: drawn("C\nC = {typed}"), stock: "1 1x1 {held}" }
  result = files.run()
  expect result.stderr == "" and result.exit_code == 0
}

test "CR LF, an empty layer, a turned brick and two spellings of a color are read" with scenarios {
  stdout = """
    Colors: W = weiss
    {legend}

    Layer 1 of 3: 1 of 1x2 weiss
          1   2
        ┌───────┐
      1 │ W   W │
        └───────┘

    Layer 2 of 3: empty

    Layer 3 of 3: 1 of 1x2 weiss
          1
        ┌───┐
      1 │ W!│
        │   │
      2 │ W!│
        └───┘

    Bricks used: 2
      used  in stock  brick
         2         2  1x2 weiss

    Loose sections: 1
      1 brick (2 cubes) from layer 3, row 1, column 1

    """
  files = Files {
    model: "W = Weiß\r\n---\r\nWW\r\n---\r\n---\r\nW\r\nW\r\n",
    stock: "1 2x1 WEISS\r\n1 1x2 weiß\r\n",
  }

  expect files.run() == CommandResult { exit_code: 1, stdout }
}

// Slips, and files that come close to one

test "a # in a color's name is refused" with scenarios {
  (model, box, place) = each(
    ("A = gray #1\nB = gray #2\n---\nAABB\n---\nAABB\n", "4 1x4 gray\n", "model:1"),
    ("R = red\n---\nRRRR\n", "1 1x4 red\n2 1x4 red #spare\n", "stock:2"),
    ("R = #ff0000\n---\nR\n", "1 1x1 red\n", "model:1"),
    ("R = red\n---\nR\n", "1 1x1 #ff0000\n", "stock:1"),
  )
  message = "a color's name can't hold a #, and a comment needs a space after its #"
  files = Files { model, stock: box }
  expect files.run() == refused("{place}: {message}")
}

test "a row that begins with dashes is refused" with scenarios {
  files = Files {
    model: "R = red\n---\nRRRRR\n{each("---RR", "---top")}\nRRRRR\n",
    stock: "4 1x5 red\n2 1x2 red\n",
  }

  expect files.run() == refused(
    "model:4: in a row, . is an empty place, and after ---, a label needs a space before it"
  )
}

test "two kinds of brick on one line are refused" with scenarios {
  files = Files {
    model: "R = red\n---\nRRRR\n",
    stock: each("2 1x4 red, 3 1x2 blue\n", "2 1x4 red @ 0.10, 3 1x2 blue,\n"),
  }

  expect files.run()
    == refused("stock:1: 1x2 is a second size, and each kind of brick needs its own line")
}

const stray_at = "a color's name can't hold an @, so remove it and any price that came with it"
const stray_comma = "a color's name can't end in a comma, so remove that comma"

test "a second size is named before an @ or a last comma" with scenarios {
  files = Files { model: drawn("RRRR"), stock: "1 1x4 red\n2 1x4 red @ 0.10, 3 1x2 blue,\n" }
  expect files.run()
    == refused("stock:2: 1x2 is a second size, and each kind of brick needs its own line")
}

test "a price or a comma after a stock's color is refused, and nothing is bought" with scenarios {
  (box, message) = each(
    ("1 1x2 red\n  2 1x2 red @ 0.04\n  1 1x2 red @ 0.10\n", "stock:2: {stray_at}"),
    ("4 1x2 red, # my box\n", "stock:1: {stray_comma}"),
  )
  files = Files { model: post, stock: box, shop: post_prices }
  expect files.run("--postage 3.50") == refused(message)
}

test "files that only come close to a slip are planned" with scenarios {
  model = "#a post\nR = gray 2 # not #1\n------\nRR #foot\n--- RR\nRR\n--- z = 2\nRR\n---#top\nRR\n"
  box = "#my box\n3 1x2 gray 2 # and 1 2x4 lost\n2 1x2 gray 2 #\n"
  expect Files { model, stock: box }.run() == post_plan(owned: 5, list: none, color: "gray 2")
}

test "a shop's price, a comma inside a name and any comment are good" with scenarios {
  files = Files {
    model: "R = red, dark # @ home,\n---\nRR\n---\nRR\n",
    stock: "1 1x2 red, dark # @ 0.04,\n",
    shop: "5 1x2 red, dark@0.10 # was @ 0.12,\n",
  }

  list = "Bricks to buy: 1, for 0.10\n  1 1x2 red, dark @ 0.10"
  expect files.run() == post_plan(owned: 1, list: list, height: 2, color: "red, dark")
}

// Options

test "--seed picks the plan, and is 1 by default" with scenarios {
  files = Files {
    model: drawn("RR\nRR\n---\nBB\nBB\n---\n".repeat(12)),
    stock: "24 1x2 red\n12 2x2 blue",
  }

  usual = files.run()
  other = files.run("--seed 2")
  expect files.run("--seed 1") == usual
  expect other.exit_code == 0 and other.stdout != usual.stdout
}

fn bricks_used(result: CommandResult) -> Int {
  count =
    result.stdout.lines().filter_map(line => (try line.strip_prefix("Bricks used: ")).to_int())
  count.first() else panic("a plan says how many bricks it uses")
}

// The usual effort isn't enough to polish every one of these layers.
test "a higher --effort finds a plan with fewer bricks" with scenarios {
  box = "300 1x6 blue\n999 1x4 red\n999 1x3 red\n999 1x1 red"
  files = Files { model: drawn("BBBBBB\n---\nRRRRRR\n---\n".repeat(300)), stock: box }
  expect bricks_used(files.run("--effort 2")) < bricks_used(files.run())
}

test "a bad budget exits with 2" with scenarios {
  budget = each("", "-1", "+1", ".5", "1.", "0.100", "1e2", "1000000.01", "lots")
  files = Files { model: post, stock: "4 1x2 red\n", shop: "" }
  result = files.run("--budget={budget}")
  expect result.exit_code == 2 and result.stdout == "" and result.stderr.contains("--budget")
}

test "a bad postage exits with 2" with scenarios {
  postage = each(" 3.505", "", "=", " -1", " +1", " .5", " 1.", " 3,50", " 1000000.01", " free")
  files = Files { model: post, stock: "4 1x2 red\n", shop: post_prices }
  result = files.run("--postage{postage}")
  expect result.exit_code == 2 and result.stdout == ""
  expect result.stderr.lines()[0].contains("--postage")
}

test "a budget needs a shop" with scenarios {
  files = Files { model: drawn("R"), stock: "1 1x1 red" }
  result = files.run("--budget 1")
  expect result.exit_code == 2 and result.stdout == ""
  expect result.stderr.contains("--budget needs --shop")
}

test "postage needs a shop" with scenarios {
  options = each("--postage 3.50", "--postage 0", "--budget 9 --postage 3.50")
  files = Files { model: drawn("RR\n---\nRR\n---\nRR\n---\nRR\n"), stock: "4 1x2 red\n" }
  result = files.run(options)
  expect result.exit_code == 2 and result.stdout == ""
  expect result.stderr.contains("--postage needs --shop")
}

test "a second shop is refused, and doesn't replace the first" with scenarios {
  files = Files { model: drawn("RR"), stock: "" }
  files.with_machine(() => {
    write_file("a.shop", "1 1x2 red @ 0.04\n")
    write_file("b.shop", "1 1x2 red @ 0.50\n")
    result = run_command("model stock --shop a.shop --shop b.shop")
    expect result.exit_code == 2 and result.stdout == ""
    expect result.stderr.contains("--shop was given twice")
  })
}

test "any option that's given twice is refused by name, even with the same value" with scenarios {
  options = ["--seed 1", "--effort 1", "--shop shop", "--budget 9", "--postage 1"]
  again = options[each(0..options.size)]
  files = Files { model: drawn("RR"), stock: "1 1x2 red", shop: "" }
  files.with_machine(() => {
    result = run_command("{again.replace(" ", each(" ", "="))} model stock {options.join(" ")}")
    expect result.exit_code == 2 and result.stdout == ""
    expect result.stderr.contains("{again.cut(' ').0} was given twice")
  })
}

// Buying bricks

test "a kind is bought from its cheapest line first" with scenarios {
  prices = "# a seller's list\n5 2x1 Red @ 0.1\n1 1x2 red@0.04 # was @ 0.09\n20 1x1 red @ 0.06\n1 1x2 red @ 0.04\n"
  list = """
    Bricks to buy: 3, for 0.18
      2 1x2 red @ 0.04
      1 1x2 red @ 0.10
    """
  expect Files { model: post, stock: "1 1x2 red\n", shop: prices }.run()
    == post_plan(owned: 1, list: list)
}

test "a hidden brick is bought in the cheapest color" with scenarios {
  stdout = """
    Colors: R = red, 1 = gray
    {legend}

    Layer 1 of 3: 1 of 1x1 red
          1   2

      1
            ┌───┐
      2     │ R │
            └───┘

    Layer 2 of 3: 1 of 1x1 gray, 4 of 1x1 red
          1   2   3
            ┌───┐
      1     │ R!│
        ┌───┼───┼───┐
      2 │ R!│ 1 │ R!│
        └───┼───┼───┘
      3     │ R!│
            └───┘

    Layer 3 of 3: 1 of 1x1 red
          1   2   3

      1       ·
            ┌───┐
      2   · │ R │ ·
            └───┘
      3       ·

    Bricks used: 7
      used  in stock  brick
         1         0  1x1 gray
         6         5  1x1 red

    Bricks to buy: 2, for 0.11
      1 1x1 gray @ 0.03
      1 1x1 red @ 0.08

    Loose sections: 4
      1 brick (1 cube) from layer 2, row 1, column 2
      1 brick (1 cube) from layer 2, row 2, column 1
      1 brick (1 cube) from layer 2, row 2, column 3
      1 brick (1 cube) from layer 2, row 3, column 2

    """
  files = Files {
    model: "R = red\n---\n...\n.R.\n---\n.R.\nRRR\n.R.\n---\n...\n.R.\n",
    stock: "5 1x1 red\n",
    shop: "9 1x1 red @ 0.08\n9 1x1 gray @ 0.03\n9 1x1 blue @ 0.05\n",
  }

  expect files.run() == CommandResult { exit_code: 1, stdout }
}

test "a low total comes before few bricks" with scenarios {
  stdout = """
    Colors: R = red
    {legend}

    Layer 1 of 2: 1 of 1x4 red
          1   2   3   4
        ┌───────────────┐
      1 │ R   R   R   R │
        └───────────────┘

    Layer 2 of 2: 3 of 1x1 red
          1   2   3   4
        ┌───┬───┬───┐
      1 │ R │ R │ R │ ·
        └───┴───┴───┘

    Bricks used: 4
      used  in stock  brick
         3         0  1x1 red
         1         1  1x4 red

    Bricks to buy: 3, for 0.21
      3 1x1 red @ 0.07

    Loose sections: none

    """
  files = Files {
    model: "R = red\n---\nRRRR\n---\nRRR\n",
    stock: "1 1x4 red\n",
    shop: "9 1x3 red @ 1.00\n9 1x1 red @ 0.07\n",
  }

  expect files.run() == CommandResult { exit_code: 0, stdout }
}

test "an empty shop is still a shop" with scenarios {
  (box, words) =
    each(("4 1x2 red", "\n\nBricks to buy: none\n\n"), ("", "the stock and the shop are too small"))
  files = Files { model: post, stock: box, shop: "" }
  result = files.run()
  expect (result.stdout + result.stderr).contains(words)
}

// Postage

test "postage is listed last, and is part of the total" with scenarios {
  files = Files { model: post, stock: "1 1x2 red\n", shop: post_prices }
  list = """
    Bricks to buy: 3, for 3.68
      2 1x2 red @ 0.04
      1 1x2 red @ 0.10
      postage 3.50
    """
  expect files.run("--postage 3.5 {each("", "--budget 3.68")}") == post_plan(owned: 1, list: list)
}

test "with nothing to buy there's no postage, so any budget will do" with scenarios {
  files = Files { model: post, stock: "4 1x2 red\n", shop: post_prices }
  expect files.run("--postage 3.50 {each("", "--budget 0")}")
    == post_plan(owned: 4, list: "Bricks to buy: none")
}

test "a postage of 0 is the same as none" with scenarios {
  files = Files { model: post, stock: "1 1x2 red\n", shop: post_prices }
  list = """
    Bricks to buy: 3, for 0.18
      2 1x2 red @ 0.04
      1 1x2 red @ 0.10
    """
  expect files.run(each("--postage 0", "--postage 0.00", "")) == post_plan(owned: 1, list: list)
}

test "postage is paid on a free brick" with scenarios {
  files = Files { model: drawn("RR\n---\nRR\n"), stock: "1 1x2 red\n", shop: "3 1x2 red @ 0.00\n" }
  list = """
    Bricks to buy: 1, for 2.00
      1 1x2 red @ 0.00
      postage 2.00
    """
  expect files.run("--postage 2") == post_plan(owned: 1, list: list, height: 2)
}

test "a brick that leaves less loose is worth any postage" with scenarios {
  list = """
    Bricks to buy: 1, for 1000000.15
      1 1x4 red @ 0.15
      postage 1000000.00
    """
  expect arch("1 1x4 red @ 0.15\n").run("--postage 1000000") == joined_arch(list)
}

test "postage is paid once for several kinds, and on a loose plan too" with scenarios {
  stdout = """
    Colors: A = blue, B = red
    {legend}

    Layer 1 of 2: 1 of 1x1 blue, 1 of 1x2 red
          1   2   3   4
        ┌───────┐   ┌───┐
      1 │ B   B │   │ A!│
        └───────┘   └───┘

    Layer 2 of 2: 1 of 1x2 red
          1   2   3   4
        ┌───────┐
      1 │ B   B │     ·
        └───────┘

    Bricks used: 3
      used  in stock  brick
         1         0  1x1 blue
         2         1  1x2 red

    Bricks to buy: 2, for 1.11
      1 1x1 blue @ 0.05
      1 1x2 red @ 0.07
      postage 0.99

    Loose sections: 1
      1 brick (1 cube) from layer 1, row 1, column 4

    """
  files = Files {
    model: "A = blue\nB = red\n---\nBB.A\n---\nBB..\n",
    stock: "1 1x2 red\n",
    shop: "4 1x2 red @ 0.07\n4 1x1 blue @ 0.05\n",
  }

  expect files.run("--postage 0.99") == CommandResult { exit_code: 1, stdout }
}

// Budgets

test "a brick that holds the model together is bought, with all of the budget" with scenarios {
  files = arch("5 1x4 red @ 0.20\n9 1x1 red @ 0.01\n")
  expect files.run("--budget 0.2") == joined_arch("Bricks to buy: 1, for 0.20\n  1 1x4 red @ 0.20")
}

test "a plan stays loose if the brick that would hold it is over the budget" with scenarios {
  stdout = """
    Colors: R = red
    {legend}

    Layer 1 of 2: 2 of 1x1 red
          1   2   3   4
        ┌───┐       ┌───┐
      1 │ R │       │ R!│
        └───┘       └───┘

    Layer 2 of 2: 2 of 1x2 red
          1   2   3   4
        ┌───────┬───────┐
      1 │ R   R │ R!  R!│
        └───────┴───────┘

    Bricks used: 4
      used  in stock  brick
         2         2  1x1 red
         2         2  1x2 red

    Bricks to buy: none

    Loose sections: 1
      2 bricks (3 cubes) from layer 1, row 1, column 4

    """
  (prices, options) = each(
    ("5 1x4 red @ 0.20\n9 1x1 red @ 0.01\n", "--budget 0.19"),
    ("1 1x4 red @ 0.15\n", "--postage 3.50 --budget 3.64"),
  )
  expect arch(prices).run(options) == CommandResult { exit_code: 1, stdout }
}

test "if every plan is over the budget, the lowest total is given" with scenarios {
  files = Files { model: post, stock: "1 1x2 red\n", shop: "5 1x2 red @ 0.10\n2 1x2 red @ 0.04\n" }
  expect files.run("--budget 0.17") == over_budget("0.18")
}

test "a plan is refused if its postage takes it over the budget" with scenarios {
  files = Files { model: post, stock: "1 1x2 red\n", shop: post_prices }
  expect files.run("--postage 3.50 --budget {each("3.67", "3.50", "0.18", "0")}")
    == over_budget("3.68")
}
