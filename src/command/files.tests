// How the command reads its files, and which it refuses.
import server/scenarios { CommandResult, run_command, write_file }
import ./runs { Files, drawn, legend, post, post_plan, post_prices, refused }

// Reading the files

test "bad input is named, and exits with 2" with scenarios {
  files = Files { model: drawn("R"), stock: "1 1x1 red" }
  files.with_machine(() => {
    write_file("empty", "")
    write_file("binary", [u8(255)])
    for (arguments, message) in [
      ("model nowhere", "nowhere: no such file or folder"),
      ("empty stock", "empty: the model has no cubes"),
      ("binary stock", "binary: it isn't UTF-8 text"),
      ("model model", "model:1: expected a count first, such as 12"),
    ] {
      expect run_command(arguments) == refused(message)
    }

    expect run_command("model").exit_code == 2
    expect run_command("model stock --effort 0").exit_code == 2
  })
}

test "a bad line of the shop is named, even if there's nothing to buy" with scenarios {
  message = "shop:2: expected a price from 0 to 1000000 with at most two decimals, such as 0.12"
  files = Files { model: post, stock: "4 1x2 red\n", shop: "5 1x2 red @ 0.10\n2 1x2 red @ 0.045\n" }
  expect files.run() == refused(message)
}

test "a line that ends in a bare CR doesn't swallow the next" with scenarios {
  (layers, box, place) = each(
    ("RR\n---\rRR\r", "2 1x2 red", "model:5"),
    ("RR", "1 1x1 red\r1 1x2 red\r", "stock:1"),
    ("RR", "# my box\r1 1x2 red\r", "stock:1"),
  )
  files = Files { model: drawn(layers), stock: box }
  expect files.run()
    == refused("{place}: a line has to end in LF or CR LF, and this has another kind of break")
}

test "a color is found in the stock, however each file types its name" with scenarios {
  (typed, held) = each(
    ("grün", "gru\u{308}n"),
    ("weiß", "WEISS"),
    ("light gray", "light\u{a0}gray"),
    ("\u{3000}赤", "赤"),
    ("red", "red\u{200b}"),
  )
  files = Files { model: drawn("C\nC = {typed}"), stock: "1 1x1 {held}" }
  result = files.run()
  expect result.stderr == "" and result.exit_code == 0
}

test "CR LF, an empty layer, a turned brick and two spellings of a color are read" with scenarios {
  stdout = """
    Colors: W = weiss
    {legend}

    Layer 1 of 3: 1 of 1x2 weiss
          1   2
        ┌───────┐
      1 │ W   W │
        └───────┘

    Layer 2 of 3: empty

    Layer 3 of 3: 1 of 1x2 weiss
          1
        ┌───┐
      1 │ W!│
        │   │
      2 │ W!│
        └───┘

    Bricks used: 2
      used  in stock  brick
         2         2  1x2 weiss

    Loose sections: 1
      1 brick (2 cubes) from layer 3, row 1, column 1

    """
  files = Files {
    model: "W = Weiß\r\n---\r\nWW\r\n---\r\n---\r\nW\r\nW\r\n",
    stock: "1 2x1 WEISS\r\n1 1x2 weiß\r\n",
  }

  expect files.run() == CommandResult { exit_code: 1, stdout }
}

// Slips, and files that come close to one

test "a # in a color's name is refused" with scenarios {
  (model, box, place) = each(
    ("A = gray #1\nB = gray #2\n---\nAABB\n---\nAABB\n", "4 1x4 gray\n", "model:1"),
    ("R = red\n---\nRRRR\n", "1 1x4 red\n2 1x4 red #spare\n", "stock:2"),
    ("R = #ff0000\n---\nR\n", "1 1x1 red\n", "model:1"),
    ("R = red\n---\nR\n", "1 1x1 #ff0000\n", "stock:1"),
  )
  message = "a color's name can't hold a #, and a comment needs a space after its #"
  files = Files { model, stock: box }
  expect files.run() == refused("{place}: {message}")
}

test "a row that begins with dashes is refused" with scenarios {
  files = Files {
    model: "R = red\n---\nRRRRR\n{each("---RR", "---top")}\nRRRRR\n",
    stock: "4 1x5 red\n2 1x2 red\n",
  }

  expect files.run() == refused(
    "model:4: in a row, . is an empty place, and after ---, a label needs a space before it"
  )
}

test "two kinds of brick on one line are refused" with scenarios {
  files = Files {
    model: "R = red\n---\nRRRR\n",
    stock: each("2 1x4 red, 3 1x2 blue\n", "2 1x4 red @ 0.10, 3 1x2 blue,\n"),
  }

  expect files.run()
    == refused("stock:1: 1x2 is a second size, and each kind of brick needs its own line")
}

const stray_at = "a color's name can't hold an @, so remove it and any price that came with it"
const stray_comma = "a color's name can't end in a comma, so remove that comma"

test "a second size is named before an @ or a last comma" with scenarios {
  files = Files { model: drawn("RRRR"), stock: "1 1x4 red\n2 1x4 red @ 0.10, 3 1x2 blue,\n" }
  expect files.run()
    == refused("stock:2: 1x2 is a second size, and each kind of brick needs its own line")
}

test "a price or a comma after a stock's color is refused, and nothing is bought" with scenarios {
  (box, message) = each(
    ("1 1x2 red\n  2 1x2 red @ 0.04\n  1 1x2 red @ 0.10\n", "stock:2: {stray_at}"),
    ("4 1x2 red, # my box\n", "stock:1: {stray_comma}"),
  )
  files = Files { model: post, stock: box, shop: post_prices }
  expect files.run("--postage 3.50") == refused(message)
}

test "files that only come close to a slip are planned" with scenarios {
  model = "#a post\nR = gray 2 # not #1\n------\nRR #foot\n--- RR\nRR\n--- z = 2\nRR\n---#top\nRR\n"
  box = "#my box\n3 1x2 gray 2 # and 1 2x4 lost\n2 1x2 gray 2 #\n"
  expect Files { model, stock: box }.run() == post_plan(owned: 5, list: none, color: "gray 2")
}

test "a shop's price, a comma inside a name and any comment are good" with scenarios {
  files = Files {
    model: "R = red, dark # @ home,\n---\nRR\n---\nRR\n",
    stock: "1 1x2 red, dark # @ 0.04,\n",
    shop: "5 1x2 red, dark@0.10 # was @ 0.12,\n",
  }

  list = "Bricks to buy: 1, for 0.10\n  1 1x2 red, dark @ 0.10"
  expect files.run() == post_plan(owned: 1, list: list, height: 2, color: "red, dark")
}
