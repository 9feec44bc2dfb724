// What --seed and --effort do, and which options are refused.
import server/scenarios { CommandResult, run_command, write_file }
import ./runs { Files, drawn, post, post_prices }

test "--seed picks the plan, and is 1 by default" with scenarios {
  files = Files {
    model: drawn("RR\nRR\n---\nBB\nBB\n---\n".repeat(12)),
    stock: "24 1x2 red\n12 2x2 blue",
  }

  usual = files.run()
  other = files.run("--seed 2")
  expect files.run("--seed 1") == usual
  expect other.exit_code == 0 and other.stdout != usual.stdout
}

fn bricks_used(result: CommandResult) -> Int {
  count =
    result.stdout.lines().filter_map(line => (try line.strip_prefix("Bricks used: ")).to_int())
  count.first() else panic("a plan says how many bricks it uses")
}

// The usual effort isn't enough to polish every one of these layers.
test "a higher --effort finds a plan with fewer bricks" with scenarios {
  box = "300 1x6 blue\n999 1x4 red\n999 1x3 red\n999 1x1 red"
  files = Files { model: drawn("BBBBBB\n---\nRRRRRR\n---\n".repeat(300)), stock: box }
  expect bricks_used(files.run("--effort 2")) < bricks_used(files.run())
}

test "a bad budget exits with 2" with scenarios {
  budget = each("", "-1", "+1", ".5", "1.", "0.100", "1e2", "1000000.01", "lots")
  files = Files { model: post, stock: "4 1x2 red\n", shop: "" }
  result = files.run("--budget={budget}")
  expect result.exit_code == 2 and result.stdout == "" and result.stderr.contains("--budget")
}

test "a bad postage exits with 2" with scenarios {
  postage = each(" 3.505", "", "=", " -1", " +1", " .5", " 1.", " 3,50", " 1000000.01", " free")
  files = Files { model: post, stock: "4 1x2 red\n", shop: post_prices }
  result = files.run("--postage{postage}")
  expect result.exit_code == 2 and result.stdout == ""
  expect result.stderr.lines()[0].contains("--postage")
}

test "a budget needs a shop" with scenarios {
  files = Files { model: drawn("R"), stock: "1 1x1 red" }
  result = files.run("--budget 1")
  expect result.exit_code == 2 and result.stdout == ""
  expect result.stderr.contains("--budget needs --shop")
}

test "postage needs a shop" with scenarios {
  options = each("--postage 3.50", "--postage 0", "--budget 9 --postage 3.50")
  files = Files { model: drawn("RR\n---\nRR\n---\nRR\n---\nRR\n"), stock: "4 1x2 red\n" }
  result = files.run(options)
  expect result.exit_code == 2 and result.stdout == ""
  expect result.stderr.contains("--postage needs --shop")
}

test "a second shop is refused, and doesn't replace the first" with scenarios {
  files = Files { model: drawn("RR"), stock: "" }
  files.with_machine(() => {
    write_file("a.shop", "1 1x2 red @ 0.04\n")
    write_file("b.shop", "1 1x2 red @ 0.50\n")
    result = run_command("model stock --shop a.shop --shop b.shop")
    expect result.exit_code == 2 and result.stdout == ""
    expect result.stderr.contains("--shop was given twice")
  })
}

test "any option that's given twice is refused by name, even with the same value" with scenarios {
  options = ["--seed 1", "--effort 1", "--shop shop", "--budget 9", "--postage 1"]
  again = options[each(0..options.size)]
  files = Files { model: drawn("RR"), stock: "1 1x2 red", shop: "" }
  files.with_machine(() => {
    result = run_command("{again.replace(" ", each(" ", "="))} model stock {options.join(" ")}")
    expect result.exit_code == 2 and result.stdout == ""
    expect result.stderr.contains("{again.cut(' ').0} was given twice")
  })
}
