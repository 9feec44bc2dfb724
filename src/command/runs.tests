// Runs the real main on a simulated machine, for main.tests and the tests in this folder.
import server/scenarios { CommandResult, run_command, write_file }
import ../main

// The files of a run, each named as its field is.
pub data Files { model: Text, stock: Text, shop: Text? = none }

// For a test that types its own commands, on a machine that has the files.
pub fn Files.with_machine(self, scene: fn()) {
  scenarios.run(main.main, autostart: false, files: [("model", @model), ("stock", @stock)], () => {
    if @shop is some(prices) { write_file("shop", prices) }
    scene()
  })
}

// Runs the tool on the files, with --shop if there's a shop.
pub fn Files.run(self, options: Str = "") -> CommandResult {
  shop_option = if @shop is none { "" } else { "--shop shop" }
  var result = CommandResult {}
  @with_machine(() => { result = run_command("model stock {shop_option} {options}") })
  result
}

// A model in red and blue, whose first row is on line 4.
pub fn drawn(layers: Str) -> Text { "R = red\nB = blue\n---\n{layers}" }

pub fn refused(message: Str) -> CommandResult {
  CommandResult { exit_code: 2, stderr: "bricks: {message}\n" }
}

pub const legend =
  "Layers are seen from above. A · is a bare stud of the layer below, and a ! marks a loose brick."

pub const post = "R = red\n---\nRR\n---\nRR\n---\nRR\n---\nRR\n"
pub const post_prices = "5 1x2 red @ 0.10\n2 1x2 red @ 0.04\n20 1x1 red @ 0.06\n"

// What's printed for a post of 1x2s. A run with no shop has no shopping list.
pub fn post_plan(owned: Int, list: Str?, height: Int = 4, color: Str = "red") -> CommandResult {
  layers = List.filled_by(height, index => """
    Layer {index + 1} of {height}: 1 of 1x2 {color}
          1   2
        ┌───────┐
      1 │ R   R │
        └───────┘
    """)
  to_buy = if list is some(lines) { "{lines}\n\n" } else { "" }
  stdout = """
    Colors: R = {color}
    {legend}

    {layers.join("\n\n")}

    Bricks used: {height}
      used  in stock  brick
         {height}         {owned}  1x2 {color}

    {to_buy}Loose sections: none

    """
  CommandResult { exit_code: 0, stdout }
}

// An arch that only holds together if a 1x4 is bought.
pub fn arch(prices: Str) -> Files {
  Files { model: "R = red\n---\nR..R\n---\nRRRR\n", stock: "2 1x1 red\n2 1x2 red\n", shop: prices }
}

pub fn joined_arch(list: Str) -> CommandResult {
  stdout = """
    Colors: R = red
    {legend}

    Layer 1 of 2: 2 of 1x1 red
          1   2   3   4
        ┌───┐       ┌───┐
      1 │ R │       │ R │
        └───┘       └───┘

    Layer 2 of 2: 1 of 1x4 red
          1   2   3   4
        ┌───────────────┐
      1 │ R   R   R   R │
        └───────────────┘

    Bricks used: 3
      used  in stock  brick
         2         2  1x1 red
         1         0  1x4 red

    {list}

    Loose sections: none

    """
  CommandResult { exit_code: 0, stdout }
}

pub fn over_budget(lowest_total: Str) -> CommandResult {
  stderr = """
    bricks: no plan was found that isn't over the budget, and the lowest total was {lowest_total}
    bricks: a cheaper plan may still exist: try a higher --effort or another --seed

    """
  CommandResult { exit_code: 3, stderr }
}
