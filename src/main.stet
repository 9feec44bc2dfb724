// bricks MODEL STOCK
import cli
import io
import ./drawing
import ./planner { Refusal }
import ./report
import ./sections
import ./shortage { Shortage }
import ./stock
import ./syntax { Mistake }

// Plans how to build a model of colored cubes from a stock of bricks, with staggered joints.
data Options {
  model: cli.File,  // lines such as "R = red", then each layer from the bottom: "---" and its rows
  stock: cli.File,  // lines such as "12 2x4 red"
  seed: Int = 1,  // another number may give another plan
  effort: planner.Effort = 1,  // search up to this many times as long
}

Options is cli.Cli { model as "MODEL", stock as "STOCK" }

table Outcome    | exit_code: u8 {
  holds_together | 0
  partly_loose   | 1
  bad_input      | 2
  no_plan        | 3
  output_lost    | 4
}

type Failure { outcome: Outcome, messages: List<Text> }

fn bad_input(message: Str) -> Failure { Failure { outcome: :bad_input, messages: [message] } }

fn load<T: Owned>(file: cli.File, parse: fn(Str) -> T fails Mistake) -> T {
  text = io.read_text(file.path()) catch e { fail bad_input("{e.unquoted()}") }
  parse(text) catch mistake {
    line = mistake.line_number.map(number => ":{number}") else ""
    fail bad_input("{file.text()}{line}: {mistake.message}")
  }
}

fn explain(refusal: Refusal) -> List<Text> {
  match refusal {
    :too_few_studs(shortages) => shortages.map(describe)
    :not_found(missing) => [
      "no plan was found, and the last try lacked {report.list_of(missing)}",
      "a plan may still exist: try a higher --effort or another --seed",
    ]
  }
}

fn describe(shortage: Shortage) -> Text {
  cubes = shortage.cubes.with_noun(shortage.color.map(color => "visible {color} cube") else "cube")
  "the stock is too small: the model has {cubes}, and there are only bricks for {shortage.studs.with_commas()}"
}

fn run(options: Options) -> Outcome {
  drawn = load(options.model, drawing.parse)
  box = load(options.stock, stock.parse)
  bricks = planner.plan(drawn.model, box, options.seed, options.effort) catch refusal {
    fail Failure { outcome: :no_plan, messages: explain(refusal) }
  }

  groups = sections.split(bricks)
  io.with_stdout(print => print(report.write(groups, drawn.palette, box))) catch e {
    fail Failure { outcome: :output_lost, messages: ["the output is incomplete: {e.text()}"] }
  }

  if groups.size == 1 { :holds_together } else { :partly_loose }
}

fn main() -> u8 {
  options = cli.read<Options>("bricks") catch e { return cli.report(e) }
  outcome = run(options) catch failure {
    for message in failure.messages { io.print_error("bricks: {message}") }
    failure.outcome
  }

  outcome.exit_code
}
