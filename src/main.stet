// bricks MODEL STOCK
import cli
import io
import ./drawing
import ./planner { Refusal }
import ./report
import ./sections
import ./shortage { Shortage, has_no_plan, is_real }
import ./stock
import ./syntax { Mistake }
import ./validity

// The report is only given the sections of a plan that keeps the rules.
claim before report.write(groups, palette, box) {
  any drawing.parse(_) returned drawn {
    any stock.parse(_) returned held {
      any planner.plan(_, _, _, _) returned bricks {
        identical(palette, drawn.palette)
          and identical(box, held)
          and validity.keep_the_rules(bricks, drawn.model, held)
          and sections.are_sections(groups, bricks)
      }
    }
  }
}

// The stock is only called too small if no plan keeps the rules.
claim before describe(lack) {
  any drawing.parse(_) returned drawn {
    any stock.parse(_) returned held {
      has_no_plan(drawn.model, held) and is_real(lack, drawn.model, held)
    }
  }
}

// Plans how to build a model of colored cubes from a stock of bricks, with staggered joints.
data Options {
  model: cli.File,  // lines such as "R = red", then each layer from the bottom: "---" and its rows
  stock: cli.File,  // lines such as "12 2x4 red"
  seed: Int = 1,  // another number may give another plan
  effort: planner.Effort = 1,  // search up to this many times as long
}

Options is cli.Cli { model as "MODEL", stock as "STOCK" }

table Outcome    | exit_code: u8 {
  holds_together | 0
  partly_loose   | 1
  bad_input      | 2
  no_plan        | 3
  output_lost    | 4
}

type Failure { outcome: Outcome, messages: List<Text> }
  claim @outcome is :bad_input | :no_plan | :output_lost

fn bad_input(message: Str) -> Failure { Failure { outcome: :bad_input, messages: [message] } }

fn load<T: Owned>(file: cli.File, parse: fn(Str) -> T fails Mistake) -> T {
  text = io.read_text(file.path()) catch e { fail bad_input("{e.unquoted()}") }
  parse(text) catch mistake {
    line = mistake.line_number.map(number => ":{number}") else ""
    fail bad_input("{file.text()}{line}: {mistake.message}")
  }
}

fn explain(refusal: Refusal) -> List<Text> {
  match refusal {
    :too_few_studs(shortages) => shortages.map(describe)
    :not_found(missing) => [
      "no plan was found, and the last try lacked {report.list_of(missing)}",
      "a plan may still exist: try a higher --effort or another --seed",
    ]
  }
}

fn describe(shortage: Shortage) -> Text {
  cubes = shortage.cubes.with_noun(shortage.color.map(color => "visible {color} cube") else "cube")
  "the stock is too small: the model has {cubes}, and there are only bricks for {shortage.studs.with_commas()}"
}

fn run(options: Options) -> Outcome {
  // The plan that's printed is the one that's judged.
  claim planner.plan.calls.size <= 1
  claim before planner.plan(_, _, seed, effort) {
    seed == options.seed and effort == options.effort
  }

  claim if succeeds {
    any planner.plan(_, _, _, _) returned bricks {
      (result == :holds_together) == sections.hold_together(bricks)
    }
  }

  claim if succeeds {
    any report.write(_, _, _) returned text { io.printed() == text.bytes }
  }

  drawn = load(options.model, drawing.parse)
  box = load(options.stock, stock.parse)
  bricks = planner.plan(drawn.model, box, options.seed, options.effort) catch refusal {
    fail Failure { outcome: :no_plan, messages: explain(refusal) }
  }

  groups = sections.split(bricks)
  io.with_stdout(print => print(report.write(groups, drawn.palette, box))) catch e {
    fail Failure { outcome: :output_lost, messages: ["the output is incomplete: {e.text()}"] }
  }

  if groups.size == 1 { :holds_together } else { :partly_loose }
}

fn main() -> u8 {
  claim every run(_) returned outcome {
    result == if outcome == :holds_together { 0 } else { 1 }
  }

  claim if run failed _ { 2 <= result <= 4 }

  options = cli.read<Options>("bricks") catch e { return cli.report(e) }
  outcome = run(options) catch failure {
    for message in failure.messages { io.print_error("bricks: {message}") }
    failure.outcome
  }

  outcome.exit_code
}
