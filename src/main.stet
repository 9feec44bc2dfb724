// bricks MODEL STOCK [--shop FILE [--budget PRICE] [--postage PRICE]]
import cli
import io
import ./drawing
import ./order { is_in_budget, is_shopping_list }
import ./planner { Refusal }
import ./report
import ./sections
import ./shop { Price, Shop }
import ./shortage { Shortage, has_no_plan, is_real }
import ./stock
import ./syntax { Mistake }
import ./validity

// The report is only given the sections and the shopping list of a plan that keeps the rules.
claim before report.write(groups, palette, box, to_buy) {
  any drawing.parse(_) returned drawn {
    any stock.parse(_) returned held {
      any planner.plan(_, _, _, _, seller, budget) returned plan {
        identical(palette, drawn.palette)
          and identical(box, held)
          and validity.keep_the_rules(plan.bricks, drawn.model, seller.added_to(held))
          and sections.are_sections(groups, plan.bricks)
          and if to_buy is some(list) {
            is_shopping_list(list, plan.bricks, held, seller) and is_in_budget(list, budget)
          } else {
            validity.stay_in_stock(plan.bricks, held)
          }
      }
    }
  }
}

// The stock and any shop are only called too small if no plan keeps the rules.
claim before describe(lack, _) {
  any drawing.parse(_) returned drawn {
    any stock.parse(_) returned held {
      any load_shop(_, _) returned seller {
        has_no_plan(drawn.model, seller.added_to(held))
          and is_real(lack, drawn.model, seller.added_to(held))
      }
    }
  }
}

// Plans how to build a model of colored cubes from a stock of bricks, with staggered joints.
data Options {
  model: cli.File,  // lines such as "R = red", then each layer from the bottom: "---" and its rows
  stock: cli.File,  // lines such as "12 2x4 red"
  seed: Int = 1,  // another number may give another plan
  effort: planner.Effort = 1,  // search up to this many times as long
  shop: cli.File?,  // bricks that may be bought, in lines such as "40 2x4 red @ 0.12"
  budget: Text?,  // the most to spend in the shop, with any postage
  postage: Text?,  // the seller's flat charge for one order
}
  where postage is none or shop is not none, "--postage needs --shop",
    budget is none or shop is not none, "--budget needs --shop"

Options is cli.Cli {
  model as "MODEL", stock as "STOCK", budget as "--budget PRICE", postage as "--postage PRICE"
}

table Outcome    | exit_code: u8 {
  holds_together | 0
  partly_loose   | 1
  bad_input      | 2
  no_plan        | 3
  output_lost    | 4
}

type Failure { outcome: Outcome, messages: List<Text> }
  claim @outcome is :bad_input | :no_plan | :output_lost

fn bad_input(message: Str) -> Failure { Failure { outcome: :bad_input, messages: [message] } }

fn load<T: Owned>(file: cli.File, parse: fn(Str) -> T fails Mistake) -> T {
  text = io.read_text(file.path()) catch e { fail bad_input("{e.unquoted()}") }
  parse(text) catch mistake {
    line = mistake.line_number.map(number => ":{number}") else ""
    fail bad_input("{file.text()}{line}: {mistake.message}")
  }
}

fn load_shop(file: cli.File?, postage: Price) -> Shop {
  claim if succeeds {
    if file is none {
      result.lots.is_empty()
    } else {
      any shop.parse(_) returned listed { result == Shop { ..listed, postage } }
    }
  }

  given = file else return Shop {}
  Shop { ..load(given, shop.parse), postage }
}

fn read_price(option: Str, typed: Text?) -> Price? {
  claim if succeeds {
    if typed is some(text) {
      result is not none and result == shop.parse_price(text)
    } else {
      result is none
    }
  }

  shop.parse_price(try typed) else fail bad_input("{option}: expected {shop.price_form}")
}

fn explain(refusal: Refusal, has_shop: Bool) -> List<Text> {
  match refusal {
    :too_few_studs(shortages) => shortages.map(shortage => describe(shortage, has_shop))
    :not_found(missing) => [
      "no plan was found, and the last try lacked {report.list_of(missing)}",
      "a plan may still exist: try a higher --effort or another --seed",
    ]
    :over_budget(total) => [
      "no plan was found that isn't over the budget, and the lowest total was {total}",
      "a cheaper plan may still exist: try a higher --effort or another --seed",
    ]
  }
}

fn describe(shortage: Shortage, has_shop: Bool) -> Text {
  subject = if has_shop { "the stock and the shop are" } else { "the stock is" }
  cubes = shortage.cubes.with_noun(shortage.color.map(color => "visible {color} cube") else "cube")
  "{subject} too small: the model has {cubes}, and there are only bricks for {shortage.studs.with_commas()}"
}

fn run(options: Options) -> Outcome {
  // The plan that's printed is the one that's judged.
  claim planner.plan.calls.size <= 1
  claim before planner.plan(_, _, seed, effort, seller, budget) {
    seed == options.seed
      and effort == options.effort
      and (any load_shop(file, postage) returned listed {
        identical(file, options.shop)
          and listed == seller
          and any read_price(_, typed) returned charge {
            typed == options.postage and postage == (charge else 0)
          }
      })
      and any read_price(_, typed) returned most { typed == options.budget and most == budget }
  }

  claim if succeeds {
    any planner.plan(_, _, _, _, _, _) returned plan {
      (result == :holds_together) == sections.hold_together(plan.bricks)
    }
  }

  claim if succeeds {
    any report.write(_, _, _, _) returned text { io.printed() == text.bytes }
  }

  postage = read_price("--postage", options.postage) else 0
  budget = read_price("--budget", options.budget)
  drawn = load(options.model, drawing.parse)
  box = load(options.stock, stock.parse)
  seller = load_shop(options.shop, postage)
  has_shop = options.shop is not none
  plan = planner.plan(
    drawn.model, box, options.seed, options.effort, seller, budget,
  ) catch refusal {
    fail Failure { outcome: :no_plan, messages: explain(refusal, has_shop) }
  }

  groups = sections.split(plan.bricks)
  to_buy = if has_shop { some(plan.order) } else { none }
  io.with_stdout(print => print(report.write(groups, drawn.palette, box, to_buy))) catch e {
    fail Failure { outcome: :output_lost, messages: ["the output is incomplete: {e.text()}"] }
  }

  if groups.size == 1 { :holds_together } else { :partly_loose }
}

fn main() -> u8 {
  claim every run(_) returned outcome {
    result == if outcome == :holds_together { 0 } else { 1 }
  }

  claim if run failed _ { 2 <= result <= 4 }

  options = cli.read<Options>("bricks", reject_repeats: true) catch e { return cli.report(e) }
  outcome = run(options) catch failure {
    for message in failure.messages { io.print_error("bricks: {message}") }
    failure.outcome
  }

  outcome.exit_code
}
