// A seller's price list, and its file.
import unicode
import ./color_name { has_no_leftovers }
import ./stock { Count, Kind, Stock }
import ./syntax { Line }

pub type Amount = Decimal(2)
pub type Price = Amount where 0 <= it <= 1_000_000

pub const price_form = "a price from 0 to 1000000 with at most two decimals, such as 0.12"

// Some bricks of one kind, and the price of each.
pub data Lot { kind: Kind, price: Price, count: Count }

pub spec fn count_of(lots: [Lot], kind: Kind) -> Int {
  lots.sum(lot => if lot.kind == kind { lot.count } else { 0 })
}

pub spec fn count_at(lots: [Lot], kind: Kind, price: Price) -> Int {
  lots.sum(lot => if lot.kind == kind and lot.price == price { lot.count } else { 0 })
}

// The postage is a flat charge for one order.
pub data Shop { lots: List<Lot> = [], postage: Price = 0 }

// All the bricks that a plan could use. No plan has more bricks than an Int can count, so a larger
// count loses nothing by stopping there.
pub fn Shop.added_to(self, stock: Stock) -> Stock {
  claim is_sum(result, stock, self)

  var counts = copy stock.counts
  for lot in @lots {
    counts[lot.kind] = (counts.get(lot.kind) else 0).saturating_add(lot.count)
  }

  Stock { counts }
}

pub spec fn is_sum(both: Stock, stock: Stock, shop: Shop) -> Bool {
  every kind: Kind {
    (both.counts.get(kind) else 0)
      == min((stock.counts.get(kind) else 0) + count_of(shop.lots, kind), Int.max_value())
  }
}

// Reads lines such as "40 2x4 red @ 0.12". Lines for the same kind and price add up.
pub fn parse(file: Str) -> Shop {
  claim if succeeds {
    every lot in result.lots { has_no_leftovers(lot.kind.color) }
  }

  var counts = Map<(Kind, Price), Count>()
  for line in syntax.lines(file) {
    if unicode.trim(line.text).is_empty() { continue }
    (goods, tag) = line.text.cut_last('@')
    (kind, count) = stock.parse_line(Line { ..line, text: goods })
      else fail line.mistake("expected a count, a size and a color before the @")
    typed = tag else fail line.mistake("expected @ and a price, as in 40 2x4 red @ 0.12")
    price = parse_price(unicode.trim(typed)) else fail line.mistake("expected {price_form}")
    stock.add_count(edit counts.get_or_insert((kind, price), 0), count, line)
  }

  Shop { lots: counts.map(((kind, price), count) => Lot { kind, price, count }) }
}

pub fn parse_price(typed: Str) -> Price? {
  (whole, decimals) = typed.cut('.')
  if not are_digits(whole) { return none }
  if decimals is some(digits) and not (are_digits(digits) and digits.size <= 2) { return none }
  Price.of(try Amount.read(typed))
}

fn are_digits(text: Str) -> Bool { not text.is_empty() and text.bytes.all(c => c.is_digit()) }
