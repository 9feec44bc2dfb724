// The stages of a search with a shop. Which of them are run, and what wins, is up to choice.
import random
import ../brick { Brick }
import ../model { Model }
import ../ranking { Score }
import ../shop { Amount, Price, Shop }
import ../shortage
import ../stock { Shape, Stock }
import ./attach { attach_sections }
import ./balance { balance }
import ./bill { Spending, low_thrift }
import ./chase { chase_ends }
import ./cover { cover_layers }
import ./crumble { crumble_overdrawn }
import ./economize { cover_cheaply, economize }
import ./grid { Grid }
import ./layout { Layout, Piece }
import ./looseness { total_looseness }
import ./paint
import ./polish { polish }
import ./retile { retile_overdrawn }
import ./shares { Share }
import ./state { Search }
import ./supply { Need, Supply }
import ./survey { has_seams }

pub data Job {
  model: read Model,
  grid: read Grid,
  stock: read Stock,
  shop: read Shop,
  seed: Int,
  work: Int,
  polish_work: Int,
}

// It's settled if it lacks no brick and has no seam, since then no plan can be less loose.
pub data Candidate { pieces: List<Piece>, bricks: List<Brick>, score: Score, is_settled: Bool }

const no_stock = Stock { counts: Map() }

pub fn Job.without_stock(self) -> Job { Job { ..self, stock: no_stock } }

pub fn Job.can_do_without_stock(self) -> Bool {
  not @stock.counts.is_empty() and shortage.find(@model, @shop.added_to(no_stock)).is_empty()
}

// Takes a plan that was made without the stock, and lets the stock save what it can.
pub fn Job.adopt(self, pieces: [Piece]) -> List<Candidate> {
  var search = @start(pieces)
  untouched = @judge(search.layout)
  if search.layout.supply.overdraft > 0 { return [untouched] }

  economize(edit search, @grid, Share.patience.of(@work), :keep_attached)
  var candidates = @finish(edit search)
  candidates.push(untouched)
  candidates
}

pub fn Job.judge(self, layout: Layout) -> Candidate {
  bricks = paint.bricks_of(layout, @grid, @stock, @shop)
  score = Score(bricks, @stock, @shop)
  is_settled = score.bricks_lacking == 0 and not has_seams(layout, @grid)
  Candidate { pieces: layout.laid_pieces(), bricks, score, is_settled }
}

pub fn Job.is_over_budget(self, layout: Layout, budget: Price?) -> Bool {
  budget is some(most) and not @can_pay_for(layout, most)
}

pub fn Job.can_pay_for(self, layout: Layout, total: Amount) -> Bool {
  total >= 0 and layout.supply.spent() <= @allowance_for(total)
}

// The most that the bricks may come to, since a layout's bill leaves out the postage. A total that
// can't pay for that allows no brick at all, even a free one.
pub fn Job.allowance_for(self, total: Amount) -> Spending {
  if total < @shop.postage { return Spending {} }
  Spending { cents: (total - @shop.postage).units, bricks_bought: @grid.cubes.size }
}

pub fn Job.start(self, pieces: [Piece]) -> Search {
  var layout = Layout(@grid, Supply(@stock, @grid, @shop)), rng = random.new(@seed)
  for piece in pieces {
    shape = layout.supply.shapes.find(Shape(piece.rows, piece.columns))
      else panic("a shop only adds shapes")
    layout.lay(@grid, Piece { ..piece, need: Need { ..piece.need, shape } })
  }

  cover_layers(edit layout, @grid, edit rng)
  Search { layout, rng }
}

// Finds a cheap layout, and then joins what it can of that at no extra cost.
pub fn Job.pay_little(self, edit search: Search, work: Int, budget: Price?) {
  balance(edit search, @grid, work)
  if search.layout.supply.overdraft > 0 { retile_overdrawn(edit search, @grid, work) }
  if search.layout.supply.overdraft > 0 { crumble_overdrawn(edit search.layout, @grid) }
  if search.layout.supply.overdraft > 0 { return }

  @economize_from_several_starts(edit search, work, budget)
  search.within(search.layout.supply.spent(), (edit capped) => {
    attach_sections(edit capped, @grid, Share.attaching.of(work))
    chase_ends(edit capped, @grid, work)
  })
}

// A flaw can run across a whole layer, and then a new cover is likelier to be rid of it than a
// move.
fn Job.economize_from_several_starts(self, edit search: Search, work: Int, budget: Price?) {
  started = search.work_done
  var cheapest = copy search.layout
  loop {
    cover_cheaply(edit search, @grid, Share.covering.of(work))
    economize(edit search, @grid, Share.patience.of(work), :may_loosen)
    if search.layout.supply.spent() < cheapest.supply.spent() { cheapest = copy search.layout }
    share = if @is_over_budget(cheapest, budget) { work } else { Share.fresh_starts.of(work) }
    if search.work_done >= started + share or cheapest.supply.spent().bricks_bought == 0 { break }
    for piece in search.layout.laid_pieces() { search.layout.lift(@grid, piece) }
    cover_layers(edit search.layout, @grid, edit search.rng)
  }

  search.layout = cheapest
}

// Returns the layout both polished and rough, since polishing weighs cubes against sections and so
// can make a plan worse. The polished one comes first, to win a tie.
pub fn Job.finish(self, edit search: Search) -> List<Candidate> {
  rough = @judge(search.layout)
  if search.layout.supply.overdraft > 0 { return [rough] }

  spent = search.layout.supply.spent()
  search.within(spent, (edit capped) => polish(edit capped, @grid, @polish_work))
  [@judge(search.layout), rough]
}

// What one pass saves, the next can spend on more joins. A box of 1x1s needs more joins than a pass
// has work for, so they go on for as long as each takes away a tenth of the looseness.
pub fn Job.join_within(self, edit search: Search, allowance: Spending?, work: Int) {
  @join_and_trim(edit search, allowance, work)
  while has_seams(search.layout, @grid) {
    before = total_looseness(search.layout, @grid)
    @join_and_trim(edit search, allowance, Share.later_pass.of(work))
    if 10 * (before - total_looseness(search.layout, @grid)) < before { return }
  }
}

fn Job.join_and_trim(self, edit search: Search, allowance: Spending?, work: Int) {
  search.layout.supply.set_thrift(low_thrift)
  search.within(allowance, (edit capped) => {
    attach_sections(edit capped, @grid, Share.attaching.of(work))
    chase_ends(edit capped, @grid, Share.chasing.of(work))
  })

  economize(edit search, @grid, Share.trimming.of(work), :keep_attached)
}
