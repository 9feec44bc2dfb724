// The search with a shop. It first pays as little as it can, and then buys what joins the sections.
import random
import ../brick { Brick }
import ../model { Model }
import ../ranking { Rank, rank }
import ../shop { Amount, Price, Shop }
import ../shortage
import ../stock { Shape, Stock }
import ./attach { attach_sections }
import ./balance { balance }
import ./bill { Spending, low_thrift }
import ./chase { chase_ends }
import ./cover { cover_layers }
import ./crumble { crumble_overdrawn }
import ./economize { cover_cheaply, economize }
import ./grid { Grid }
import ./layout { Layout, Piece }
import ./looseness { total_looseness }
import ./paint
import ./polish { polish }
import ./retile { retile_overdrawn }
import ./state { Search }
import ./supply { Need, Supply }
import ./survey { has_seams }

pub data Job {
  model: read Model,
  grid: read Grid,
  stock: read Stock,
  shop: read Shop,
  budget: Price? = none,
  seed: Int,
  work: Int,
  polish_work: Int,
}

// It's settled if it lacks no brick and has no seam, since then no plan can be less loose.
type Candidate { pieces: List<Piece>, bricks: List<Brick>, rank: Rank, is_settled: Bool }

const no_stock = Stock { counts: Map() }

// Returns the bricks of every try, with the best first. Takes the last try without the shop, if
// there was one, and only puts a better one before it.
pub fn Job.ranked_plans(self, own: Layout?) -> List<List<Brick>> {
  var candidates = @tries(own)

  // The stock can lead the search astray, so this is just what a run without it would try.
  if @budget is none and not best_of(candidates).is_settled and @can_do_without_stock() {
    bought = Job { ..self, stock: no_stock }.tries(none)
    @adopt(best_of(bought).pieces, edit candidates)
  }

  candidates.sort_by(candidate => candidate.rank)
  candidates.map(candidate => candidate.bricks)
}

fn Job.can_do_without_stock(self) -> Bool {
  not @stock.counts.is_empty() and shortage.find(@model, @shop.added_to(no_stock)).is_empty()
}

// Takes a plan that was made without the stock, and lets the stock save what it can.
fn Job.adopt(self, pieces: [Piece], edit candidates: List<Candidate>) {
  var search = @start(pieces)
  untouched = @judge(search.layout)
  if search.layout.supply.overdraft == 0 {
    economize(edit search, @grid, @work / 6, :keep_attached)
    @finish(edit search, edit candidates)
  }

  candidates.push(untouched)
}

fn Job.tries(self, own: Layout?) -> List<Candidate> {
  var candidates = List<Candidate>()
  if own is some(layout) {
    candidates.push(@judge(layout))
    if layout.supply.overdraft == 0 and candidates[0].is_settled { return candidates }
  }

  // The try without the shop takes much of the time, and then it gives the rest a head start.
  rest = Job { ..self, work: if own is none { @work } else { @work / 2 } }
  var search = @start(own?.laid_pieces() else [])
  if own?.supply.overdraft != 0 {
    rest.pay_little(edit search)
    rest.finish(edit search, edit candidates)
  }

  if search.layout.supply.overdraft == 0 and has_seams(search.layout, @grid) {
    rest.buy_joins(edit search, edit candidates)
  }

  candidates
}

// The earliest wins a tie.
fn best_of(candidates: [Candidate]) -> read Candidate {
  candidates.min_by(candidate => candidate.rank) else panic("there's always a first try")
}

fn Job.judge(self, layout: Layout) -> Candidate {
  bricks = paint.bricks_of(layout, @grid, @stock, @shop)
  found = rank(bricks, @stock, @shop, @budget)
  is_settled = found.bricks_lacking == 0 and not has_seams(layout, @grid)
  Candidate { pieces: layout.laid_pieces(), bricks, rank: found, is_settled }
}

fn Job.is_over_budget(self, layout: Layout) -> Bool {
  @budget is some(most) and layout.supply.spent() > @allowance_for(most)
}

// The most that the bricks may come to, since a layout's bill leaves out the postage. A total that
// can't pay for that allows no brick at all, even a free one.
fn Job.allowance_for(self, total: Amount) -> Spending {
  if total < @shop.postage { return Spending {} }
  Spending { cents: (total - @shop.postage).units, bricks_bought: @grid.cubes.size }
}

fn Job.start(self, pieces: [Piece]) -> Search {
  var layout = Layout(@grid, Supply(@stock, @grid, @shop)), rng = random.new(@seed)
  for piece in pieces {
    shape = layout.supply.shapes.find(Shape(piece.rows, piece.columns))
      else panic("a shop only adds shapes")
    layout.lay(@grid, Piece { ..piece, need: Need { ..piece.need, shape } })
  }

  cover_layers(edit layout, @grid, edit rng)
  Search { layout, rng }
}

// Finds a cheap layout, and then joins what it can of that at no extra cost.
fn Job.pay_little(self, edit search: Search) {
  balance(edit search, @grid, @work)
  if search.layout.supply.overdraft > 0 { retile_overdrawn(edit search, @grid, @work) }
  if search.layout.supply.overdraft > 0 { crumble_overdrawn(edit search.layout, @grid) }
  if search.layout.supply.overdraft > 0 { return }

  @economize_from_several_starts(edit search)
  search.within(search.layout.supply.spent(), (edit capped) => {
    attach_sections(edit capped, @grid, @work / 8)
    chase_ends(edit capped, @grid, @work)
  })
}

// A flaw can run across a whole layer, and then a new cover is likelier to be rid of it than a
// move.
fn Job.economize_from_several_starts(self, edit search: Search) {
  started = search.work_done
  var cheapest = copy search.layout
  loop {
    cover_cheaply(edit search, @grid, @work / 20)
    economize(edit search, @grid, @work / 6, :may_loosen)
    if search.layout.supply.spent() < cheapest.supply.spent() { cheapest = copy search.layout }
    limit = started + (if @is_over_budget(cheapest) { @work } else { @work / 2 })
    if search.work_done >= limit or cheapest.supply.spent().bricks_bought == 0 { break }
    for piece in search.layout.laid_pieces() { search.layout.lift(@grid, piece) }
    cover_layers(edit search.layout, @grid, edit search.rng)
  }

  search.layout = cheapest
}

// Polishing weighs cubes against sections, so it can make a plan worse. It wins a tie.
fn Job.finish(self, edit search: Search, edit candidates: List<Candidate>) {
  rough = @judge(search.layout)
  if search.layout.supply.overdraft == 0 {
    spent = search.layout.supply.spent()
    search.within(spent, (edit capped) => polish(edit capped, @grid, @polish_work))
    candidates.push(@judge(search.layout))
  }

  candidates.push(rough)
}

// The first round may spend anything, since a plan is easier to trim than to find on a budget. The
// later ones start again, and have to keep to the budget or undercut the best plan so far.
fn Job.buy_joins(self, edit search: Search, edit candidates: List<Candidate>) {
  cheapest = copy search.layout
  var allowance: Spending? = none
  loop {
    @join_within(edit search, allowance)
    @finish(edit search, edit candidates)
    if search.work_done >= @work * 3 / 2 and not @is_over_budget(search.layout) { return }

    best = best_of(candidates).rank
    is_held_back = candidates.any(other => best.is_looser_than(other.rank))
    total: Amount = if is_held_back and @budget is some(most) { most } else { best.total - 0.01 }
    if total < 0 or @allowance_for(total) < cheapest.supply.spent() { return }
    allowance = @allowance_for(total)
    search.layout = cheapest
  }
}

// What one pass saves, the next can spend on more joins. A box of 1x1s needs more joins than a pass
// has work for, so they go on for as long as each takes away a tenth of the looseness.
fn Job.join_within(self, edit search: Search, allowance: Spending?) {
  @join_and_trim(edit search, allowance, @work)
  while has_seams(search.layout, @grid) {
    before = total_looseness(search.layout, @grid)
    @join_and_trim(edit search, allowance, @work / 2)
    if 10 * (before - total_looseness(search.layout, @grid)) < before { return }
  }
}

fn Job.join_and_trim(self, edit search: Search, allowance: Spending?, work: Int) {
  search.layout.supply.set_thrift(low_thrift)
  search.within(allowance, (edit capped) => {
    attach_sections(edit capped, @grid, work / 8)
    chase_ends(edit capped, @grid, work / 2)
  })

  economize(edit search, @grid, work / 16, :keep_attached)
}
