// Which tries at a plan are made with a shop, and which of them wins. Their stages are in shopping.
import ../brick { Brick }
import ../order { Order }
import ../shop { Amount, Price, Shop }
import ../stock { Stock }
import ./bill { Spending }
import ./layout { Layout }
import ./shares { Share }
import ./shopping { Candidate, Job }
import ./state { Search }
import ./survey { has_seams }

// `own` is the try without the shop, if the stock had enough studs to make one. The stock and the
// shop are the whole ones that the planner prices its plan from, which quote_is_honored relies on.
pub fn choose(job: Job, own: Layout?, stock: Stock, shop: Shop, budget: Price?) -> List<Brick> {
  var uncapped = tries(job, own, budget: none)

  // The stock can lead the search astray, so also try just what a run without it would.
  if not best_of(uncapped, none).is_settled and job.can_do_without_stock() {
    all_bought = tries(job.without_stock(), own: none, budget: none)
    uncapped.append(job.adopt(best_of(all_bought, none).pieces))
  }

  // A budget steers the search, so it only gets a say if the plan without it costs too much.
  quoted = best_of(uncapped, none).bricks
  if not Order(quoted, stock, shop).exceeds(budget) { return quoted }

  var candidates = tries(job, own, budget)
  candidates.append(uncapped)
  best_of(candidates, budget).bricks
}

// The earliest wins a tie, so a plan of one's own bricks only gives way to a better one.
pub fn best_of(candidates: [Candidate], budget: Price?) -> read Candidate {
  candidates.min_by(candidate => candidate.score.rank(budget))
    else panic("there's always a first try")
}

// One search: the try without the shop, then a cheap plan if that gave none, and then bought joins.
pub fn tries(job: Job, own: Layout?, budget: Price?) -> List<Candidate> {
  var candidates = List<Candidate>()
  if own is some(layout) { candidates.push(job.judge(layout)) }
  has_own_plan = own is some(layout) and layout.supply.overdraft == 0
  if has_own_plan and candidates[0].is_settled { return candidates }

  work = if own is none { job.work } else { Share.after_own_try.of(job.work) }
  var search = job.start(own?.laid_pieces() else [])
  if not has_own_plan {
    job.pay_little(edit search, work, budget)
    candidates.append(job.finish(edit search))
  }

  if search.layout.supply.overdraft == 0 and has_seams(search.layout, job.grid) {
    buy_joins(job, edit search, work, budget, edit candidates)
  }

  candidates
}

// The first round may spend anything, since a plan is easier to trim than to find on a budget. The
// later ones start again, and have to keep to the budget or undercut the best plan so far.
fn buy_joins(
  job: Job,
  edit search: Search,
  work: Int,
  budget: Price?,
  edit candidates: List<Candidate>,
) {
  cheapest = copy search.layout
  var allowance: Spending? = none
  loop {
    job.join_within(edit search, allowance, work)
    candidates.append(job.finish(edit search))
    if is_out_of_work(job, search, work, budget) { return }

    total = next_total(candidates, budget)
    if not job.can_pay_for(cheapest, total) { return }
    allowance = job.allowance_for(total)
    search.layout = cheapest
  }
}

// A round that ends over the budget is never the last for lack of work.
fn is_out_of_work(job: Job, search: Search, work: Int, budget: Price?) -> Bool {
  search.work_done >= Share.all_rounds.of(work) and not job.is_over_budget(search.layout, budget)
}

// What the next round may spend. That's the whole budget if it rules out a less loose try, and
// otherwise a cent less than the best try, which is below zero if that one is free.
fn next_total(candidates: [Candidate], budget: Price?) -> Amount {
  best = best_of(candidates, budget).score
  is_held_back = candidates.any(other => best.is_looser_than(other.score))
  if is_held_back and budget is some(most) { most } else { best.total - 0.01 }
}
