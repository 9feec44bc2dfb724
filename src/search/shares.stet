// How a search with a shop divides its work. Each share is of the work that the stage's caller has.
// The exact numbers are tuning and not rules, but changing one changes plans.

pub table Share | parts: Int | out_of: Int {
  // The try without the shop takes much of the time, and then it gives the rest a head start.
  after_own_try | 1          | 2

  // A whole cover is quick to make, and only gives economizing a place to start.
  covering      | 1          | 20

  // Economizing goes on for up to three times its patience, which comes to half of the work.
  patience      | 1          | 6

  // Fresh starts at a low bill leave half for the joins, unless the bill is still over the budget.
  fresh_starts  | 1          | 2

  // Attaching uses all that it's given if a seam can't be joined, and it's run again in every pass.
  attaching     | 1          | 8

  // Rounds of joins go past the work that they were given, since the cheap plan's work counts too.
  all_rounds    | 3          | 2

  // A later pass has only the seams that the first one left.
  later_pass    | 1          | 2

  // Chasing may have more than attaching, since it stops early if it doesn't help.
  chasing       | 1          | 2

  // Trimming follows every pass, so it has less patience than economizing does.
  trimming      | 1          | 16
}

pub fn Share.of(self, work: Int) -> Int { work * @parts / @out_of }
