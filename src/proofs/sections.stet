// Lemmas about chains of attached bricks.
part of sections

proof fn leaders_match_chains(leaders: [Int], bricks: [Brick]) {
  require are_leaders(leaders, bricks)
  claim every i in 0..bricks.size {
    every j in 0..bricks.size { (leaders[i] == leaders[j]) == are_chained(bricks, i, j) }
  }

  prove every i in 0..bricks.size {
    every j in 0..bricks.size { (leaders[i] == leaders[j]) == are_chained(bricks, i, j) }
  } by {
    leader_matches_chain(leaders, bricks, i, j)
  }
}

proof fn leader_matches_chain(leaders: [Int], bricks: [Brick], i: Int, j: Int) {
  require are_leaders(leaders, bricks), 0 <= i < bricks.size, 0 <= j < bricks.size
  claim (leaders[i] == leaders[j]) == are_chained(bricks, i, j)

  prove every chain: Chain {
    if is_chain(bricks, i, j, chain.length) { leaders[i] == leaders[j] }
  } by {
    chain_keeps_leader(leaders, bricks, i, j, chain.length)
  }

  prove every out: Chain {
    every back: Chain {
      if is_chain(bricks, leaders[i], j, out.length)
          and is_chain(bricks, leaders[i], i, back.length) {
        are_chained(bricks, i, j)
      }
    }
  } by {
    chains_join(bricks, leaders[i], i, j, back.length, out.length)
  }
}

proof fn chain_keeps_leader(leaders: [Int], bricks: [Brick], from: Int, to: Int, length: Int) {
  require are_leaders(leaders, bricks), 0 <= from < bricks.size
  require is_chain(bricks, from, to, length)
  decreases length
  claim leaders[from] == leaders[to]

  if length > 0 {
    prove every last in 0..bricks.size {
      if is_chain(bricks, from, last, length - 1) { leaders[from] == leaders[last] }
    } by {
      chain_keeps_leader(leaders, bricks, from, last, length - 1)
    }
  }
}

// Two chains from one brick make a chain between their ends.
proof fn chains_join(bricks: [Brick], hub: Int, a: Int, b: Int, to_a: Int, to_b: Int) {
  require is_chain(bricks, hub, a, to_a), is_chain(bricks, hub, b, to_b)
  decreases to_a
  claim is_chain(bricks, a, b, max(to_a, 0) + max(to_b, 0))
  claim are_chained(bricks, a, b)

  if to_a > 0 {
    prove every last in 0..bricks.size {
      if are_attached(bricks[last], bricks[a]) and is_chain(bricks, hub, last, to_a - 1) {
        is_chain(bricks, a, b, to_a + max(to_b, 0))
      }
    } by {
      chains_join(bricks, hub, last, b, to_a - 1, to_b)
      chain_starts_earlier(bricks, a, last, b, to_a - 1 + max(to_b, 0))
    }
  }
}

proof fn chain_starts_earlier(bricks: [Brick], first: Int, from: Int, to: Int, length: Int) {
  require 0 <= first < bricks.size, 0 <= from < bricks.size, length >= 0
  require are_attached(bricks[first], bricks[from]), is_chain(bricks, from, to, length)
  decreases length
  claim is_chain(bricks, first, to, length + 1)

  if length > 0 {
    prove every last in 0..bricks.size {
      if is_chain(bricks, from, last, length - 1) { is_chain(bricks, first, last, length) }
    } by {
      chain_starts_earlier(bricks, first, from, last, length - 1)
    }
  }
}

proof fn no_brick_repeats(bricks: [Brick]) {
  require never_collide(bricks)
  claim every i in 0..bricks.size {
    every j in 0..i { bricks[i] != bricks[j] }
  }
}

proof fn one_section_holds_together(sections: [Section], bricks: [Brick]) {
  require are_sections(sections, bricks), sections.size <= 1
  claim hold_together(bricks)

  prove every brick in bricks { sections.size == 1 and sections[0].bricks.has(brick) } by {
    prove bricks.count_of(brick) > 0
  }
}

proof fn two_sections_come_apart(sections: [Section], bricks: [Brick]) {
  require are_sections(sections, bricks), never_collide(bricks), sections.size > 1
  claim not hold_together(bricks)

  (a, b) = (sections[0].bricks[0], sections[1].bricks[0])
  first_two_count(sections, bricks, b)
  prove sections[0].bricks.count_of(a) > 0 and sections[1].bricks.count_of(b) > 0
  prove not sections[0].bricks.has(b)
}

proof fn first_two_count(sections: [Section], bricks: [Brick], brick: Brick) {
  require share_out(sections, bricks), sections.size > 1
  claim sections[0].bricks.count_of(brick) + sections[1].bricks.count_of(brick)
    <= bricks.count_of(brick)
}
