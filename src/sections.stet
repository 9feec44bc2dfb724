// Finds the groups of bricks that hold together.
import ./brick { Brick, are_owners, covers, never_collide, owners }
import ./model { Spot }

part proofs/sections

// Two bricks are attached if they overlap in adjacent layers. Lying side by side doesn't count.
pub spec fn are_attached(a: Brick, b: Brick) -> Bool {
  (a.corner.layer - b.corner.layer).abs() == 1
    and a.corner.row < b.corner.row + b.rows
    and b.corner.row < a.corner.row + a.rows
    and a.corner.column < b.corner.column + b.columns
    and b.corner.column < a.corner.column + a.columns
}

// Whether a chain of that many attachments leads from one brick to another.
pub spec fn is_chain(bricks: [Brick], from: Int, to: Int, length: Int) -> Bool {
  if not 0 <= to < bricks.size { return false }
  if length <= 0 { return from == to }
  any last in 0..bricks.size {
    are_attached(bricks[last], bricks[to]) and is_chain(bricks, from, last, length - 1)
  }
}

spec data Chain { length: Int }

pub spec fn are_chained(bricks: [Brick], from: Int, to: Int) -> Bool {
  any chain: Chain { is_chain(bricks, from, to, chain.length) }
}

// Attached bricks have the same leader, and a chain leads to each brick from its leader.
pub spec fn are_leaders(leaders: [Int], bricks: [Brick]) -> Bool {
  leaders.size == bricks.size and every i in 0..bricks.size {
    are_chained(bricks, leaders[i], i) and every j in 0..bricks.size {
      if are_attached(bricks[i], bricks[j]) { leaders[i] == leaders[j] }
    }
  }
}

// The indexes of the bricks that are attached to this one, with repeats.
fn attached_to(brick: Brick, bricks: [Brick], covered: Map<Spot, Int>) -> List<Int> {
  proved require are_owners(covered, bricks)
  claim every index in result {
    0 <= index < bricks.size and are_attached(brick, bricks[index])
  }

  claim every index, other in bricks {
    if are_attached(brick, other) { result.has(index) }
  }

  in_the_way(brick.raised(-1), bricks, covered) + in_the_way(brick.raised(1), bricks, covered)
}

spec fn collide(a: Brick, b: Brick) -> Bool {
  covers(a, meeting_spot(a, b)) and covers(b, meeting_spot(a, b))
}

// If two bricks share any spot, they share this one.
spec fn meeting_spot(a: Brick, b: Brick) -> Spot {
  Spot {
    layer: a.corner.layer,
    row: max(a.corner.row, b.corner.row),
    column: max(a.corner.column, b.corner.column),
  }
}

fn in_the_way(brick: Brick, bricks: [Brick], covered: Map<Spot, Int>) -> List<Int> {
  proved require are_owners(covered, bricks)
  claim every index in result { 0 <= index < bricks.size and collide(brick, bricks[index]) }
  claim every index, other in bricks {
    if collide(brick, other) { result.has(index) }
  }

  brick.spots().filter_map(spot => covered.get(spot))
}

const unreached = -1

// For each brick, the index of the one that stands for its section.
fn leaders_of(bricks: [Brick]) -> List<Int> {
  claim never_collide(bricks) and are_leaders(result, bricks)
  claim every i in 0..bricks.size {
    every j in 0..bricks.size { (result[i] == result[j]) == are_chained(bricks, i, j) }
  }

  covered = owners(bricks) else panic("a plan's bricks don't collide")
  var leaders = List.filled(bricks.size, unreached)
  spec var lengths = List.filled(bricks.size, 0)
  for leader in 0..bricks.size {
    invariant is_search_state(bricks, leaders, lengths, [])
    invariant every i in 0..leader { leaders[i] != unreached }

    if leaders[leader] != unreached { continue }
    leaders[leader] = leader
    spec lengths[leader] = 0
    var pending: List<Int> = [leader]
    while not pending.is_empty() {
      invariant is_search_state(bricks, leaders, lengths, pending)
      invariant every i in pending { 0 <= i < bricks.size and leaders[i] == leader }

      current = pending.remove(pending.size - 1)
      neighbors = attached_to(bricks[current], bricks, covered)
      for at, next in neighbors {
        invariant is_search_state(bricks, leaders, lengths, pending + [current])
        invariant every i in pending { 0 <= i < bricks.size and leaders[i] == leader }
        invariant leaders[current] == leader and every i in neighbors[..at] { leaders[i] == leader }

        if leaders[next] == unreached {
          leaders[next] = leader
          spec lengths[next] = lengths[current] + 1
          pending.push(next)
        }
      }
    }
  }

  proof leaders_match_chains(leaders, bricks)

  leaders
}

// Each brick that's been reached has a chain from its leader, and unless it's pending, it has
// passed that leader on.
spec fn is_search_state(bricks: [Brick], leaders: [Int], lengths: [Int], pending: [Int]) -> Bool {
  leaders.size == bricks.size and lengths.size == bricks.size and every i in 0..bricks.size {
    if leaders[i] != unreached {
      lengths[i] >= 0
        and is_chain(bricks, leaders[i], i, lengths[i])
        and every j in 0..bricks.size {
          if are_attached(bricks[i], bricks[j]) { pending.has(i) or leaders[j] == leaders[i] }
        }
    }
  }
}

pub data Section { bricks: List<Brick> } where bricks.size > 0

pub fn Section.cube_count(self) -> Int {
  claim result == cubes_in(self)

  @bricks.sum(brick => brick.rows * brick.columns)
}

pub spec fn cubes_in(section: Section) -> Int {
  section.bricks.sum(brick => brick.rows * brick.columns)
}

// The section's first cube, in order of layer, row and column.
pub fn Section.start(self) -> Spot {
  claim starts_at(self, result)

  @bricks.map(brick => brick.corner).min() else panic("a section has a brick")
}

pub spec fn starts_at(section: Section, start: Spot) -> Bool {
  (any brick in section.bricks { brick.corner == start })
    and every brick in section.bricks { start <= brick.corner }
}

// The sections have each of the bricks once, and no others.
pub spec fn share_out(sections: [Section], bricks: [Brick]) -> Bool {
  every brick: Brick {
    sections.sum(section => section.bricks.count_of(brick)) == bricks.count_of(brick)
  }
}

// A brick's section has just the bricks that a chain joins to it.
pub spec fn follows_chains(section: Section, bricks: [Brick]) -> Bool {
  every i in 0..bricks.size {
    every j in 0..bricks.size {
      if section.bricks.has(bricks[i]) {
        section.bricks.has(bricks[j]) == are_chained(bricks, i, j)
      }
    }
  }
}

// Larger sections come first, and then those that start earlier.
pub spec fn are_ranked(sections: [Section]) -> Bool {
  every j in 0..sections.size {
    every i in 0..j {
      cubes_in(sections[i]) > cubes_in(sections[j])
        or (cubes_in(sections[i]) == cubes_in(sections[j])
          and sections[i].start() <= sections[j].start())
    }
  }
}

pub spec fn are_sections(sections: [Section], bricks: [Brick]) -> Bool {
  share_out(sections, bricks)
    and (every section in sections { follows_chains(section, bricks) })
    and are_ranked(sections)
}

pub spec fn hold_together(bricks: [Brick]) -> Bool {
  every i in 0..bricks.size {
    every j in 0..bricks.size { are_chained(bricks, i, j) }
  }
}

// Splits the bricks into sections. All but the first are loose.
pub fn split(bricks: [Brick]) -> List<Section> {
  claim are_sections(result, bricks)
  claim (result.size <= 1) == hold_together(bricks)

  var sections = sections_of(bricks)
  sections.sort_by(section => (-section.cube_count(), section.start()))
  prove if sections.size <= 1 { hold_together(bricks) } by {
    one_section_holds_together(sections, bricks)
  }

  prove if sections.size > 1 { not hold_together(bricks) } by {
    two_sections_come_apart(sections, bricks)
  }

  sections
}

fn sections_of(bricks: [Brick]) -> List<Section> {
  claim never_collide(bricks) and share_out(result, bricks)
  claim every section in result { follows_chains(section, bricks) }

  grouped(bricks, leaders_of(bricks)).values().map(group => Section { bricks: group })
}

fn grouped(bricks: [Brick], leaders: [Int]) -> Map<Int, List<Brick>> {
  proved require leaders.size == bricks.size and never_collide(bricks)
  claim every brick: Brick {
    result.values().sum(group => group.count_of(brick)) == bricks.count_of(brick)
  }

  claim every leader, group in result {
    group.size > 0 and every i in 0..bricks.size { group.has(bricks[i]) == (leaders[i] == leader) }
  }

  proof no_brick_repeats(bricks)
  var groups = Map<Int, List<Brick>>()
  for index, leader in leaders {
    invariant every brick: Brick {
      groups.values().sum(group => group.count_of(brick)) == bricks[..index].count_of(brick)
    }

    invariant every i in 0..index { groups.has(leaders[i]) }
    invariant every key, group in groups {
      group.size > 0
        and every i in 0..bricks.size { group.has(bricks[i]) == (i < index and leaders[i] == key) }
    }

    groups.get_or_insert(leader, []).push(bricks[index])
  }

  groups
}
