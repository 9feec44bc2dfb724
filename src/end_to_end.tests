// Plans random models, reads the printed diagrams back as a builder would, and judges the result by
// the spec's words. The judging shares no code with the program.
import random
import ./drawing
import ./planner { Refusal }
import ./report
import ./sections
import ./stock

type Place = (Int, Int, Int)  // layer, row and column

data Part { color: Text, places: List<Place> }

const side = 5
const faces: List<Place> = [(1, 0, 0), (-1, 0, 0), (0, 1, 0), (0, -1, 0), (0, 0, 1), (0, 0, -1)]

fn plus(a: Place, b: Place) -> Place { (a.0 + b.0, a.1 + b.1, a.2 + b.2) }
fn is_in_bounds(place: Place) -> Bool { [place.0, place.1, place.2].all(n => 0 <= n < side) }

fn part_at(corner: Place, rows: Int, columns: Int, color: Str) -> Part {
  Part {
    color,
    places: List.filled_by(rows * columns, i => plus(corner, (0, i / columns, i % columns))),
  }
}

fn Part.name(self) -> Text {
  rows = Set.of(@places.map(place => place.1)).size
  columns = @places.size / rows
  "{min(rows, columns)}x{max(rows, columns)} {@color}"
}

fn Part.grips(self, other: Part) -> Bool {
  @places.any(place => faces[..2].any(step => other.places.has(plus(place, step))))
}

// Builds something that holds together, so that a plan for it is known to exist.
fn random_build(seed: Int) -> List<Part> {
  var rng = random.new(seed), parts = List<Part>(), taken = Set<Place>()
  tries = [10, 40, 600][rng.below(3)]
  for turn in 0..tries {
    corner = if turn == 0 { (2, 0, 0) } else { (rng.below(side), rng.below(side), rng.below(side)) }
    part = part_at(corner, 1 + rng.below(3), 1 + rng.below(4), ["red", "red", "blue"][rng.below(3)])
    is_free = part.places.all(place => is_in_bounds(place) and not taken.has(place))
    if is_free and (turn == 0 or parts.any(other => part.grips(other))) {
      taken.extend(part.places)
      parts.push(part)
    }
  }

  parts
}

fn colors_of(parts: [Part]) -> Map<Place, Text> {
  Map.of_pairs(parts.flat_map(part => part.places.map(place => (place, part.color))))
}

fn model_file(cubes: Map<Place, Text>) -> Text {
  var file = "r = red\nb = blue"
  for i in 0..side * side * side {
    if i % side == 0 {
      file.add(if i % (side * side) == 0 { "\n---\n" } else { "\n" })
    }

    color = cubes.get((i / side / side, i / side % side, i % side)) else "."
    file.add(color.first_bytes(1))
  }

  file
}

fn is_seen(cube: Place, cubes: Map<Place, Text>) -> Bool {
  var air: List<Place> = [cube], at = 0
  while at < air.size {
    for step in faces {
      next = plus(air[at], step)
      if not is_in_bounds(next) { return true }
      if not cubes.has(next) { air.push_unique(next) }
    }

    at += 1
  }

  false
}

// The stock is just the bricks of the build, but those that can't be seen are swapped for pink.
fn box_for(build: [Part]) -> List<Text> {
  cubes = colors_of(build)
  build.map(part => {
    is_hidden = not part.places.any(place => is_seen(place, cubes))
    (if is_hidden { Part { ..part, color: "pink" } } else { part }).name()
  })
}

fn printed_plan(cubes: Map<Place, Text>, box: [Text]) -> Text {
  drawn = drawing.parse(model_file(cubes))
  held = stock.parse(box.map(name => "1 {name}").join("\n"))
  report.write(sections.split(planner.plan(drawn.model, held)), drawn.palette, held)
}

// Each outlined brick in the diagrams, and whether it's marked as loose.
fn read_diagrams(plan: Str) -> List<(Part, Bool)> {
  key = Map.of(
    plan.lines()[0].trim_prefix("Colors: ").split_text(", ").list(),
    entry => (Char(entry[0]), entry[4..]),
  )
  var found = List<(Part, Bool)>()
  for layer, text in plan.cut_text("Bricks used").0.split_text("\nLayer ").list()[1..] {
    picture = text.lines().map(line => line.char_list())
    for y in 3..picture.size by 2 {
      for x in 6..picture[y].size by 4 {
        color = key.get(picture[y][x]) else continue
        if picture[y][x - 2] != '│' or picture[y - 1][x] != '─' { continue }
        var rows = 1, columns = 1
        while picture[y - 1 + 2 * rows][x] != '─' { rows += 1 }
        while picture[y][x - 2 + 4 * columns] != '│' { columns += 1 }
        part = part_at((layer, (y - 3) / 2, (x - 6) / 4), rows, columns, color)
        found.push((part, picture[y][x + 1] == '!'))
      }
    }
  }

  found
}

fn clumps(parts: [Part]) -> List<List<Part>> {
  var groups = List<List<Part>>()
  for part in parts {
    gripped = groups.filter(group => group.any(other => part.grips(other)))
    groups.retain(group => not gripped.has(group))
    groups.push(gripped.flat_map(group => group) + [part])
  }

  groups
}

fn expect_the_rules(plan: Str, cubes: Map<Place, Text>, box: [Text]) {
  drawn = read_diagrams(plan)
  parts = drawn.map(((part, _)) => part)
  expect parts.flat_map(part => part.places).sorted() == cubes.keys().sorted()
  for place, color in colors_of(parts) {
    expect cubes.get(place) == color or not is_seen(place, cubes)
  }

  lines = plan.lines().map(line => line.words().list().join(" "))
  names = parts.map(part => part.name())
  expect lines.has("Bricks used: {parts.size}")
  for name in names {
    (used, held) = (names.count(other => other == name), box.count(other => other == name))
    expect used <= held and lines.has("{used} {held} {name}")
  }

  sizes = clumps(parts).map(group => colors_of(group).size).sorted().reversed()
  unmarked = drawn.filter(((_, is_loose)) => not is_loose).map(((part, _)) => part)
  expect clumps(unmarked).map(group => colors_of(group).size) == sizes[..1]
  listed = lines.filter_map(line => (try line.cut('(').1).cut(' ').0.to_int())
  expect listed == sizes[1..]
}

test "a build is planned in one piece again, from just its own bricks" {
  set_time_limit(120s)
  build = random_build(each(0..40))
  (cubes, box) = (colors_of(build), box_for(build))
  plan = printed_plan(cubes, box)
  expect_the_rules(plan, cubes, box)
  expect plan.ends_with("Loose sections: none\n")
}

test "scattered cubes are planned by the rules, with every loose section reported" {
  set_time_limit(120s)
  var rng = random.new(each(0..12)), cubes = Map<Place, Text>()
  for _ in 0..[20, 100, 300][rng.below(3)] {
    cubes[(rng.below(side), rng.below(side), rng.below(side))] = ["red", "blue"][rng.below(2)]
  }

  var box = cubes.map((_, color) => "1x1 {color}")
  for _ in 0..30 {
    box.push("1x{2 + rng.below(2)} {["red", "blue", "pink"][rng.below(3)]}")
  }

  expect_the_rules(printed_plan(cubes, box), cubes, box)
}

test "a block with only enough red for its skin gets a pink core, around a sealed hollow" {
  var cubes = colors_of(List.filled_by(side, layer => part_at((layer, 0, 0), side, side, "red")))
  cubes.swap_remove((2, 2, 2))
  box = [
    (17, "1x4 red"),
    (6, "1x3 red"),
    (6, "1x2 red"),
    (6, "1x3 pink"),
    (4, "1x2 pink"),
  ].flat_map(((count, name)) => List.filled(count, "{name}"))
  expect_the_rules(printed_plan(cubes, box), cubes, box)
}
