import random
import system { FakeDisk }
import ./changes { Change }
import ./comparison { Ask, Step, compare_with_model }
import ./dates { Period }
import ./model { DayId, Edit, PartId, Spelling, name_of }
import ./samples {
  change_for, declare, lead, likely_declaration, likely_withdrawal, link, store_with,
}
import ./storage/store
import ./substances { Substance }
import ./declarations { Amounts }

with Fs, Disk, FileInfo, FileControl = FakeDisk.new()

const lead_today = Scope { substance: Substance("lead"), day: 0 }

test "any edits and questions agree with the model" (steps: List<Step>) {
  compare_with_model(steps)
}

// Generated steps seldom build much. These mostly link downward and declare the lowest parts, so
// that assemblies are deep and shared, and ask several questions between edits.
fn likely_steps(seed: u64) -> List<Step> {
  var rng = random.new(seed), steps = List<Step>()
  for round in 0..25 {
    (a, b) = (rng.below(model.part_count), rng.below(model.part_count))
    (first, last) = (rng.below(model.day_count), rng.below(model.day_count))
    wanted: Edit = match rng.below(10) {
      0 => likely_withdrawal(edit rng, a)
      1 => :link(a, b, rng.below(4), first, last)
      2..=4 => likely_declaration(edit rng, 3 + rng.below(3))
      else => :link(min(a, b), max(a, b), rng.below(4), 0, max(first, last))
    }

    steps.push(:load([wanted]))
    if round % 5 < 4 { continue }
    for _ in 0..8 {
      var parts = List<PartId>()
      for _ in 0..rng.below(3) { parts.push(rng.below(model.part_count)) }
      likely = Spelling.all.filter(spelling => spelling.substance is :lead or rng.below(4) == 0)
      direction = Direction.all.get(rng.below(3))
      steps.push(:ask(Ask {
        parts,
        spelling: likely[rng.below(likely.size)],
        day: rng.below(model.day_count),
        direction,
        path_count: u8(rng.below(6)),
      }))
    }
  }

  steps
}

test "deep and shared assemblies agree with the model" (seed: u64) {
  compare_with_model(likely_steps(seed))
}

// Each part's total of each substance on each day, and whether it's complete.
fn all_totals(
  edit db: Store,
  direction: Direction,
) -> Map<(Text, model.Substance, DayId), (Nat, Bool)> {
  var found = Map<(Text, model.Substance, DayId), (Nat, Bool)>()
  vehicles = model.all_parts().map(name_of).filter(name => catalog.has(edit db, name))
  for spelling in [Spelling.lead, Spelling.zinc, Spelling.tin, Spelling.lead_oxide] {
    for day in 0..model.day_count {
      scope = Scope { substance: Substance(spelling.written), day }
      for total in answer(edit db, Question { scope, vehicles, direction }).totals {
        found[(total.vehicle, spelling.substance, day)] = (total.milligrams, total.is_complete())
      }
    }
  }

  found
}

// This compares the program's answers before and after, so it doesn't rest on the model's rules.
test "a change alters no total on another day, nor a partial one another substance's" (seed: u64) {
  var rng = random.new(seed), initial = List<Change>()
  for (assembly, component) in [(0, 1), (0, 3), (1, 2), (1, 4), (2, 3), (2, 5)] {
    initial.push(link(name_of(assembly), name_of(component), 2))
  }

  var db = store_with(initial), before = all_totals(edit db, :down)
  for _ in 0..6 {
    part = 3 + rng.below(3)
    wanted = if rng.below(4) == 0 {
      likely_withdrawal(edit rng, part)
    } else {
      likely_declaration(edit rng, part)
    }

    _ = changes.apply(edit db, [change_for(wanted)])
    after = all_totals(edit db, Direction.all[rng.below(2)])
    for (name, substance, day), total in before {
      if not may_alter(wanted, substance, day) { expect after.get((name, substance, day)) == total }
    }

    before = after
  }
}

fn may_alter(wanted: Edit, substance: model.Substance, day: DayId) -> Bool {
  match wanted {
    :declare(_, contents, true, _, _)
      if not contents.any(given => given.0.substance == substance) => false
    :declare(_, _, _, a, b) | :withdraw(_, a, b) | :link(_, _, _, a, b) =>
      min(a, b) <= day <= max(a, b)
  }
}

// No two of these are one substance, though each is close to another.
const near_misses: List<Text> = [
  "lead",
  "leaded",
  "lea",
  "lead oxide",
  "leadoxide",
  "lead-oxide",
  "lead\u{200b}oxide",
  "lead oxide red",
  "le ad",
  "pb",
  "k",
  "\u{212a}",
  "é",
  "É",
  "e\u{301}",
  "z[",
  "z\{",
  "鉛 2",
  "鉛2",
]

// All of the white space that a name can have.
const spaces = " \u{a0}\u{1680}\u{2000}\u{2001}\u{2002}\u{2003}\u{2004}\u{2005}\u{2006}\u{2007}"
  + "\u{2008}\u{2009}\u{200a}\u{202f}\u{205f}\u{3000}"

// Changes the case of any of the letters a to z, and makes each space a run of any white space.
fn respelled(edit rng: random.Rng, name: Str) -> Text {
  var text = ""
  for c in name.chars {
    if c == ' ' {
      for _ in 0..=rng.below(3) {
        text.push_char(spaces.char_list()[rng.below(spaces.char_count())])
      }
    } else {
      text.push_char(if rng.below(2) == 0 { c.upper_ascii() } else { c })
    }
  }

  text
}

// The index has several blocks in several runs, and later loads remove some of its spellings.
test "each milligram counts once, however it was spelled and however it's asked for" (seed: u64) {
  var rng = random.new(seed), in_part = Map<Text, Map<Text, Int>>()
  parts = List.filled_by(40, n => "part{n}".pad_end(100, '-'))
  var db = store_with(parts.map(part => link("car", part, 2)))
  for count in [40, 10, 2] {
    var load = List<Change>()
    for part in parts[..count] {
      var declaration = Amounts(), amounts = Map<Text, Int>()
      for _ in 0..=rng.below(4) {
        name = near_misses[rng.below(near_misses.size)]
        (spelling, milligrams) = (respelled(edit rng, name), rng.below(1000))
        if declaration.has(spelling) { continue }
        declaration[spelling] = milligrams
        amounts.get_or_insert(name, 0) += milligrams
      }

      load.push(declare(part, declaration))
      in_part[part] = amounts
    }

    _ = changes.apply(edit db, load)
  }

  // The second round answers from the levels that another spelling saved.
  first = each(Direction.all)
  for direction in [first, Direction.all[rng.below(2)]] {
    for name in near_misses {
      expected = 2 * in_part.values().sum(amounts => amounts.get(name) else 0)
      scope = Scope { substance: Substance(respelled(edit rng, name)), day: 0 }
      found = answer(edit db, Question { scope, direction })
      expect found.totals.map(total => total.milligrams.decimal()) == ["{expected}"]
      expect found.is_substance_present == (expected > 0)
    }
  }
}

test "the largest amounts add up exactly, under several spellings in one declaration" {
  most = Int.max_value()
  var db = store_with([
    link("car", "bolt", 1),
    declare("bolt", Map.of_pairs([("lead", most), ("Lead", most), ("LEAD", most)])),
  ])
  for totals in totals_every_way(edit db, 9) {
    expect totals[0].milligrams.decimal() == "27670116110564327421"
    expect totals[0].paths.map(path => path.milligrams) == [totals[0].milligrams]
  }
}

test "a substance that's declared after a 0 is found in both directions" {
  var db =
    store_with([link("car", "bolt", 4), declare("bolt", Map.of_pairs([("zinc", 0), ("lead", 3)]))])
  question = Question { scope: lead_today, direction: each(Direction.all) }
  expect answer(edit db, question).totals.map(total => total.milligrams.decimal()) == ["12"]
}

test "an assembly whose parts list has run out isn't clean" {
  var db = store_with([
    link("car", "door", 4),
    link("door", "bolt", 1, Period { last: -1 }),
    lead("bolt", 1),
  ])
  for name in ["car", "door"] {
    question = Question { scope: lead_today, vehicles: [name], direction: each(Direction.all) }
    unknown = answer(edit db, question).totals[0].unknown_parts
    expect unknown.map(each => (each.part, each.reason)) == [("door", :no_parts_list)]
  }
}

test "each of many undeclared parts is named, in both directions" {
  names = List.filled_by(300, n => "part{n.zero_pad(3)}")
  var db = store_with(names.map(name => link("car", name, 2)))
  question = Question { scope: lead_today, direction: each(Direction.all) }
  expect answer(edit db, question).totals[0].unknown_parts.map(each => each.part) == names
}

// Returns the answers that are worked out afresh in each direction, and then from saved levels.
fn totals_every_way(edit db: Store, path_count: Size) -> List<List<VehicleTotal>> {
  var found = List<List<VehicleTotal>>()
  for first in Direction.all {
    db.compact()
    for direction in [first, :down, :up] {
      found.push(answer(edit db, Question { scope: lead_today, direction, path_count }).totals)
    }
  }

  found
}

test "the heaviest paths, and the order of those that tie, depend only on the data" {
  var links: List<Change> = [link("car", "door", 1), link("car", "pin", 3)]
  for name in ["bolt", "clip", "pin"] { links.extend([link("door", name, 2), lead(name, 1)]) }
  if each(false, true) { links.reverse() }

  var db = store_with(links)
  for totals in totals_every_way(edit db, 3) {
    expect totals[0].paths.map(
      path => "{path.milligrams} {path.steps.map(step => step.part).join(" ")}"
    ) == ["3 pin", "2 door bolt", "2 door clip"]
  }
}

test "the largest quantities and amounts multiply exactly, even through saved levels" {
  most = Int.max_value()
  var db = store_with([
    link("car", "door", most),
    link("door", "bolt", most),
    link("door", "seal", most),
    lead("bolt", most),
  ])
  for totals in totals_every_way(edit db, 1) {
    [car] = totals else panic("there is one vehicle")
    expect car.milligrams.decimal() == "784637716923335095224261902710254454442933591094742482943"
    expect car.paths.map(path => path.milligrams) == [car.milligrams]
    expect car.unknown_parts.map(each => each.pieces.decimal())
      == ["85070591730234615847396907784232501249"]
  }
}

// The truck has 1,000 parts with lead, and a switch with mercury. The cart has one of those parts.
fn fleet() -> List<Change> {
  var all: List<Change> = [link("cart", "part0", 1), link("truck", "switch", 2)]
  all.push(declare("switch", Map.of_pairs([("mercury", 9)])))
  for n in 0..1000 {
    all.extend([link("truck", "part{n}", 1), lead("part{n}", 1)])
  }

  all
}

test "the planner goes up from a rare substance, and down from a small vehicle" {
  var db = store_with(fleet())
  rare = answer(edit db, Question { scope: Scope { substance: Substance("mercury"), day: 0 } })
  expect rare.work == Work { direction: :up, evaluated: 3, reused: 0, levels: 2 }
  expect rare.totals.map(total => total.milligrams.decimal()) == ["0", "18"]

  common = answer(edit db, Question { scope: lead_today, vehicles: ["cart"] })
  expect common.work == Work { direction: :down, evaluated: 2, reused: 0, levels: 2 }
}

// The index is 250 blocks long, and the other substances start as the rare one does.
test "a rare substance's spellings are found without reading through the index" {
  var all: List<Change> = [link("car", "switch", 2), link("car", "bulb", 1)]
  all.push(declare("switch", Map.of_pairs([("mercury", 9)])))
  all.push(declare("bulb", Map.of_pairs([("MERCURY", 1)])))
  for n in 0..1000 {
    other = "{if n % 2 == 0 { "mercury" } else { "Mercury" }} salt {n}".pad_end(1000, '-')
    all.extend([link("car", "part{n}", 1), declare("part{n}", Map.of_pairs([(other, 1)]))])
  }

  _ = store_with(all)
  var db = store.open("db", :reading)
  Fs.failing_calls = [30]
  question = Question { scope: Scope { substance: Substance("Mercury"), day: 0 }, direction: :up }
  expect answer(edit db, question).totals.map(total => total.milligrams.decimal()) == ["19"]
}

test "2^80 paths that tie are listed at once, and the same way in both directions" {
  var ladder: List<Change> = [link("rung80", "bolt", 1), link("rung80", "seal", 1), lead("bolt", 1)]
  for n in 0..80 {
    for side in ["left{n}", "right{n}"] {
      ladder.extend([link("rung{n}", side, 1), link(side, "rung{n + 1}", 1)])
    }
  }

  var db = store_with(ladder)
  question = Question { scope: lead_today, path_count: 3, direction: :down }
  [total] = answer(edit db, question).totals else panic("there is one vehicle")
  expect total.milligrams.decimal() == "1208925819614629174706176"
  expect total.unknown_parts.map(each => each.pieces) == [total.milligrams]
    and total.paths.size == 3
  db.compact()  // This discards the saved levels.
  expect answer(edit db, Question { ..question, direction: :up }).totals == [total]
}
