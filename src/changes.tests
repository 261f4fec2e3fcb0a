import random
import system { FakeDisk }
import ./csv_input
import ./model { DayId, Edit, Model, PartId, Spelling, all_parts, name_of }
import ./rollup
import ./samples {
  change_for, declare, lead, likely_declaration, likely_withdrawal, link, store_with, withdraw,
}
import ./substances { Substance }
import ./declarations { Declaration }

with Fs, Disk, FileInfo, FileControl = FakeDisk.new()

test "a link that closes a ring is refused, with the rest of its batch" {
  var db = store_with([link("car", "door", 4), link("door", "hinge", 2)])
  expect apply(edit db, [lead("bolt", 1), link("hinge", "car", 1)]) fails Refusal.cycle(_)
  expect apply(edit db, [link("seat", "seat", 1)]) fails Refusal.cycle(_)
  expect not catalog.has(edit db, "bolt") and catalog.part(edit db, "hinge") is :undeclared
}

test "a ring that a load's later rows make is refused" {
  var db = store_with([link("door", "hinge", 2)])
  expect apply(edit db, [link("van", "seat", 1), link("hinge", "door", 1)]) fails Refusal.cycle(
    cycles.Cycle { parts: ["hinge", "door"], .. }
  )
}

test "one batch can turn a link around, in either order" {
  var db = store_with([link("a", "b", 1)])
  expect apply(edit db, [
    link("b", "a", 1, Period { first: 5 }),
    link("a", "b", none, Period { first: 5 }),
  ])
  expect catalog.vehicles(db, 4) == ["a"] and catalog.vehicles(db, 5) == ["b"]
}

test "a part is declared or has components, but not both" {
  var db = store_with([link("door", "bolt", 4), lead("bolt", 2)])
  expect apply(edit db, [lead("door", 1)]) fails Refusal.is_assembly("door")
  expect apply(edit db, [link("bolt", "head", 1)]) fails Refusal.is_declared("bolt")
  expect apply(edit db, [link("door", "bolt", none), lead("door", 1)])
  expect apply(edit db, [withdraw("bolt"), link("bolt", "head", 1)])
}

test "an assembly is blank on the days when it's used and has no components" {
  var db = store_with([link("car", "door", 4), link("door", "bolt", 1, Period { last: 9 })])
  expect catalog.blank_parts(db, 9) == ["bolt"] and catalog.blank_parts(db, 10) == ["door"]
  expect apply(edit db, [lead("bolt", 2)]) and catalog.blank_parts(db, 9).is_empty()
}

fn indexed(edit db: Store, spelling: Str, day: Day = 0) -> List<(Text, Text)> {
  parts = catalog.parts_containing(edit db, catalog.Scope { substance: Substance(spelling), day })
  parts.map((name, milligrams) => (name, milligrams.decimal())).sorted()
}

test "a new declaration replaces the whole of the old one" {
  var db = store_with([lead("bolt", 2)])
  expect indexed(edit db, "lead") == [("bolt", "2")]
  expect not apply(edit db, [lead("bolt", 2)])
  expect apply(edit db, [declare("bolt", Map.of_pairs([("lead oxide", 3)]))])
  expect indexed(edit db, "lead").is_empty()
}

test "saying again what's stored alters nothing, in whatever order or pieces" {
  var db =
    store_with([link("door", "bolt", 4), declare("bolt", Map.of_pairs([("lead", 1), ("zinc", 2)]))])
  expect not apply(edit db, [link("door", "bolt", 4, Period { first: 5, last: 9 })])
  expect not apply(edit db, [declare("bolt", Map.of_pairs([("zinc", 2), ("lead", 1)]))])
}

fn load_both(edit db: Store, edit expected: Model, load: [Edit]) {
  wanted = load.map(change_for)
  match expected.after(load) {
    :stored(next) => {
      expect apply(edit db, wanted) == (next != expected)
      expected = next
    }
    :is_declared(part) => expect refusal_of(edit db, wanted) == :is_declared(name_of(part))
    :is_assembly(part) => expect refusal_of(edit db, wanted) == :is_assembly(name_of(part))
    :cycle(refused, day) => {
      :cycle(cycle) = refusal_of(edit db, wanted) else panic("the load makes a cycle")
      expect cycle.day == day and not cycle.parts.is_empty()

      links = refused.quantities.keys().map(((a, b, on)) => (name_of(a), name_of(b), Int(on)))
      for at, part in cycle.parts {
        expect links.has((part, cycle.parts[(at + 1) % cycle.parts.size], day))
      }
    }
  }

  for part in all_parts() { expect_same_part(edit db, expected, part) }
  expect_same_indexes(edit db, expected)
}

fn refusal_of(edit db: Store, wanted: [Change]) -> Refusal? {
  _ = apply(edit db, wanted) catch Refusal(refusal) { return refusal }
  none
}

// Each link is stored twice: with its assembly, and with its component.
fn expect_same_part(edit db: Store, expected: Model, part: PartId) {
  stored = catalog.part(edit db, name_of(part))
  users = catalog.users(edit db, name_of(part))
  components = if stored is :assembly(links) { links } else { Links() }
  expect catalog.has(edit db, name_of(part)) == expected.has(part)
  expect (stored is :declared(_)) == expected.is_declared(part)
  history = if stored is :declared(declared) { declared } else { History() }
  for day in 0..model.day_count {
    expect history.on(day) == expected.declarations.get((part, day)).map(declared => Declaration {
      kind: if declared.is_whole { :whole } else { :partial },
      amounts: Map.of_pairs(
        declared.amounts.map((spelling, mg) => (Text(spelling.written), rollup.Milligrams(mg)))
      ),
    })
  }

  for other in all_parts() {
    for day in 0..model.day_count {
      expect (components.get(name_of(other))?.quantity_on(day) else 0)
        == (expected.quantities.get((part, other, day)) else 0)
      expect (users.get(name_of(other))?.quantity_on(day) else 0)
        == (expected.quantities.get((other, part, day)) else 0)
    }
  }
}

fn expect_same_indexes(edit db: Store, expected: Model) {
  for day in 0..model.day_count {
    vehicles = all_parts().filter(part => expected.is_vehicle(part, day))
    blank = all_parts().filter(part => expected.is_blank(part, day))
    expect catalog.vehicles(db, day) == vehicles.map(name_of)
    expect catalog.blank_parts(db, day) == blank.map(name_of)
    expect catalog.parts_not_wholly_declared(edit db, day).sorted()
      == all_parts().filter(part => expected.is_not_wholly_declared(part, day)).map(name_of)
  }

  for spelling in Spelling.all {
    expect catalog.is_in_any_part(edit db, Substance(spelling.written))
      == expected.is_in_any_part(spelling.substance)
    for day in 0..model.day_count {
      var sources = List<(Text, Text)>()
      for part in all_parts() {
        milligrams = expected.milligrams(part, spelling.substance, day) else 0
        if milligrams > 0 { sources.push((name_of(part), "{milligrams}")) }
      }

      expect indexed(edit db, spelling.written, day) == sources
    }
  }
}

fn compare_with_model(loads: [List<Edit>]) {
  var db = store_with([]), expected = Model {}
  for load in loads { load_both(edit db, edit expected, load) }
}

test "any loads agree with the model" (loads: List<List<Edit>>) { compare_with_model(loads) }

// A long generated load is nearly always refused. These are short, and are mostly links between
// different parts, so that a ring is often made of stored links and of any of a load's rows.
fn likely_load(edit rng: random.Rng) -> List<Edit> {
  var load = List<Edit>()
  for _ in 0..=rng.below(4) {
    a = rng.below(model.part_count)
    b = (a + 1 + rng.below(model.part_count - 1)) % model.part_count
    load.push(match rng.below(10) {
      0 => likely_withdrawal(edit rng, a)
      1 => likely_declaration(edit rng, a)
      2..=3 => :link(a, b, 0, 0, model.day_count - 1)
      else => :link(a, b, rng.below(4), rng.below(model.day_count), rng.below(model.day_count))
    })
  }

  load
}

test "loads that often make rings agree with the model" (seed: u64) {
  var rng = random.new(seed), loads = List<List<Edit>>()
  for _ in 0..15 { loads.push(likely_load(edit rng)) }
  compare_with_model(loads)
}

// The days are the model's, and a row that reaches the first or the last has an open end there.
data PartialRow {
  is_first_part: Bool,
  spelling: Spelling,
  amount: model.Amount,
  a: DayId,
  b: DayId,
}

fn PartialRow.part(self) -> PartId {
  if @is_first_part { 0 } else { 1 }
}

fn PartialRow.line(self) -> Text {
  (first, last) = (min(@a, @b), max(@a, @b))
  from = if first == 0 { "" } else { dates.day_text(first) }
  through = if last == model.day_count - 1 { "" } else { dates.day_text(last) }
  "{name_of(@part())},{@spelling.written},{@amount},{from},{through}\n"
}

fn PartialRow.clashes_with(self, other: PartialRow) -> Bool {
  @part() == other.part()
    and @spelling.substance == other.spelling.substance
    and min(@a, @b) <= max(other.a, other.b)
    and min(other.a, other.b) <= max(@a, @b)
}

test "a partial file does what its rows would do one by one, in any order, and only once" (
  drawn: List<PartialRow>,
  seed: u64,
) {
  var rng = random.new(seed), db = store_with([]), expected = Model {}
  for _ in 0..rng.below(5) {
    part = rng.below(2)
    load_both(edit db, edit expected, [likely_declaration(edit rng, part)])
  }

  var rows = List<PartialRow>()
  for row in drawn {
    if not rows.any(other => row.clashes_with(other)) { rows.push(row) }
  }

  edits =
    rows.map(row => Edit.declare(row.part(), [(row.spelling, row.amount)], true, row.a, row.b))
  :stored(next) = expected.after(edits) else panic("neither part is an assembly")
  for is_different in [next != expected, false] {
    rng.shuffle(edit rows)
    text = "part,substance,milligrams,from,through\n" + rows.map(row => row.line()).join("")
    expect apply(edit db, csv_input.declarations(text, :partial)) == is_different
    for part in all_parts() { expect_same_part(edit db, next, part) }
    expect_same_indexes(edit db, next)
  }
}
