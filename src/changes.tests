import random
import system { FakeDisk }
import ./comparison { Step, compare_with_model, expect_same_rows, indexed, load_both }
import ./csv_input
import ./model { Edit, Model }
import ./samples {
  SampleRow, declare, lead, likely_declaration, likely_withdrawal, link, store_with, withdraw,
}

with Fs, Disk, FileInfo, FileControl = FakeDisk.new()

test "a link that closes a ring is refused, with the rest of its batch" {
  var db = store_with([link("car", "door", 4), link("door", "hinge", 2)])
  expect apply(edit db, [lead("bolt", 1), link("hinge", "car", 1)]) fails Refusal.cycle(_)
  expect apply(edit db, [link("seat", "seat", 1)]) fails Refusal.cycle(_)
  expect not catalog.has(edit db, "bolt") and catalog.part(edit db, "hinge") is :undeclared
}

test "a ring that a load's later rows make is refused" {
  var db = store_with([link("door", "hinge", 2)])
  expect apply(edit db, [link("van", "seat", 1), link("hinge", "door", 1)]) fails Refusal.cycle(
    cycles.Cycle { parts: ["hinge", "door"], .. }
  )
}

test "one batch can turn a link around, in either order" {
  var db = store_with([link("a", "b", 1)])
  expect apply(edit db, [
    link("b", "a", 1, Period { first: 5 }),
    link("a", "b", none, Period { first: 5 }),
  ])
  expect catalog.vehicles(db, 4) == ["a"] and catalog.vehicles(db, 5) == ["b"]
}

test "a part is declared or has components, but not both" {
  var db = store_with([link("door", "bolt", 4), lead("bolt", 2)])
  expect apply(edit db, [lead("door", 1)]) fails Refusal.is_assembly("door")
  expect apply(edit db, [link("bolt", "head", 1)]) fails Refusal.is_declared("bolt")
  expect apply(edit db, [link("door", "bolt", none), lead("door", 1)])
  expect apply(edit db, [withdraw("bolt"), link("bolt", "head", 1)])
}

test "an assembly is blank on the days when it's used and has no components" {
  var db = store_with([link("car", "door", 4), link("door", "bolt", 1, Period { last: 9 })])
  expect catalog.blank_parts(db, 9) == ["bolt"] and catalog.blank_parts(db, 10) == ["door"]
  expect apply(edit db, [lead("bolt", 2)]) and catalog.blank_parts(db, 9).is_empty()
}

test "a new declaration replaces the whole of the old one" {
  var db = store_with([lead("bolt", 2)])
  expect indexed(edit db, "lead") == [("bolt", "2")]
  expect not apply(edit db, [lead("bolt", 2)])
  expect apply(edit db, [declare("bolt", Map.of_pairs([("lead oxide", 3)]))])
  expect indexed(edit db, "lead").is_empty()
}

test "saying again what's stored alters nothing, in whatever order or pieces" {
  var db =
    store_with([link("door", "bolt", 4), declare("bolt", Map.of_pairs([("lead", 1), ("zinc", 2)]))])
  expect not apply(edit db, [link("door", "bolt", 4, Period { first: 5, last: 9 })])
  expect not apply(edit db, [declare("bolt", Map.of_pairs([("zinc", 2), ("lead", 1)]))])
}

test "any loads agree with the model" (loads: List<List<Edit>>) {
  compare_with_model(loads.map(load => Step.load(load)))
}

// A long generated load is nearly always refused. These are short, and are mostly links between
// different parts, so that a ring is often made of stored links and of any of a load's rows.
fn likely_load(edit rng: random.Rng) -> List<Edit> {
  var load = List<Edit>()
  for _ in 0..=rng.below(4) {
    a = rng.below(model.part_count)
    b = (a + 1 + rng.below(model.part_count - 1)) % model.part_count
    load.push(match rng.below(10) {
      0 => likely_withdrawal(edit rng, a)
      1 => likely_declaration(edit rng, a)
      2..=3 => :link(a, b, 0, 0, model.day_count - 1)
      else => :link(a, b, rng.below(4), rng.below(model.day_count), rng.below(model.day_count))
    })
  }

  load
}

test "loads that often make rings agree with the model" (seed: u64) {
  var rng = random.new(seed), loads = List<List<Edit>>()
  for _ in 0..15 { loads.push(likely_load(edit rng)) }
  compare_with_model(loads.map(load => Step.load(load)))
}

test "a partial file does what its rows would do one by one, in any order, and only once" (
  drawn: List<SampleRow>,
  seed: u64,
) {
  var rng = random.new(seed), db = store_with([]), expected = Model {}
  for _ in 0..rng.below(5) {
    part = rng.below(2)
    load_both(edit db, edit expected, [likely_declaration(edit rng, part)])
  }

  var rows = List<SampleRow>()
  for wide in drawn {
    row = SampleRow { ..wide, a: wide.a % model.day_count, b: wide.b % model.day_count }
    if not rows.any(other => row.clashes_with(other, :partial)) { rows.push(row) }
  }

  edits =
    rows.map(row => Edit.declare(row.part(), [(row.spelling, row.amount)], true, row.a, row.b))
  :stored(next) = expected.after(edits) else panic("neither part is an assembly")
  for is_different in [next != expected, false] {
    rng.shuffle(edit rows)
    text = "part,substance,milligrams,from,through\n"
      + rows.map(row => row.line(last_day: model.day_count - 1)).join("")
    expect apply(edit db, csv_input.declarations(text, :partial)) == is_different
    expect_same_rows(edit db, next)
  }
}
