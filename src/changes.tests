import system { FakeDisk }
import ./samples { lead, link, store_with }

with Fs, Disk, FileInfo, FileControl = FakeDisk.new()

test "a link that closes a ring is refused, with the rest of its batch" {
  var db = store_with([link("car", "door", 4), link("door", "hinge", 2)])
  expect apply(edit db, [lead("bolt", 1), link("hinge", "car", 1)]) fails Refusal.cycle(_)
  expect apply(edit db, [link("seat", "seat", 1)]) fails Refusal.cycle(_)
  expect not catalog.has(edit db, "bolt") and catalog.part(edit db, "hinge") is :undeclared
}

test "one batch can turn a link around, in either order" {
  var db = store_with([link("a", "b", 1)])
  expect apply(edit db, [
    link("b", "a", 1, Period { first: 5 }),
    link("a", "b", none, Period { first: 5 }),
  ])
  expect catalog.vehicles(db, 4) == ["a"] and catalog.vehicles(db, 5) == ["b"]
}

test "a part is declared or has components, but not both" {
  var db = store_with([link("door", "bolt", 4), lead("bolt", 2)])
  expect apply(edit db, [lead("door", 1)]) fails Refusal.is_assembly("door")
  expect apply(edit db, [link("bolt", "head", 1)]) fails Refusal.is_declared("bolt")
  expect apply(edit db, [link("door", "bolt", none), lead("door", 1)])
  expect apply(edit db, [:withdraw("bolt"), link("bolt", "head", 1)])
}

test "an assembly is undeclared on the days when it's used and has no components" {
  var db = store_with([link("car", "door", 4), link("door", "bolt", 1, Period { last: 9 })])
  expect catalog.undeclared_parts(db, 9) == ["bolt"]
    and catalog.undeclared_parts(db, 10) == ["door"]
  expect apply(edit db, [lead("bolt", 2)]) and catalog.undeclared_parts(db, 9).is_empty()
}

test "a new declaration replaces the whole of the old one" {
  var db = store_with([lead("bolt", 2)])
  expect catalog.parts_containing(db, "lead") == [("bolt", 2)]
  expect not apply(edit db, [lead("bolt", 2)])
  expect apply(edit db, [:declare("bolt", Map.of_pairs([("lead oxide", 3)]))])
  expect catalog.parts_containing(db, "lead").is_empty()
}
