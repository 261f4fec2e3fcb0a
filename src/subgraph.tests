import big { Nat }

test "a part is one level above its highest component, whenever it was reached" {
  var parts = Subgraph()
  for name in ["car", "bolt", "door", "seal"] { _ = parts.reach(name) }
  parts.nodes[0] =
    :assembly([Use { component: 1, quantity: 10 }, Use { component: 2, quantity: 4 }])
  parts.nodes[1] = :known(Nat.from_u64(3))
  parts.nodes[2] = :assembly([Use { component: 3, quantity: 1 }])

  levels = parts.into_levels()
  expect levels.names == ["bolt", "seal", "door", "car"] and levels.ends == [2, 3, 4]
  expect levels.nodes[2] == :assembly([Use { component: 1, quantity: 1 }])
}

test "no parts make no levels" {
  expect Subgraph().into_levels() == Levels { names: [], nodes: [], ends: [] }
}
