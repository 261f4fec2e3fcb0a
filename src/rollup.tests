fn evaluate(take nodes: List<Node>) -> Summary {
  var rollup = Rollup(nodes)
  while rollup.summaries.size < rollup.nodes.size { rollup.evaluate_next() }
  rollup.summaries.last() else panic("there is a node")
}

fn assembly(uses: [(Size, Quantity)]) -> Node {
  :assembly(uses.map(((component, quantity)) => Use { component, quantity }))
}

test "a shared part counts once for each path to it" {
  car = evaluate([:known(Nat.from_u64(7)), assembly([(0, 5)]), assembly([(0, 2), (1, 4)])])
  expect car.milligrams.decimal() == "154" and car.heaviest_path.decimal() == "140"
  expect car.is_complete()
}

test "an unknown part makes every assembly above it incomplete" {
  car = evaluate([
    :known(Nat.from_u64(7)),
    :unknown,
    assembly([(0, 1), (1, 3)]),
    assembly([(2, 4)]),
  ])
  expect car.milligrams.decimal() == "28" and car.unknown_pieces.decimal() == "12"
  expect not car.is_complete()
}

test "2^100 paths are totaled exactly, without following each" {
  var nodes: List<Node> = [:known(Nat.from_u64(1))]
  for below in 0..100 { nodes.push(assembly([(below, 1), (below, 1)])) }
  expect evaluate(nodes).milligrams.decimal() == "1267650600228229401496703205376"
}
