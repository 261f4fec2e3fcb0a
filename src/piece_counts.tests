import random
import ./rollup { Use }

// Follows each path separately.
fn pieces_in(nodes: [Node], assembly: Size, part: Size) -> Int {
  :assembly(uses) = nodes[assembly] else return if assembly == part { 1 } else { 0 }
  uses.sum(use => use.quantity * pieces_in(nodes, use.component, part))
}

// The numbers of parts and of vehicles vary widely, so that either search may finish first. A
// vehicle may be inside another, or be a basic part.
test "each count is the sum over every path" (seed: u64) {
  var rng = random.new(seed), nodes = List<Node>(), vehicles = Set<Size>()
  for _ in 0..=rng.below(8) {
    nodes.push(if rng.below(4) == 0 { :known(Nat.from_u64(1)) } else { :unknown })
  }

  for _ in 0..rng.below(12) {
    var uses = List<Use>()
    for _ in 0..=rng.below(3) {
      uses.push(Use { component: rng.below(nodes.size), quantity: 1 + rng.below(3) })
    }

    nodes.push(:assembly(uses))
  }

  for _ in 0..rng.below(15) { vehicles.add(rng.below(nodes.size)) }

  var expected = List<(Size, Size, Text)>()
  for vehicle in vehicles {
    for part, node in nodes {
      pieces = pieces_in(nodes, vehicle, part)
      if node is :unknown and pieces > 0 { expected.push((vehicle, part, "{pieces}")) }
    }
  }

  found = of_unknown(nodes, vehicles)
  expect found.map(count => (count.vehicle, count.part, count.pieces.decimal())).sorted()
    == expected.sorted()
}
