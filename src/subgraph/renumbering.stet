// Why numbering the nodes in another order changes none of their paths.
part of subgraph

spec fn are_renumbered(uses: [Use], moved: [Use], positions: [Size]) -> Bool {
  uses.size == moved.size and every at, use in uses {
    moved[at].quantity == use.quantity and positions.get(use.component) == moved[at].component
  }
}

spec fn is_renumbered(node: Node, moved: Node, positions: [Size]) -> Bool {
  :assembly(uses) = node else return moved == node
  moved is :assembly(moved_uses) and are_renumbered(uses, moved_uses, positions)
}

// Each node is at its position in `moved`, and comes after its components there.
spec fn is_renumbering(nodes: [Node], moved: [Node], positions: [Size]) -> Bool {
  positions.size == nodes.size and every number, position in positions {
    position < moved.size
      and is_renumbered(nodes[number], moved[position], positions)
      and if moved[position] is :assembly(uses) {
        every use in uses { use.component < position }
      }
  }
}

proof fn routes_are_kept(nodes: [Node], moved: [Node], positions: [Size], number: Int, depth: Int) {
  require is_renumbering(nodes, moved, positions),
    0 <= number < nodes.size,
    positions[number] <= depth
  claim routes_from(moved, positions[number]) == routes_within(nodes, number, depth)
  decreases (max(depth, 0), 1, 0)

  if nodes[number] is :assembly(uses) and moved[positions[number]] is :assembly(moved_uses) {
    uses_are_kept(nodes, moved, positions, uses, moved_uses, positions[number], depth)
  }
}

proof fn uses_are_kept(
  nodes: [Node],
  moved: [Node],
  positions: [Size],
  uses: [Use],
  moved_uses: [Use],
  at: Int,
  depth: Int,
) {
  require is_renumbering(nodes, moved, positions), are_renumbered(uses, moved_uses, positions)
  require at <= depth, every use in moved_uses { use.component < at }
  claim routes_through(moved, at, moved_uses) == routes_along(nodes, uses, depth)
  decreases (max(depth, 0), 0, uses.size)

  if uses.size > 0 {
    last = uses.size - 1
    uses_are_kept(nodes, moved, positions, uses[..last], moved_uses[..last], at, depth)

    // The component has a lower position, so one link less is enough for all of its paths.
    routes_are_kept(nodes, moved, positions, uses[last].component, depth - 1)
  }
}
