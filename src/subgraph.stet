// The parts that a query has reached, and the order in which they can be evaluated.
import graph
import ./rollup { Node, Use }

// Parts are numbered as they're reached, and `names` and `nodes` are indexed by those numbers.
pub type Subgraph {
  numbers: Map<Text, Size>,
  pub readonly names: List<Text>,
  pub nodes: List<Node>,
}

pub fn Subgraph.new() -> Subgraph { Subgraph { numbers: Map(), names: [], nodes: [] } }

pub fn Subgraph.has(self, name: Str) -> Bool { @numbers.has(name) }

// Returns a part's number. A new part is undeclared until more is known, so that it can't be taken
// for a clean one.
pub fn Subgraph.reach(edit self, name: Str) -> Size {
  if @numbers.get(name) is some(known) { return known }
  number = @names.size
  @numbers[name] = number
  @names.push(name)
  @nodes.push(:undeclared)
  number
}

// The same parts, renumbered from the lowest level up. A part with no components is on level 0, and
// an assembly is one level above its highest component. `ends` says where each level ends.
pub data Levels { names: List<Text>, nodes: List<Node>, ends: List<Size> }

pub fn Subgraph.into_levels(take self) -> Levels {
  heights = heights_of(@nodes)
  var order = List.filled_by(heights.size, number => Size(number))
  order.sort_by_int(number => heights[number])
  var positions = List.filled(order.size, Size(0))
  for position, number in order { positions[number] = position }

  var levels = Levels { names: [], nodes: [], ends: [] }
  for level in order.chunks_by(number => heights[number]) {
    for number in level {
      levels.names.push(@names[number])
      levels.nodes.push(renumbered(@nodes[number], positions))
    }

    levels.ends.push(levels.nodes.size)
  }

  levels
}

fn heights_of(nodes: [Node]) -> List<Int> {
  links = graph.Graph.of(nodes, (edges, node) => {
    if node is :assembly(uses) {
      for use in uses { edges.add(use.component) }
    }
  })

  order = links.reverse_toposort() catch _ { panic("no assembly contains itself") }
  var heights = List.filled(nodes.size, 0)
  for number in order {
    for component in links.successors(number) {
      heights[number] = max(heights[number], heights[component] + 1)
    }
  }

  heights
}

fn renumbered(node: Node, positions: [Size]) -> Node {
  :assembly(uses) = node else return node
  :assembly(uses.map(use => Use { ..use, component: positions[use.component] }))
}
