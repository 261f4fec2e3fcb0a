// The parts that a query has reached, and the order in which they can be evaluated.
part subgraph/renumbering

import graph
import ./rollup { Node, Route, Use, extended, has_pieces, routes_from, routes_through }

// Parts are numbered as they're reached, and `names` and `nodes` are indexed by those numbers.
pub type Subgraph {
  numbers: Map<Text, Size>,
  pub readonly names: List<Text>,
  pub nodes: List<Node>,
}
  // No name has two numbers.
  claim every number, name in @names { @numbers.get(name) == number }

pub fn Subgraph.new() -> Subgraph { Subgraph { numbers: Map(), names: [], nodes: [] } }

pub fn Subgraph.has(self, name: Str) -> Bool { @numbers.has(name) }

// Returns a part's number. A new part is unknown until it has been read, so that it can't be taken
// for a clean one.
pub fn Subgraph.reach(edit self, name: Str) -> Size {
  if @numbers.get(name) is some(known) { return known }
  number = @names.size
  @numbers[name] = number
  @names.push(name)
  @nodes.push(:unknown)
  number
}

// Lists every path down from a node that has at most `depth` links, however the nodes are numbered.
spec fn routes_within(nodes: [Node], number: Int, depth: Int) -> [Route] {
  claim has_pieces(result)
  decreases (max(depth, 0), 1, 0)

  node = nodes.get(number) else return []
  :assembly(uses) = node else return [Route { quantities: [], end: node }]
  routes_along(nodes, uses, depth)
}

spec fn routes_along(nodes: [Node], uses: [Use], depth: Int) -> [Route] {
  claim has_pieces(result)
  decreases (max(depth, 0), 0, uses.size)

  last = uses.last() else return []
  if depth <= 0 { return [] }
  routes_along(nodes, uses[..uses.size - 1], depth)
    + extended(routes_within(nodes, last.component, depth - 1), last.quantity)
}

// Every path down from a part. One with more links than there are parts would go around a cycle.
pub spec fn Subgraph.routes(self, number: Int) -> [Route] {
  routes_within(@nodes, number, @nodes.size)
}

// The same parts, renumbered from the lowest level up. A part with no components is on level 0, and
// an assembly is one level above its highest component. `ends` says where each level ends.
pub data Levels { names: List<Text>, nodes: List<Node>, ends: List<Size> }

pub spec fn are_distinct(names: [Text]) -> Bool {
  every at in 0..names.size {
    every earlier in 0..at { names[earlier] != names[at] }
  }
}

pub fn Subgraph.into_levels(take self) -> Levels {
  require @nodes.size == @names.size
  claim result.names.size == result.nodes.size and are_distinct(result.names)

  claim every name in result.names { (old @names).has(name) }

  // Each part keeps its name, and has just the paths that it had.
  claim every number, name in old @names {
    any at in 0..result.names.size {
      result.names[at] == name and routes_from(result.nodes, at) == (old self).routes(number)
    }
  }

  heights = heights_of(@nodes)
  order = lowest_first(heights)
  positions = inverse(order)
  names = order.map(number => @names[number])
  nodes = order.map(number => renumbered(@nodes[number], positions))

  var ends = List<Size>()
  for level in order.chunks_by(number => heights[number]) {
    ends.push((ends.last() else 0) + level.size)
  }

  prove is_renumbering(@nodes, nodes, positions)
  prove every number in 0..@names.size {
    names[positions[number]] == @names[number]
      and routes_from(nodes, positions[number]) == @routes(number)
  } by {
    routes_are_kept(@nodes, nodes, positions, number, @nodes.size)
  }

  Levels { names, nodes, ends }
}

spec fn is_above_components(nodes: [Node], heights: [Int], number: Int) -> Bool {
  0 <= number < nodes.size
    and nodes.size == heights.size
    and if nodes[number] is :assembly(uses) {
      every use in uses {
        use.component < nodes.size and heights[use.component] < heights[number]
      }
    }
}

fn heights_of(nodes: [Node]) -> List<Int> {
  claim result.size == nodes.size
  claim every number in 0..nodes.size { is_above_components(nodes, result, number) }

  order = components_first(nodes)
  var heights = List.filled(nodes.size, 0)
  for at, number in order {
    invariant every done in order[..at] { is_above_components(nodes, heights, done) }

    :assembly(uses) = nodes[number] else continue
    var height = heights[number]
    for i, use in uses {
      invariant every earlier in uses[..i] { heights[earlier.component] < height }
      invariant if is_above_components(nodes, heights, number) { height == heights[number] }

      height = max(height, heights[use.component] + 1)
    }

    heights[number] = height
  }

  heights
}

fn components_first(nodes: [Node]) -> List<u32> {
  claim every number in 0..nodes.size {
    any listed in result { listed == number }
  }

  claim every at, number in result {
    number < nodes.size
      and if nodes[number] is :assembly(uses) {
        every use in uses {
          use.component < nodes.size and any earlier in 0..at { result[earlier] == use.component }
        }
      }
  }

  var edges = List<(Int, Int)>()
  for number, node in nodes {
    invariant every done in 0..number {
      if nodes[done] is :assembly(uses) {
        every use in uses { edges.has((done, use.component)) }
      }
    }

    :assembly(uses) = node else continue
    edges.append(uses.map(use => (Int(number), Int(use.component))))
  }

  links = graph.Graph.from_edges(nodes.size, edges) else panic("there are under 2^30 links")
  links.reverse_toposort() catch _ { panic("no assembly contains itself") }
}

// Each number below the list's size is in it once.
spec fn is_ordering(order: [Size]) -> Bool {
  (every at, number in order {
    number < order.size and every earlier in 0..at { order[earlier] != number }
  })
    and every number in 0..order.size {
      any listed in order { listed == number }
    }
}

fn lowest_first(heights: [Int]) -> List<Size> {
  claim result.size == heights.size and is_ordering(result)
  claim every at in 0..result.size {
    every earlier in 0..at { heights[result[earlier]] <= heights[result[at]] }
  }

  var order = List.filled_by(heights.size, number => Size(number))
  order.sort_by_int(number => heights[number])
  order
}

// Returns where each number is in `order`.
fn inverse(order: [Size]) -> List<Size> {
  proved require is_ordering(order)
  claim result.size == order.size
  claim every number, position in result { position < order.size and order[position] == number }

  var positions = List.filled(order.size, Size(0))
  for position, number in order { positions[number] = position }

  positions
}

fn renumbered(node: Node, positions: [Size]) -> Node {
  claim is_renumbered(node, result, positions)

  :assembly(uses) = node else return node
  :assembly(uses.map(use => Use { ..use, component: positions[use.component] }))
}
