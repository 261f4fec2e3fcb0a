// Counts how many pieces of each unknown part are in each vehicle, by multiplying quantities
// along the links between them.
import big { Nat }
import ./rollup { Node, Quantity, times }

// `vehicle` and `part` are positions in the list of nodes.
pub data Count { vehicle: Size, part: Size, pieces: Nat }

// Returns the counts that aren't 0, in any order. Each assembly has to come after its components.
//
// Going down from each vehicle repeats the assemblies that vehicles share, and going up from each
// part repeats those that parts share. So as in the planner, the search that has done less takes
// the next turn, and the first to finish gives the answer.
pub fn of_unknown(nodes: [Node], vehicles: Set<Size>) -> List<Count> {
  var down = Search(nodes.size), up = Search(nodes.size), parts = Set<Size>()
  for at, node in nodes {
    if node is :unknown { parts.add(at) }
    :assembly(uses) = node else continue
    for use in uses {
      down.edges[at].push(Edge { to: use.component, quantity: use.quantity })
      up.edges[use.component].push(Edge { to: at, quantity: use.quantity })
    }
  }

  var vehicles_left = vehicles.keys(), parts_left = parts.keys()
  loop {
    if down.cost <= up.cost {
      vehicle = vehicles_left.pop() else return take down.found
      down.count_from(vehicle, parts)
    } else {
      part = parts_left.pop() else return take up.found
      up.count_from(part, vehicles)
    }
  }
}

data Edge { to: Size, quantity: Quantity }

// Either all of the edges lead down, or all lead up. `pieces` has the sums for the nodes that are
// waiting to be visited, and 0 for the others.
type Search { edges: List<List<Edge>>, pieces: List<Nat>, found: List<Count> = [], cost: Int = 0 }

fn Search.new(size: Size) -> Search {
  Search { edges: List.filled(size, List<Edge>()), pieces: List.filled(size, Nat.zero()) }
}

// Finds the count between `start` and each of the `ends` that it leads to.
fn Search.count_from(edit self, start: Size, ends: Set<Size>) {
  // Each edge leads further from the start, so the nearest node's sum is always finished.
  var waiting = Heap<Size>()
  waiting.push(start, (a, b) => is_nearer(start, a, b))
  @pieces[start] = Nat.from_u64(1)
  while waiting.pop((a, b) => is_nearer(start, a, b)) is some(at) {
    pieces = replace(edit @pieces[at], Nat.zero())
    for edge in @edges[at] {
      if @pieces[edge.to].is_zero() { waiting.push(edge.to, (a, b) => is_nearer(start, a, b)) }
      @pieces[edge.to] = @pieces[edge.to].add(times(pieces, edge.quantity))
    }

    @cost += 1 + @edges[at].size
    if ends.has(at) {
      @found.push(Count { vehicle: max(start, at), part: min(start, at), pieces })
    }
  }
}

fn is_nearer(start: Size, a: Size, b: Size) -> Bool { (a - start).abs() < (b - start).abs() }
