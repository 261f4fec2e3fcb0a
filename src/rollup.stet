// The executor's arithmetic. It totals one substance upward through a graph of parts, and evaluates
// each part once, however many assemblies share it.
import big { Nat }

pub type Quantity = Int where it >= 1
pub type Milligrams = Int where it >= 0

// What one piece of a part holds. Quantities multiply, so no fixed width would be enough.
pub data Summary {
  milligrams: Nat = Nat.zero(),
  unknown_pieces: Nat = Nat.zero(),
  heaviest_path: Nat = Nat.zero(),  // The most milligrams that any one path contributes.
}

pub fn Summary.is_complete(self) -> Bool {
  claim result == (@unknown_pieces.value() == 0)

  @unknown_pieces.is_zero()
}

// `component` is a position in the list of nodes.
pub data Use { component: Size, quantity: Quantity }

// A part is *unknown* if nothing says how much of the substance it holds on the day. Being
// undeclared is only one of the four reasons, which explain.Reason lists.
pub type Node =
  | known(Nat)  // A basic part's milligrams, which may be the sum of several declared amounts.
  | unknown
  | finished(Summary)  // An earlier query worked this part out.
  | assembly(List<Use>)

// Returns how much `quantity` pieces hold, if one holds `amount`.
pub fn times(amount: Nat, quantity: Quantity) -> Nat {
  claim result.value() == quantity * amount.value()

  amount.mul(Nat.from_u64(u64(quantity)))
}

// A way down from a part to one that has no components, with the quantity of each link on the way.
pub spec data Route { quantities: List<Int>, end: Node }

spec fn product(factors: [Int]) -> Int {
  if factors.size == 0 { 1 } else { factors[0] * product(factors[1..]) }
}

pub spec fn extended(routes: [Route], quantity: Int) -> [Route] {
  claim if has_pieces(routes) and quantity >= 1 { has_pieces(result) }

  routes.map(route => Route { quantities: [quantity] + route.quantities, end: route.end })
}

// Lists every path down from the node at `at`, one by one, with no sharing. Each assembly has to
// come after its components.
pub spec fn routes_from(nodes: [Node], at: Int) -> [Route] {
  decreases (max(at, 0), 1, 0)

  node = nodes.get(at) else return []
  :assembly(uses) = node else return [Route { quantities: [], end: node }]
  routes_through(nodes, at, uses)
}

pub spec fn routes_through(nodes: [Node], at: Int, uses: [Use]) -> [Route] {
  decreases (max(at, 0), 0, uses.size)

  last = uses.last() else return []
  if last.component >= at { return [] }
  routes_through(nodes, at, uses[..uses.size - 1])
    + extended(routes_from(nodes, last.component), last.quantity)
}

pub type Measure = milligrams | unknown_pieces

spec fn measured(summary: Summary, measure: Measure) -> Int {
  match measure {
    :milligrams => summary.milligrams.value()
    :unknown_pieces => summary.unknown_pieces.value()
  }
}

spec fn amount_at(end: Node, measure: Measure) -> Int {
  match end {
    :known(milligrams) => if measure is :milligrams { milligrams.value() } else { 0 }
    :unknown => if measure is :unknown_pieces { 1 } else { 0 }
    :finished(summary) => measured(summary, measure)
    :assembly(_) => 0
  }
}

pub spec fn sum_over(routes: [Route], measure: Measure) -> Int {
  routes.sum(route => product(route.quantities) * amount_at(route.end, measure))
}

pub spec fn is_sum_over(summary: Summary, routes: [Route]) -> Bool {
  summary.milligrams.value() == sum_over(routes, :milligrams)
    and summary.unknown_pieces.value() == sum_over(routes, :unknown_pieces)
}

// The path ends at an unknown part, or at one that an earlier query found to have such a part.
pub spec fn Route.ends_in_unknown(self) -> Bool {
  @end is :unknown or (@end is :finished(summary) and summary.unknown_pieces.value() > 0)
}

pub spec fn has_pieces(routes: [Route]) -> Bool {
  every route in routes { product(route.quantities) >= 1 }
}

// Nothing cancels an unknown part out, and nothing else counts as one.
pub proof fn unknowns_are_counted(routes: [Route]) {
  require has_pieces(routes)
  claim sum_over(routes, :unknown_pieces) >= 0
  claim (sum_over(routes, :unknown_pieces) > 0) == routes.any(route => route.ends_in_unknown())

  if routes.size > 0 { unknowns_are_counted(routes[..routes.size - 1]) }
}

proof fn extending_multiplies(routes: [Route], quantity: Int, measure: Measure) {
  claim sum_over(extended(routes, quantity), measure) == quantity * sum_over(routes, measure)

  if routes.size > 0 {
    extending_multiplies(routes[..routes.size - 1], quantity, measure)
  }
}

// An evaluation in progress. `summaries` has the results for the nodes that are done.
pub type Rollup { pub readonly nodes: List<Node>, pub readonly summaries: List<Summary> }
  claim @summaries.size <= @nodes.size

  // Each total is the sum over every path, with the quantities multiplied along each.
  claim every at in 0..@summaries.size { is_sum_over(@summaries[at], routes_from(@nodes, at)) }

// Each assembly has to come after its components.
pub fn Rollup.new(take nodes: List<Node>) -> Rollup {
  claim result.nodes == old nodes and result.summaries.is_empty()

  Rollup { nodes, summaries: [] }
}

pub fn Rollup.evaluate_next(edit self) {
  require @summaries.size < @nodes.size
  claim @nodes == old @nodes and @summaries.size == (old @summaries).size + 1

  @summaries.push(summarize(@nodes, @summaries))
}

// Evaluates the first node that isn't `done`.
fn summarize(nodes: [Node], done: [Summary]) -> Summary {
  require done.size < nodes.size
  proved require every at in 0..done.size { is_sum_over(done[at], routes_from(nodes, at)) }
  claim is_sum_over(result, routes_from(nodes, done.size))

  // Whatever the quantities, an assembly is complete only if all of its components are.
  claim if nodes[done.size] is :unknown { result.unknown_pieces.value() > 0 }
  claim if nodes[done.size] is :assembly(uses) {
    every use in uses {
      result.unknown_pieces.value() >= done[use.component].unknown_pieces.value()
    }
  }

  match nodes[done.size] {
    :known(milligrams) => Summary { milligrams, heaviest_path: milligrams }
    :unknown => Summary { unknown_pieces: Nat.from_u64(1) }
    :finished(summary) => summary
    :assembly(uses) => {
      var total = Summary {}
      for at, use in uses {
        invariant is_sum_over(total, routes_through(nodes, done.size, uses[..at]))
        invariant every earlier in uses[..at] {
          earlier.component < done.size
            and total.unknown_pieces.value() >= done[earlier.component].unknown_pieces.value()
        }

        total.add(done[use.component], use.quantity)
        proof extending_multiplies(routes_from(nodes, use.component), use.quantity, :milligrams)
        proof extending_multiplies(routes_from(nodes, use.component), use.quantity, :unknown_pieces)
      }

      total
    }
  }
}

fn Summary.add(edit self, component: Summary, quantity: Quantity) {
  claim @milligrams.value() == (old @milligrams).value() + quantity * component.milligrams.value()
  claim @unknown_pieces.value()
    == (old @unknown_pieces).value() + quantity * component.unknown_pieces.value()

  @milligrams = @milligrams.add(times(component.milligrams, quantity))
  @unknown_pieces = @unknown_pieces.add(times(component.unknown_pieces, quantity))
  path = times(component.heaviest_path, quantity)
  if path.compare(@heaviest_path) > 0 { @heaviest_path = path }
}
