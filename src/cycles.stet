// Finds a day on which some assembly would contain itself. Links that form a ring but are never all
// in effect together are harmless.
import graph
import ./dates { Day, Period }

pub data Link { assembly: Text, component: Text, period: Period }

// On `day`, each part uses the next, and the last uses the first.
pub data Cycle { day: Day, parts: List<Text> }

spec fn is_chain(chain: [Link]) -> Bool {
  every at in 1..chain.size { chain[at - 1].component == chain[at].assembly }
}

// Following these links leads back to the start.
spec fn is_ring(ring: [Link]) -> Bool {
  ring.size > 0 and is_chain(ring) and ring[ring.size - 1].component == ring[0].assembly
}

spec fn is_ring_on(ring: [Link], day: Int, links: [Link]) -> Bool {
  is_ring(ring) and every link in ring { links.has(link) and link.period.has(day) }
}

// Returns a cycle on the earliest day that has one.
pub fn find(links: [Link]) -> Cycle? {
  // No cycle is missed, on any day.
  claim every ring: [Link], day: Day {
    if is_ring_on(ring, day, links) { result is not none }
  }

  day = try first_cyclic_day(links, Period {})
  (names, uses) = numbered(links.filter(link => link.period.has(day)))
  _ = uses.reverse_toposort() catch cycle {
    parts = names.keys()
    return Cycle { day, parts: cycle.nodes.map(node => parts[node]) }
  }

  panic("the day that was found has a cycle")
}

// Most data has no ring even if dates are ignored, and takes one pass. Otherwise, the links that
// lie on rings are tried in each half of the window.
fn first_cyclic_day(links: [Link], window: Period) -> Day? {
  claim every ring: [Link], day: Day {
    if window.has(day) and is_ring_on(ring, day, links) { result is not none }
  }

  suspects = on_rings(links.filter(link => link.period.overlaps(window)))
  if suspects.is_empty() { return none }
  if window.first == window.last { return window.first }

  middle = (window.first + window.last).floor_div(2)
  first_cyclic_day(suspects, Period { first: window.first, last: middle })
    else first_cyclic_day(suspects, Period { first: middle + 1, last: window.last })
}

// Returns the links that lie on a ring, whatever their dates.
fn on_rings(links: [Link]) -> List<Link> {
  claim every ring: [Link], day: Day {
    if is_ring_on(ring, day, links) { is_ring_on(ring, day, result) }
  }

  // Around a ring, ranks that never rise can't fall either. So this check is all that has to be
  // trusted of the ranking.
  ranks = rank_parts(links)
  if not links.all(link => rank_of(ranks, link.assembly) >= rank_of(ranks, link.component)) {
    panic("no component ranks above its assembly")
  }

  prove every ring: [Link], day: Day {
    if is_ring_on(ring, day, links) {
      every link in ring {
        rank_of(ranks, link.assembly) == rank_of(ranks, link.component)
      }
    }
  } by {
    ring_is_level(ring, ranks)
  }

  links.filter(link => rank_of(ranks, link.assembly) == rank_of(ranks, link.component))
}

// The argument above holds for any ranking, so a part that has no rank needs no special care.
fn rank_of(ranks: Map<Text, Int>, part: Str) -> Int { ranks.get(part) else 0 }

proof fn ring_is_level(ring: [Link], ranks: Map<Text, Int>) {
  require is_ring(ring)
  require every link in ring {
    rank_of(ranks, link.assembly) >= rank_of(ranks, link.component)
  }

  claim every link in ring {
    rank_of(ranks, link.assembly) == rank_of(ranks, link.component)
  }

  prove every at in 0..ring.size {
    rank_of(ranks, ring[at].assembly) == rank_of(ranks, ring[at].component)
  } by {
    chain_descends(ring, ranks, 0, at)
    chain_descends(ring, ranks, at, ring.size - 1)
  }
}

proof fn chain_descends(chain: [Link], ranks: Map<Text, Int>, from: Int, to: Int) {
  require is_chain(chain), 0 <= from <= to < chain.size
  require every link in chain {
    rank_of(ranks, link.assembly) >= rank_of(ranks, link.component)
  }

  claim rank_of(ranks, chain[from].assembly) >= rank_of(ranks, chain[to].assembly)
  claim rank_of(ranks, chain[from].component) >= rank_of(ranks, chain[to].component)

  if from < to { chain_descends(chain, ranks, from, to - 1) }
}

// An assembly ranks above its components, unless they also contain it.
fn rank_parts(links: [Link]) -> Map<Text, Int> {
  (names, uses) = numbered(links)
  groups = uses.strongly_connected_components()
  var ranks = names
  for _, edit rank in ranks { rank = groups.labels[rank] }
  ranks
}

// Returns a number for each part, and the graph of the links between those numbers.
fn numbered(links: [Link]) -> (Map<Text, Int>, graph.Graph) {
  var numbers = Map<Text, Int>(), edges = List<(Int, Int)>()
  for link in links {
    assembly = numbers.get_or_insert(link.assembly, numbers.size)
    component = numbers.get_or_insert(link.component, numbers.size)
    edges.push((assembly, component))
  }

  uses = graph.Graph.from_edges(numbers.size, edges) else panic("there are under 2^30 links")
  (numbers, uses)
}
