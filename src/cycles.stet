// Finds a day on which some assembly would contain itself. Links that form a ring but are never all
// in effect together are harmless.
import graph
import ./dates { Day, Period }

pub data Link { assembly: Text, component: Text, period: Period }

// On `day`, each part uses the next, and the last uses the first.
pub data Cycle { day: Day, parts: List<Text> }

// The part that the one at `at` uses.
pub spec fn Cycle.after(self, at: Int) -> Str {
  @parts.get(if at + 1 == @parts.size { 0 } else { at + 1 }) else ""
}

pub spec fn is_linked(links: [Link], assembly: Str, component: Str, day: Int) -> Bool {
  any link in links {
    link.assembly == assembly and link.component == component and link.period.has(day)
  }
}

pub spec fn Cycle.is_in(self, links: [Link]) -> Bool {
  @parts.size > 0 and every at, part in @parts { is_linked(links, part, @after(at), @day) }
}

// Returns the same ring, with the part at `start` first.
pub fn Cycle.starting_at(self, start: Size) -> Cycle {
  require start < @parts.size
  claim every links: [Link] {
    if @is_in(links) { result.is_in(links) }
  }

  Cycle { ..self, parts: @parts[start..] + @parts[..start] }
}

// Returns a cycle on the earliest day that has one.
pub fn find(links: [Link]) -> Cycle? {
  // No cycle is missed, on any day.
  claim every cycle: Cycle {
    if cycle.is_in(links) { result is some(found) and found.day <= cycle.day }
  }

  // A cycle that's reported is real. The library's answer is checked on every call.
  claim if result is some(found) { found.is_in(links) }

  day = try first_cyclic_day(links, Period {})
  (names, uses) = numbered(links.filter(link => link.period.has(day)))
  _ = uses.reverse_toposort() catch ring {
    parts = names.keys()
    found = Cycle { day, parts: ring.nodes.map(node => parts[node]) }
    if not is_real(found, links) { panic("the ring that was found is made of the links") }
    return found
  }

  panic("the day that was found has a cycle")
}

fn is_real(cycle: Cycle, links: [Link]) -> Bool {
  claim if result { cycle.is_in(links) }

  var pairs = Set<(Text, Text)>()
  for link in links {
    invariant every pair in pairs { is_linked(links, pair.0, pair.1, cycle.day) }

    if link.period.has(cycle.day) { pairs.add((link.assembly, link.component)) }
  }

  for at, part in cycle.parts {
    next = if at + 1 == cycle.parts.size { 0 } else { at + 1 }
    if not pairs.has((part, cycle.parts[next])) { return false }
  }

  not cycle.parts.is_empty()
}

// Most data has no ring even if dates are ignored, and takes one pass. Otherwise, the links that
// lie on rings are tried in each half of the window.
fn first_cyclic_day(links: [Link], window: Period) -> Day? {
  claim if result is some(day) { window.has(day) }
  claim every cycle: Cycle {
    if window.has(cycle.day) and cycle.is_in(links) { result is some(day) and day <= cycle.day }
  }

  suspects = on_rings(links.filter(link => link.period.overlaps(window)))
  if suspects.is_empty() { return none }
  if window.first == window.last { return window.first }

  middle = (window.first + window.last).floor_div(2)
  first_cyclic_day(suspects, Period { first: window.first, last: middle })
    else first_cyclic_day(suspects, Period { first: middle + 1, last: window.last })
}

// Returns the links that lie on a ring, whatever their dates.
fn on_rings(links: [Link]) -> List<Link> {
  claim every cycle: Cycle {
    if cycle.is_in(links) { cycle.is_in(result) }
  }

  // Around a ring, ranks that never rise can't fall either. So this check is all that has to be
  // trusted of the ranking.
  ranks = rank_parts(links)
  if not links.all(link => rank_of(ranks, link.assembly) >= rank_of(ranks, link.component)) {
    panic("no component ranks above its assembly")
  }

  prove every cycle: Cycle {
    if cycle.is_in(links) {
      every at, part in cycle.parts { rank_of(ranks, part) == rank_of(ranks, cycle.after(at)) }
    }
  } by {
    ring_is_level(cycle, ranks)
  }

  links.filter(link => rank_of(ranks, link.assembly) == rank_of(ranks, link.component))
}

// The argument above holds for any ranking, so a part that has no rank needs no special care.
fn rank_of(ranks: Map<Text, Int>, part: Str) -> Int { ranks.get(part) else 0 }

proof fn ring_is_level(cycle: Cycle, ranks: Map<Text, Int>) {
  require every at, part in cycle.parts { rank_of(ranks, part) >= rank_of(ranks, cycle.after(at)) }

  claim every at, part in cycle.parts { rank_of(ranks, part) == rank_of(ranks, cycle.after(at)) }

  prove every at, part in cycle.parts {
    rank_of(ranks, part) == rank_of(ranks, cycle.parts[0])
  } by {
    // Each part ranks between the first and the last, and the last ranks no lower than the first.
    ring_descends(cycle, ranks, 0, at)
    ring_descends(cycle, ranks, at, cycle.parts.size - 1)
  }
}

proof fn ring_descends(cycle: Cycle, ranks: Map<Text, Int>, from: Int, to: Int) {
  require 0 <= from <= to < cycle.parts.size
  require every at, part in cycle.parts { rank_of(ranks, part) >= rank_of(ranks, cycle.after(at)) }

  claim rank_of(ranks, cycle.parts[from]) >= rank_of(ranks, cycle.parts[to])

  if from < to { ring_descends(cycle, ranks, from, to - 1) }
}

// An assembly ranks above its components, unless they also contain it.
fn rank_parts(links: [Link]) -> Map<Text, Int> {
  (names, uses) = numbered(links)
  groups = uses.strongly_connected_components()
  var ranks = names
  for _, edit rank in ranks { rank = groups.labels[rank] }
  ranks
}

// Returns a number for each part, and the graph of the links between those numbers.
fn numbered(links: [Link]) -> (Map<Text, Int>, graph.Graph) {
  var numbers = Map<Text, Int>(), edges = List<(Int, Int)>()
  for link in links {
    assembly = numbers.get_or_insert(link.assembly, numbers.size)
    component = numbers.get_or_insert(link.component, numbers.size)
    edges.push((assembly, component))
  }

  uses = graph.Graph.from_edges(numbers.size, edges) else panic("there are under 2^30 links")
  (numbers, uses)
}
