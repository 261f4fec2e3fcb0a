// Gathers the links that the search for cycles has to be given.
part of changes

// The stored links have no cycle, so any cycle runs through an assembly that was given a link, and
// all of its parts are above that one. Going up usually meets far fewer parts than going down.
fn Draft.links_above_new_ones(self, edit store: Store) -> List<Link> {
  claim every stored: [Link], cycle: Cycle {
    if succeeds
        and store_holds(stored)
        and @has_cycle(stored, cycle)
        and any part in cycle.parts { @extended.has(part) } {
      cycle.is_in(result)
    }
  }

  claim every stored: [Link], assembly: Text, component: Text, day: Day {
    if succeeds and store_holds(stored) and is_linked(result, assembly, component, day) {
      @has_link(stored, assembly, component, day)
    }
  }

  var links = List<Link>(), seen = @extended, pending = @extended.keys()
  while pending.pop() is some(component) {
    invariant every name in @extended { seen.has(name) }
    invariant every stored: [Link], assembly: Text, done: Text, day: Day {
      if store_holds(stored)
          and seen.has(done)
          and not pending.has(done)
          and @has_link(stored, assembly, done, day) {
        seen.has(assembly) and is_linked(links, assembly, done, day)
      }
    }

    invariant every stored: [Link], assembly: Text, done: Text, day: Day {
      if store_holds(stored) and is_linked(links, assembly, done, day) {
        @has_link(stored, assembly, done, day)
      }
    }

    users = @entries.get(component)?.users else catalog.users(edit store, component)
    add_links(edit links, component, users)
    add_unseen(edit seen, edit pending, users)
  }

  prove every stored: [Link], cycle: Cycle {
    if store_holds(stored)
        and @has_cycle(stored, cycle)
        and any part in cycle.parts { seen.has(part) } {
      every part in cycle.parts { seen.has(part) }
    }
  } by {
    ring_is_seen(cycle, seen)
  }

  links
}

fn add_links(edit links: List<Link>, component: Str, users: Links) {
  claim every assembly: Text, used: Text, day: Day {
    is_linked(links, assembly, used, day)
      == (is_linked(old links, assembly, used, day)
        or (used == component and is_used_by(users, assembly, day)))
  }

  for assembly, schedule in users {
    invariant every above: Text, used: Text, day: Day {
      is_linked(links, above, used, day)
        == (is_linked(old links, above, used, day)
          or (used == component and not _rest.has(above) and is_used_by(users, above, day)))
    }

    add_spans(edit links, assembly, component, schedule)
  }
}

fn add_spans(edit links: List<Link>, assembly: Str, component: Str, schedule: Schedule) {
  claim every above: Text, used: Text, day: Day {
    is_linked(links, above, used, day)
      == (is_linked(old links, above, used, day)
        or (above == assembly and used == component and schedule.covers(day)))
  }

  for span in schedule.spans {
    links.push(Link { assembly, component, period: span.period })
  }
}

fn add_unseen(edit seen: Set<Text>, edit pending: List<Text>, users: Links) {
  claim every name: Text { seen.has(name) == ((old seen).has(name) or users.has(name)) }
  claim every name: Text {
    if (old pending).has(name) or (seen.has(name) and not (old seen).has(name)) {
      pending.has(name)
    }
  }

  for assembly, _ in users {
    if seen.add(assembly) { pending.push(assembly) }
  }
}

// A walk that goes on from each part to its users covers any ring that it meets.
proof fn ring_is_seen(cycle: Cycle, seen: Set<Text>) {
  require every at, part in cycle.parts {
    if seen.has(cycle.after(at)) { seen.has(part) }
  }

  require any part in cycle.parts { seen.has(part) }
  claim every part in cycle.parts { seen.has(part) }

  prove every at, part in cycle.parts {
    if seen.has(part) { seen.has(cycle.parts[0]) }
  } by {
    earlier_is_seen(cycle, seen, 0, at)
  }

  // The last part uses the first, so it's seen too, and with it all the others.
  prove every at, part in cycle.parts { seen.has(part) } by {
    earlier_is_seen(cycle, seen, at, cycle.parts.size - 1)
  }
}

proof fn earlier_is_seen(cycle: Cycle, seen: Set<Text>, from: Int, to: Int) {
  require every at, part in cycle.parts {
    if seen.has(cycle.after(at)) { seen.has(part) }
  }

  require 0 <= from <= to < cycle.parts.size
  claim if seen.has(cycle.parts[to]) { seen.has(cycle.parts[from]) }

  if from < to { earlier_is_seen(cycle, seen, from, to - 1) }
}
