// Every change to parts lists and declarations goes through `apply`.
part changes/draft, changes/links_above

import ./catalog { Links, Part }
import ./cycles { Cycle, Link, is_linked }
import ./dates { Day, Period }
import ./rollup { Quantity }
import ./schedules { Schedule }
import ./storage/store { Batch, Store }
import ./histories { History }
import ./names { Name }
import ./revisions { Revision }

// With no quantity, the assembly stops using the component for the period.
pub data LinkChange { assembly: Name, component: Name, period: Period, quantity: Quantity? }

pub type Change = link(LinkChange) | revise(Name, Revision)

pub type Refusal = cycle(Cycle) | is_declared(Text) | is_assembly(Text)

pub fn Refusal.describe(self) -> Text {
  match self {
    :cycle(cycle) => {
      ring = (cycle.parts + [cycle.parts[0]]).join(" > ")
      when = if cycle.day == dates.first_day { "" } else { " on {dates.day_text(cycle.day)}" }
      "{cycle.parts[0]} would contain itself{when}: {ring}"
    }
    :is_declared(name) => "{name} is a declared basic part, so it can't have components"
    :is_assembly(name) => "{name} has a parts list, so it can't be declared"
  }
}

spec fn is_used_by(users: Links, assembly: Str, day: Day) -> Bool {
  users.get(assembly) is some(schedule) and schedule.covers(day)
}

// Each time that the store was asked what uses a part, its answer agreed with these links.
spec fn store_holds(stored: [Link]) -> Bool {
  every catalog.users(_, component) returned users {
    every assembly: Text, day: Day {
      is_used_by(users, assembly, day) == is_linked(stored, assembly, component, day)
    }
  }
}

spec fn LinkChange.is_about(self, assembly: Str, component: Str, day: Day) -> Bool {
  @assembly == assembly and @component == component and @period.has(day)
}

// Whether a link is in effect once the changes are made. The last one that's about it decides.
spec fn is_linked_after(
  stored: [Link],
  changes: [Change],
  assembly: Str,
  component: Str,
  day: Day,
) -> Bool {
  last = changes.last() else return is_linked(stored, assembly, component, day)
  if last is :link(link) and link.is_about(assembly, component, day) {
    return link.quantity is not none
  }

  is_linked_after(stored, changes[..changes.size - 1], assembly, component, day)
}

spec fn is_cycle_after(stored: [Link], changes: [Change], cycle: Cycle) -> Bool {
  cycle.parts.size > 0 and every at, part in cycle.parts {
    is_linked_after(stored, changes, part, cycle.after(at), cycle.day)
  }
}

// Makes all of the changes, in order, or none of them. Returns whether anything is different.
pub fn apply(edit store: Store, changes: [Change]) -> Bool {
  // Nothing is stored unless the search for cycles found none.
  claim before Store.commit(_, _) { cycles.find returned none }

  // Changes are committed together, and only acknowledged once that has succeeded.
  claim Store.commit.calls.size <= 1
  claim if succeeds { Store.commit returned _ }

  // Changes are only stored if they leave no cycle, on any day, that wasn't stored already.
  claim before Store.commit(_, _) {
    every stored: [Link], cycle: Cycle {
      if store_holds(stored) and is_cycle_after(stored, changes, cycle) { cycle.is_in(stored) }
    }
  }

  // Changes are only refused for a cycle that they really would leave.
  claim every stored: [Link] {
    if fails Refusal.cycle(cycle) and store_holds(stored) { is_cycle_after(stored, changes, cycle) }
  }

  var draft = Draft {}
  for at, change in changes {
    invariant every stored: [Link] {
      if store_holds(stored) { draft.is_after(stored, changes[..at]) }
    }

    draft.make(edit store, change)
  }

  if cycles.find(draft.links_above_new_ones(edit store)) is some(cycle) {
    // The ring is easier to follow if it starts at an assembly that the user named.
    start = cycle.parts.find_where(part => draft.extended.has(part))
      else panic("the stored links have no cycle")
    fail Refusal.cycle(cycle.starting_at(start))
  }

  batch = draft.batch(edit store)
  is_different = not batch.is_empty()

  // Even an empty batch is committed. A run that was killed may have made these same changes
  // visible without making them durable.
  store.commit(batch)
  is_different
}
