// Every change to parts lists and declarations goes through `apply`.
import ./catalog { Declaration, Links, Name, Part }
import ./cycles { Cycle, Link, is_linked }
import ./dates { Day, Period, Schedule }
import ./rollup { Quantity }
import ./storage/store { Batch, Store }

// With no quantity, the assembly stops using the component for the period.
pub data LinkChange { assembly: Name, component: Name, period: Period, quantity: Quantity? }

pub type Change = link(LinkChange) | declare(Name, Declaration) | withdraw(Name)

pub type Refusal = cycle(Cycle) | is_declared(Text) | is_assembly(Text)

pub fn Refusal.describe(self) -> Text {
  match self {
    :cycle(cycle) => {
      ring = (cycle.parts + [cycle.parts[0]]).join(" > ")
      when = if cycle.day == dates.first_day { "" } else { " on {dates.day_text(cycle.day)}" }
      "{cycle.parts[0]} would contain itself{when}: {ring}"
    }
    :is_declared(name) => "{name} is a declared basic part, so it can't have components"
    :is_assembly(name) => "{name} has a parts list, so it can't be declared"
  }
}

spec fn is_used_by(users: Links, assembly: Str, day: Day) -> Bool {
  users.get(assembly) is some(schedule) and schedule.covers(day)
}

// Each time that the store was asked what uses a part, its answer agreed with these links.
spec fn store_holds(stored: [Link]) -> Bool {
  every catalog.users(_, component) returned users {
    every assembly: Text, day: Day {
      is_used_by(users, assembly, day) == is_linked(stored, assembly, component, day)
    }
  }
}

spec fn LinkChange.is_about(self, assembly: Str, component: Str, day: Day) -> Bool {
  @assembly == assembly and @component == component and @period.has(day)
}

// Whether a link is in effect once the changes are made. The last one that's about it decides.
spec fn is_linked_after(
  stored: [Link],
  changes: [Change],
  assembly: Str,
  component: Str,
  day: Day,
) -> Bool {
  last = changes.last() else return is_linked(stored, assembly, component, day)
  if last is :link(link) and link.is_about(assembly, component, day) {
    return link.quantity is not none
  }

  is_linked_after(stored, changes[..changes.size - 1], assembly, component, day)
}

spec fn is_cycle_after(stored: [Link], changes: [Change], cycle: Cycle) -> Bool {
  cycle.parts.size > 0 and every at, part in cycle.parts {
    is_linked_after(stored, changes, part, cycle.after(at), cycle.day)
  }
}

// Makes all of the changes, in order, or none of them. Returns whether anything is different.
pub fn apply(edit store: Store, changes: [Change]) -> Bool {
  // Nothing is stored unless the search for cycles found none.
  claim before Store.commit(_, _) { cycles.find returned none }

  // Changes are only stored if they leave no cycle, on any day, that wasn't stored already.
  claim before Store.commit(_, _) {
    every stored: [Link], cycle: Cycle {
      if store_holds(stored) and is_cycle_after(stored, changes, cycle) { cycle.is_in(stored) }
    }
  }

  // Changes are only refused for a cycle that they really would leave.
  claim every stored: [Link] {
    if fails Refusal.cycle(cycle) and store_holds(stored) { is_cycle_after(stored, changes, cycle) }
  }

  var draft = Draft {}
  for at, change in changes {
    invariant every stored: [Link] {
      if store_holds(stored) { draft.is_after(stored, changes[..at]) }
    }

    draft.make(edit store, change)
  }

  if cycles.find(draft.links_above_new_ones(edit store)) is some(cycle) {
    // The ring is easier to follow if it starts at an assembly that the user named.
    start = cycle.parts.find_where(part => draft.extended.has(part))
      else panic("the stored links have no cycle")
    fail Refusal.cycle(cycle.starting_at(start))
  }

  batch = draft.batch(edit store)
  is_different = not batch.is_empty()

  // Even an empty batch is committed. A run that was killed may have made these same changes
  // visible without making them durable.
  store.commit(batch)
  is_different
}

// All that's known of a part.
type Entry { part: Part, users: Links }

fn stored_entry(edit store: Store, name: Str) -> Entry {
  Entry { part: catalog.part(edit store, name), users: catalog.users(edit store, name) }
}

// `entries` has the parts as the changes leave them. `extended` has the assemblies that were given
// a link.
type Draft { entries: Map<Text, Entry> = Map(), extended: Set<Text> = Set() }

// Whether the draft has a link. It takes what it hasn't loaded from the store.
spec fn Draft.has_link(self, stored: [Link], assembly: Str, component: Str, day: Day) -> Bool {
  if @entries.get(component) is some(entry) {
    is_used_by(entry.users, assembly, day)
  } else {
    is_linked(stored, assembly, component, day)
  }
}

// The draft has just the links that the changes leave, and knows each assembly that gained one.
spec fn Draft.is_after(self, stored: [Link], changes: [Change]) -> Bool {
  every assembly: Text, component: Text, day: Day {
    @has_link(stored, assembly, component, day)
        == is_linked_after(stored, changes, assembly, component, day)
      and if @has_link(stored, assembly, component, day) {
        is_linked(stored, assembly, component, day) or @extended.has(assembly)
      }
  }
}

spec fn Draft.has_cycle(self, stored: [Link], cycle: Cycle) -> Bool {
  cycle.parts.size > 0
    and every at, part in cycle.parts { @has_link(stored, part, cycle.after(at), cycle.day) }
}

fn Draft.load(edit self, edit store: Store, name: Str) {
  claim identical(@extended, old @extended)
  claim if succeeds { @entries.has(name) }
  claim every other: Text {
    if (old @entries).has(other) { @entries.has(other) }
  }

  claim every stored: [Link], assembly: Text, component: Text, day: Day {
    if store_holds(stored) {
      @has_link(stored, assembly, component, day)
        == (old self).has_link(stored, assembly, component, day)
    }
  }

  if not @entries.has(name) { @entries[name] = stored_entry(edit store, name) }
}

fn Draft.entry(self, name: Str) -> edit Entry {
  @entries.get(name) else panic("a part is loaded before it's changed")
}

fn Draft.make(edit self, edit store: Store, change: Change) {
  claim never fails Refusal.cycle(_)
  claim every name in old @extended { @extended.has(name) }
  claim if succeeds and change is :link(link) and link.quantity is not none {
    @extended.has(link.assembly)
  }

  claim every stored: [Link], assembly: Text, component: Text, day: Day {
    if succeeds and store_holds(stored) {
      @has_link(stored, assembly, component, day)
        == if change is :link(link) and link.is_about(assembly, component, day) {
          link.quantity is not none
        } else {
          (old self).has_link(stored, assembly, component, day)
        }
    }
  }

  match change {
    :link(link) => {
      @load(edit store, link.assembly)
      @load(edit store, link.component)
      @entry(link.assembly).set_component(link)
      set_link(edit @entry(link.component).users, link.assembly, link)
      if link.quantity is not none { @extended.add(link.assembly) }
    }
    :declare(name, declaration) => {
      @load(edit store, name)
      if @entry(name).part is :assembly(_) { fail Refusal.is_assembly(name) }
      @entry(name).part = :declared(declaration)
    }
    :withdraw(name) => {
      @load(edit store, name)
      if @entry(name).part is :declared(_) { @entry(name).part = :undeclared }
    }
  }
}

fn Entry.set_component(edit self, link: LinkChange) {
  if @part is :undeclared { @part = :assembly(Map()) }
  :assembly(components) = edit @part else {
    if link.quantity is not none { fail Refusal.is_declared(link.assembly) }
    return
  }

  set_link(edit components, link.component, link)
  if components.is_empty() { @part = :undeclared }
}

fn set_link(edit links: Links, other: Str, link: LinkChange) {
  claim every name: Text, day: Day {
    is_used_by(links, name, day)
      == if name == other and link.period.has(day) {
        link.quantity is not none
      } else {
        is_used_by(old links, name, day)
      }
  }

  edit schedule = links.get_or_insert(other, Schedule {})
  schedule.set(link.period, link.quantity)
  if schedule.spans.is_empty() { _ = links.swap_remove(other) }
}

// The stored links have no cycle, so any cycle runs through an assembly that was given a link, and
// all of its parts are above that one. Going up usually meets far fewer parts than going down.
fn Draft.links_above_new_ones(self, edit store: Store) -> List<Link> {
  claim every stored: [Link], cycle: Cycle {
    if succeeds
        and store_holds(stored)
        and @has_cycle(stored, cycle)
        and any part in cycle.parts { @extended.has(part) } {
      cycle.is_in(result)
    }
  }

  claim every stored: [Link], assembly: Text, component: Text, day: Day {
    if succeeds and store_holds(stored) and is_linked(result, assembly, component, day) {
      @has_link(stored, assembly, component, day)
    }
  }

  var links = List<Link>(), seen = @extended, pending = @extended.keys()
  while pending.pop() is some(component) {
    invariant every name in @extended { seen.has(name) }
    invariant every stored: [Link], assembly: Text, done: Text, day: Day {
      if store_holds(stored)
          and seen.has(done)
          and not pending.has(done)
          and @has_link(stored, assembly, done, day) {
        seen.has(assembly) and is_linked(links, assembly, done, day)
      }
    }

    invariant every stored: [Link], assembly: Text, done: Text, day: Day {
      if store_holds(stored) and is_linked(links, assembly, done, day) {
        @has_link(stored, assembly, done, day)
      }
    }

    users = @entries.get(component)?.users else catalog.users(edit store, component)
    add_links(edit links, component, users)
    add_unseen(edit seen, edit pending, users)
  }

  prove every stored: [Link], cycle: Cycle {
    if store_holds(stored)
        and @has_cycle(stored, cycle)
        and any part in cycle.parts { seen.has(part) } {
      every part in cycle.parts { seen.has(part) }
    }
  } by {
    ring_is_seen(cycle, seen)
  }

  links
}

fn add_links(edit links: List<Link>, component: Str, users: Links) {
  claim every assembly: Text, used: Text, day: Day {
    is_linked(links, assembly, used, day)
      == (is_linked(old links, assembly, used, day)
        or (used == component and is_used_by(users, assembly, day)))
  }

  for assembly, schedule in users {
    invariant every above: Text, used: Text, day: Day {
      is_linked(links, above, used, day)
        == (is_linked(old links, above, used, day)
          or (used == component and not _rest.has(above) and is_used_by(users, above, day)))
    }

    add_spans(edit links, assembly, component, schedule)
  }
}

fn add_spans(edit links: List<Link>, assembly: Str, component: Str, schedule: Schedule) {
  claim every above: Text, used: Text, day: Day {
    is_linked(links, above, used, day)
      == (is_linked(old links, above, used, day)
        or (above == assembly and used == component and schedule.covers(day)))
  }

  for at, span in schedule.spans {
    invariant every above: Text, used: Text, day: Day {
      is_linked(links, above, used, day)
        == (is_linked(old links, above, used, day)
          or (above == assembly
            and used == component
            and any done in schedule.spans[..at] { done.period.has(day) }))
    }

    links.push(Link { assembly, component, period: span.period })
  }
}

fn add_unseen(edit seen: Set<Text>, edit pending: List<Text>, users: Links) {
  claim every name: Text { seen.has(name) == ((old seen).has(name) or users.has(name)) }
  claim every name: Text {
    if (old pending).has(name) or (seen.has(name) and not (old seen).has(name)) {
      pending.has(name)
    }
  }

  for assembly, _ in users {
    if seen.add(assembly) { pending.push(assembly) }
  }
}

// A walk that goes on from each part to its users covers any ring that it meets.
proof fn ring_is_seen(cycle: Cycle, seen: Set<Text>) {
  require every at, part in cycle.parts {
    if seen.has(cycle.after(at)) { seen.has(part) }
  }

  require any part in cycle.parts { seen.has(part) }
  claim every part in cycle.parts { seen.has(part) }

  prove every at, part in cycle.parts {
    if seen.has(part) { seen.has(cycle.parts[0]) }
  } by {
    earlier_is_seen(cycle, seen, 0, at)
  }

  prove every at, part in cycle.parts { seen.has(part) } by {
    earlier_is_seen(cycle, seen, at, cycle.parts.size - 1)
  }
}

proof fn earlier_is_seen(cycle: Cycle, seen: Set<Text>, from: Int, to: Int) {
  require every at, part in cycle.parts {
    if seen.has(cycle.after(at)) { seen.has(part) }
  }

  require 0 <= from <= to < cycle.parts.size
  claim if seen.has(cycle.parts[to]) { seen.has(cycle.parts[from]) }

  if from < to { earlier_is_seen(cycle, seen, from, to - 1) }
}

// Returns the rows that differ from the stored ones.
fn Draft.batch(self, edit store: Store) -> Batch {
  var batch = Batch()
  for name, entry in @entries {
    // Equal maps in another order would have different bytes.
    stored = stored_entry(edit store, name)
    if entry == stored { continue }

    stored_rows = catalog.rows_for(name, stored.part, stored.users)
    rows = catalog.rows_for(name, entry.part, entry.users)
    for key, _ in stored_rows {
      if not rows.has(key) { batch[key] = none }
    }

    for key, value in take rows {
      if stored_rows.get(key) != value { batch[key] = value }
    }
  }

  batch
}
