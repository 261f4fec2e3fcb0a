// Every change to parts lists and declarations goes through `apply`.
import ./catalog { Declaration, Links, Name, Part }
import ./cycles
import ./dates { Period, Schedule }
import ./rollup { Quantity }
import ./storage/store { Batch, Store }

// With no quantity, the assembly stops using the component for the period.
pub data LinkChange { assembly: Name, component: Name, period: Period, quantity: Quantity? }

pub type Change = link(LinkChange) | declare(Name, Declaration) | withdraw(Name)

pub type Refusal = cycle(cycles.Cycle) | is_declared(Text) | is_assembly(Text)

pub fn Refusal.describe(self) -> Text {
  match self {
    :cycle(cycle) => {
      ring = (cycle.parts + [cycle.parts[0]]).join(" > ")
      when = if cycle.day == dates.first_day { "" } else { " on {dates.day_text(cycle.day)}" }
      "{cycle.parts[0]} would contain itself{when}: {ring}"
    }
    :is_declared(name) => "{name} is a declared basic part, so it can't have components"
    :is_assembly(name) => "{name} has a parts list, so it can't be declared"
  }
}

// Makes all of the changes, in order, or none of them. Returns whether anything is different.
pub fn apply(edit store: Store, changes: [Change]) -> Bool {
  // Nothing is stored unless the search for cycles found none.
  claim before Store.commit(_, _) { cycles.find returned none }

  var draft = Draft {}
  for change in changes { draft.make(edit store, change) }
  if cycles.find(draft.links_above_new_ones(edit store)) is some(cycle) {
    // The ring is easier to follow if it starts at an assembly that the user named.
    start = cycle.parts.find_where(part => draft.extended.has(part))
      else panic("the stored links have no cycle")
    fail Refusal.cycle(cycles.Cycle { ..cycle, parts: cycle.parts[start..] + cycle.parts[..start] })
  }

  batch = draft.batch(edit store)
  is_different = not batch.is_empty()

  // Even an empty batch is committed. A run that was killed may have made these same changes
  // visible without making them durable.
  store.commit(batch)
  is_different
}

// All that's known of a part.
type Entry { part: Part, users: Links }

fn stored_entry(edit store: Store, name: Str) -> Entry {
  Entry { part: catalog.part(edit store, name), users: catalog.users(edit store, name) }
}

// `entries` has the parts as the changes leave them. `extended` has the assemblies that were given
// a link.
type Draft { entries: Map<Text, Entry> = Map(), extended: Set<Text> = Set() }

fn Draft.load(edit self, edit store: Store, name: Str) {
  if not @entries.has(name) { @entries[name] = stored_entry(edit store, name) }
}

fn Draft.entry(self, name: Str) -> edit Entry {
  @entries.get(name) else panic("a part is loaded before it's changed")
}

fn Draft.make(edit self, edit store: Store, change: Change) {
  match change {
    :link(link) => {
      @load(edit store, link.assembly)
      @load(edit store, link.component)
      @entry(link.assembly).set_component(link)
      set_link(edit @entry(link.component).users, link.assembly, link)
      if link.quantity is not none { @extended.add(link.assembly) }
    }
    :declare(name, declaration) => {
      @load(edit store, name)
      if @entry(name).part is :assembly(_) { fail Refusal.is_assembly(name) }
      @entry(name).part = :declared(declaration)
    }
    :withdraw(name) => {
      @load(edit store, name)
      if @entry(name).part is :declared(_) { @entry(name).part = :undeclared }
    }
  }
}

fn Entry.set_component(edit self, link: LinkChange) {
  if @part is :undeclared { @part = :assembly(Map()) }
  :assembly(components) = edit @part else {
    if link.quantity is not none { fail Refusal.is_declared(link.assembly) }
    return
  }

  set_link(edit components, link.component, link)
  if components.is_empty() { @part = :undeclared }
}

fn set_link(edit links: Links, other: Str, link: LinkChange) {
  edit schedule = links.get_or_insert(other, Schedule {})
  schedule.set(link.period, link.quantity)
  if schedule.spans.is_empty() { _ = links.swap_remove(other) }
}

// The stored links have no cycle, so any cycle runs through an assembly that was given a link, and
// all of its parts are above that one. Going up usually meets far fewer parts than going down.
fn Draft.links_above_new_ones(self, edit store: Store) -> List<cycles.Link> {
  var links = List<cycles.Link>(), seen = @extended, pending = @extended.keys()
  while pending.pop() is some(component) {
    users = @entries.get(component)?.users else catalog.users(edit store, component)
    for assembly, schedule in users {
      for span in schedule.spans {
        links.push(cycles.Link { assembly, component, period: span.period })
      }

      if seen.add(assembly) { pending.push(assembly) }
    }
  }

  links
}

// Returns the rows that differ from the stored ones.
fn Draft.batch(self, edit store: Store) -> Batch {
  var batch = Batch()
  for name, entry in @entries {
    // Equal maps in another order would have different bytes.
    stored = stored_entry(edit store, name)
    if entry == stored { continue }

    stored_rows = catalog.rows_for(name, stored.part, stored.users)
    rows = catalog.rows_for(name, entry.part, entry.users)
    for key, _ in stored_rows {
      if not rows.has(key) { batch[key] = none }
    }

    for key, value in take rows {
      if stored_rows.get(key) != value { batch[key] = value }
    }
  }

  batch
}
