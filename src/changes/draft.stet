// The parts that some changes touch, held in memory until they're stored together.
part of changes

// A part's links, and what's to be done to its stored history. A history can be hundreds of times
// the size of the rows that it came from, so only one at a time is held in memory.
type Entry { components: Links, users: Links, revisions: List<Revision> = [] }

fn stored_entry(edit store: Store, name: Str) -> Entry {
  components = if take catalog.part(edit store, name) is :assembly(links) { links } else { Links() }
  Entry { components, users: catalog.users(edit store, name) }
}

// Returns the part as the changes leave it.
fn Entry.part(self, stored: Part) -> Part {
  if not @components.is_empty() { return :assembly(@components) }

  var history = if stored is :declared(earlier) { earlier } else { History() }
  for revision in @revisions { revision.apply_to(edit history) }
  if history.spans.is_empty() { :undeclared } else { :declared(history) }
}

// `entries` has each part that's touched, with its links as the changes leave them, and its
// revisions still to be made. `extended` has the assemblies that were given a link.
type Draft { entries: Map<Text, Entry> = Map(), extended: Set<Text> = Set() }

// Whether the draft has a link. It takes what it hasn't loaded from the store.
spec fn Draft.has_link(self, stored: [Link], assembly: Str, component: Str, day: Day) -> Bool {
  if @entries.get(component) is some(entry) {
    is_used_by(entry.users, assembly, day)
  } else {
    is_linked(stored, assembly, component, day)
  }
}

// The draft has just the links that the changes leave, and knows each assembly that gained one.
spec fn Draft.is_after(self, stored: [Link], changes: [Change]) -> Bool {
  every assembly: Text, component: Text, day: Day {
    @has_link(stored, assembly, component, day)
        == is_linked_after(stored, changes, assembly, component, day)
      and if @has_link(stored, assembly, component, day) {
        is_linked(stored, assembly, component, day) or @extended.has(assembly)
      }
  }
}

spec fn Draft.has_cycle(self, stored: [Link], cycle: Cycle) -> Bool {
  cycle.parts.size > 0
    and every at, part in cycle.parts { @has_link(stored, part, cycle.after(at), cycle.day) }
}

fn Draft.load(edit self, edit store: Store, name: Str) {
  claim identical(@extended, old @extended)
  claim if succeeds { @entries.has(name) }
  claim every other: Text {
    if (old @entries).has(other) { @entries.has(other) }
  }

  claim every stored: [Link], assembly: Text, component: Text, day: Day {
    if store_holds(stored) {
      @has_link(stored, assembly, component, day)
        == (old self).has_link(stored, assembly, component, day)
    }
  }

  if not @entries.has(name) { @entries[name] = stored_entry(edit store, name) }
}

fn Draft.entry(self, name: Str) -> edit Entry {
  @entries.get(name) else panic("a part is loaded before it's changed")
}

fn Draft.make(edit self, edit store: Store, change: Change) {
  claim never fails Refusal.cycle(_)
  claim every name in old @extended { @extended.has(name) }
  claim if succeeds and change is :link(link) and link.quantity is not none {
    @extended.has(link.assembly)
  }

  claim every stored: [Link], assembly: Text, component: Text, day: Day {
    if succeeds and store_holds(stored) {
      @has_link(stored, assembly, component, day)
        == if change is :link(link) and link.is_about(assembly, component, day) {
          link.quantity is not none
        } else {
          (old self).has_link(stored, assembly, component, day)
        }
    }
  }

  match change {
    :link(link) => {
      @load(edit store, link.assembly)
      @load(edit store, link.component)
      if link.quantity is not none
          and @entry(link.assembly).is_declared(edit store, link.assembly) {
        fail Refusal.is_declared(link.assembly)
      }

      set_link(edit @entry(link.assembly).components, link.component, link)
      set_link(edit @entry(link.component).users, link.assembly, link)
      if link.quantity is not none { @extended.add(link.assembly) }
    }
    :revise(name, revision) => {
      @load(edit store, name)
      @entry(name).revise(name, revision)
    }
  }
}

fn Entry.is_declared(self, edit store: Store, name: Str) -> Bool {
  @components.is_empty() and @part(catalog.part(edit store, name)) is :declared(_)
}

fn Entry.revise(edit self, name: Str, take revision: Revision) {
  if revision is not :withdrawal(_) and not @components.is_empty() {
    fail Refusal.is_assembly(name)
  }

  @revisions.push(revision)
}

fn set_link(edit links: Links, other: Str, link: LinkChange) {
  claim every name: Text, day: Day {
    is_used_by(links, name, day)
      == if name == other and link.period.has(day) {
        link.quantity is not none
      } else {
        is_used_by(old links, name, day)
      }
  }

  edit schedule = links.get_or_insert(other, Schedule {})
  schedule.set(link.period, link.quantity)
  if schedule.spans.is_empty() { _ = links.swap_remove(other) }
}

// Returns the rows that differ from the stored ones.
fn Draft.batch(self, edit store: Store) -> Batch {
  var batch = Batch()
  for name, entry in @entries {
    (stored_part, stored_users) = (catalog.part(edit store, name), catalog.users(edit store, name))
    part = entry.part(stored_part)

    // Equal maps in another order would have different bytes.
    if part == stored_part and entry.users == stored_users { continue }

    stored_rows = catalog.rows_for(name, stored_part, stored_users)
    rows = catalog.rows_for(name, part, entry.users)
    for key, _ in stored_rows {
      if not rows.has(key) { batch[key] = none }
    }

    for key, value in take rows {
      if stored_rows.get(key) != value { batch[key] = value }
    }
  }

  batch
}
