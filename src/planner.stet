// Finds the parts that decide a query's answer, by working down from the vehicles or up from the
// substance.
import ./catalog { Scope }
import ./dates { Day }
import ./rollup { Node, Quantity, Use }
import ./saved_levels
import ./storage/store { Store }
import ./subgraph { Subgraph }

pub type Direction = down | up

pub data Plan { direction: Direction, parts: Subgraph }

// Returns the parts at the other end of the links that are in effect on a day.
pub fn in_effect(links: catalog.Links, day: Day) -> List<(Text, Quantity)> {
  claim every name: Text, quantity: Quantity {
    result.has((name, quantity))
      == (links.get(name) is some(schedule) and schedule.quantity_on(day) == quantity)
  }

  links.filter_map((name, schedule) => (name, try schedule.quantity_on(day)))
}

// The plan has each vehicle, and each part of theirs that's neither clean nor below a saved one.
//
// One rare part can be in every assembly, so counts of rows don't tell which direction is cheaper.
// Unless one is `forced`, both walks are tried: the one that has read less takes the next step, and
// the first to finish is the plan. That reads about twice as much as the better one would alone.
pub fn plan(edit store: Store, scope: Scope, vehicles: [Text], forced: Direction? = none) -> Plan {
  var down = Walk {}, up = Walk { cost: catalog.estimate_sources(edit store, scope) }
  for vehicle in vehicles { _ = down.parts.reach(vehicle) }

  var has_up_started = false
  loop {
    direction: Direction = forced else if down.cost <= up.cost { :down } else { :up }
    match direction {
      :down if down.is_done() => return Plan { direction, parts: down.parts }
      :down => down.step_down(edit store, scope)
      :up if not has_up_started => {
        up.start_up(edit store, scope)
        has_up_started = true
      }
      :up if up.is_done() => {
        up.add_unreached(edit store, scope, vehicles)
        return Plan { direction, parts: up.parts }
      }
      :up => up.step_up(edit store, scope)
    }
  }
}

// The parts before `next` have been visited. `cost` counts the rows and links that were read.
type Walk { parts: Subgraph = Subgraph(), next: Size = 0, cost: Int = 0 }

fn Walk.is_done(self) -> Bool { @next == @parts.names.size }

// Returns false if no earlier query finished this part.
fn Walk.use_saved(edit self, edit store: Store, scope: Scope, number: Size) -> Bool {
  summary = saved_levels.get(edit store, scope, @parts.names[number]) else return false
  @parts.nodes[number] = :finished(summary)
  true
}

fn Walk.step_down(edit self, edit store: Store, scope: Scope) {
  if not @use_saved(edit store, scope, @next) {
    part = catalog.part(edit store, @parts.names[@next])
    if part is :assembly(links) { @cost += links.size }
    @parts.nodes[@next] = node_for(part, scope, components => {
      components.map(((name, quantity)) => Use { component: @parts.reach(name), quantity })
    })
  }

  @cost += 1
  @next += 1
}

fn node_for(part: catalog.Part, scope: Scope, uses: fn([(Text, Quantity)]) -> List<Use>) -> Node {
  // A part only has an amount of its own if the day's declaration is whole or names the substance.
  claim result is not :finished(_)
  claim (result is :known(_))
    == (part is :declared(history)
      and history.on(scope.day) is some(declaration)
      and declaration.speaks_for(scope.substance))
  claim if part is :declared(history)
      and history.on(scope.day) is some(declaration)
      and result is :known(amount) {
    amount.value() == declaration.declared_amount(scope.substance)
  }

  // Any other part is unknown, unless it has a component on the day.
  claim (result is :assembly(_))
    == (part is :assembly(links) and any _, schedule in links { schedule.covers(scope.day) })

  match part {
    :undeclared => :unknown
    :declared(history) => {
      declaration = history.on(scope.day) else return :unknown
      amount = declaration.amount_of(scope.substance) else return :unknown
      :known(amount)
    }
    :assembly(links) => {
      // A parts list that has nothing for the day says nothing about what's in the part.
      components = in_effect(links, scope.day)
      if components.is_empty() { :unknown } else { :assembly(uses(components)) }
    }
  }
}

// An unknown part may hold any substance, so the walk up starts from those too. Whatever it
// doesn't reach is then clean.
fn Walk.start_up(edit self, edit store: Store, scope: Scope) {
  for name, milligrams in take catalog.parts_containing(edit store, scope) {
    number = @parts.reach(name)
    @parts.nodes[number] = :known(milligrams)
  }

  for name in catalog.blank_parts(store, scope.day) { _ = @parts.reach(name) }
  for name in catalog.parts_not_wholly_declared(edit store, scope.day) {
    // It may have a partial declaration that names the substance.
    if node_for(catalog.part(edit store, name), scope, _ => []) is :unknown {
      _ = @parts.reach(name)
    }
  }
}

fn Walk.step_up(edit self, edit store: Store, scope: Scope) {
  _ = @use_saved(edit store, scope, @next)
  users = catalog.users(edit store, @parts.names[@next])
  @cost += 1 + users.size
  for (name, quantity) in in_effect(users, scope.day) {
    number = @parts.reach(name)
    use = Use { component: @next, quantity }
    if edit @parts.nodes[number] is :assembly(uses) {
      uses.push(use)
    } else if @parts.nodes[number] is not :finished(_) {
      @parts.nodes[number] = :assembly([use])
    }
  }

  @next += 1
}

// Adds the vehicles that the walk up didn't reach. Their components are all clean, but a part that
// was asked about by name may itself be unknown on a day when nothing uses it.
fn Walk.add_unreached(edit self, edit store: Store, scope: Scope, vehicles: [Text]) {
  for vehicle in vehicles {
    if @parts.has(vehicle) { continue }
    number = @parts.reach(vehicle)
    if @use_saved(edit store, scope, number) { continue }
    @parts.nodes[number] = node_for(catalog.part(edit store, vehicle), scope, _ => [])
  }
}
