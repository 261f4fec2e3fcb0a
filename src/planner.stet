// Finds the parts that decide a query's answer.
import ./catalog
import ./dates { Day }
import ./rollup { Node, Quantity, Use }
import ./storage/store { Store }
import ./subgraph { Subgraph }

// What a total is a total of.
pub data Scope { substance: Text, day: Day }

// Returns the parts at the other end of the links that are in effect on a day.
pub fn in_effect(links: catalog.Links, day: Day) -> List<(Text, Quantity)> {
  links.filter_map((name, schedule) => (name, try schedule.quantity_on(day)))
}

// Returns every part in the vehicles.
pub fn plan(edit store: Store, scope: Scope, vehicles: [Text]) -> Subgraph {
  var parts = Subgraph(), next = 0
  for vehicle in vehicles { _ = parts.reach(vehicle) }
  while next < parts.names.size {
    part = catalog.part(edit store, parts.names[next])
    parts.nodes[next] = node_for(part, scope, edit parts)
    next += 1
  }

  parts
}

fn node_for(part: catalog.Part, scope: Scope, edit parts: Subgraph) -> Node {
  match part {
    :undeclared => :undeclared
    :declared(declaration) => :declared(declaration.get(scope.substance) else 0)
    :assembly(links) => {
      // A parts list that has nothing for the day says nothing about what's in the part.
      components = in_effect(links, scope.day)
      if components.is_empty() { return :undeclared }
      :assembly(components.map(((name, quantity)) => Use {
        component: parts.reach(name),
        quantity,
      }))
    }
  }
}
