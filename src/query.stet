// Answers how much of a substance is in each vehicle.
import big { Nat }
import ./catalog { Scope }
import ./executor
import ./explain { Contribution, Explainer, Missing }
import ./planner { Direction }
import ./storage/store { Store }

// With no vehicles named, it's about all that there are on the day. With no direction, the
// planner chooses.
pub data Question {
  scope: Scope,
  vehicles: List<Text> = [],
  direction: Direction? = none,
  path_count: Size = 0,
}

// If anything is `missing`, the total is only a lower bound.
pub data VehicleTotal {
  vehicle: Text,
  milligrams: Nat,
  paths: List<Contribution>,
  missing: List<Missing>,
}

// How an answer was worked out. `reused` counts the parts that came from saved levels.
pub data Work { direction: Direction, evaluated: Size, reused: Size, levels: Size }

// A substance that no part is declared to contain may have been mistyped.
pub data Answer { totals: List<VehicleTotal>, is_substance_known: Bool, work: Work }

pub fn answer(edit store: Store, question: Question) -> Answer {
  for vehicle in question.vehicles { catalog.check_known(edit store, vehicle) }
  vehicles = if question.vehicles.is_empty() {
    catalog.vehicles(store, question.scope.day)
  } else {
    question.vehicles
  }

  plan = planner.plan(edit store, question.scope, vehicles, question.direction)
  levels = plan.parts.into_levels()
  reused = levels.nodes.count(node => node is :finished(_))
  work = Work {
    direction: plan.direction,
    evaluated: levels.nodes.size - reused,
    reused,
    levels: levels.ends.size,
  }

  var explainer = Explainer(question.scope, executor.execute(edit store, question.scope, levels))
  totals = vehicles.map(vehicle => {
    VehicleTotal {
      vehicle,
      milligrams: explainer.summary(vehicle).milligrams,
      paths: explainer.heaviest_paths(edit store, vehicle, question.path_count),
      missing: explainer.missing(edit store, vehicle),
    }
  })

  is_substance_known = totals.any(total => not total.milligrams.is_zero())
    or not catalog.parts_containing(store, question.scope.substance).is_empty()
  Answer { totals, is_substance_known, work }
}
