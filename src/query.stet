// Answers how much of a substance is in each vehicle.
import big { Nat }
import ./catalog
import ./executor
import ./planner { Direction, Scope }
import ./storage/store { Store }

// With no vehicles named, it's about all that there are on the day. With no direction, the
// planner chooses.
pub data Question { scope: Scope, vehicles: List<Text> = [], direction: Direction? = none }

pub data VehicleTotal { vehicle: Text, milligrams: Nat, is_complete: Bool }

// How an answer was worked out.
pub data Work { direction: Direction, evaluated: Size, levels: Size }

pub data Answer { totals: List<VehicleTotal>, work: Work }

pub fn answer(edit store: Store, question: Question) -> Answer {
  for vehicle in question.vehicles { catalog.check_known(edit store, vehicle) }
  vehicles = if question.vehicles.is_empty() {
    catalog.vehicles(store, question.scope.day)
  } else {
    question.vehicles
  }

  plan = planner.plan(edit store, question.scope, vehicles, question.direction)
  levels = plan.parts.into_levels()
  work = Work { direction: plan.direction, evaluated: levels.nodes.size, levels: levels.ends.size }
  summaries = executor.execute(levels)
  totals = vehicles.map(vehicle => {
    summary = summaries.get(vehicle) else panic("a plan has each vehicle")
    VehicleTotal { vehicle, milligrams: summary.milligrams, is_complete: summary.is_complete() }
  })

  Answer { totals, work }
}
