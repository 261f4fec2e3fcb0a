// Answers how much of a substance is in each vehicle.
import big { Nat }
import ./catalog
import ./executor
import ./planner { Scope }
import ./storage/store { Store }

// With no vehicles named, it's about all that there are on the day.
pub data Question { scope: Scope, vehicles: List<Text> = [] }

pub data VehicleTotal { vehicle: Text, milligrams: Nat, is_complete: Bool }

pub data Answer { totals: List<VehicleTotal> }

pub fn answer(edit store: Store, question: Question) -> Answer {
  for vehicle in question.vehicles { catalog.check_known(edit store, vehicle) }
  vehicles = if question.vehicles.is_empty() {
    catalog.vehicles(store, question.scope.day)
  } else {
    question.vehicles
  }

  summaries = executor.execute(planner.plan(edit store, question.scope, vehicles).into_levels())
  totals = vehicles.map(vehicle => {
    summary = summaries.get(vehicle) else panic("a plan has each vehicle")
    VehicleTotal { vehicle, milligrams: summary.milligrams, is_complete: summary.is_complete() }
  })

  Answer { totals }
}
