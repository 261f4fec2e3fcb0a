// Answers how much of a substance is in each vehicle.
import big { Nat }
import ./catalog { Scope }
import ./executor
import ./explain { Contribution, Explainer, UnknownPart }
import ./planner { Direction }
import ./rollup { sum_over, unknowns_are_counted }
import ./storage/store { Store }
import ./subgraph { Subgraph }

// With no vehicles named, it's about all that there are on the day. With no direction, the
// planner chooses.
pub data Question {
  scope: Scope,
  vehicles: List<Text> = [],
  direction: Direction? = none,
  path_count: Size = 0,
}

// If it has unknown pieces, the total is only a lower bound, and `unknown_parts` says what they
// are.
pub data VehicleTotal {
  vehicle: Text,
  milligrams: Nat,
  unknown_pieces: Nat,
  paths: List<Contribution>,
  unknown_parts: List<UnknownPart>,
}

pub fn VehicleTotal.is_complete(self) -> Bool {
  claim result == (@unknown_pieces.value() == 0)

  @unknown_pieces.is_zero()
}

// How an answer was worked out. `reused` counts the parts that came from saved levels.
pub data Work { direction: Direction, evaluated: Size, reused: Size, levels: Size }

// A substance that no part is declared to contain may have been mistyped.
pub data Answer { totals: List<VehicleTotal>, is_substance_present: Bool, work: Work }

// The plan has the vehicle, and its numbers are the sums over every path down from it there.
spec fn VehicleTotal.is_right_for(self, parts: Subgraph) -> Bool {
  parts.names.has(@vehicle) and every number, name in parts.names {
    if name == @vehicle {
      @milligrams.value() == sum_over(parts.routes(number), :milligrams)
        and @unknown_pieces.value() == sum_over(parts.routes(number), :unknown_pieces)
    }
  }
}

spec fn VehicleTotal.shows_unknowns_of(self, parts: Subgraph) -> Bool {
  every number, name in parts.names {
    if name == @vehicle {
      @is_complete() == not parts.routes(number).any(route => route.ends_in_unknown())
    }
  }
}

pub fn answer(edit store: Store, question: Question) -> Answer {
  // Each total is the sum over every path in the plan.
  claim if succeeds {
    any planner.plan(_, scope, _, _) returned plan {
      scope == question.scope and every total in result.totals { total.is_right_for(plan.parts) }
    }
  }

  // A vehicle is complete just when no path in the plan leads from it to an unknown part.
  claim if succeeds {
    any planner.plan(_, _, _, _) returned plan {
      every total in result.totals { total.shows_unknowns_of(plan.parts) }
    }
  }

  // An incomplete total comes with a list of its unknown parts, and a complete one doesn't.
  claim if succeeds {
    every total in result.totals { total.unknown_parts.is_empty() == total.is_complete() }
  }

  // Each vehicle that was named gets its total.
  claim if succeeds and not question.vehicles.is_empty() {
    result.totals.map(total => total.vehicle) == question.vehicles
  }

  for vehicle in question.vehicles { catalog.check_exists(edit store, vehicle) }
  vehicles = if question.vehicles.is_empty() {
    catalog.vehicles(store, question.scope.day)
  } else {
    question.vehicles
  }

  plan = planner.plan(edit store, question.scope, vehicles, question.direction)
  prove every number in 0..plan.parts.names.size {
    (sum_over(plan.parts.routes(number), :unknown_pieces) > 0)
      == plan.parts.routes(number).any(route => route.ends_in_unknown())
  } by {
    unknowns_are_counted(plan.parts.routes(number))
  }

  levels = plan.parts.into_levels()
  reused = levels.nodes.count(node => node is :finished(_))
  work = Work {
    direction: plan.direction,
    evaluated: levels.nodes.size - reused,
    reused,
    levels: levels.ends.size,
  }

  var explainer = Explainer(question.scope, executor.execute(edit store, question.scope, levels))
  spec summaries = explainer.summaries
  unknowns = explainer.count_unknowns(edit store, vehicles)
  var totals = List<VehicleTotal>()
  for at, vehicle in vehicles {
    invariant identical(explainer.summaries, summaries)
    invariant totals.size == at
    invariant every total in totals { total.unknown_parts.is_empty() == total.is_complete() }
    invariant every i, total in totals {
      total.vehicle == vehicles[i]
        and summaries.get(total.vehicle) is some(summary)
        and total.milligrams == summary.milligrams
        and total.unknown_pieces == summary.unknown_pieces
    }

    summary = explainer.summary(vehicle)
    totals.push(VehicleTotal {
      vehicle,
      milligrams: summary.milligrams,
      unknown_pieces: summary.unknown_pieces,
      paths: explainer.heaviest_paths(edit store, vehicle, question.path_count),
      unknown_parts: explainer.unknown_parts(unknowns, vehicle),
    })
  }

  is_substance_present = totals.any(total => not total.milligrams.is_zero())
    or catalog.is_in_any_part(edit store, question.scope.substance)
  Answer { totals, is_substance_present, work }
}
