// Takes the same steps in a store and in the model, and compares their rows, refusals and answers.
import ./catalog { Links, Scope }
import ./changes { Change, Refusal, apply }
import ./dates { Day }
import ./declarations { Declaration }
import ./histories { History }
import ./model { DayId, Edit, Model, PartId, Spelling, all_parts, name_of }
import ./planner { Direction }
import ./query { Answer, Question, VehicleTotal, answer }
import ./rollup
import ./samples { change_for, store_with }
import ./storage/store { Store }
import ./substances { Substance }

pub type Step = load(List<Edit>) | ask(Ask) | compact

pub fn compare_with_model(steps: [Step]) {
  var db = store_with([]), expected = Model {}
  for step in steps {
    match step {
      :load(load) => load_both(edit db, edit expected, load)
      :ask(ask) => ask_both(edit db, expected, ask)
      :compact => db.compact()
    }
  }
}

pub fn load_both(edit db: Store, edit expected: Model, load: [Edit]) {
  wanted = load.map(change_for)
  match expected.after(load) {
    :stored(next) => {
      expect apply(edit db, wanted) == (next != expected)
      expected = next
    }
    :is_declared(part) => expect refusal_of(edit db, wanted) == :is_declared(name_of(part))
    :is_assembly(part) => expect refusal_of(edit db, wanted) == :is_assembly(name_of(part))
    :cycle(refused, day) => {
      :cycle(cycle) = refusal_of(edit db, wanted) else panic("the load makes a cycle")
      expect cycle.day == day and not cycle.parts.is_empty()

      links = refused.quantities.keys().map(((a, b, on)) => (name_of(a), name_of(b), Int(on)))
      for at, part in cycle.parts {
        expect links.has((part, cycle.parts[(at + 1) % cycle.parts.size], day))
      }
    }
  }

  expect_same_rows(edit db, expected)
}

fn refusal_of(edit db: Store, wanted: [Change]) -> Refusal? {
  _ = apply(edit db, wanted) catch Refusal(refusal) { return refusal }
  none
}

pub fn expect_same_rows(edit db: Store, expected: Model) {
  for part in all_parts() { expect_same_part(edit db, expected, part) }
  expect_same_indexes(edit db, expected)
}

// Each link is stored twice: with its assembly, and with its component.
fn expect_same_part(edit db: Store, expected: Model, part: PartId) {
  stored = catalog.part(edit db, name_of(part))
  users = catalog.users(edit db, name_of(part))
  components = if stored is :assembly(links) { links } else { Links() }
  expect catalog.has(edit db, name_of(part)) == expected.has(part)
  expect (stored is :declared(_)) == expected.is_declared(part)
  history = if stored is :declared(declared) { declared } else { History() }
  for day in 0..model.day_count {
    expect history.on(day) == expected.declarations.get((part, day)).map(declared => Declaration {
      kind: if declared.is_whole { :whole } else { :partial },
      amounts: Map.of_pairs(
        declared.amounts.map((spelling, mg) => (Text(spelling.written), rollup.Milligrams(mg)))
      ),
    })
  }

  for other in all_parts() {
    for day in 0..model.day_count {
      expect (components.get(name_of(other))?.quantity_on(day) else 0)
        == (expected.quantities.get((part, other, day)) else 0)
      expect (users.get(name_of(other))?.quantity_on(day) else 0)
        == (expected.quantities.get((other, part, day)) else 0)
    }
  }
}

fn expect_same_indexes(edit db: Store, expected: Model) {
  for day in 0..model.day_count {
    vehicles = all_parts().filter(part => expected.is_vehicle(part, day))
    blank = all_parts().filter(part => expected.is_blank(part, day))
    expect catalog.vehicles(db, day) == vehicles.map(name_of)
    expect catalog.blank_parts(db, day) == blank.map(name_of)
    expect catalog.parts_not_wholly_declared(edit db, day).sorted()
      == all_parts().filter(part => expected.is_not_wholly_declared(part, day)).map(name_of)
  }

  for spelling in Spelling.all {
    expect catalog.is_in_any_part(edit db, Substance(spelling.written))
      == expected.is_in_any_part(spelling.substance)
    for day in 0..model.day_count {
      var sources = List<(Text, Text)>()
      for part in all_parts() {
        milligrams = expected.milligrams(part, spelling.substance, day) else 0
        if milligrams > 0 { sources.push((name_of(part), "{milligrams}")) }
      }

      expect indexed(edit db, spelling.written, day) == sources
    }
  }
}

pub fn indexed(edit db: Store, spelling: Str, day: Day = 0) -> List<(Text, Text)> {
  parts = catalog.parts_containing(edit db, Scope { substance: Substance(spelling), day })
  parts.map((name, milligrams) => (name, milligrams.decimal())).sorted()
}

// Asks about some parts, or with none about all the vehicles.
pub data Ask {
  parts: List<PartId>,
  spelling: Spelling,
  day: DayId,
  direction: Direction?,
  path_count: u8,
}

fn ask_both(edit db: Store, expected: Model, ask: Ask) {
  question = Question {
    scope: Scope { substance: Substance(ask.spelling.written), day: ask.day },
    vehicles: ask.parts.map(name_of),
    direction: ask.direction,
    path_count: ask.path_count,
  }

  if not ask.parts.all(part => expected.has(part)) {
    expect answer(edit db, question) fails catalog.NoSuchPart { .. }
    return
  }

  vehicles = all_parts().filter(part => expected.is_vehicle(part, ask.day))
  parts = if ask.parts.is_empty() { vehicles } else { ask.parts }
  Answer { totals, is_substance_present, .. } = answer(edit db, question)
  expect is_substance_present == expected.is_in_any_part(ask.spelling.substance)
  expect totals.map(total => total.vehicle) == parts.map(name_of)
  for at, part in parts {
    paths = expected.paths(part, ask.spelling.substance, ask.day)
    check_total(totals[at], paths, expected, ask.day)
    check_paths(totals[at], paths, ask.path_count)
  }
}

fn check_total(total: VehicleTotal, paths: [model.Path], expected: Model, day: DayId) {
  expect total.milligrams.decimal() == "{paths.sum(path => path.milligrams else 0)}"

  unknown = paths.filter(path => path.milligrams is none)
  expect total.is_complete() == unknown.is_empty()
  expect total.unknown_pieces.decimal() == "{unknown.sum(path => path.pieces)}"

  var listed = List<Text>()
  for part in 0..model.part_count {
    ending_here = unknown.filter(path => path.parts.last() == part)
    pieces = ending_here.sum(path => path.pieces)
    if pieces > 0 {
      listed.push("{pieces} {name_of(part)} {expected.why_unknown(part, day)}")
    }
  }

  expect total.unknown_parts.map(each => "{each.pieces} {each.part} {each.reason.name}") == listed
}

// The spec doesn't say which of several equal paths to list.
fn check_paths(total: VehicleTotal, paths: [model.Path], count: Size) {
  weights = paths.filter_map(path => path.milligrams).filter(weight => weight > 0)
  heaviest = weights.sorted().reversed().first_items(count).map(weight => "{weight}")
  expect total.paths.map(path => "{path.milligrams}") == heaviest

  for listed in total.paths {
    expect total.paths.count(other => other == listed) == 1
    names = [total.vehicle] + listed.steps.map(step => step.part)
    real = paths.first_where(path => path.parts.map(name_of) == names) else panic("no such path")
    var pieces = 1
    for step in listed.steps { pieces *= step.quantity }
    expect pieces == real.pieces and listed.milligrams.decimal().to_int() == real.milligrams
  }
}
