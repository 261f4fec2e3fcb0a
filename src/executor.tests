import system { FakeDisk }
import ./changes { Change }
import ./planner { Direction }
import ./query { Question }
import ./samples { lead, link, store_with }
import ./substances { Substance }

with Fs, Disk, FileInfo, FileControl = FakeDisk.new()

const scope = Scope { substance: Substance("lead"), day: 0 }

fn cars() -> List<Change> {
  [
    link("car", "door", 4),
    link("van", "door", 5),
    link("door", "hinge", 2),
    link("hinge", "bolt", 3),
    link("hinge", "pin", 1),
    lead("bolt", 7),
  ]
}

fn ask(edit db: Store, vehicle: Str, direction: Direction? = none) -> query.Answer {
  query.answer(edit db, Question { scope, vehicles: [vehicle], direction, path_count: 9 })
}

test "a query reuses the assemblies that it shares with an earlier one, until the data changes" {
  var db = store_with(cars())
  first = ask(edit db, "car", :down)
  expect (first.work.evaluated, first.work.reused) == (5, 0)

  shared = ask(edit db, "van", :down)
  expect (shared.work.evaluated, shared.work.reused) == (1, 1)

  again = ask(edit db, "car", each(Direction.all))
  expect again.work.evaluated == 0 and again.totals == first.totals

  _ = changes.apply(edit db, [lead("bolt", 10)])
  changed = ask(edit db, "car")
  expect changed.work.reused == 0 and changed.totals[0].milligrams.decimal() == "240"
}

// Returns the totals that the car should have.
fn set_up() -> List<query.VehicleTotal> {
  var db = store_with(cars())
  totals = ask(edit db, "car").totals
  db.compact()
  totals
}

fn save_each_level(direction: Direction) {
  var db = store.open("db", :writing)
  plan = planner.plan(edit db, scope, ["car"], direction)
  _ = execute(edit db, scope, plan.parts.into_levels(), min_save: 1)
}

fn ask_again() -> query.Answer {
  var db = store.open("db", :reading)
  ask(edit db, "car", :down)
}

test "a query that loses power at any point carries on from its last saved level" {
  expected = set_up()
  Disk.power_loss_after = each(0..60)
  save_each_level(each(Direction.all)) catch _ {}
  Disk.restart(each(0..4))

  resumed = ask_again()
  expect resumed.totals == expected and [5, 3, 2, 1, 0].has(resumed.work.evaluated)
}

test "a level that can't be saved leaves those below it saved, and none above" {
  expected = set_up()
  var evaluated = Set<Int>()
  for failing in 0..60 {
    Fs.failing_changes = [failing]
    save_each_level(:down)
    Fs.failing_changes = []

    resumed = ask_again()
    expect resumed.totals == expected
    evaluated.add(resumed.work.evaluated)
    var db = store.open("db", :writing)
    db.compact()
  }

  expect evaluated == Set.of([5, 3, 2, 1, 0])
}

// The load wrote run 0, and each save writes the next.
test "a level is saved before the end once 10,000 parts are waiting" {
  (count, last_run) = each((9_999, "run-1"), (10_000, "run-2"))
  var db = store_with(List.filled_by(count, n => link("car", "part{n}", 1)))
  plan = planner.plan(edit db, scope, ["car"], :down)
  _ = execute(edit db, scope, plan.parts.into_levels())
  expect io.list_names("db").last() == last_run
}
