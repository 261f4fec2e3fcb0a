// Damage to a store that has several files of many blocks, where a query reads only some of them.
import io
import system { FakeDisk }
import ./catalog { Scope }
import ./changes { Change }
import ./planner { Direction }
import ./query { Question, VehicleTotal }
import ./samples { lead, link, store_with, withdraw }
import ./storage/runs { Damaged }
import ./storage/store { DerivedFault }
import ./substances { Substance }

with Fs, Disk, FileInfo, FileControl = FakeDisk.new()

const scope = Scope { substance: Substance("lead"), day: 0 }

// Long names make a few parts fill several blocks.
fn part_name(n: Int) -> Text { "part{n}".pad_end(400, '-') }

// Leaves two runs of facts, of which the newer hides rows of the older, and one of saved levels.
// Those cover the door, but not the car.
fn set_up() {
  var first: List<Change> = [link("car", "door", 4), link("car", "seat", 2)]
  for n in 0..24 {
    first.push(link(if n < 16 { "door" } else { "seat" }, part_name(n), 1))
    if n % 8 > 0 { first.push(lead(part_name(n), n)) }
  }

  var db = store_with(first)
  _ = changes.apply(edit db, [lead(part_name(17), 100), withdraw(part_name(18))])
  _ = query.answer(edit db, Question { scope, vehicles: ["door"], direction: :down })
  expect io.list_names("db") == ["manifest", "queue", "run-0", "run-1", "run-2"]
}

fn totals(direction: Direction) -> List<VehicleTotal> {
  var db = store.open("db", :reading)
  query.answer(edit db, Question { scope, direction, path_count: 99 }).totals
}

fn compact() {
  var db = store.open("db", :writing)
  db.compact()
}

test "damage to any block gives an error or the right answer, and compact doesn't hide it" {
  set_up()
  right = totals(:down)
  name = each("run-0", "run-1", "run-2")
  whole = io.read("db/{name}")
  for at in 0..whole.size by 1500 {
    var flipped = copy whole
    flipped[at] ^= 1
    Fs.files["db/{name}"] = flipped
    for direction in Direction.all {
      found = totals(direction) catch failure {
        match failure {
          Damaged(damaged) => expect damaged.file == "db/{name}" and name != "run-2"
          DerivedFault(:damaged(damaged)) => expect damaged.file == "db/{name}" and name == "run-2"
          else => panic("the failure is for damage")
        }

        continue
      }

      expect found == right
    }

    if name != "run-2" { expect compact() fails Damaged { .. } }
  }

  // Saved levels can be made again.
  if name == "run-2" {
    compact()
    expect totals(:up) == right
  }
}

test "a run that's missing, or has another's contents, is an error" {
  set_up()
  name = each("run-0", "run-1", "run-2")
  other = if name == "run-0" { "run-1" } else { "run-0" }
  Fs.files["db/{name}"] = io.read("db/{other}")
  if name == "run-2" {
    expect totals(:down) fails DerivedFault.damaged(_)
    io.remove("db/{name}")
    expect totals(:down) fails DerivedFault.unreadable(io.Error { reason: :missing, .. })
  } else {
    expect totals(:down) fails Damaged { .. }
    io.remove("db/{name}")
    expect totals(:down) fails io.Error { reason: :missing, .. }
  }
}

test "a read that fails is an error, and never a smaller total" {
  set_up()
  direction = each(Direction.all)
  right = totals(direction)
  for failing in 0..200 {
    Fs.failing_calls = [failing]
    found = totals(direction) catch failure {
      expect failure is io.Error(_) | DerivedFault(:unreadable(_))
      continue
    }

    expect found == right

    // The query ended before the call that was to fail, so each of its calls has been tried.
    if not Fs.failing_calls.is_empty() { return }
  }

  panic("a query makes under 200 calls")
}
