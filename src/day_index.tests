import system { FakeDisk }
import ./samples { store_with }
import ./storage/store { Batch }

with Fs, Disk, FileInfo, FileControl = FakeDisk.new()

// Each period's name is its position.
fn store_of(periods: [Period]) -> Store {
  var db = store_with([]), batch = Batch()
  for at, period in periods {
    for key in keys("index\t", period, "{at}") { batch[key] = List<u8>() }
  }

  db.commit(batch)
  db
}

fn found_on(edit db: Store, day: Day) -> List<Int> {
  var found = List<Int>()
  scan(edit db, "index\t", day, (name, _) => found.push(name.to_int() else panic("it's a number")))
  found.sorted()
}

fn check_days(periods: [Period], days: [Int]) {
  var db = store_of(periods)
  for day in days.filter_map(number => Day.of(number)) {
    expect found_on(edit db, day)
      == List.filled_by(periods.size, at => at).filter(at => periods[at].has(day))
  }
}

test "a day finds each period that has it once, and no other" (ends: List<(Day, Day)>, day: Day) {
  periods = ends.map(((a, b)) => Period { first: min(a, b), last: max(a, b) })
  var days: List<Int> = [day]
  for period in periods {
    for edge in [Int(period.first), pivot_of(period), period.last + 1] {
      days.extend([edge - 1, edge])
    }
  }

  check_days(periods, days)
}

test "so it does among all the periods between a few days, wherever those are in the calendar" {
  start =
    each(first_day + 1, 20_800, pivot_of(Period { first: 0, last: last_day - 1 }) - 4, last_day - 9)
  days: List<Int> = [first_day] + List.filled_by(9, n => start + n) + [last_day]
  var periods = List<Period>()
  for at, first in days {
    for last in days[at..] { periods.push(Period { first, last }) }
  }

  check_days(periods, days)
}

test "the periods that miss a day aren't read, however near they come" {
  var periods: List<Period> = [Period { first: 20_000, last: 20_000 }]
  for n in 1..=5000 {
    periods.extend([Period { last: 20_000 - n }, Period { first: 20_000 + n }])
    periods.extend([
      Period { first: 9, last: 20_000 - n },
      Period { first: 20_000 + n, last: 40_000 },
    ])
  }

  var db = store_of(periods)
  Fs.failing_calls = [40]
  expect found_on(edit db, 20_000) == [0] and estimate_rows(edit db, "index\t", 20_000) == 0
  expect estimate_rows(edit db, "index\t", 10) > 8000
}
