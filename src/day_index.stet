// Files rows by period, so that those in effect on a day are found without reading the others.
//
// It's an interval tree, laid out in keys. A period is cut at its pivot, which is the first of its
// days that a binary search of the calendar would try. Each side is filed under the pivot, in order
// of how far it reaches. So a day need only look under the two dozen pivots of the search for it,
// and there only at the rows that reach far enough.
import ./dates { Day, Period, first_day, last_day }
import ./storage/store { Store }

// Most periods have an open end. With a pivot at each end of the calendar, those have just one
// side.
const after_last_day = last_day + 1

fn pivot_of(period: Period) -> Int {
  // Each of the period's days looks under this pivot.
  claim every day: Day {
    if period.has(day) { is_pivot_for(result, day) }
  }

  if period.first == first_day { return first_day }
  if period.last == last_day { return after_last_day }
  first_tried(period, first_day + 1, last_day)
}

spec fn is_pivot_for(pivot: Int, day: Day) -> Bool {
  pivot == first_day or pivot == after_last_day or is_tried(pivot, day, first_day + 1, last_day)
}

spec fn is_tried(pivot: Int, day: Int, low: Int, high: Int) -> Bool {
  decreases max(high - low + 1, 0)

  middle = low + (high - low) / 2
  low <= day <= high
    and (pivot == middle
      or if day < middle {
        is_tried(pivot, day, low, middle - 1)
      } else {
        is_tried(pivot, day, middle + 1, high)
      })
}

fn first_tried(period: Period, low: Int, high: Int) -> Int {
  proved require low <= period.first and period.last <= high
  claim every day: Day {
    if period.has(day) { is_tried(result, day, low, high) }
  }

  middle = low + (high - low) / 2
  if period.last < middle { return first_tried(period, low, middle - 1) }
  if period.first > middle { return first_tried(period, middle + 1, high) }
  middle
}

// Returns the pivots of all the periods that have a day, once each.
fn pivots_for(day: Day) -> List<Int> {
  claim every pivot: Int { result.has(pivot) == is_pivot_for(pivot, day) }

  all_tried(day, first_day + 1, last_day) + [first_day, after_last_day]
}

fn all_tried(day: Day, low: Int, high: Int) -> List<Int> {
  claim every pivot: Int { result.has(pivot) == is_tried(pivot, day, low, high) }

  if day < low or day > high { return [] }
  middle = low + (high - low) / 2
  rest = if day < middle {
    all_tried(day, low, middle - 1)
  } else {
    all_tried(day, middle + 1, high)
  }

  rest + [middle]
}

// A key has the side of a pivot, the reach, and then a name. The pivot counts as after itself.
fn side(pivot: Int, day: Day) -> Text { "{pivot}{if day < pivot { "<" } else { ">" }}" }

fn reach(pivot: Int, day: Day) -> Text { (day - pivot).abs().zero_pad(reach_digits) }

const reach_digits = 7  // The calendar has 3,652,425 days.

// Returns the keys to store a row under. Each day of the period finds one, and other days none.
pub fn keys(prefix: Str, period: Period, name: Str) -> List<Text> {
  claim not result.is_empty()

  pivot = pivot_of(period)
  var ends = List<Day>()
  if period.first < pivot { ends.push(period.first) }
  if period.last >= pivot { ends.push(period.last) }
  ends.map(end => "{prefix}{side(pivot, end)}{reach(pivot, end)}{name}")
}

// Returns where each of a day's scans starts, as a prefix and a reach.
fn scans_for(edit store: Store, prefix: Str, day: Day) -> List<(Text, Text)> {
  var scans = List<(Text, Text)>()
  if not store.may_have_prefix(prefix) { return scans }
  for pivot in pivots_for(day) {
    under = prefix + side(pivot, day)
    if store.may_have_prefix(under) { scans.push((under, reach(pivot, day))) }
  }

  scans
}

// Visits the name and the value of each row whose period has the day.
pub fn scan<E>(edit store: Store, prefix: Str, day: Day, visit: fn(Str, [u8]) fails E) {
  for (under, from) in scans_for(edit store, prefix, day) {
    store.scan(under, (key, row) => visit(key[reach_digits..], row), from)
  }
}

// Roughly how many rows a scan would read.
pub fn estimate_rows(edit store: Store, prefix: Str, day: Day) -> Int {
  scans_for(edit store, prefix, day).sum(((under, from)) => store.estimate_rows(under, from))
}
