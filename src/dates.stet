// Days, and periods of them.
import time

pub type Day = time.DayNumber

pub const first_day: Day = -719_528  // 0000-01-01
pub const last_day: Day = 2_932_896  // 9999-12-31

pub fn day_text(day: Day) -> Text { "{time.Date.from_day_number(day)}" }

// It includes both ends, and by default is all of time.
pub data Period { first: Day = first_day, last: Day = last_day } where first <= last

// A missing end is open. Returns none if the period would end before it starts.
pub fn Period.between(from: time.Date?, through: time.Date?) -> Period? {
  first = from?.day_number() else first_day
  last = through?.day_number() else last_day
  if first <= last { Period { first, last } } else { none }
}

pub fn Period.has(self, day: Int) -> Bool { @first <= day <= @last }

pub fn Period.overlaps(self, other: Period) -> Bool {
  @first <= other.last and other.first <= @last
}

// Returns those of the period's days that are from `first` through `last`, if there are any.
pub fn Period.within(self, first: Int, last: Int) -> Period? {
  if @first > last or @last < first or first > last { return none }
  Period { first: max(@first, first), last: min(@last, last) }
}

pub fn Period.describe(self) -> Text {
  match (@first == first_day, @last == last_day) {
    (true, true) => "always"
    (true, false) => "through {day_text(@last)}"
    (false, true) => "from {day_text(@first)}"
    (false, false) => "from {day_text(@first)} through {day_text(@last)}"
  }
}

// Returns the days that are in one of `periods` and in none of `holes`, as separate periods in
// order. Either list may be unsorted, and may overlap itself.
pub fn subtract(periods: [Period], holes: [Period]) -> List<Period> {
  // Each edge is a day, and how the counts of periods and of holes that cover it change there.
  var edges = List<(Int, Int, Int)>()
  for period in periods {
    edges.extend([(period.first, 1, 0), (period.last + 1, -1, 0)])
  }

  for hole in holes { edges.extend([(hole.first, 0, 1), (hole.last + 1, 0, -1)]) }
  edges.sort_by_int(edge => edge.0)

  var rest = List<Period>(), periods_open = 0, holes_open = 0, since = Int(first_day)
  for (day, period_change, hole_change) in edges {
    if day > since and periods_open > 0 and holes_open == 0 {
      first = if rest.last()?.last == since - 1 { rest.remove(rest.size - 1).first } else { since }
      rest.push(Period { first, last: day - 1 })
    }

    periods_open += period_change
    holes_open += hole_change
    since = day
  }

  rest
}
