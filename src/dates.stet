// Periods of days, and how a link's quantity varies over them.
import time
import ./rollup { Quantity }

pub type Day = time.DayNumber

pub const first_day: Day = -719_528  // 0000-01-01
pub const last_day: Day = 2_932_896  // 9999-12-31

pub fn day_text(day: Day) -> Text { "{time.Date.from_day_number(day)}" }

// It includes both ends, and by default is all of time.
pub data Period { first: Day = first_day, last: Day = last_day } where first <= last

// A missing end is open. Returns none if the period would end before it starts.
pub fn Period.between(from: time.Date?, through: time.Date?) -> Period? {
  first = from?.day_number() else first_day
  last = through?.day_number() else last_day
  if first <= last { Period { first, last } } else { none }
}

pub fn Period.has(self, day: Int) -> Bool { @first <= day <= @last }

pub fn Period.overlaps(self, other: Period) -> Bool {
  @first <= other.last and other.first <= @last
}

// Returns those of the period's days that are from `first` through `last`, if there are any.
pub fn Period.within(self, first: Int, last: Int) -> Period? {
  (from, through) = (max(@first, first), min(@last, last))
  if from <= through { Period { first: from, last: through } } else { none }
}

pub fn Period.describe(self) -> Text {
  match (@first == first_day, @last == last_day) {
    (true, true) => "always"
    (true, false) => "through {day_text(@last)}"
    (false, true) => "from {day_text(@first)}"
    (false, false) => "from {day_text(@first)} through {day_text(@last)}"
  }
}

// Returns the days that are in one of `periods` and in none of `holes`, as separate periods in
// order. Either list may be unsorted, and may overlap itself.
pub fn subtract(periods: [Period], holes: [Period]) -> List<Period> {
  // Each edge is a day, and how the counts of periods and of holes that cover it change there.
  var edges = List<(Int, Int, Int)>()
  for period in periods {
    edges.extend([(period.first, 1, 0), (period.last + 1, -1, 0)])
  }

  for hole in holes { edges.extend([(hole.first, 0, 1), (hole.last + 1, 0, -1)]) }
  edges.sort_by_int(edge => edge.0)

  var rest = List<Period>(), periods_open = 0, holes_open = 0, since = Int(first_day)
  for (day, period_change, hole_change) in edges {
    if day > since and periods_open > 0 and holes_open == 0 {
      first = if rest.last()?.last == since - 1 { rest.remove(rest.size - 1).first } else { since }
      rest.push(Period { first, last: day - 1 })
    }

    periods_open += period_change
    holes_open += hole_change
    since = day
  }

  rest
}

pub data Span { period: Period, quantity: Quantity }

// How many of one component an assembly uses on each day. The spans are in order, and don't
// overlap. `set` joins those that touch and have one quantity, so the same days give equal spans.
pub data Schedule { spans: List<Span> = [] }

pub fn Schedule.quantity_on(self, day: Day) -> Quantity? {
  claim if result is some(quantity) { gives(@spans, day, quantity) }
  claim (result is not none) == @covers(day)

  @spans.first_where(span => span.period.has(day))?.quantity
}

pub fn Schedule.periods(self) -> List<Period> { @spans.map(span => span.period) }

pub spec fn Schedule.covers(self, day: Day) -> Bool {
  any quantity: Quantity { gives(@spans, day, quantity) }
}

spec fn gives(spans: [Span], day: Day, quantity: Quantity) -> Bool {
  any span in spans { span.period.has(day) and span.quantity == quantity }
}

// Sets the quantity for each day of `period`, and leaves the other days alone. With none, the
// component isn't used on those days.
pub fn Schedule.set(edit self, period: Period, quantity: Quantity?) {
  claim every day: Day, used: Quantity {
    gives(@spans, day, used)
      == if period.has(day) { quantity == used } else { gives(old @spans, day, used) }
  }

  var spans = @spans.filter_map(span => span.before(period.first))
  if quantity is some(used) { push_joined(edit spans, Span { period, quantity: used }) }

  later = @spans.filter_map(span => span.after(period.last))
  spec earlier = spans
  for at, span in later {
    invariant every day: Day, used: Quantity {
      gives(spans, day, used) == (gives(earlier, day, used) or gives(later[..at], day, used))
    }

    push_joined(edit spans, span)
  }

  @spans = spans
}

// Adds a span that's later than all the others.
pub fn Schedule.push(edit self, span: Span) {
  claim every day: Day {
    @covers(day) == ((old self).covers(day) or span.period.has(day))
  }

  push_joined(edit @spans, span)
}

// Adds a span, or lengthens the last one if this carries on from it.
fn push_joined(edit spans: List<Span>, span: Span) {
  claim every day: Day, used: Quantity {
    gives(spans, day, used)
      == (gives(old spans, day, used) or (span.period.has(day) and span.quantity == used))
  }

  if spans.last() is some(last)
      and last.quantity == span.quantity
      and last.period.last + 1 == span.period.first {
    period = Period { first: last.period.first, last: span.period.last }
    spans[spans.size - 1] = Span { ..span, period }
  } else {
    spans.push(span)
  }
}

fn Span.before(self, day: Day) -> Span? {
  if @period.first >= day { return none }
  Span { ..self, period: Period { first: @period.first, last: min(@period.last, day - 1) } }
}

fn Span.after(self, day: Day) -> Span? {
  if @period.last <= day { return none }
  Span { ..self, period: Period { first: max(@period.first, day + 1), last: @period.last } }
}
