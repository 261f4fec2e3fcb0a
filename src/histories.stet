// How a part's declaration varies over the days.
import bytes { Bytes }
import ./dates { Day, Period, Schedule, first_day, last_day }
import ./declarations { Amounts, Declaration }

pub data Span { period: Period, declaration: Declaration }

// The spans are in order, and don't overlap. Those that touch and have equal declarations are
// joined, so the same days give equal spans.
pub type History { pub readonly spans: List<Span> }

// An older store has just the amounts, which are a whole declaration for all dates.
pub History is Bytes {
  version = 2
  fn upgrade(take old: Amounts) -> History {
    declaration = Declaration { kind: :whole, amounts: old }
    History { spans: [Span { period: Period {}, declaration }] }
  }
}

pub fn History.new() -> History { History { spans: [] } }

pub fn History.on(self, day: Day) -> read Declaration? {
  span = try @spans.first_where(each => each.period.has(day))
  span.declaration
}

// Returns the amounts, if there's one whole declaration for all dates.
pub fn History.undated(self) -> read Amounts? {
  [span] = @spans else return none
  if span.period == Period {} and span.declaration.kind is :whole {
    span.declaration.amounts
  } else {
    none
  }
}

pub fn History.whole_periods(self) -> List<Period> {
  @spans.filter_map(span => if span.declaration.kind is :whole { span.period } else { none })
}

// Returns each spelling's milligrams, for the days when they're over 0.
pub fn History.contents(self) -> Map<Text, Schedule> {
  var contents = Map<Text, Schedule>()
  for span in @spans {
    for spelling, milligrams in span.declaration.amounts {
      if milligrams == 0 { continue }
      edit schedule = contents.get_or_insert(spelling, Schedule {})
      schedule.push(dates.Span { period: span.period, quantity: milligrams })
    }
  }

  contents
}

// Lays a declaration over each day of `period`, and leaves the other days alone. With none, it
// withdraws whatever those days have.
pub fn History.change(edit self, period: Period, given: Declaration?) {
  // Only the spans that overlap or touch the period are rebuilt, so a long history loads quickly.
  start = @spans.partition_point(span => span.period.last + 1 < period.first)
  end = @spans.partition_point(span => span.period.first <= period.last + 1)
  near = @spans[start..end]

  var spans = near.filter_map(span => span.within(first_day, period.first - 1))
  if given is some(declaration) {
    append_joined(edit spans, laid_over(near, period, declaration))
  }

  append_joined(edit spans, near.filter_map(span => span.within(period.last + 1, last_day)))
  @spans.replace_range(start, end, spans)
}

// Returns spans for just the days of `period`, with `given` laid over what each had.
fn laid_over(earlier: [Span], period: Period, given: Declaration) -> List<Span> {
  var spans = List<Span>(), next = Int(period.first)
  for span in earlier {
    shared = span.period.within(period.first, period.last) else continue
    if period.within(next, shared.first - 1) is some(gap) {
      spans.push(Span { period: gap, declaration: given })
    }

    spans.push(Span { period: shared, declaration: given.over(span.declaration) })
    next = shared.last + 1
  }

  if period.within(next, last_day) is some(gap) {
    spans.push(Span { period: gap, declaration: given })
  }

  spans
}

fn Span.within(self, first: Int, last: Int) -> Span? {
  period = try @period.within(first, last)
  Span { period, declaration: @declaration }
}

// Adds each span, or lengthens the last one if it carries on from that.
fn append_joined(edit spans: List<Span>, take later: List<Span>) {
  for span in take later {
    if spans.last() is some(last)
        and last.period.last + 1 == span.period.first
        and last.declaration == span.declaration {
      spans[spans.size - 1].period = Period { first: last.period.first, last: span.period.last }
    } else {
      spans.push(span)
    }
  }
}
