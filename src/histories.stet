// How a part's declaration varies over the days.
import bytes { Bytes }
import ./dates { Day, Period, Schedule, first_day, last_day }
import ./declarations { Amounts, Declaration }

pub data Span { period: Period, declaration: Declaration }

// Spans that touch and have equal declarations are joined, so the same days give equal spans. The
// claim compares only neighbors, since it's checked each time that a history is read.
pub type History { pub readonly spans: List<Span> }
  claim every at in 1..@spans.size { @spans[at - 1].period.last < @spans[at].period.first }

// An older store has just the amounts, which are a whole declaration for all dates.
pub History is Bytes {
  version = 2
  fn upgrade(take old: Amounts) -> History {
    declaration = Declaration { kind: :whole, amounts: old }
    History { spans: [Span { period: Period {}, declaration }] }
  }
}

pub fn History.new() -> History { History { spans: [] } }

spec fn is_in_order(spans: [Span]) -> Bool {
  every at in 0..spans.size {
    every earlier in 0..at { spans[earlier].period.last < spans[at].period.first }
  }
}

spec fn declared_on(spans: [Span], day: Day) -> Declaration? {
  spans.first_where(span => span.period.has(day))?.declaration
}

spec fn laid_on(given: Declaration, earlier: Declaration?) -> Declaration {
  if earlier is some(had) { given.over(had) } else { given }
}

pub fn History.on(self, day: Day) -> read Declaration? {
  claim result == declared_on(@spans, day)

  span = try @spans.first_where(each => each.period.has(day))
  span.declaration
}

// Returns the amounts, if there's one whole declaration for all dates.
pub fn History.undated(self) -> read Amounts? {
  [span] = @spans else return none
  if span.period == Period {} and span.declaration.kind is :whole {
    span.declaration.amounts
  } else {
    none
  }
}

pub fn History.whole_periods(self) -> List<Period> {
  @spans.filter_map(span => if span.declaration.kind is :whole { span.period } else { none })
}

// Returns each spelling's milligrams, for the days when they're over 0.
pub fn History.contents(self) -> Map<Text, Schedule> {
  claim every span in @spans {
    every spelling, milligrams in span.declaration.amounts {
      every day: Day {
        if milligrams > 0 and span.period.has(day) {
          result.get(spelling) is some(schedule) and schedule.covers(day)
        }
      }
    }
  }

  var contents = Map<Text, Schedule>()
  for span in @spans {
    for spelling, milligrams in span.declaration.amounts {
      if milligrams == 0 { continue }
      edit schedule = contents.get_or_insert(spelling, Schedule {})
      schedule.push(dates.Span { period: span.period, quantity: milligrams })
    }
  }

  contents
}

// Lays a declaration over each day of `period`, and leaves the other days alone. With none, it
// withdraws whatever those days have.
pub fn History.change(edit self, period: Period, given: Declaration?) {
  claim every day: Day {
    declared_on(@spans, day) == after_change(declared_on(old @spans, day), day, period, given)
  }

  // Only the spans that overlap or touch the period are rebuilt, so a long history loads quickly.
  start = @spans.partition_point(span => span.period.last + 1 < period.first)
  end = @spans.partition_point(span => span.period.first <= period.last + 1)
  rebuilt = joined(changed(@spans[start..end], period, given))
  spec (front, near, back) = (@spans[..start], @spans[start..end], @spans[end..])
  proof splice_is_right(front, near, back, rebuilt, period, given)
  @spans.replace_range(start, end, rebuilt)
}

// What a day has after a change, if it `had` this before.
spec fn after_change(
  had: Declaration?,
  day: Day,
  period: Period,
  given: Declaration?,
) -> Declaration? {
  if not period.has(day) { return had }
  declaration = try given
  laid_on(declaration, had)
}

// The spans in front and at the back have none of the period's days, so they can stay as they are.
proof fn splice_is_right(
  front: [Span],
  near: [Span],
  back: [Span],
  rebuilt: [Span],
  period: Period,
  given: Declaration?,
) {
  require is_in_order(front + near + back), is_in_order(rebuilt)
  require every span in front { span.period.last < period.first }
  require every span in back { span.period.first > period.last }
  require every day: Day {
    declared_on(rebuilt, day) == after_change(declared_on(near, day), day, period, given)
  }

  claim is_in_order(front + rebuilt + back)
  claim every day: Day {
    declared_on(front + rebuilt + back, day)
      == after_change(declared_on(front + near + back, day), day, period, given)
  }
}

fn changed(spans: [Span], period: Period, given: Declaration?) -> List<Span> {
  proved require is_in_order(spans)
  claim is_in_order(result)
  claim every day: Day {
    declared_on(result, day) == after_change(declared_on(spans, day), day, period, given)
  }

  before = cut_to(spans, first_day, period.first - 1)
  during = if given is some(declaration) { laid_over(spans, period, declaration) } else { [] }
  after = cut_to(spans, period.last + 1, last_day)
  before + during + after
}

// Returns spans for just the days of `period`, with `given` laid over what each had.
fn laid_over(earlier: [Span], period: Period, given: Declaration) -> List<Span> {
  proved require is_in_order(earlier)
  claim is_in_order(result)
  claim every span in result {
    period.first <= span.period.first and span.period.last <= period.last
  }

  claim every day: Day {
    if period.has(day) {
      declared_on(result, day) == laid_on(given, declared_on(earlier, day))
    }
  }

  var spans = List<Span>(), next = Int(period.first)
  for at, span in earlier {
    invariant period.first <= next <= period.last + 1
    invariant every done in spans {
      period.first <= done.period.first and done.period.last < next
    }

    invariant every done in earlier[..at] {
      done.period.last < next or done.period.first > period.last or next > period.last
    }

    invariant next == period.first or every later in earlier[at..] { next <= later.period.first }
    invariant every day: Day {
      if period.first <= day < next {
        declared_on(spans, day) == laid_on(given, declared_on(earlier, day))
      }
    }

    shared = span.period.within(period.first, period.last) else continue
    if period.within(next, shared.first - 1) is some(gap) {
      spans.push(Span { period: gap, declaration: given })
    }

    spans.push(Span { period: shared, declaration: given.over(span.declaration) })
    next = shared.last + 1
  }

  if period.within(next, last_day) is some(gap) {
    spans.push(Span { period: gap, declaration: given })
  }

  spans
}

// Returns what the spans have from `first` through `last`.
fn cut_to(spans: [Span], first: Int, last: Int) -> List<Span> {
  proved require is_in_order(spans)
  claim is_in_order(result)
  claim every cut in result {
    first <= cut.period.first and cut.period.last <= last and any span in spans {
      span.period.first <= cut.period.first and cut.period.last <= span.period.last
    }
  }

  claim every day: Day {
    if first <= day <= last { declared_on(result, day) == declared_on(spans, day) }
  }

  spans.filter_map(span => Span {
    period: try span.period.within(first, last),
    declaration: span.declaration,
  })
}

// Joins the spans that touch and have equal declarations.
fn joined(take pieces: List<Span>) -> List<Span> {
  proved require is_in_order(pieces)
  claim is_in_order(result)
  claim every day: Day { declared_on(result, day) == declared_on(old pieces, day) }

  var spans = List<Span>()
  for at, span in take pieces {
    invariant every day: Day {
      declared_on(spans, day) == declared_on((old pieces)[..at], day)
    }

    push_joined(edit spans, span)
  }

  spans
}

fn push_joined(edit spans: List<Span>, take span: Span) {
  proved require is_in_order(spans), every done in spans { done.period.last < span.period.first }
  claim is_in_order(spans) and every done in spans { done.period.last <= (old span).period.last }
  claim every day: Day {
    declared_on(spans, day)
      == if (old span).period.has(day) {
        (old span).declaration
      } else {
        declared_on(old spans, day)
      }
  }

  if spans.last() is some(last)
      and last.period.last + 1 == span.period.first
      and last.declaration == span.declaration {
    spans[spans.size - 1].period = Period { first: last.period.first, last: span.period.last }
  } else {
    spans.push(span)
  }
}
