// How a part's declaration varies over the days.
import bytes { Bytes }
import ./dates { Day, Period, first_day, last_day }
import ./declarations { Amounts, Declaration }
import ./rollup { Milligrams }
import ./spans { Span, cut_to, gives, is_in_order, push_joined, value_on }

// Spans that touch and have equal declarations are joined, so the same days give equal spans. The
// claim compares only neighbors, since it's checked each time that a history is read.
pub type History { pub readonly spans: List<Span<Declaration>> }
  claim every at in 1..@spans.size { @spans[at - 1].period.last < @spans[at].period.first }

// An older store has just the amounts, which are a whole declaration for all dates.
pub History is Bytes {
  version = 2
  fn upgrade(take old: Amounts) -> History {
    declaration = Declaration { kind: :whole, amounts: old }
    History { spans: [Span { period: Period {}, value: declaration }] }
  }
}

pub fn History.new() -> History { History { spans: [] } }

spec fn laid_on(given: Declaration, earlier: Declaration?) -> Declaration {
  if earlier is some(had) { given.over(had) } else { given }
}

pub fn History.on(self, day: Day) -> read Declaration? {
  claim result == value_on(@spans, day)

  span = try @spans.first_where(each => each.period.has(day))
  span.value
}

// Returns the amounts, if there's one whole declaration for all dates.
pub fn History.undated(self) -> read Amounts? {
  [span] = @spans else return none
  if span.period == Period {} and span.value.kind is :whole { span.value.amounts } else { none }
}

pub fn History.whole_periods(self) -> List<Period> {
  @spans.filter_map(span => if span.value.kind is :whole { span.period } else { none })
}

// Returns each spelling's milligrams, for the days when they're over 0.
pub fn History.contents(self) -> Map<Text, List<Span<Milligrams>>> {
  claim every span in @spans {
    every spelling, milligrams in span.value.amounts {
      every day: Day {
        if milligrams > 0 and span.period.has(day) {
          result.get(spelling) is some(amounts) and gives(amounts, day, milligrams)
        }
      }
    }
  }

  var contents = Map<Text, List<Span<Milligrams>>>()
  for span in @spans {
    for spelling, milligrams in span.value.amounts {
      if milligrams == 0 { continue }
      edit amounts = contents.get_or_insert(spelling, [])
      push_joined(edit amounts, Span { period: span.period, value: milligrams })
    }
  }

  contents
}

// Lays a declaration over each day of `period`, and leaves the other days alone. With none, it
// withdraws whatever those days have.
pub fn History.change(edit self, period: Period, given: Declaration?) {
  claim every day: Day {
    value_on(@spans, day) == after_change(value_on(old @spans, day), day, period, given)
  }

  // Only the spans that overlap or touch the period are rebuilt, so a long history loads quickly.
  start = @spans.partition_point(span => span.period.last + 1 < period.first)
  end = @spans.partition_point(span => span.period.first <= period.last + 1)
  rebuilt = joined(changed(@spans[start..end], period, given))
  spec (front, near, back) = (@spans[..start], @spans[start..end], @spans[end..])
  proof splice_is_right(front, near, back, rebuilt, period, given)
  @spans.replace_range(start, end, rebuilt)
}

// What a day has after a change, if it `had` this before.
spec fn after_change(
  had: Declaration?,
  day: Day,
  period: Period,
  given: Declaration?,
) -> Declaration? {
  if not period.has(day) { return had }
  declaration = try given
  laid_on(declaration, had)
}

// The spans in front and at the back have none of the period's days, so they can stay as they are.
proof fn splice_is_right(
  front: [Span<Declaration>],
  near: [Span<Declaration>],
  back: [Span<Declaration>],
  rebuilt: [Span<Declaration>],
  period: Period,
  given: Declaration?,
) {
  require is_in_order(front + near + back), is_in_order(rebuilt)
  require every span in front { span.period.last < period.first }
  require every span in back { span.period.first > period.last }
  require every day: Day {
    value_on(rebuilt, day) == after_change(value_on(near, day), day, period, given)
  }

  claim is_in_order(front + rebuilt + back)
  claim every day: Day {
    value_on(front + rebuilt + back, day)
      == after_change(value_on(front + near + back, day), day, period, given)
  }
}

fn changed(
  spans: [Span<Declaration>],
  period: Period,
  given: Declaration?,
) -> List<Span<Declaration>> {
  proved require is_in_order(spans)
  claim is_in_order(result)
  claim every day: Day {
    value_on(result, day) == after_change(value_on(spans, day), day, period, given)
  }

  before = cut_to(spans, first_day, period.first - 1)
  during = if given is some(declaration) { laid_over(spans, period, declaration) } else { [] }
  after = cut_to(spans, period.last + 1, last_day)
  before + during + after
}

// Returns spans for just the days of `period`, with `given` laid over what each had.
fn laid_over(
  earlier: [Span<Declaration>],
  period: Period,
  given: Declaration,
) -> List<Span<Declaration>> {
  proved require is_in_order(earlier)
  claim is_in_order(result)
  claim every span in result {
    period.first <= span.period.first and span.period.last <= period.last
  }

  claim every day: Day {
    if period.has(day) {
      value_on(result, day) == laid_on(given, value_on(earlier, day))
    }
  }

  var spans = List<Span<Declaration>>(), next = Int(period.first)
  for at, span in earlier {
    invariant period.first <= next <= period.last + 1
    invariant every done in spans {
      period.first <= done.period.first and done.period.last < next
    }

    invariant every done in earlier[..at] {
      done.period.last < next or done.period.first > period.last or next > period.last
    }

    invariant next == period.first or every later in earlier[at..] { next <= later.period.first }
    invariant every day: Day {
      if period.first <= day < next {
        value_on(spans, day) == laid_on(given, value_on(earlier, day))
      }
    }

    shared = span.period.within(period.first, period.last) else continue
    if period.within(next, shared.first - 1) is some(bare) {
      spans.push(Span { period: bare, value: given })
    }

    spans.push(Span { period: shared, value: given.over(span.value) })
    next = shared.last + 1
  }

  if period.within(next, last_day) is some(bare) { spans.push(Span { period: bare, value: given }) }

  spans
}

// Joins the spans that touch and have equal declarations.
fn joined(take pieces: List<Span<Declaration>>) -> List<Span<Declaration>> {
  proved require is_in_order(pieces)
  claim is_in_order(result)
  claim every day: Day { value_on(result, day) == value_on(old pieces, day) }

  var spans = List<Span<Declaration>>()
  for at, span in take pieces {
    invariant every day: Day { value_on(spans, day) == value_on((old pieces)[..at], day) }

    push_joined(edit spans, span)
  }

  spans
}
