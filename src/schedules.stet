// How a link's quantity varies over the days.
import ./dates { Day, Period, first_day, last_day }
import ./rollup { Quantity }
import ./spans { Span, cut_to, gives, push_joined }

// How many of one component an assembly uses on each day. The spans are in order, and don't
// overlap. `set` joins those that touch and have one quantity, so the same days give equal spans.
pub data Schedule { spans: List<Span<Quantity>> = [] }

pub fn Schedule.quantity_on(self, day: Day) -> Quantity? {
  claim if result is some(quantity) { gives(@spans, day, quantity) }
  claim (result is not none) == @covers(day)

  @spans.first_where(span => span.period.has(day))?.value
}

pub fn Schedule.periods(self) -> List<Period> { @spans.map(span => span.period) }

pub spec fn Schedule.covers(self, day: Day) -> Bool {
  any quantity: Quantity { gives(@spans, day, quantity) }
}

// Sets the quantity for each day of `period`, and leaves the other days alone. With none, the
// component isn't used on those days.
pub fn Schedule.set(edit self, period: Period, quantity: Quantity?) {
  claim every day: Day, used: Quantity {
    gives(@spans, day, used)
      == if period.has(day) { quantity == used } else { gives(old @spans, day, used) }
  }

  var spans = cut_to(@spans, first_day, period.first - 1)
  if quantity is some(used) { push_joined(edit spans, Span { period, value: used }) }

  // The later spans are cut as they're added, since a list of them would slow a long schedule down.
  spec earlier = spans
  for at, span in @spans {
    invariant every day: Day, used: Quantity {
      gives(spans, day, used)
        == (gives(earlier, day, used) or (day > period.last and gives(@spans[..at], day, used)))
    }

    later = span.period.within(period.last + 1, last_day) else continue
    push_joined(edit spans, Span { ..span, period: later })
  }

  @spans = spans
}
