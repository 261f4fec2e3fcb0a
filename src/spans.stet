// Values that vary over the days, such as a link's quantity or a part's declaration.
import bytes { Bytes }
import ./dates { Day, Period }
import ./declarations { Declaration }
import ./rollup { Quantity }

pub data Span<T> { period: Period, value: T }

// In a store, a span's value is named for what it is. Existing stores depend on these names.
pub trait Saved { const field_name: Str }
Quantity is Saved { field_name = "quantity" }
Declaration is Saved { field_name = "declaration" }
pub Span<T: Saved + Bytes<For>> is Bytes { value as T.field_name }

// Each span ends before the next starts.
pub spec fn is_in_order<T>(spans: [Span<T>]) -> Bool {
  every at in 0..spans.size {
    every earlier in 0..at { spans[earlier].period.last < spans[at].period.first }
  }
}

// The value of the first span that has the day.
pub spec fn value_on<T: Copy>(spans: [Span<T>], day: Day) -> T? {
  spans.first_where(span => span.period.has(day))?.value
}

// Whether any span has this value on the day, even if the spans aren't known to be in order.
pub spec fn gives<T: Equal>(spans: [Span<T>], day: Day, value: T) -> Bool {
  any span in spans { span.period.has(day) and span.value == value }
}

// Returns what the spans have from `first` through `last`.
pub fn cut_to<T: Copy + Equal>(spans: [Span<T>], first: Int, last: Int) -> List<Span<T>> {
  claim if is_in_order(spans) { is_in_order(result) }
  claim every cut in result {
    first <= cut.period.first and cut.period.last <= last and any span in spans {
      span.period.first <= cut.period.first and cut.period.last <= span.period.last
    }
  }

  claim every day: Day {
    if first <= day <= last { value_on(result, day) == value_on(spans, day) }
  }

  spans.filter_map(span => Span { period: try span.period.within(first, last), value: span.value })
}

// Adds a span, or lengthens the last one if this carries on from it with an equal value.
pub fn push_joined<T: Copy + Equal>(edit spans: List<Span<T>>, take span: Span<T>) {
  claim every day: Day, value: T {
    gives(spans, day, value)
      == (gives(old spans, day, value)
        or ((old span).period.has(day) and (old span).value == value))
  }

  claim if is_in_order(old spans)
      and every done in old spans { done.period.last < (old span).period.first } {
    is_in_order(spans)
      and (every done in spans { done.period.last <= (old span).period.last })
      and every day: Day {
        value_on(spans, day)
          == if (old span).period.has(day) { (old span).value } else { value_on(old spans, day) }
      }
  }

  if spans.last() is some(last)
      and last.value == span.value
      and last.period.last + 1 == span.period.first {
    spans[spans.size - 1].period = Period { first: last.period.first, last: span.period.last }
  } else {
    spans.push(span)
  }
}
