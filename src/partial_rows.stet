// A part's rows in a partial load, each of which may have its own dates.
import ./dates { Day, Period }
import ./declarations { Amounts, Declaration }
import ./rollup { Milligrams }
import ./spans { Span, is_in_order }

pub data Row { period: Period, spelling: Text, milligrams: Milligrams }

spec fn Row.covers(self, period: Period) -> Bool {
  @period.first <= period.first and period.last <= @period.last
}

// The amounts have each row that's in effect for all of the period, and nothing else.
spec fn are_rows_for(amounts: Amounts, period: Period, rows: [Row]) -> Bool {
  (every row in rows {
    if row.covers(period) { amounts.has(row.spelling) }
  })
    and every spelling, milligrams in amounts {
      any row in rows {
        row.covers(period) and row.spelling == spelling and row.milligrams == milligrams
      }
    }
}

// Returns partial declarations that share no day, and give each day the rows that it has. The work
// goes by the size of the result, whatever order the rows are in.
pub fn combined(rows: [Row]) -> List<Span<Declaration>> {
  claim every span in result {
    span.value.kind is :partial
      and not span.value.amounts.is_empty()
      and are_rows_for(span.value.amounts, span.period, rows)
  }

  claim is_in_order(result)

  // No row is lost on any of its days.
  claim every row in rows {
    every day: Day {
      if row.period.has(day) {
        any span in result { span.period.has(day) and row.covers(span.period) }
      }
    }
  }

  var spans = empty_spans_for(rows)
  spec empty = spans
  for done, row in rows {
    invariant spans.size == empty.size and every at, span in spans {
      span.period == empty[at].period
        and span.value.kind is :partial
        and are_rows_for(span.value.amounts, span.period, rows[..done])
    }

    add_row(edit spans, row)
  }

  spans.retain(span => not span.value.amounts.is_empty())
  spans
}

spec fn are_empty(spans: [Span<Declaration>]) -> Bool {
  every span in spans {
    span.value.kind is :partial and span.value.amounts.is_empty()
  }
}

// Cuts the days wherever a row starts or ends.
fn empty_spans_for(rows: [Row]) -> List<Span<Declaration>> {
  claim is_in_order(result) and are_empty(result)
  claim every row in rows {
    every day: Day {
      if row.period.has(day) {
        any span in result { span.period.has(day) and row.covers(span.period) }
      }
    }
  }

  var edges = List<Int>()
  for row in rows { edges.extend([row.period.first, row.period.last + 1]) }

  edges.sort()
  edges.dedup()
  prove every row in rows {
    edges.has(row.period.first) and edges.has(row.period.last + 1)
  }

  empty_spans_between(edges)
}

fn empty_spans_between(edges: [Int]) -> List<Span<Declaration>> {
  proved require every at in 0..edges.size {
    every earlier in 0..at { edges[earlier] < edges[at] }
  }

  claim is_in_order(result) and are_empty(result)
  claim every first in edges, end in edges, day: Day {
    if first <= day < end {
      any span in result {
        span.period.has(day) and first <= span.period.first and span.period.last < end
      }
    }
  }

  var spans = List<Span<Declaration>>()
  for at in 1..edges.size {
    period = Period { first: edges[at - 1], last: edges[at] - 1 }
    spans.push(Span { period, value: Declaration { kind: :partial, amounts: Amounts() } })
  }

  spans
}

fn add_row(edit spans: [Span<Declaration>], row: Row) {
  proved require is_in_order(spans)
  claim every at, span in spans {
    span.period == (old spans)[at].period and span.value.kind == (old spans)[at].value.kind
  }

  claim every at in 0..spans.size, spelling: Text {
    spans[at].value.amounts.get(spelling)
      == if row.covers(spans[at].period) and spelling == row.spelling {
        row.milligrams
      } else {
        (old spans)[at].value.amounts.get(spelling)
      }
  }

  start = spans.partition_point(span => span.period.first < row.period.first)
  end = spans.partition_point(span => span.period.last <= row.period.last)
  for at in start..end { spans[at].value.amounts[row.spelling] = row.milligrams }
}
