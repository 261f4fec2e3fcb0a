// A part's rows in a partial load, each of which may have its own dates.
import ./dates { Day, Period }
import ./declarations { Amounts, Declaration }
import ./rollup { Milligrams }
import ./spans { Span }

pub data Row { period: Period, spelling: Text, milligrams: Milligrams }

spec fn Row.covers(self, period: Period) -> Bool {
  @period.first <= period.first and period.last <= @period.last
}

spec fn are_in_order(periods: [Period]) -> Bool {
  every at in 0..periods.size {
    every earlier in 0..at { periods[earlier].last < periods[at].first }
  }
}

// The amounts have each row that's in effect for all of the period, and nothing else.
spec fn are_rows_for(amounts: Amounts, period: Period, rows: [Row]) -> Bool {
  (every row in rows {
    if row.covers(period) { amounts.has(row.spelling) }
  })
    and every spelling, milligrams in amounts {
      any row in rows {
        row.covers(period) and row.spelling == spelling and row.milligrams == milligrams
      }
    }
}

// Returns partial declarations that share no day, and give each day the rows that it has. The work
// goes by the size of the result, whatever order the rows are in.
pub fn combined(rows: [Row]) -> List<Span<Declaration>> {
  claim every span in result {
    span.value.kind is :partial
      and not span.value.amounts.is_empty()
      and are_rows_for(span.value.amounts, span.period, rows)
  }

  claim every at in 0..result.size {
    every earlier in 0..at { result[earlier].period.last < result[at].period.first }
  }

  // No row is lost on any of its days.
  claim every row in rows {
    every day: Day {
      if row.period.has(day) {
        any span in result { span.period.has(day) and row.covers(span.period) }
      }
    }
  }

  periods = periods_between_ends(rows)
  amounts = amounts_for(periods, rows)
  var spans = List<Span<Declaration>>()
  spec all_amounts = amounts
  for at, own in take amounts {
    invariant every done in 0..at {
      all_amounts[done].is_empty() or any span in spans { span.period == periods[done] }
    }

    if own.is_empty() { continue }
    declaration = Declaration { kind: :partial, amounts: own }
    spans.push(Span { period: periods[at], value: declaration })
  }

  spans
}

// Cuts the days wherever a row starts or ends.
fn periods_between_ends(rows: [Row]) -> List<Period> {
  claim are_in_order(result)
  claim every row in rows {
    every day: Day {
      if row.period.has(day) {
        any period in result { period.has(day) and row.covers(period) }
      }
    }
  }

  var edges = List<Int>()
  for row in rows { edges.extend([row.period.first, row.period.last + 1]) }

  edges.sort()
  edges.dedup()
  prove every row in rows {
    edges.has(row.period.first) and edges.has(row.period.last + 1)
  }

  periods_between(edges)
}

fn periods_between(edges: [Int]) -> List<Period> {
  proved require every at in 0..edges.size {
    every earlier in 0..at { edges[earlier] < edges[at] }
  }

  claim are_in_order(result)
  claim every first in edges, end in edges, day: Day {
    if first <= day < end {
      any period in result {
        period.has(day) and first <= period.first and period.last < end
      }
    }
  }

  var periods = List<Period>()
  for at in 1..edges.size {
    periods.push(Period { first: edges[at - 1], last: edges[at] - 1 })
  }

  periods
}

fn amounts_for(periods: [Period], rows: [Row]) -> List<Amounts> {
  proved require are_in_order(periods)
  claim result.size == periods.size
  claim every at, amounts in result { are_rows_for(amounts, periods[at], rows) }

  var found = List.filled(periods.size, Amounts())
  for done, row in rows {
    invariant every at, amounts in found { are_rows_for(amounts, periods[at], rows[..done]) }

    add_row(edit found, periods, row)
  }

  found
}

fn add_row(edit found: [Amounts], periods: [Period], row: Row) {
  proved require are_in_order(periods), found.size == periods.size
  claim every at in 0..found.size, spelling: Text {
    found[at].get(spelling)
      == if row.covers(periods[at]) and spelling == row.spelling {
        row.milligrams
      } else {
        (old found)[at].get(spelling)
      }
  }

  start = periods.partition_point(period => period.first < row.period.first)
  end = periods.partition_point(period => period.last <= row.period.last)
  for at in start..end { found[at][row.spelling] = row.milligrams }
}
