// A part's rows in a partial load, each of which may have its own dates.
import ./dates { Period }
import ./declarations { Amounts, Declaration }
import ./histories { Span }
import ./rollup { Milligrams }

pub data Row { period: Period, spelling: Text, milligrams: Milligrams }

// Returns partial declarations that share no day, and give each day the rows that it has. The work
// goes by the size of the result, whatever order the rows are in.
pub fn combined(rows: [Row]) -> List<Span> {
  // The same rows are in effect from each edge until the next.
  var edges = List<Int>()
  for row in rows { edges.extend([row.period.first, row.period.last + 1]) }
  edges.sort()
  edges.dedup()

  var spans = List<Span>()
  for at in 1..edges.size {
    period = Period { first: edges[at - 1], last: edges[at] - 1 }
    spans.push(Span { period, declaration: Declaration { kind: :partial, amounts: Amounts() } })
  }

  for row in rows {
    start = spans.partition_point(span => span.period.last < row.period.first)
    end = spans.partition_point(span => span.period.first <= row.period.last)
    for at in start..end { spans[at].declaration.amounts[row.spelling] = row.milligrams }
  }

  spans.retain(span => not span.declaration.amounts.is_empty())
  spans
}
