import ./dates { Choice, days, period_of }
import ./declarations { Kind }
import ./model { Spelling }
import ./rollup { Milligrams }

// Few amounts, so that neighbors are often equal.
type Contents = List<(Spelling, Bool)>

fn declaration_of(kind: Kind, contents: Contents) -> Declaration {
  pairs = contents.map(((spelling, is_in)) => (Text(spelling.written), if is_in { 1 } else { 0 }))
  Declaration { kind, amounts: Map.of(pairs, ((name, amount)) => (name, Milligrams(amount))) }
}

test "each day has what the changes for that day leave, in as few spans as can be" (
  changes: List<(Choice, Choice, (Kind, Contents)?)>,
) {
  var history = History(), by_day = Map<Day, (Kind, Contents)>()
  for (a, b, given) in changes {
    history.change(
      period_of((a, b)),
      given.map(((kind, contents)) => declaration_of(kind, contents)),
    )
    for day in days[min(a, b)..=max(a, b)] {
      had = by_day.swap_remove(day)
      (kind, contents) = given else continue
      by_day[day] = if kind is :partial and had is some((earlier_kind, earlier)) {
        kept = earlier.filter(each => not contents.any(new => new.0.substance == each.0.substance))
        (earlier_kind, kept + contents)
      } else {
        (kind, contents)
      }
    }

    for day in days {
      expect history.on(day)
        == by_day.get(day).map(((kind, contents)) => declaration_of(kind, contents))
    }

    for at in 1..history.spans.size {
      (first, second) = (history.spans[at - 1], history.spans[at])
      expect first.period.last < second.period.first
      expect first.period.last + 1 < second.period.first or first.value != second.value
    }
  }
}

test "a period is joined to both of its neighbors, unless its kind, spelling or amount differs" {
  usual = declaration_of(:whole, [(:lead, true), (:zinc, false)])
  (middle, span_count) = each(
    (declaration_of(:whole, [(:zinc, false), (:lead, true)]), 1),
    (declaration_of(:partial, [(:lead, true), (:zinc, false)]), 3),
    (declaration_of(:whole, [(:capital_lead, true), (:zinc, false)]), 3),
    (declaration_of(:whole, [(:lead, true), (:zinc, true)]), 3),
    (declaration_of(:whole, [(:lead, true)]), 3),
  )
  var history = History()
  history.change(Period { last: 0 }, usual)
  history.change(Period { first: 2 }, usual)
  history.change(Period { first: 1, last: 1 }, middle)
  expect history.spans.size == span_count
}
