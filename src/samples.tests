// Short ways to write changes, for the tests of several modules.
import ./changes { Change, LinkChange }
import ./dates { Period }
import ./rollup { Milligrams, Quantity }
import ./storage/store { Store }

pub fn link(
  assembly: Str,
  component: Str,
  quantity: Quantity?,
  period: Period = Period {},
) -> Change {
  :link(LinkChange { assembly, component, period, quantity })
}

pub fn lead(part: Str, milligrams: Milligrams) -> Change {
  :declare(part, Map.of_pairs([("lead", milligrams)]))
}

pub fn store_with(initial: [Change]) -> Store {
  store.create("db")
  var opened = store.open("db", :writing)
  _ = changes.apply(edit opened, initial)
  opened
}
