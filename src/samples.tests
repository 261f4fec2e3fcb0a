// Short ways to write changes, for the tests of several modules.
import random
import ./changes { Change, LinkChange }
import ./dates { Period }
import ./model { Edit, Spelling, name_of }
import ./rollup { Milligrams, Quantity }
import ./storage/store { Store }
import ./declarations { Amounts }

pub fn link(
  assembly: Str,
  component: Str,
  quantity: Quantity?,
  period: Period = Period {},
) -> Change {
  :link(LinkChange { assembly, component, period, quantity })
}

pub fn lead(part: Str, milligrams: Milligrams) -> Change {
  :declare(part, Map.of_pairs([("lead", milligrams)]))
}

pub fn change_for(wanted: Edit) -> Change {
  match wanted {
    :link(assembly, component, quantity, first, last) => {
      period = Period { first: min(first, last), last: max(first, last) }
      link(name_of(assembly), name_of(component), Quantity.of(quantity), period)
    }
    :declare(part, contents) => {
      var declaration = Amounts()
      for (spelling, milligrams) in contents { declaration[spelling.written] = milligrams }
      :declare(name_of(part), declaration)
    }
    :withdraw(part) => :withdraw(name_of(part))
  }
}

// One to four spellings in any order, where any of the amounts may be 0.
pub fn likely_contents(edit rng: random.Rng) -> model.Contents {
  var spellings = copy Spelling.all[..], contents = model.Contents()
  rng.shuffle(edit spellings)
  for spelling in spellings[..1 + rng.below(4)] { contents.push((spelling, rng.below(4))) }
  contents
}

pub fn store_with(initial: [Change]) -> Store {
  store.create("db")
  var opened = store.open("db", :writing)
  _ = changes.apply(edit opened, initial)
  opened
}
