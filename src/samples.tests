// Short ways to write changes, for the tests of several modules.
import random
import ./changes { Change, LinkChange }
import ./dates { Period }
import ./model { DayId, Edit, PartId, Spelling, name_of }
import ./revisions { Revision }
import ./rollup { Milligrams, Quantity }
import ./storage/store { Store }
import ./declarations { Amounts, Kind }

pub fn link(
  assembly: Str,
  component: Str,
  quantity: Quantity?,
  period: Period = Period {},
) -> Change {
  :link(LinkChange { assembly, component, period, quantity })
}

pub fn declare(
  part: Str,
  amounts: Amounts,
  period: Period = Period {},
  kind: Kind = :whole,
) -> Change {
  :revise(part, Revision.declaring(kind, period, amounts))
}

pub fn lead(part: Str, milligrams: Milligrams, period: Period = Period {}) -> Change {
  declare(part, Map.of_pairs([("lead", milligrams)]), period)
}

pub fn withdraw(part: Str, period: Period = Period {}) -> Change {
  :revise(part, :withdrawal(period))
}

// The model's days are the calendar's day 0 and those after it. A link stays within them, but a
// declaration that reaches the first or the last has an open end there, as most real ones do.
fn open_period(a: DayId, b: DayId) -> Period {
  Period {
    first: if min(a, b) == 0 { dates.first_day } else { min(a, b) },
    last: if max(a, b) == model.day_count - 1 { dates.last_day } else { max(a, b) },
  }
}

pub fn change_for(wanted: Edit) -> Change {
  match wanted {
    :link(assembly, component, quantity, first, last) => {
      period = Period { first: min(first, last), last: max(first, last) }
      link(name_of(assembly), name_of(component), Quantity.of(quantity), period)
    }
    :declare(part, contents, is_partial, first, last) => {
      var amounts = Amounts()
      for (spelling, milligrams) in contents { amounts[spelling.written] = milligrams }
      kind: Kind = if is_partial { :partial } else { :whole }
      declare(name_of(part), amounts, open_period(first, last), kind)
    }
    :withdraw(part, first, last) => withdraw(name_of(part), open_period(first, last))
  }
}

// Half of these are for all dates, and a third are partial.
pub fn likely_declaration(edit rng: random.Rng, part: PartId) -> Edit {
  (first, last) = likely_days(edit rng)
  :declare(part, likely_contents(edit rng), rng.below(3) == 0, first, last)
}

pub fn likely_withdrawal(edit rng: random.Rng, part: PartId) -> Edit {
  (first, last) = likely_days(edit rng)
  :withdraw(part, first, last)
}

fn likely_days(edit rng: random.Rng) -> (DayId, DayId) {
  if rng.below(2) == 0 { return (0, model.day_count - 1) }
  (rng.below(model.day_count), rng.below(model.day_count))
}

// One to four spellings in any order, where any of the amounts may be 0.
fn likely_contents(edit rng: random.Rng) -> model.Contents {
  var spellings = copy Spelling.all[..], contents = model.Contents()
  rng.shuffle(edit spellings)
  for spelling in spellings[..1 + rng.below(4)] { contents.push((spelling, rng.below(4))) }
  contents
}

pub fn store_with(initial: [Change]) -> Store {
  store.create("db")
  var opened = store.open("db", :writing)
  _ = changes.apply(edit opened, initial)
  opened
}

pub type Digit = Int where 0 <= it <= 9

// A row in a file of declarations, for one of two parts, on the days between `a` and `b`.
pub data SampleRow {
  is_first_part: Bool,
  spelling: Spelling,
  amount: model.Amount,
  a: Digit,
  b: Digit,
}

pub fn SampleRow.part(self) -> PartId {
  if @is_first_part { 0 } else { 1 }
}

pub fn SampleRow.days(self) -> (Digit, Digit) { (min(@a, @b), max(@a, @b)) }

// A row that reaches day 0 or `last_day` has an open end there.
pub fn SampleRow.line(self, last_day: Digit = 9) -> Text {
  (first, last) = @days()
  from = if first == 0 { "" } else { dates.day_text(first) }
  through = if last == last_day { "" } else { dates.day_text(last) }
  "{name_of(@part())},{@spelling.written},{@amount},{from},{through}\n"
}

pub fn SampleRow.clashes_with(self, other: SampleRow, kind: Kind) -> Bool {
  shares_a_day = @days().0 <= other.days().1 and other.days().0 <= @days().1
  is_same_substance = @spelling.substance == other.spelling.substance
  @part() == other.part()
    and shares_a_day
    and (is_same_substance or (kind is :whole and @days() != other.days()))
}
