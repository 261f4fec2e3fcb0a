// The spec, written out slowly and plainly. It keeps a quantity for each pair of parts and a
// declaration for each part on each day, and follows every path separately. It calls nothing of the
// program's.

pub const part_count = 6
pub const day_count = 3

pub type PartId = Int where 0 <= it < part_count
pub type DayId = Int where 0 <= it < day_count
pub type Amount = Int where 0 <= it <= 3
pub type Substance = lead | zinc | tin | lead_oxide

pub table Spelling | written: Str       | substance: Substance {
  lead             | "lead"             | :lead
  capital_lead     | "Lead"             | :lead
  upper_lead       | "LEAD"             | :lead
  zinc             | "zinc"             | :zinc
  tin              | "tin"              | :tin
  lead_oxide       | "lead oxide"       | :lead_oxide
  spaced_oxide     | "Lead \u{a0}Oxide" | :lead_oxide
}

// A declaration, in the order in which the supplier gave it. A spelling's last amount counts. An
// older store may have two spellings of one substance here.
pub type Contents = List<(Spelling, Amount)>

// A link with a quantity of 0 ends the use.
pub type Edit =
  | link(assembly: PartId, component: PartId, quantity: Amount, first: DayId, last: DayId)
  | declare(part: PartId, contents: Contents, is_partial: Bool, first: DayId, last: DayId)
  | withdraw(part: PartId, first: DayId, last: DayId)

pub data Declared { is_whole: Bool, amounts: Map<Spelling, Amount> }

pub data Model {
  quantities: Map<(PartId, PartId, DayId), Amount> = Map(),
  declarations: Map<(PartId, DayId), Declared> = Map(),
}

// `pieces` is the product of the quantities. `milligrams` is none if the last part's are unknown.
pub data Path { parts: List<PartId>, pieces: Int, milligrams: Int? }

pub fn all_parts() -> List<PartId> { List.filled_by(part_count, part => PartId(part)) }

pub fn name_of(part: PartId) -> Text { "p{part}" }

// A cycle comes with the data that the load would have left, and the first day that has one.
pub type Outcome = stored(Model) | is_declared(PartId) | is_assembly(PartId) | cycle(Model, DayId)

// The edits are one load. They're made in order, and cycles are judged on what they leave.
pub fn Model.after(self, load: [Edit]) -> Outcome {
  var next = copy self
  for wanted in load {
    match wanted {
      :link(assembly, component, quantity, first, last) => {
        if quantity > 0 and next.is_declared(assembly) { return :is_declared(assembly) }
        for day in min(first, last)..=max(first, last) {
          _ = next.quantities.swap_remove((assembly, component, day))
          if quantity > 0 { next.quantities[(assembly, component, day)] = quantity }
        }
      }
      :declare(part, contents, is_partial, first, last) => {
        if next.quantities.keys().any(link => link.0 == part) { return :is_assembly(part) }

        // A partial declaration sets only what it names. No command or file can name nothing.
        if is_partial and contents.is_empty() { continue }
        for day in min(first, last)..=max(first, last) {
          var declared = Declared { is_whole: not is_partial, amounts: Map.of_pairs(contents) }
          if is_partial and next.declarations.get((part, day)) is some(earlier) {
            declared.is_whole = earlier.is_whole
            for spelling, amount in earlier.amounts {
              is_named = contents.any(given => given.0.substance == spelling.substance)
              if not is_named { declared.amounts[spelling] = amount }
            }
          }

          next.declarations[(part, day)] = declared
        }
      }
      :withdraw(part, first, last) => {
        for day in min(first, last)..=max(first, last) {
          _ = next.declarations.swap_remove((part, day))
        }
      }
    }
  }

  for day in 0..day_count {
    for part in 0..part_count {
      if next.contains(part, part, day, part_count) { return :cycle(next, day) }
    }
  }

  :stored(next)
}

fn Model.contains(self, assembly: PartId, part: PartId, day: DayId, depth: Int) -> Bool {
  depth > 0 and @quantities.keys().any(((above, below, on)) => {
    above == assembly and on == day and (below == part or @contains(below, part, day, depth - 1))
  })
}

pub fn Model.is_declared(self, part: PartId) -> Bool {
  @declarations.keys().any(key => key.0 == part)
}

pub fn Model.has(self, part: PartId) -> Bool {
  @is_declared(part) or @quantities.keys().any(link => link.0 == part or link.1 == part)
}

pub fn Model.is_vehicle(self, part: PartId, day: DayId) -> Bool {
  links = @quantities.keys().filter(link => link.2 == day)
  links.any(link => link.0 == part) and not links.any(link => link.1 == part)
}

// Whether the part is used on the day, has no component on it, and is declared on no day.
pub fn Model.is_blank(self, part: PartId, day: DayId) -> Bool {
  links = @quantities.keys().filter(link => link.2 == day)
  links.any(link => link.1 == part)
    and not links.any(link => link.0 == part)
    and not @is_declared(part)
}

// Whether the part is declared, and is used on a day when it has no whole declaration.
pub fn Model.is_not_wholly_declared(self, part: PartId, day: DayId) -> Bool {
  @is_declared(part)
    and @quantities.keys().any(link => link.1 == part and link.2 == day)
    and @declarations.get((part, day))?.is_whole != true
}

pub fn Model.is_in_any_part(self, substance: Substance) -> Bool {
  @declarations.keys().any(((part, day)) => (@milligrams(part, substance, day) else 0) > 0)
}

// Returns none if the amount is unknown.
pub fn Model.milligrams(self, part: PartId, substance: Substance, day: DayId) -> Int? {
  given = try @declarations.get((part, day))
  is_named = given.amounts.keys().any(spelling => spelling.substance == substance)
  if not given.is_whole and not is_named { return none }
  given.amounts
    .map((spelling, amount) => if spelling.substance == substance { Int(amount) } else { 0 })
    .sum()
}

pub fn Model.why_unknown(self, part: PartId, day: DayId) -> Str {
  if @quantities.keys().any(link => link.0 == part) { return "no_parts_list" }
  if @declarations.has((part, day)) { return "other_substances" }
  if @is_declared(part) { "other_dates" } else { "undeclared" }
}

pub fn Model.paths(self, part: PartId, substance: Substance, day: DayId) -> List<Path> {
  var found = List<Path>()
  for (assembly, component, on), quantity in @quantities {
    if assembly != part or on != day { continue }
    for below in @paths(component, substance, day) {
      milligrams = below.milligrams.map(amount => amount * quantity)
      found.push(Path { parts: [part] + below.parts, pieces: below.pieces * quantity, milligrams })
    }
  }

  if not found.is_empty() { return found }
  [Path { parts: [part], pieces: 1, milligrams: @milligrams(part, substance, day) }]
}
