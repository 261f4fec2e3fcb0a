// The spec, written out slowly and plainly. It keeps a quantity for each pair of parts on each day,
// and follows every path separately. It calls nothing of the program's.

pub const part_count = 6
pub const day_count = 3

pub type PartId = Int where 0 <= it < part_count
pub type DayId = Int where 0 <= it < day_count
pub type Amount = Int where 0 <= it <= 3
pub type Substance = lead | zinc | tin | lead_oxide

pub table Spelling | written: Str       | substance: Substance {
  lead             | "lead"             | :lead
  capital_lead     | "Lead"             | :lead
  upper_lead       | "LEAD"             | :lead
  zinc             | "zinc"             | :zinc
  tin              | "tin"              | :tin
  lead_oxide       | "lead oxide"       | :lead_oxide
  spaced_oxide     | "Lead \u{a0}Oxide" | :lead_oxide
}

// A declaration, in the order in which the supplier gave it. A spelling's last amount counts. An
// older store may have two spellings of one substance here.
pub type Contents = List<(Spelling, Amount)>

// A link with a quantity of 0 ends the use.
pub type Edit =
  | link(assembly: PartId, component: PartId, quantity: Amount, first: DayId, last: DayId)
  | declare(part: PartId, contents: Contents)
  | withdraw(part: PartId)

pub data Model {
  quantities: Map<(PartId, PartId, DayId), Amount> = Map(),
  declarations: Map<PartId, Map<Spelling, Amount>> = Map(),
}

// `pieces` is the product of the quantities. `milligrams` is none if the last part is undeclared.
pub data Path { parts: List<PartId>, pieces: Int, milligrams: Int? }

pub fn all_parts() -> List<PartId> { List.filled_by(part_count, part => PartId(part)) }

pub fn name_of(part: PartId) -> Text { "p{part}" }

// A cycle comes with the data that the load would have left, and the first day that has one.
pub type Outcome = stored(Model) | is_declared(PartId) | is_assembly(PartId) | cycle(Model, DayId)

// The edits are one load. They're made in order, and cycles are judged on what they leave.
pub fn Model.after(self, load: [Edit]) -> Outcome {
  var next = copy self
  for wanted in load {
    match wanted {
      :link(assembly, component, quantity, first, last) => {
        if quantity > 0 and next.declarations.has(assembly) { return :is_declared(assembly) }
        for day in min(first, last)..=max(first, last) {
          _ = next.quantities.swap_remove((assembly, component, day))
          if quantity > 0 { next.quantities[(assembly, component, day)] = quantity }
        }
      }
      :declare(part, contents) => {
        if next.quantities.keys().any(link => link.0 == part) { return :is_assembly(part) }
        next.declarations[part] = Map.of_pairs(contents)
      }
      :withdraw(part) => _ = next.declarations.swap_remove(part)
    }
  }

  for day in 0..day_count {
    for part in 0..part_count {
      if next.contains(part, part, day, part_count) { return :cycle(next, day) }
    }
  }

  :stored(next)
}

fn Model.contains(self, assembly: PartId, part: PartId, day: DayId, depth: Int) -> Bool {
  depth > 0 and @quantities.keys().any(((above, below, on)) => {
    above == assembly and on == day and (below == part or @contains(below, part, day, depth - 1))
  })
}

pub fn Model.has(self, part: PartId) -> Bool {
  @declarations.has(part) or @quantities.keys().any(link => link.0 == part or link.1 == part)
}

pub fn Model.is_vehicle(self, part: PartId, day: DayId) -> Bool {
  links = @quantities.keys().filter(link => link.2 == day)
  links.any(link => link.0 == part) and not links.any(link => link.1 == part)
}

// Whether the part is used on the day, with nothing to say what's in it.
pub fn Model.is_missing(self, part: PartId, day: DayId) -> Bool {
  links = @quantities.keys().filter(link => link.2 == day)
  links.any(link => link.1 == part)
    and not links.any(link => link.0 == part)
    and not @declarations.has(part)
}

// Returns none if the part is undeclared.
pub fn Model.milligrams(self, part: PartId, substance: Substance) -> Int? {
  given = try @declarations.get(part)
  given
    .map((spelling, amount) => if spelling.substance == substance { Int(amount) } else { 0 })
    .sum()
}

pub fn Model.paths(self, part: PartId, substance: Substance, day: DayId) -> List<Path> {
  var found = List<Path>()
  for (assembly, component, on), quantity in @quantities {
    if assembly != part or on != day { continue }
    for below in @paths(component, substance, day) {
      milligrams = below.milligrams.map(amount => amount * quantity)
      found.push(Path { parts: [part] + below.parts, pieces: below.pieces * quantity, milligrams })
    }
  }

  if not found.is_empty() { return found }
  [Path { parts: [part], pieces: 1, milligrams: @milligrams(part, substance) }]
}
