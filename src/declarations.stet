// What a supplier says is in one piece of a basic part.
import big { Nat }
import ./rollup { Milligrams }
import ./substances { Substance }

// The milligrams of each substance in one piece, as the supplier spelled it. An older store may
// have several spellings of one substance in a declaration.
pub type Amounts = Map<Text, Milligrams>

// What a whole declaration leaves out is 0 mg, and what a partial one leaves out is unknown.
pub type Kind = whole | partial

pub data Declaration { kind: Kind, amounts: Amounts }

// Returns what's declared for a day once this is laid over what it had.
pub fn Declaration.over(self, earlier: Declaration) -> Declaration {
  claim if @kind is :whole { result == self }

  // A partial declaration replaces the spellings of the substances that it names, and nothing else.
  claim if @kind is :partial { result.kind == earlier.kind }
  claim every spelling: Text {
    if @kind is :partial {
      is_named = any own, _ in @amounts { Substance(own) == Substance(spelling) }
      result.amounts.get(spelling)
        == if is_named { @amounts.get(spelling) } else { earlier.amounts.get(spelling) }
    }
  }

  if @kind is :whole { return self }

  // When a file is loaded again, nothing is kept, and no spelling has to be matched.
  if earlier.amounts.all((spelling, _) => @amounts.has(spelling)) {
    return Declaration { kind: earlier.kind, amounts: @amounts }
  }

  named = Set.of(@amounts.keys().map(spelling => Substance(spelling)))
  var amounts = earlier.amounts
  amounts.retain((spelling, _) => not named.has(Substance(spelling)))
  spec kept = amounts
  prove every name: Text {
    named.has(Substance(name)) == any own, _ in @amounts { Substance(own) == Substance(name) }
  }

  prove every name: Text {
    kept.get(name) == if named.has(Substance(name)) { none } else { earlier.amounts.get(name) }
  }

  for spelling, milligrams in @amounts {
    invariant every name: Text {
      amounts.get(name)
        == if @amounts.has(name) and not _rest.has(name) {
          @amounts.get(name)
        } else {
          kept.get(name)
        }
    }

    amounts[spelling] = milligrams
  }

  Declaration { ..earlier, amounts }
}

pub spec fn Declaration.speaks_for(self, substance: Substance) -> Bool {
  @kind is :whole or any spelling, _ in @amounts { substance.has_spelling(spelling) }
}

pub spec fn Declaration.declared_amount(self, substance: Substance) -> Int {
  @amounts.entry_list()
    .sum(entry => if substance.has_spelling(entry.key) { entry.value } else { 0 })
}

// Returns none if the amount is unknown.
pub fn Declaration.amount_of(self, substance: Substance) -> Nat? {
  claim (result is not none) == @speaks_for(substance)
  claim if result is some(amount) { amount.value() == @declared_amount(substance) }

  var amount = Nat.zero(), is_known = @kind is :whole
  for spelling, milligrams in @amounts {
    if not substance.has_spelling(spelling) { continue }
    amount = amount.add(Nat.from_u64(u64(milligrams)))
    is_known = true
  }

  if is_known { amount } else { none }
}

// A declaration that's being read, which can't have a substance twice.
pub type NewDeclaration { entries: Map<Substance, (Text, Milligrams)> }

pub data GivenTwice { first_spelling: Text }

pub fn NewDeclaration.new() -> NewDeclaration { NewDeclaration { entries: Map() } }

pub fn NewDeclaration.is_empty(self) -> Bool { @entries.is_empty() }

pub fn NewDeclaration.add(edit self, spelling: Str, milligrams: Milligrams) {
  substance = Substance(spelling)
  if @entries.get(substance) is some((first_spelling, _)) { fail GivenTwice { first_spelling } }
  @entries[substance] = (spelling, milligrams)
}

pub fn NewDeclaration.finish(take self) -> Amounts { Map.of_pairs(@entries.values()) }
