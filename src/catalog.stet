// What the store holds about parts: the rows for each one, and the lookups that they serve.
import big { Nat }
import bytes { Bytes }
import unicode
import ./dates { Day, Period, Schedule }
import ./rollup { Milligrams }
import ./storage/store { Store }
import ./substances { Substance }
import ./declarations { Amounts }

// The name of a part or a substance.
pub type Name = Text
  where is_name(it), "can't be empty, have a control character, or start or end with a space"

fn is_name(text: Str) -> Bool {
  not text.is_empty() and text == text.trim() and not text.chars.any(c => c.is_unsafe_to_print())
}

// A name that's to be stored, where it mustn't pass for another. An older store may have names that
// break this rule, so any Name can still be looked up or removed.
pub type NewName = Name
  where it == unicode.trim_where(it, is_unseen), "can't start or end with an invisible character"

fn is_unseen(c: Char) -> Bool { c.is_space() or unicode.category(c) is :format }

// The parts at the other end of some links. No schedule is empty.
pub type Links = Map<Text, Schedule>

pub type Part = undeclared | declared(Amounts) | assembly(Links)
Part is Bytes { is_saved = true }

// What a total is a total of.
pub data Scope { substance: Substance, day: Day }

data Users { assemblies: Links }
Users is Bytes { is_saved = true }

data Content { milligrams: Milligrams }
Content is Bytes { is_saved = true }

data Days { periods: List<Period> }
Days is Bytes { is_saved = true }

// A key is one of these prefixes, and then a part's name.
const part_prefix = "part\t"  // Part
const users_prefix = "users\t"  // Users
const missing_prefix = "missing\t"  // Days on which it's used, but nothing says what's in it
const vehicle_prefix = "vehicle\t"  // Days on which it has components, and isn't used
fn content_prefix(spelling: Str) -> Text { "{content_index}{spelling}\t" }  // Content, if over 0 mg
const content_index = "content\t"

// Returns all the rows for a part. The indexes come from here alone, so they can't drift from it.
pub fn rows_for(name: Str, part: Part, users: Links) -> Map<Text, List<u8>> {
  // The walk up can start from every substance that the part is declared to contain.
  claim if part is :declared(declaration) {
    every substance, milligrams in declaration {
      if milligrams > 0 {
        result.get(content_prefix(substance) + name) == bytes.encode(Content { milligrams })
      }
    }
  }

  var rows = Map<Text, List<u8>>()
  if part is not :undeclared { rows[part_prefix + name] = bytes.encode(part) }
  if not users.is_empty() {
    rows[users_prefix + name] = bytes.encode(Users { assemblies: users })
  }

  if part is :declared(declaration) {
    for substance, milligrams in declaration {
      if milligrams == 0 { continue }
      rows[content_prefix(substance) + name] = bytes.encode(Content { milligrams })
    }

    return rows
  }

  used = periods_of(users)
  listed = if part is :assembly(components) { periods_of(components) } else { [] }
  missing = Days { periods: dates.subtract(used, listed) }
  on_top = Days { periods: dates.subtract(listed, used) }
  if not missing.periods.is_empty() { rows[missing_prefix + name] = bytes.encode(missing) }
  if not on_top.periods.is_empty() { rows[vehicle_prefix + name] = bytes.encode(on_top) }
  rows
}

fn periods_of(links: Links) -> List<Period> {
  links.values().flat_map(schedule => schedule.periods())
}

fn decoded<T: Bytes<bytes.Anywhere> + Owned>(row: [u8]) -> T {
  bytes.try_decode<T>(row) else panic("a row that passed its checksum is one that rows_for made")
}

// A part that the store has never heard of is undeclared.
pub fn part(edit store: Store, name: Str) -> Part {
  row = store.get(part_prefix + name) else return :undeclared
  decoded<Part>(row)
}

// Returns the assemblies that use a part directly, on any day.
pub fn users(edit store: Store, name: Str) -> Links {
  row = store.get(users_prefix + name) else return Map()
  decoded<Users>(row).assemblies
}

pub fn has(edit store: Store, name: Str) -> Bool {
  store.get(part_prefix + name) is not none or store.get(users_prefix + name) is not none
}

// The index has each substance as it was declared, so its rows may be under several prefixes.
fn content_prefixes(edit store: Store, substance: Substance) -> List<Text> {
  substance.spellings(start => store.may_have_prefix(content_index + start)).map(content_prefix)
}

// Returns the basic parts that are declared to contain a substance, and how much of it.
pub fn parts_containing(edit store: Store, substance: Substance) -> Map<Text, Nat> {
  var found = Map<Text, Nat>()
  for prefix in content_prefixes(edit store, substance) {
    store.scan(prefix, (name, row) => {
      edit amount = found.get_or_insert(name, Nat.zero())
      amount = amount.add(Nat.from_u64(u64(decoded<Content>(row).milligrams)))
    })
  }

  found
}

// Returns the parts that are used on a day, and have neither a declaration nor a component on it.
pub fn undeclared_parts(store: Store, day: Day) -> List<Text> {
  names_on(store, missing_prefix, day)
}

// Roughly how many rows `parts_containing` and `undeclared_parts` would read together.
pub fn estimate_sources(edit store: Store, substance: Substance) -> Int {
  prefixes = content_prefixes(edit store, substance) + [missing_prefix]
  prefixes.sum(prefix => store.estimate_rows(prefix))
}

// Returns the assemblies that have components on a day, and that no other uses on it.
pub fn vehicles(store: Store, day: Day) -> List<Text> { names_on(store, vehicle_prefix, day) }

fn names_on(store: Store, prefix: Str, day: Day) -> List<Text> {
  var names = List<Text>()
  store.scan(prefix, (name, row) => {
    if decoded<Days>(row).periods.any(period => period.has(day)) { names.push(name) }
  })

  names
}

pub data UnknownPart { name: Text }

// A mistyped name shouldn't get an answer.
pub fn check_known(edit store: Store, name: Str) {
  if not has(edit store, name) { fail UnknownPart { name } }
}
