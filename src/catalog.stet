// What the store holds about parts: the rows for each one, and the lookups that they serve.
import big { Nat }
import bytes { Bytes }
import ./dates { Day, Period }
import ./declarations { Amounts }
import ./rollup { Milligrams }
import ./schedules { Schedule }
import ./spans { Span }
import ./storage/store { Store }
import ./substances { Substance }
import ./day_index
import ./histories { History }

// The parts at the other end of some links. No schedule is empty.
pub type Links = Map<Text, Schedule>

// A declared part has a declaration on at least one day, and an assembly has a component on one.
// An undeclared part has neither, on any day.
pub type Part = undeclared | declared(History) | assembly(Links)
Part is Bytes { is_saved = true }

// What a total is a total of.
pub data Scope { substance: Substance, day: Day }

data Users { assemblies: Links }
Users is Bytes { is_saved = true }

data Content { milligrams: Milligrams }
Content is Bytes { is_saved = true }

data Days { periods: List<Period> }
Days is Bytes { is_saved = true }

// A key is one of these prefixes, and then a part's name. Existing stores depend on their text.
const part_prefix = "part\t"        // Part
const users_prefix = "users\t"      // Users
const blank_prefix = "missing\t"    // Days on which it's blank
const vehicle_prefix = "vehicle\t"  // Days on which it has components, and isn't used

// Content, if over 0 mg
fn undated_prefix(spelling: Str) -> Text { "{content_index}{spelling}\t" }

// Unless a declared part has one whole declaration for all dates, as in an older store, its rows in
// the indexes are filed by period, under these prefixes.
const not_whole_prefix = "gap\t"  // Nothing, while it's used without a whole declaration
fn dated_prefix(spelling: Str) -> Text { "{content_index}{spelling}\n" }  // Content, if over 0 mg

// Undated and dated contents have to share this start, since `spellings` finds both by asking
// whether any key begins with it. No name has a tab or a newline, so those end the spelling and
// keep the two kinds of key apart.
const content_index = "content\t"

// Values by key.
pub type Rows = Map<Text, List<u8>>

// Returns all the rows for a part. The indexes come from here alone, so they can't drift from it.
pub fn rows_for(name: Str, part: Part, users: Links) -> Rows {
  // The walk up can start from every substance that the part is declared to contain.
  claim if part is :declared(history) and history.undated() is some(amounts) {
    every substance, milligrams in amounts {
      if milligrams > 0 {
        result.get(undated_prefix(substance) + name) == bytes.encode(Content { milligrams })
      }
    }
  }

  claim if part is :declared(history) and history.undated() is none {
    every spelling, spans in history.contents() { is_filed(result, name, spelling, spans) }
  }

  var rows = Rows()
  if part is not :undeclared { rows[part_prefix + name] = bytes.encode(part) }
  if not users.is_empty() {
    rows[users_prefix + name] = bytes.encode(Users { assemblies: users })
  }

  match part {
    :undeclared => add_use_rows(edit rows, name, Links(), users)
    :assembly(components) => add_use_rows(edit rows, name, components, users)
    :declared(history) => if history.undated() is some(amounts) {
      add_undated_rows(edit rows, name, amounts)
    } else {
      add_dated_rows(edit rows, name, history, users)
    }
  }

  rows
}

// Adds the days on which a part that isn't declared is blank, and those on which it's a vehicle.
fn add_use_rows(edit rows: Rows, name: Str, components: Links, users: Links) {
  (used, listed) = (periods_of(users), periods_of(components))
  blank = Days { periods: dates.subtract(used, listed) }
  on_top = Days { periods: dates.subtract(listed, used) }
  if not blank.periods.is_empty() { rows[blank_prefix + name] = bytes.encode(blank) }
  if not on_top.periods.is_empty() { rows[vehicle_prefix + name] = bytes.encode(on_top) }
}

fn add_undated_rows(edit rows: Rows, name: Str, amounts: Amounts) {
  claim every spelling, milligrams in amounts {
    if milligrams > 0 {
      rows.get(undated_prefix(spelling) + name) == bytes.encode(Content { milligrams })
    }
  }

  for spelling, milligrams in amounts {
    if milligrams == 0 { continue }
    rows[undated_prefix(spelling) + name] = bytes.encode(Content { milligrams })
  }
}

spec fn is_filed(rows: Rows, name: Str, spelling: Str, spans: [Span<Milligrams>]) -> Bool {
  every span in spans {
    every key in day_index.keys(dated_prefix(spelling), span.period, name) { rows.has(key) }
  }
}

fn add_dated_rows(edit rows: Rows, name: Str, history: History, users: Links) {
  claim every spelling, spans in history.contents() { is_filed(rows, name, spelling, spans) }

  for period in dates.subtract(periods_of(users), history.whole_periods()) {
    put_all(edit rows, day_index.keys(not_whole_prefix, period, name), [])
  }

  for spelling, spans in history.contents() { add_amounts(edit rows, name, spelling, spans) }
}

fn add_amounts(edit rows: Rows, name: Str, spelling: Str, spans: [Span<Milligrams>]) {
  claim is_filed(rows, name, spelling, spans)
  claim every key, _ in old rows { rows.has(key) }

  for span in spans {
    keys = day_index.keys(dated_prefix(spelling), span.period, name)
    put_all(edit rows, keys, bytes.encode(Content { milligrams: span.value }))
  }
}

fn put_all(edit rows: Rows, keys: [Text], row: [u8]) {
  claim every key: Text { rows.has(key) == (keys.has(key) or (old rows).has(key)) }

  for key in keys { rows[key] = row }
}

fn periods_of(links: Links) -> List<Period> {
  links.values().flat_map(schedule => schedule.periods())
}

fn decoded<T: Bytes<bytes.Anywhere> + Owned>(row: [u8]) -> T {
  bytes.try_decode<T>(row) else panic("a row that passed its checksum is one that rows_for made")
}

// A part that the store has never heard of is undeclared.
pub fn part(edit store: Store, name: Str) -> Part {
  row = store.get(part_prefix + name) else return :undeclared
  decoded<Part>(row)
}

// Returns the assemblies that use a part directly, on any day.
pub fn users(edit store: Store, name: Str) -> Links {
  row = store.get(users_prefix + name) else return Map()
  decoded<Users>(row).assemblies
}

pub fn has(edit store: Store, name: Str) -> Bool {
  store.get(part_prefix + name) is not none or store.get(users_prefix + name) is not none
}

// The index has each substance as it was declared, so its rows may be under several prefixes.
fn spellings(edit store: Store, substance: Substance) -> List<Text> {
  substance.spellings(start => store.may_have_prefix(content_index + start))
}

// Returns the basic parts that are declared to contain a substance on a day, and how much of it.
pub fn parts_containing(edit store: Store, scope: Scope) -> Map<Text, Nat> {
  var found = Map<Text, Nat>()
  for spelling in spellings(edit store, scope.substance) {
    store.scan(undated_prefix(spelling), (name, row) => add_content(edit found, name, row))
    day_index.scan(edit store, dated_prefix(spelling), scope.day, (name, row) => {
      add_content(edit found, name, row)
    })
  }

  found
}

fn add_content(edit amounts: Map<Text, Nat>, name: Str, row: [u8]) {
  edit amount = amounts.get_or_insert(name, Nat.zero())
  amount = amount.add(Nat.from_u64(u64(decoded<Content>(row).milligrams)))
}

// Whether any part has more than 0 mg of a substance on any day.
pub fn is_in_any_part(edit store: Store, substance: Substance) -> Bool {
  spellings(edit store, substance).any(spelling => {
    has_rows(store, undated_prefix(spelling)) or has_rows(store, dated_prefix(spelling))
  })
}

data RowFound {}

fn has_rows(store: Store, prefix: Str) -> Bool {
  store.scan(prefix, (_, _) => fail RowFound {}) catch RowFound(_) { return true }
  false
}

// A part is *blank* on a day when it's used, has no component, and isn't a declared part. So it's
// undeclared, or is an assembly with no parts list on the day. It's unknown for every substance.
pub fn blank_parts(store: Store, day: Day) -> List<Text> { names_on(store, blank_prefix, day) }

// Returns the declared parts that are used on a day, and have no whole declaration on it. Each is
// unknown, except for the substances that a partial declaration names.
pub fn parts_not_wholly_declared(edit store: Store, day: Day) -> List<Text> {
  var names = List<Text>()
  day_index.scan(edit store, not_whole_prefix, day, (name, _) => names.push(name))
  names
}

// Roughly how many rows the walk up would read to find the parts that it starts from.
pub fn estimate_sources(edit store: Store, scope: Scope) -> Int {
  var rows = store.estimate_rows(blank_prefix)
  rows += day_index.estimate_rows(edit store, not_whole_prefix, scope.day)
  for spelling in spellings(edit store, scope.substance) {
    rows += store.estimate_rows(undated_prefix(spelling))
    rows += day_index.estimate_rows(edit store, dated_prefix(spelling), scope.day)
  }

  rows
}

// Returns the assemblies that have components on a day, and that no other uses on it.
pub fn vehicles(store: Store, day: Day) -> List<Text> { names_on(store, vehicle_prefix, day) }

fn names_on(store: Store, prefix: Str, day: Day) -> List<Text> {
  var names = List<Text>()
  store.scan(prefix, (name, row) => {
    if decoded<Days>(row).periods.any(period => period.has(day)) { names.push(name) }
  })

  names
}

pub data NoSuchPart { name: Text }

// A mistyped name shouldn't get an answer.
pub fn check_exists(edit store: Store, name: Str) {
  if not has(edit store, name) { fail NoSuchPart { name } }
}
