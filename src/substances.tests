fn is_same(a: Str, b: Str) -> Bool { Substance(a).has_spelling(b) }

test is_same {
  "lead", "LEAD"                           => true
  "Co", "CO"                               => true
  "lead oxide", "Lead \u{a0}\u{3000}Oxide" => true
  "lead", "lead\u{a0}"                     => true
  "lead", "Pb"                             => false
  "lead", "lead oxide"                     => false
  "lead oxide", "leadoxide"                => false
  "lead oxide", "lead\u{200b}oxide"        => false
  "é", "É"                                 => false
  "k", "\u{212a}"                          => false
}

test "the search for spellings tries all the white space that a name can have" {
  set_time_limit(120s)
  var found = ""
  for code in 0..=0x10ffff {
    c = Char.of(u32(code)) else continue
    if c.is_space() and not c.is_unsafe_to_print() { found.push_char(c) }
  }

  expect found == spaces
}

// Every text of up to four of these characters.
fn short_names() -> List<Text> {
  var names: List<Text> = [""], at = 0
  while names[at].char_count() < 4 {
    for c in "aAé \u{a0}".chars { names.push("{names[at]}{c}") }
    at += 1
  }

  names
}

// The walk up searches for spellings, and the walk down compares them, so the two have to agree.
test "the search finds each name that's the same substance once, and no other" {
  names = short_names()
  known = Set.of(names)
  for substance, same in names.group_by(name => Substance(name)) {
    expect substance.spellings(start => known.has(start)).sorted() == same.sorted()
    expect names.filter(name => substance.has_spelling(name)) == same
  }
}
