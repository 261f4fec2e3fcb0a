// Which names mean one substance: those that differ only in the case of the letters A to Z, or in
// how their words are spaced.
import unicode

// `key` is the same for all of a substance's spellings, and for no other name.
pub type Substance { pub readonly key: Text }
pub Substance is Equal

pub fn Substance.new(spelling: Str) -> Substance {
  Substance { key: unicode.words(spelling).join(" ").lower_ascii() }
}

pub fn Substance.has_spelling(self, name: Str) -> Bool {
  // Most of a declaration's names are ruled out by their first letter, which is much quicker.
  if name.get(0) is some(first) and first.is_letter() and @key.get(0) != first.lower_ascii() {
    return false
  }

  Substance(name) == self
}

// The white space that isn't a control character, which is all that a name can have.
const spaces = " \u{a0}\u{1680}\u{2000}\u{2001}\u{2002}\u{2003}\u{2004}\u{2005}\u{2006}\u{2007}"
  + "\u{2008}\u{2009}\u{200a}\u{202f}\u{205f}\u{3000}"

// Returns each spelling that `is_start` accepts, once. There are endlessly many to try, so they're
// built a character at a time, and one is dropped as soon as no name starts that way.
pub fn Substance.spellings<E>(self, is_start: fn(Str) -> Bool fails E) -> List<Text> {
  // A store from before such names were refused may have white space at either end of one.
  var found: List<Text> = [""] + spaced([""], is_start)
  words = unicode.words(@key)
  for at, word in words {
    for c in word.chars {
      cases = if c is 'a'..='z' { "{c}{c.upper_ascii()}" } else { "{c}" }
      found = followed_by(found, cases, is_start)
    }

    with_spaces = spaced(found, is_start)
    found = if at < words.size - 1 { with_spaces } else { found + with_spaces }
  }

  found
}

// Adds any one of `choices` to any of the starts.
fn followed_by<E>(starts: [Text], choices: Str, is_start: fn(Str) -> Bool fails E) -> List<Text> {
  var found = List<Text>()
  for start in starts {
    for c in choices.chars {
      longer = "{start}{c}"
      if is_start(longer) { found.push(longer) }
    }
  }

  found
}

// Adds any run of white space to any of the starts.
fn spaced<E>(starts: [Text], is_start: fn(Str) -> Bool fails E) -> List<Text> {
  var found = List<Text>(), longest = followed_by(starts, spaces, is_start)
  while not longest.is_empty() {
    found.extend(longest)
    longest = followed_by(longest, spaces, is_start)
  }

  found
}
