// What the name of a part or a substance may be.
import unicode

// Any name that can be looked up or removed.
pub type Name = NameFor<looking_up>

// A name that's to be stored, where it mustn't pass for another. An older store may have names that
// break its extra rule, which is why they can still be looked up.
pub type NewName = NameFor<storing>

const looking_up = 0
const storing = 1

// The first rule that's broken gives the message. So NewName can't simply refine Name, whose rule
// would come first, and call a mark of direction a control character.
type NameFor<purpose> = Text
  where purpose != storing or not has_invisible_end(it),
    "can't start or end with an invisible character",
    is_name(it), "can't be empty, have a control character, or start or end with a space"

pub type Flaw = invisible_end | not_a_name

// Reads a name that's inside another argument, and so needs a message of its own.
pub fn new_name(text: Str) -> NewName {
  NewName.of(text)
    else fail if has_invisible_end(text) { Flaw.invisible_end } else { Flaw.not_a_name }
}

fn is_name(text: Str) -> Bool {
  not text.is_empty() and text == text.trim() and not text.chars.any(c => c.is_unsafe_to_print())
}

// A plain space doesn't count, as no Name starts or ends with one.
fn has_invisible_end(text: Str) -> Bool { text.trim() != unicode.trim_where(text, is_unseen) }

const blank_braille = '\u{2800}'

fn is_unseen(c: Char) -> Bool {
  c.is_space()
    or unicode.category(c) is :format
    or unicode.is_default_ignorable(c)
    or c == blank_braille
}
