// What the name of a part or a substance may be.
import unicode

pub type Name = Text
  where is_name(it), "can't be empty, have a control character, or start or end with a space"

fn is_name(text: Str) -> Bool {
  not text.is_empty() and text == text.trim() and not text.chars.any(c => c.is_unsafe_to_print())
}

// A name that's to be stored, where it mustn't pass for another. An older store may have names that
// break this rule, so any Name can still be looked up or removed.
//
// Its own rule comes first, since Name's would call a mark of direction a control character.
pub type NewName = Text
  where not has_invisible_end(it), "can't start or end with an invisible character",
    is_name(it), "can't be empty, have a control character, or start or end with a space"

// A plain space doesn't count, as no Name starts or ends with one.
pub fn has_invisible_end(text: Str) -> Bool { text.trim() != unicode.trim_where(text, is_unseen) }

const blank_braille = '\u{2800}'

fn is_unseen(c: Char) -> Bool {
  c.is_space()
    or unicode.category(c) is :format
    or unicode.is_default_ignorable(c)
    or c == blank_braille
}
