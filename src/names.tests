// The blank braille pattern, and then the ranges of Unicode's Default_Ignorable_Code_Point.
pub const invisible_ranges: List<(u32, u32)> = [
  (0x2800, 0x2800),
  (0xad, 0xad),
  (0x34f, 0x34f),
  (0x61c, 0x61c),
  (0x115f, 0x1160),
  (0x17b4, 0x17b5),
  (0x180b, 0x180f),
  (0x200b, 0x200f),
  (0x202a, 0x202e),
  (0x2060, 0x206f),
  (0x3164, 0x3164),
  (0xfe00, 0xfe0f),
  (0xfeff, 0xfeff),
  (0xffa0, 0xffa0),
  (0xfff0, 0xfff8),
  (0x1bca0, 0x1bca3),
  (0x1d173, 0x1d17a),
  (0xe0000, 0xe0fff),
]

pub fn char_at(code: u32) -> Char { Char.of(code) else panic("the code is a character's") }

test "no invisible character can start or end a new name" {
  for (first, last) in invisible_ranges {
    for code in first..=last {
      c = char_at(code)
      for name in ["{c}tin", "tin{c}", "{c}"] { expect NewName.of(name) is none }
      expect (NewName.of("t{c}in") is none) == c.is_unsafe_to_print()
    }
  }
}
