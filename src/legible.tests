// The plain version of how text is shown. It uses neither the program's code nor its Unicode
// tables.

// The first and last of each run of characters that mustn't be printed as they are.
pub const escaped_ranges: List<(Int, Int)> = [
  // Control characters, and the line and paragraph separators
  (0x0, 0x1f),
  (0x7f, 0x9f),
  (0x2028, 0x2029),

  // Space separators (Zs), apart from the plain space
  (0xa0, 0xa0),
  (0x1680, 0x1680),
  (0x2000, 0x200a),
  (0x202f, 0x202f),
  (0x205f, 0x205f),
  (0x3000, 0x3000),

  // Default_Ignorable_Code_Point, which includes the direction marks
  (0xad, 0xad),
  (0x34f, 0x34f),
  (0x61c, 0x61c),
  (0x115f, 0x1160),
  (0x17b4, 0x17b5),
  (0x180b, 0x180f),
  (0x200b, 0x200f),
  (0x202a, 0x202e),
  (0x2060, 0x206f),
  (0x3164, 0x3164),
  (0xfe00, 0xfe0f),
  (0xfeff, 0xfeff),
  (0xffa0, 0xffa0),
  (0xfff0, 0xfff8),
  (0x1bca0, 0x1bca3),
  (0x1d173, 0x1d17a),
  (0xe0000, 0xe0fff),

  // Combining accents
  (0x300, 0x36f),
]

pub fn needs_escape(char: Char) -> Bool {
  escaped_ranges.any(((first, last)) => first <= Int(char) <= last)
}

// Undoes each `\u{…}` and `\x{…}`. If that gives back every value, no two are shown alike.
pub fn read_back(shown: Str) -> List<u8> {
  var bytes = List<u8>(), rest = shown.bytes
  while not rest.is_empty() {
    if rest.starts_with(`\u{`) or rest.starts_with(`\x{`) {
      (digits, some(after)) = rest[3..].cut('}') else panic("an escape isn't closed")
      code = digits.parse_digits(16) else panic("an escape isn't in hexadecimal")
      if rest[1] == 'x' {
        bytes.push(u8(code))
      } else {
        bytes.extend("{Char.of(u32(code)) else panic("an escape isn't a character")}")
      }

      rest = after
    } else {
      bytes.push(rest[0])
      rest = rest[1..]
    }
  }

  bytes
}

// Splits a value into its code points and its bytes that aren't UTF-8.
pub fn characters(value: [u8]) -> List<List<u8>> {
  if value.is_empty() { return [] }
  size = [1, 2, 3, 4].first_where(count => value.first_items(count).utf8() is not none) else 1
  [copy value[..size]] + characters(value[size..])
}

// What `--shorten` keeps of a value, in a report that shows all of `values`.
pub fn shortened(value: [u8], values: [List<u8>], limit: Size) -> List<u8> {
  chars = characters(value)
  look_alikes = values.filter(other => {
    other_chars = characters(other)
    other != value
      and other_chars.size > limit
      and other_chars.first_items(limit) == chars.first_items(limit)
  })

  for count in limit..chars.size {
    kept = chars[..count].flat_map(char => copy char)
    if not look_alikes.any(other => other.starts_with(kept)) { return kept }
  }

  copy value
}
