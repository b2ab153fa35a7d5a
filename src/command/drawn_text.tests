// Helpers that draw values and names which are hard to show.
import random
import ../legible

// These can add up to the look of an escape. The last is one that stands for a byte in file names.
const text_parts: List<Text> = [
  "a",
  " ",
  "é",
  "\"",
  `\`,
  "u",
  "x",
  `{a0}`,
  `\u{`,
  `\x{ff}`,
  "\u{10feff}",
]

// Returns a mix of those, characters that need escapes, and bytes that aren't UTF-8.
pub fn random_text(edit rng: random.Rng) -> List<u8> {
  var text = List<u8>()
  for _ in 0..=rng.below(8) {
    (first, last) = legible.escaped_ranges[rng.below(legible.escaped_ranges.size)]
    escaped = Char.of(u32(first + rng.below(last - first + 1))) else panic("it isn't a surrogate")
    match rng.below(5) {
      0 => text.push(u8(0x80 + rng.below(0x80)))
      1 | 2 => text.extend("{escaped}")
      else => text.extend(text_parts[rng.below(text_parts.size)])
    }
  }

  text
}

pub fn in_quotes(value: [u8]) -> List<u8> { concat([`"`, value.replace(`"`, `""`), `"`]) }
