// Decides how much of each value a report shows. Values are as they're written in a key.
import ./delimited { Dialect }
import ./key

pub type MaxChars = Size where it >= 1

// A value that's over the limit, split after that many characters. Those with the same head would
// look alike if they were cut there.
data LongValue { head: [u8], rest: [u8] }

LongValue is Ordered

// `long_values` is sorted, and has no repeats.
pub type Shortening { max_chars: MaxChars?, dialect: Dialect, long_values: List<LongValue> }

// Keeps every value whole.
pub fn Shortening.off() -> Shortening {
  Shortening { max_chars: none, dialect: Dialect {}, long_values: [] }
}

// Takes all the values that will be shown, in any order.
pub fn Shortening.new(max_chars: MaxChars, dialect: Dialect, values: [[u8]]) -> Shortening {
  var long_values = values.filter_map(value => split(value, max_chars, dialect))
  long_values.sort()
  long_values.dedup()
  Shortening { max_chars, dialect, long_values }
}

// Returns the start of one of those values: as many characters as the limit allows, or as it takes
// to tell it from the others with its head.
pub fn Shortening.kept(self, value: [u8]) -> [u8] {
  from value

  max_chars = @max_chars else return value
  long = split(value, max_chars, @dialect) else return value
  at = @long_values.partition_point(other => other < long)
  if @long_values.get(at) != long { panic("a value is shown that wasn't listed") }

  // No value shares more of its start than one that's next to it in order.
  var end = long.head.size
  for neighbor in [at - 1, at + 1] {
    other = @long_values.get(neighbor) else continue
    if other.head != long.head { continue }
    difference = long.head.size + long.rest.common_prefix(other.rest).size
    while end <= difference and end < value.size { end += char_size(value, end, @dialect) }
  }

  value[..end]
}

// Returns none if the value is within the limit.
fn split(value: [u8], max_chars: MaxChars, dialect: Dialect) -> LongValue? {
  var end = 0, chars = 0
  while end < value.size {
    if chars == max_chars { return LongValue { head: value[..end], rest: value[end..] } }
    end += char_size(value, end, dialect)
    chars += 1
  }

  none
}

// A character is a code point, or a byte that isn't UTF-8. A key writes some as two bytes.
fn char_size(value: [u8], at: Size, dialect: Dialect) -> Size {
  if value[at] == key.escape or (value[at] == '"' and dialect.has_quoting) { return 2 }
  (_, size) = value.decode_char(at) else return 1
  size
}
