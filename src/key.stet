// A key is a record's compared values, each followed by a terminator that no value contains. So two
// keys are equal exactly when all their values are, and a run of a row's fields becomes part of a
// key just by replacing its delimiters. For the same reason, quotes that were doubled stay doubled.
import masks { bitmask_x64, first_set_bit }
import ./padded { padding, vector }

pub const terminator: u8 = 0

// In a value, a terminator or an escape is written as an escape and then that byte plus two.
pub const escape: u8 = 1

// Replaces `out` with the value as it goes in a key.
pub fn escape_value(value: [u8], edit out: List<u8>) {
  out.clear()
  for byte in value {
    if byte > escape { out.push(byte) } else { out.extend([escape, byte + 2]) }
  }
}

pub fn values(key: [u8]) -> List<List<u8>> {
  var found = List<List<u8>>(), value = List<u8>(), is_escaped = false
  for byte in key {
    if byte == terminator {
      found.push(value.take())
    } else if byte != escape {
      value.push(if is_escaped { byte - 2 } else { byte })
    }

    is_escaped = byte == escape
  }

  found
}

// Says whether two keys have the same values, apart from any difference in `field`. Each comes with
// its padding.
pub inline fn agree_without(first: [u8], second: [u8], field: Size) -> Bool {
  // This finds the field in the first key. As both have the same number of terminators, what's
  // between the same beginning and the same ending in the second has to be one value.
  (start, end) = locate_field(first, field)
  rest = first.size - padding - end
  second_end = second.size - padding - rest
  second_end >= start
    and padded.are_equal(first, 0, second, 0, start)
    and padded.are_equal(first, end, second, second_end, rest)
}

// Returns where a field's value starts, and where its terminator is.
inline fn locate_field(padded_key: [u8], field: Size) -> (Size, Size) {
  var start = 0, before = field, at = 0
  loop {
    bytes = padded.load(padded_key, at)
    var ends = bitmask_x64(k => bytes[k] == terminator)
    while ends != 0 {
      end = at + first_set_bit(ends)
      if before == 0 { return (start, end) }
      (start, before, ends) = (end + 1, before - 1, masks.clear_first_set_bit(ends))
    }

    at += vector
  }
}

test "a key gives back its values" (given: List<List<u8>>) {
  all = given + [List.filled(each(0, 127, 128), u8(1)), [0, 1, 2, 3, 1, 0]]
  var key = List<u8>(), escaped = List<u8>()
  for value in all {
    escape_value(value, edit escaped)
    key.extend(escaped)
    key.push(terminator)
  }

  expect values(key) == all
}
