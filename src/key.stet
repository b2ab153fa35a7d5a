// A key is a record's compared values, each followed by a terminator that no value contains. So two
// keys are equal exactly when all their values are, and a run of a row's fields becomes part of a
// key just by replacing its delimiters. For the same reason, quotes that were doubled stay doubled.

pub const terminator: u8 = 0

// In a value, a terminator or an escape is written as an escape and then that byte plus two.
pub const escape: u8 = 1

// Replaces `out` with the value as it goes in a key.
pub fn escape_value(value: [u8], edit out: List<u8>) {
  out.clear()
  for byte in value {
    if byte > escape { out.push(byte) } else { out.extend([escape, byte + 2]) }
  }
}

// Returns the value that starts at `at`, still escaped, and moves `at` past it.
pub inline fn next_value(key: [u8], edit at: Int) -> [u8] {
  size = key[at..].find(terminator) else panic("a key has a value for each field")
  at += size + 1
  key[at - size - 1..at - 1]
}

pub fn values(key: [u8]) -> List<List<u8>> {
  var found = List<List<u8>>(), value = List<u8>(), is_escaped = false
  for byte in key {
    if byte == terminator {
      found.push(value.take())
    } else if byte != escape {
      value.push(if is_escaped { byte - 2 } else { byte })
    }

    is_escaped = byte == escape
  }

  found
}

// Says whether two keys have the same values, apart from any difference in `field`.
pub fn agree_without(first: [u8], second: [u8], field: Size) -> Bool {
  var start = 0
  for _ in 0..field { _ = next_value(first, edit start) }
  if not second.starts_with(first[..start]) { return false }

  var first_end = start, second_end = start
  _ = next_value(first, edit first_end)
  _ = next_value(second, edit second_end)
  first[first_end..] == second[second_end..]
}

test "a key gives back its values" (given: List<List<u8>>) {
  all = given + [List.filled(each(0, 127, 128), u8(1)), [0, 1, 2, 3, 1, 0]]
  var key = List<u8>(), escaped = List<u8>()
  for value in all {
    escape_value(value, edit escaped)
    key.extend(escaped)
    key.push(terminator)
  }

  expect values(key) == all
}
