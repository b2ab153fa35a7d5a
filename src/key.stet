// A key is a record's compared values, each followed by a terminator that no value contains. So two
// keys are equal exactly when all their values are, and a run of a row's fields becomes part of a
// key just by replacing its delimiters. For the same reason, quotes that were doubled stay doubled.
import masks { bitmask_x16, bitmask_x64 }
import ./padded { padding, vector }

pub const terminator: u8 = 0

// In a value, a terminator or an escape is written as an escape and then that byte plus two.
pub const escape: u8 = 1

// Replaces `out` with the value as it goes in a key.
pub fn escape_value(value: [u8], edit out: List<u8>) {
  out.clear()
  for byte in value {
    if byte > escape { out.push(byte) } else { out.extend([escape, byte + 2]) }
  }
}

pub fn unescaped(value: [u8]) -> List<u8> {
  var bytes = List<u8>(), is_escaped = false
  bytes.reserve(value.size)
  for byte in value {
    if byte != escape {
      bytes.push(if is_escaped { byte - 2 } else { byte })
    }

    is_escaped = byte == escape
  }

  bytes
}

// The values are still escaped.
pub fn values(key: [u8]) -> List<[u8]> { key[..key.size - 1].split(terminator).list() }

// Returns a mask of the terminators in the vector at `at`, which may reach into the padding.
pub inline fn ends_at(padded_key: [u8], at: Size) -> u64 {
  bytes = padded.load(padded_key, at)
  bitmask_x64(k => bytes[k] == terminator)
}

// Says whether two keys have the same values, apart from any difference in `field`. Each comes with
// its padding.
pub inline fn agree_without(first: [u8], second: [u8], field: Size) -> Bool {
  (at, fields_before) = first_difference(first, second)
  if at >= first.size - padding { return true }
  if fields_before != field { return false }

  first[next_end(first, at)..first.size - padding]
    == second[next_end(second, at)..second.size - padding]
}

// Also returns how many fields end before it. If the keys are the same, it's at or past their end.
inline fn first_difference(first: [u8], second: [u8]) -> (Size, Int) {
  var at = 0, fields = 0
  loop {
    // Two vectors are taken at a time, since a branch between them would be hard to predict.
    low = padded.differences(first, at, second, at)
    high = padded.differences(first, at + vector, second, at + vector)
    same_low = (low -% 1) & ~low
    same_high = (high -% 1) & ~high & (0 -% u64(low == 0))
    fields += (ends_at(first, at) & same_low).count_ones()
    fields += (ends_at(first, at + vector) & same_high).count_ones()
    at += same_low.count_ones() + same_high.count_ones()
    if (low | high) != 0 or at >= first.size - padding { return (at, fields) }
  }
}

// This takes short steps, since a whole vector would often reach memory that isn't in the cache.
inline fn next_end(padded_key: [u8], from: Size) -> Size {
  var at = from
  loop {
    bytes = padded_key[at..at + 16]
    ends = bitmask_x16(k => bytes[k] == terminator)
    if ends != 0 { return at + ends.trailing_zeros() }
    at += 16
  }
}

test "a key gives back its values" (given: List<List<u8>>) {
  all = given + [List.filled(each(0, 127, 128), u8(1)), [0, 1, 2, 3, 1, 0]]
  var key = List<u8>(), escaped = List<u8>()
  for value in all {
    escape_value(value, edit escaped)
    key.extend(escaped)
    key.push(terminator)
  }

  expect values(key).map(value => unescaped(value)) == all
}
