// A key is a record's compared values, each followed by a terminator that no value contains. So two
// keys are equal exactly when all their values are, and a run of a row's fields becomes part of a
// key just by replacing its delimiters. For the same reason, quotes that were doubled stay doubled.
part proofs/key

import masks { bitmask_x16, bitmask_x64, first_set_bit }
import ./padded { padding, vector }

pub const terminator: u8 = 0

// In a value, a terminator or an escape is written as an escape and then that byte plus two.
pub const escape: u8 = 1

// Some of a key's fields, in their order.
pub type Fields = List<Size>

pub fn singles(fields: [Size]) -> List<Fields> { fields.map(field => [field]) }

pub fn all_fields(field_count: Size) -> Fields { List.filled_by(field_count, field => field) }

pub spec fn escaped(value: [u8]) -> List<u8> {
  value.flat_map(byte => if byte > escape { [byte] } else { [escape, u8(byte + 2)] })
}

pub spec fn is_key(key: [u8]) -> Bool { key.last() == terminator }

pub spec fn key_of(record: [List<u8>]) -> List<u8> {
  record.flat_map(value => escaped(value) + [terminator])
}

// The key with one field's value taken out.
pub spec fn blanked(key: [u8], field: Int) -> List<u8> {
  byte = key.first() else return []
  if byte == terminator { return [byte] + blanked(key[1..], field - 1) }
  (if field == 0 { [] } else { [byte] }) + blanked(key[1..], field)
}

// The runs of bytes between terminators. A key's last is empty, and isn't a field's.
pub spec fn values_of(key: [u8]) -> List<List<u8>> {
  claim 0 < result.size <= key.size + 1

  byte = key.first() else return [[]]
  rest = values_of(key[1..])
  if byte == terminator { [[]] + rest } else { [[byte] + rest[0]] + rest[1..] }
}

spec fn is_among(field: Int, fields: [Size]) -> Bool {
  any one in fields { one == field }
}

pub spec fn differ_in(first: [u8], second: [u8], field: Int) -> Bool {
  values_of(first).get(field) != values_of(second).get(field)
}

pub spec fn differ_in_just(first: [u8], second: [u8], fields: [Size]) -> Bool {
  every field: Int { differ_in(first, second, field) == is_among(field, fields) }
}

// A key's values, with those of some fields emptied.
pub spec fn other_values(key: [u8], fields: [Size]) -> List<List<u8>> {
  all = values_of(key)
  range_list(0, all.size).map(field => {
    if is_among(field, fields) { [] } else { all.get(field) else [] }
  })
}

// No choice of values, whatever bytes they have, makes two different records look alike.
pub proof fn keys_compare_values(first: [List<u8>], second: [List<u8>]) {
  claim (key_of(first) == key_of(second)) == (first == second)

  if key_of(first) == key_of(second) { key_decides_values(first, second) }
}

// So two keys differ in a field just if their records do.
pub proof fn keys_have_their_values(record: [List<u8>]) {
  decreases record.size
  claim values_of(key_of(record)) == record.map(value => escaped(value)) + [[]]

  if record.size > 0 {
    first_value_is_cut(escaped(record[0]), key_of(record[1..]))
    keys_have_their_values(record[1..])
  }
}

// Two keys are equal once a field is blanked just if their other values are.
pub proof fn blanking_keeps_other_values(first: [u8], second: [u8], field: Size) {
  claim (blanked(first, field) == blanked(second, field))
    == (other_values(first, [field]) == other_values(second, [field]))

  // Blanking does the same to each key's values.
  blanked_has_other_values(first, field)
  blanked_has_other_values(second, field)
  if other_values(first, [field]) == other_values(second, [field]) {
    values_decide_key(blanked(first, field), blanked(second, field))
  }
}

pub proof fn only_field_differs(first: [u8], second: [u8], fields: [Size]) {
  require first != second, fields.size < 2
  require other_values(first, fields) == other_values(second, fields)
  claim differ_in_just(first, second, fields)

  if values_of(first) == values_of(second) { values_decide_key(first, second) }
}

// Replaces `out` with the value as it goes in a key.
pub fn escape_value(value: [u8], edit out: List<u8>) {
  claim out == escaped(value)

  out.clear()
  for byte in value {
    if byte > escape { out.push(byte) } else { out.extend([escape, byte + 2]) }
  }
}

pub fn unescaped(value: [u8]) -> List<u8> {
  var bytes = List<u8>(), is_escaped = false
  bytes.reserve(value.size)
  for byte in value {
    if byte != escape {
      bytes.push(if is_escaped { byte - 2 } else { byte })
    }

    is_escaped = byte == escape
  }

  bytes
}

// The values are still escaped.
pub fn values(key: [u8]) -> List<[u8]> { key[..key.size - 1].split(terminator).list() }

// Returns the fields in which two keys differ. They have to have equally many.
pub fn differences(first: [u8], second: [u8]) -> Fields {
  claim values_of(first).size == values_of(second).size
  claim differ_in_just(first, second, result)
  claim result.is_empty() or first != second

  var fields = Fields(), left = 0, right = 0, field = 0
  while left < first.size or right < second.size {
    // Both positions are where this field's value starts.
    invariant is_value_start(first, left, field) and is_value_start(second, right, field)
    invariant every other: Int {
      is_among(other, fields) == (other < field and differ_in(first, second, other))
    }

    spec left_start = left
    spec right_start = right
    while first[left] == second[right] and first[left] != terminator {
      invariant first[left_start..left] == second[right_start..right]

      left += 1
      right += 1
    }

    if first[left] != second[right] {
      fields.push(field)
      left = value_end(first, left)
      right = value_end(second, right)
    }

    proof value_is_passed(first, left_start, left, field)
    proof value_is_passed(second, right_start, right, field)
    left += 1
    right += 1
    field += 1
  }

  fields
}

inline fn value_end(key: [u8], from: Size) -> Size {
  claim is_in_value(key, from, result) and result < key.size and key[result] == terminator

  var at = from
  while key[at] != terminator { at += 1 }
  at
}

// Returns a mask of the terminators in the vector at `at`, which may reach into the padding.
pub inline fn ends_at(padded_key: [u8], at: Size) -> u64 {
  claim at + vector <= padded_key.size
    and every k in 0..vector { has_bit(result, k) == (padded_key[at + k] == terminator) }

  bytes = padded.load(padded_key, at)
  bitmask_x64(k => bytes[k] == terminator)
}

// Says whether two keys have the same values, apart from any difference in `field`. Each comes with
// its padding.
pub inline fn agree_without(first: [u8], second: [u8], field: Size) -> Bool {
  proved require first.size >= padding, second.size >= padding
  spec left = first[..first.size - padding]
  spec right = second[..second.size - padding]
  claim if result { blanked(left, field) == blanked(right, field) }
  claim if left == right { result }
  claim if is_key(left) and is_key(right) and blanked(left, field) == blanked(right, field) {
    result
  }

  (at, fields_before) = first_difference(first, second)
  proof if is_key(left) and is_key(right) and blanked(left, field) == blanked(right, field) {
    difference_is_in_field(left, right, field, min(at, min(left.size, right.size)))
  }

  if at >= first.size - padding { return first.size == second.size }
  if fields_before != field { return false }

  (first_end, second_end) = (next_end(first, at), next_end(second, at))
  is_rest_same = first[first_end..first.size - padding] == second[second_end..second.size - padding]
  proof {
    value_is_skipped(left, field, at, first_end)
    value_is_skipped(right, field, at, second_end)
  }

  is_rest_same
}

// Also returns how many fields end before it. If the keys are the same, it's at or past their end.
inline fn first_difference(first: [u8], second: [u8]) -> (Size, Int) {
  claim result.0 <= first.size
    and result.0 <= second.size
    and first[..result.0] == second[..result.0]
    and result.1 == first[..result.0].count_of(terminator)
  claim result.0 >= first.size - padding
    or (result.0 < second.size and first[result.0] != second[result.0])

  var at = 0, fields = 0
  loop {
    invariant 0 <= at <= first.size and at <= second.size
    invariant first[..at] == second[..at] and fields == first[..at].count_of(terminator)

    // Two vectors are taken at a time, since a branch between them would be hard to predict.
    low = padded.differences(first, at, second, at)
    high = padded.differences(first, at + vector, second, at + vector)
    same_low = (low -% 1) & ~low
    same_high = (high -% 1) & ~high & (0 -% u64(low == 0))
    (low_ends, high_ends) = (ends_at(first, at), ends_at(first, at + vector))
    proof vector_is_counted(first, second, at, low, low_ends)
    proof if low == 0 {
      vector_is_counted(first, second, at + vector, high, high_ends)
    }

    fields += (low_ends & same_low).count_ones() + (high_ends & same_high).count_ones()
    at += same_low.count_ones() + same_high.count_ones()
    if (low | high) != 0 or at >= first.size - padding { return (at, fields) }
  }
}

// This takes short steps, since a whole vector would often reach memory that isn't in the cache.
inline fn next_end(padded_key: [u8], from: Size) -> Size {
  claim from <= result < padded_key.size and padded_key[result] == terminator
  claim every at in from..result { padded_key[at] != terminator }

  var at = from
  loop {
    bytes = padded_key[at..at + 16]
    ends = bitmask_x16(k => bytes[k] == terminator)
    if ends != 0 { return at + ends.trailing_zeros() }
    at += 16
  }
}

test "a key gives back its values" (given: List<List<u8>>) {
  all = given + [List.filled(each(0, 127, 128), u8(1)), [0, 1, 2, 3, 1, 0]]
  var key = List<u8>(), written = List<u8>()
  for value in all {
    escape_value(value, edit written)
    key.extend(written)
    key.push(terminator)
  }

  expect values(key).map(value => unescaped(value)) == all
}
