// Why a key decides its values, and why skipping to the first difference compares the other fields.
part of key

// The first byte of a value decides how the escaped value starts, and the other way round.
proof fn first_value_is_decided(first: [u8], first_rest: [u8], second: [u8], second_rest: [u8]) {
  spec left = escaped(first) + [terminator] + first_rest
  spec right = escaped(second) + [terminator] + second_rest

  require left == right
  decreases first.size

  claim first == second and first_rest == second_rest

  if first.size > 0 {
    prove escaped(first) == escaped([first[0]]) + escaped(first[1..])
  }

  if second.size > 0 {
    prove escaped(second) == escaped([second[0]]) + escaped(second[1..])
  }

  prove left[0] == right[0]
  if first.size > 0 and second.size > 0 {
    prove left[1] == right[1]
    prove first[0] == second[0]
    spec size = escaped([first[0]]).size
    prove left[size..] == escaped(first[1..]) + [terminator] + first_rest
    prove right[size..] == escaped(second[1..]) + [terminator] + second_rest
    first_value_is_decided(first[1..], first_rest, second[1..], second_rest)
  }
}

proof fn key_decides_values(first: [List<u8>], second: [List<u8>]) {
  require key_of(first) == key_of(second)
  decreases first.size
  claim first == second

  if first.size > 0 and second.size > 0 {
    first_value_is_decided(first[0], key_of(first[1..]), second[0], key_of(second[1..]))
    key_decides_values(first[1..], second[1..])
  }
}

proof fn blanked_joins(front: [u8], back: [u8], field: Int) {
  decreases front.size
  claim blanked(front + back, field)
    == blanked(front, field) + blanked(back, field - front.count_of(terminator))

  if front.size > 0 {
    blanked_joins(front[1..], back, field - Int(front[0] == terminator))
  }
}

proof fn value_is_blanked(value: [u8], field: Int) {
  require not value.has(terminator)
  claim blanked(value, field) == if field == 0 { [] } else { value }
  claim value.count_of(terminator) == 0
}

proof fn rest_is_kept(rest: [u8], field: Int) {
  require field < 0
  claim blanked(rest, field) == rest
}

proof fn blanking_keeps_terminators(key: [u8], field: Int) {
  claim blanked(key, field).count_of(terminator) == key.count_of(terminator)
}

// `at` is in the field's value, which goes on to `end`.
proof fn value_is_skipped(key: [u8], field: Int, at: Int, end: Int) {
  require 0 <= at <= end <= key.size, key[..at].count_of(terminator) == field
  require every inside in at..end { key[inside] != terminator }
  require end == key.size or key[end] == terminator
  claim blanked(key, field) == blanked(key[..at], field) + key[end..]

  blanked_joins(key[..at], key[at..end] + key[end..], field)
  blanked_joins(key[at..end], key[end..], 0)
  value_is_blanked(key[at..end], 0)
  if end < key.size { rest_is_kept(key[end..][1..], -1) }
}

// Keys that agree without a field are the same, or first differ in that field.
proof fn difference_is_in_field(first: [u8], second: [u8], field: Int, at: Int) {
  require is_key(first), is_key(second), blanked(first, field) == blanked(second, field)
  require 0 <= at <= first.size, at <= second.size, first[..at] == second[..at]
  claim (at == first.size) == (at == second.size)
  claim if at < first.size and at < second.size and first[at] != second[at] {
    first[..at].count_of(terminator) == field
  }

  spec rest = field - first[..at].count_of(terminator)
  blanked_joins(first[..at], first[at..], field)
  blanked_joins(first[..at], second[at..], field)
  blanking_keeps_terminators(first[at..], rest)
  blanking_keeps_terminators(second[at..], rest)
}

spec fn low_bits(count: Int) -> u64 {
  require 0 <= count <= 64

  if count == 64 { ~u64(0) } else { (u64(1) <<% count) -% 1 }
}

proof fn next_bit_is_counted(mask: u64, count: Int) {
  require 0 <= count < 64
  claim (mask & low_bits(count + 1)).count_ones()
    == (mask & low_bits(count)).count_ones() + Int(has_bit(mask, count))
}

proof fn bits_count_terminators(key: [u8], at: Int, ends: u64, count: Int) {
  require 0 <= at, at + vector <= key.size, 0 <= count <= vector
  require every k in 0..vector { has_bit(ends, k) == (key[at + k] == terminator) }
  decreases count
  claim key[..at + count].count_of(terminator)
    == key[..at].count_of(terminator) + (ends & low_bits(count)).count_ones()

  if count > 0 {
    bits_count_terminators(key, at, ends, count - 1)
    next_bit_is_counted(ends, count - 1)
  }
}

proof fn bits_before_first(mask: u64) {
  claim (mask -% 1) & ~mask == low_bits(first_set_bit(mask)) by bits
  claim ((mask -% 1) & ~mask).count_ones() == first_set_bit(mask) by bits
}

proof fn vector_is_counted(first: [u8], second: [u8], at: Int, different: u64, ends: u64) {
  require 0 <= at,
    at + vector <= first.size,
    at + vector <= second.size,
    first[..at] == second[..at]
  require every k in 0..vector { has_bit(different, k) == (first[at + k] != second[at + k]) }
  require every k in 0..vector { has_bit(ends, k) == (first[at + k] == terminator) }

  spec same = (different -% 1) & ~different
  spec end = at + first_set_bit(different)
  claim same.count_ones() == first_set_bit(different) and first[..end] == second[..end]
  claim different == 0 or first[end] != second[end]
  claim first[..end].count_of(terminator)
    == first[..at].count_of(terminator) + (ends & same).count_ones()

  bits_before_first(different)
  bits_count_terminators(first, at, ends, first_set_bit(different))
}

proof fn first_value_is_cut(value: [u8], rest: [u8]) {
  require every byte in value { byte != terminator }
  decreases value.size
  claim values_of(value + [terminator] + rest) == [value] + values_of(rest)

  if value.size > 0 { first_value_is_cut(value[1..], rest) }
}

proof fn values_decide_key(first: [u8], second: [u8]) {
  require values_of(first) == values_of(second)
  decreases first.size
  claim first == second

  if first.size > 0 and second.size > 0 { values_decide_key(first[1..], second[1..]) }
}

proof fn value_is_emptied(key: [u8], field: Int) {
  decreases key.size
  claim values_of(blanked(key, field))
    == if 0 <= field < values_of(key).size {
      values_of(key).with_item_at(field, [])
    } else {
      values_of(key)
    }

  if key.size > 0 {
    value_is_emptied(key[1..], field - Int(key[0] == terminator))
  }
}

proof fn blanked_has_other_values(key: [u8], field: Size) {
  claim values_of(blanked(key, field)) == other_values(key, [field])

  value_is_emptied(key, field)
}

spec fn is_value_start(key: [u8], at: Int, field: Int) -> Bool {
  0 <= at <= key.size
    and 0 <= field < values_of(key).size
    and values_of(key[at..]) == values_of(key)[field..]
}

spec fn is_in_value(key: [u8], start: Int, at: Int) -> Bool {
  0 <= start <= at <= key.size and every inside in start..at { key[inside] != terminator }
}

proof fn value_is_passed(key: [u8], start: Int, end: Int, field: Int) {
  require is_value_start(key, start, field), is_in_value(key, start, end)
  require end < key.size, key[end] == terminator
  claim values_of(key)[field] == key[start..end] and is_value_start(key, end + 1, field + 1)

  first_value_is_cut(key[start..end], key[end + 1..])
}
