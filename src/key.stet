// A key is a record's compared values, each after its size as a varint. The sizes keep the values
// apart whatever bytes they hold, so two keys are equal exactly when all their values are.
import leb128

pub inline fn append(edit key: List<u8>, value: [u8]) {
  leb128.put(edit key, u64(value.size))
  key.extend(value)
}

// Returns the value whose size is at `at`, and moves `at` past it.
pub inline fn next_value(key: [u8], edit at: Int) -> [u8] {
  size = Int(leb128.read(key, edit at) else panic("a key has a value for each field"))
  at += size
  key[at - size..at]
}

pub fn values(key: [u8]) -> List<[u8]> {
  var found = List<[u8]>(), at = 0
  while at < key.size { found.push(next_value(key, edit at)) }
  found
}

// Says whether two keys have the same values, apart from any difference in `field`.
pub fn agree_without(first: [u8], second: [u8], field: Size) -> Bool {
  var start = 0
  for _ in 0..field { _ = next_value(first, edit start) }
  if not second.starts_with(first[..start]) { return false }

  var first_end = start, second_end = start
  _ = next_value(first, edit first_end)
  _ = next_value(second, edit second_end)
  first[first_end..] == second[second_end..]
}

test "a key gives back its values" (given: List<List<u8>>) {
  all = given + [List.filled(each(0, 127, 128), u8(1))]
  var key = List<u8>()
  for value in all { append(edit key, value) }
  expect values(key).map(value => copy value) == all
}
