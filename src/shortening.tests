import random
import ./delimited { Dialect }
import ./key
import ./legible

// Returns what's kept of each value.
fn kept_of(values: [List<u8>], max_chars: MaxChars, dialect: Dialect) -> List<List<u8>> {
  written = values.map(value => as_in_key(value, dialect))
  var cuts = List<Cut>(), kept = copy written
  for gap, spelling in written {
    cuts.push(Cut.at_limit(Value { spelling, dialect }, max_chars, gap) else continue)
  }

  for cut in tell_apart(cuts) { kept[cut.gap].truncate(cut.end) }
  kept
}

fn as_in_key(value: [u8], dialect: Dialect) -> List<u8> {
  var written = List<u8>()
  key.escape_value(value, edit written)
  if dialect.has_quoting { written.replace(`"`, `""`) } else { written }
}

// Values are separated by spaces, and the limit is three characters.
table Case        | values: Str                  | kept: Str {
  within_limit    | " a abc"                     | " a abc"
  apart           | "abcdef abxdef"              | "abc abx"
  equal           | "abcdef abcdef"              | "abc abc"
  one_is_not_cut  | "abc abcdef"                 | "abc abc"
  same_start      | "abcde1xx abcde2xx"          | "abcde1 abcde2"
  one_starts_next | "abcde abcdefgh"             | "abcde abcdef"
  three           | "abc1xxxx abc2x1xx abc2x2xx" | "abc1 abc2x1 abc2x2"
  same_first_byte | "abcéxx abcèxx"              | "abcé abcè"
  byte_stand_in   | "\u{10feff}bcd"              | "\u{10feff}bc"
}

test "a value keeps more than the limit only if it would look like another" {
  case = each(Case.all)
  values = case.values.split(' ').map(value => copy value.bytes)
  expect kept_of(values, 3, Dialect {}) == case.kept.split(' ').map(value => copy value.bytes)
}

// By bytes, the euro sign comes between the others, though only they start with the same character.
test "values are told apart even if they start with part of a character" {
  expect kept_of([[0xe2, 0x82, 'a', 'a'], concat(["€aa"]), [0xe2, 0x82, 0xff, 'a']], 1, Dialect {})
    == [[0xe2, 0x82, 'a'], concat(["€"]), [0xe2, 0x82, 0xff]]
}

const parts: List<List<u8>> = [
  ['a'],
  ['"'],
  [0],
  [1],
  [2],
  [0xe2],
  [0x82],
  [0xac],
  [0xff],
  concat(["€"]),
  concat(["😀"]),
  concat(["\u{10feff}"]),
]

// Each value starts like an earlier one, and may be cut off in the middle of a character.
fn random_values(edit rng: random.Rng) -> List<List<u8>> {
  var values: List<List<u8>> = [[]]
  for _ in 0..rng.below(12) {
    earlier = values[rng.below(values.size)]
    var value = copy earlier.first_items(rng.below(2 * earlier.size + 1))
    for _ in 0..rng.below(5) { value.extend(parts[rng.below(parts.size)]) }
    values.push(value)
  }

  values
}

test "what's kept agrees with the plain version" (seed: u64, has_quoting: Bool) {
  var rng = random.new(seed)
  (values, limit) = (random_values(edit rng), 1 + rng.below(5))
  dialect = Dialect { has_quoting }
  expect kept_of(values, limit, dialect)
    == values.map(value => as_in_key(legible.shortened(value, values, limit), dialect))
}
