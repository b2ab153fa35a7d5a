// A hash of each value of some leftovers, so that a search can compare them without their keys.
// Values with different fingerprints differ. Those with the same one are only likely to be equal.
import ./key { Fields }
import ./leftovers { Leftovers, Place }
import ./rehash

const rows_per_part = 1024
const per_cache_line = 16
const mixer: u64 = 0x9e37_79b9_7f4a_7c15

// A field's chance of agreeing is estimated as if a part of one more pair had been tried, and a
// smaller part had agreed. So it's never 0 or 1, whose weights would be infinite and zero. The
// exact amounts affect only the search's speed.
const extra_pairs = 0.6
const extra_agreeing = 0.5

// A position in the list of places that was fingerprinted.
pub type Row = Size

// `values` has one row after another.
pub data Fingerprints { field_count: Size, values: List<u32> }

pub fn Fingerprints.new(leftovers: Leftovers, places: [Place], field_count: Size) -> Fingerprints {
  singles = key.singles(key.all_fields(field_count))
  var values = List.filled(places.size * field_count, u32(0))
  values.parallel_chunks(rows_per_part * field_count, (start, edit part) => {
    listed = places[start / field_count..].first_items(rows_per_part)
    hashes = rehash.hash_part(leftovers, :listed(listed), listed.size, field_count, singles)
    for field, terms in hashes.terms {
      for row, term in terms { part[row * field_count + field] = u32.wrap(term) }
    }
  })

  Fingerprints { field_count, values }
}

pub inline fn Fingerprints.of(self, row: Row) -> [u32] {
  @values[row * @field_count..(row + 1) * @field_count]
}

pub inline fn Fingerprints.prefetch(self, row: Row) {
  (first, last) = (row * @field_count, (row + 1) * @field_count - 1)
  for at in first..last by per_cache_line { @values.prefetch(at) }
  @values.prefetch(last)
}

// Its top bits are the best mixed.
pub inline fn Fingerprints.hash(self, row: Row, fields: [Size]) -> u64 {
  values = @of(row)
  var hash = u64(0)
  for field in fields { hash = (hash +% u64(values[field])) *% mixer }
  hash
}

// Estimates how well each field tells these old rows from these new ones. The weights are positive,
// and add up as the fields' chances of agreeing multiply.
pub simd fn Fingerprints.weights(self, olds: [Row], news: [Row]) -> List<F64> {
  var agreeing = List.filled(@field_count, 0)
  for from in olds {
    for to in news {
      (left, right) = (@of(from), @of(to))
      for field, edit count in agreeing { count = count +% Int(left[field] == right[field]) }
    }
  }

  pairs = F64(olds.size * news.size) + extra_pairs
  agreeing.map(count => (pairs / (F64(count) + extra_agreeing)).ln())
}

pub inline fn count_differences(first: [u32], second: [u32]) -> Int {
  require first.size == second.size

  var count: u32 = 0
  for field, value in first { count = count +% u32(value != second[field]) }
  count
}

pub inline fn differences(first: [u32], second: [u32]) -> Fields {
  var fields = Fields()
  for field, value in first {
    if value != second[field] { fields.push(field) }
  }

  fields
}
