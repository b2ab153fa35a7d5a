// A hash of each value of some leftovers, so that a search can compare them without their keys.
// Values with different fingerprints differ. Those with the same one are only likely to be equal.
import ./key { Fields }
import ./leftovers { Leftovers, Place }
import ./rehash

const rows_per_part = 1024

// A position in the list of places that was fingerprinted.
pub type Row = Size

// `values` has one row after another.
pub data Fingerprints { field_count: Size, values: List<u32> }

pub fn Fingerprints.new(leftovers: Leftovers, places: [Place], field_count: Size) -> Fingerprints {
  singles = key.singles(key.all_fields(field_count))
  var values = List.filled(places.size * field_count, u32(0))
  values.parallel_chunks(rows_per_part * field_count, (start, edit part) => {
    listed = places[start / field_count..].first_items(rows_per_part)
    hashes = rehash.hash_part(leftovers, :listed(listed), listed.size, field_count, singles)
    for field, terms in hashes.terms {
      for row, term in terms { part[row * field_count + field] = u32.wrap(term) }
    }
  })

  Fingerprints { field_count, values }
}

pub inline fn Fingerprints.of(self, row: Row) -> [u32] {
  @values[row * @field_count..(row + 1) * @field_count]
}

pub inline fn count_differences(first: [u32], second: [u32]) -> Int {
  require first.size == second.size

  var count: u32 = 0
  for field, value in first { count = count +% u32(value != second[field]) }
  count
}

pub inline fn differences(first: [u32], second: [u32]) -> Fields {
  var fields = Fields()
  for field, value in first {
    if value != second[field] { fields.push(field) }
  }

  fields
}
