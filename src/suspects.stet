// Finds the sets of several fields that could explain some leftovers, and which leftovers those
// are.
import ./key { Fields }
import ./leftovers { Leftovers, Place, is_new }

// A position in the list of places that's searched.
pub type Row = Size

// The rows are in order, and none comes twice.
pub data Suspects { fields: Fields, rows: List<Row> }

// If an old leftover and a new one differ in just `size` fields, and in none of the `anchors`, both
// are among the suspects of those fields. There may be others too.
pub fn find(leftovers: Leftovers, places: [Place], anchors: [Size], size: Size) -> List<Suspects> {
  var found = Map<Fields, List<Row>>()
  for old_row, from in places {
    for new_row, to in places {
      if is_new(from) or not is_new(to) { continue }
      fields = key.differences(leftovers.get(from).key, leftovers.get(to).key)
      if fields.size == size and not fields.any(field => anchors.has(field)) {
        found.get_or_insert(fields, []).extend([old_row, new_row])
      }
    }
  }

  found.map((fields, rows) => Suspects { fields, rows: Set.of(rows).keys().sorted() })
}
