// Finds the sets of several fields that could explain some leftovers, and which leftovers those
// are.
import ./fingerprints { Fingerprints, Row }
import ./key { Fields }
import ./leeway { Leeway }
import ./leftovers { Leftovers, Place, is_new }

// The rows are positions in the list of places. They're in order, and none comes twice.
pub data Suspects { fields: Fields, rows: List<Row> }

type Search { leftovers: read Leftovers, places: [Place], prints: Fingerprints }

// If an old leftover and a new one differ in just `size` fields, and in none of the anchors, both
// are among the suspects of those fields. There may be others too.
pub fn find(leftovers: Leftovers, places: [Place], leeway: Leeway, size: Size) -> List<Suspects> {
  prints = Fingerprints.new(leftovers, places, leeway.field_count)
  Search { leftovers, places, prints }.run(leeway.anchors, size)
}

fn Search.run(self, anchors: [Size], size: Size) -> List<Suspects> {
  var found = Map<Fields, List<Row>>()
  for old_row, from in @places {
    for new_row, to in @places {
      if is_new(from) or not is_new(to) { continue }
      fields = @likely_differences(old_row, new_row, size) else continue
      if fields.size == size and not fields.any(field => anchors.has(field)) {
        found.get_or_insert(fields, []).extend([old_row, new_row])
      }
    }
  }

  found.map((fields, rows) => Suspects { fields, rows: Set.of(rows).keys().sorted() })
}

// If two rows differ in just `size` fields, this returns those. It's none for most other rows.
inline fn Search.likely_differences(self, first: Row, second: Row, size: Size) -> Fields? {
  (left, right) = (@prints.of(first), @prints.of(second))
  count = fingerprints.count_differences(left, right)
  if count > size { return none }
  if count == size { return fingerprints.differences(left, right) }

  // Two different values may have the same fingerprint.
  key.differences(@leftovers.get(@places[first]).key, @leftovers.get(@places[second]).key)
}
