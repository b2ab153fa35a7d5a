import random
import ./helpers { leftovers_of }

// Each field is constant, nearly so, or has its own number of values. A new record is an old one
// with a few fields drawn again.
fn random_leftovers(edit rng: random.Rng, field_count: Size) -> Leftovers {
  spreads = List.filled_by(field_count, _ => [1, 2, 3, 10, 100_000][rng.below(5)])
  usual = List.filled_by(field_count, _ => [0.0, 0.0, 0.9][rng.below(3)])
  var olds = List<List<Text>>(), news = List<List<Text>>()
  for _ in 0..rng.below(80) {
    var record = List<Text>()
    for field, spread in spreads {
      record.push(if rng.chance(usual[field]) { "" } else { "{rng.below(spread)}" })
    }

    olds.push(record)
    for _ in 0..rng.below(10) {
      field = rng.below(field_count)
      record[field] = "{rng.below(spreads[field] + 1)}"
    }

    news.push(record)
  }

  leftovers_of(olds, news)
}

test "no pair is missed, however often fingerprints collide" (seed: u64) {
  set_time_limit(120s)
  var rng = random.new(seed)
  field_count = [3, 5, 12, 70][rng.below(4)]
  mask = [~u32(0), ~u32(0), 3, 0][rng.below(4)]

  // If all fingerprints are equal, the search visits every set. 70 fields have a million of four.
  size = if mask == 0 and field_count == 70 { 2 } else { 2 + rng.below(min(field_count - 2, 7)) }
  anchors = List.filled_by(rng.below(3), _ => Size(rng.below(field_count)))
  left = random_leftovers(edit rng, field_count)
  places = left.unpaired()

  var prints = Fingerprints.new(left, places, field_count)
  for edit value in prints.values { value &= mask }
  tuning = Tuning { few: [1, 4, 64][rng.below(3)], marks_per_part: [5, 2048][rng.below(2)] }
  found = in_order(Search { leftovers: left, places, prints, tuning }.run(anchors, size))
  expect found.all(one => one.rows == Set.of(one.rows).keys().sorted())
  expect found.all(one => one.fields.size == size and not one.fields.any(at => anchors.has(at)))

  by_fields = Map.of(found, one => (copy one.fields, Set.of(one.rows)))
  expect by_fields.size == found.size
  records = places.map(place => key.values(left.get(place).key))
  for old_row, from in records {
    for new_row, to in records {
      if is_new(places[old_row]) or not is_new(places[new_row]) { continue }
      fields = key.all_fields(field_count).filter(field => from[field] != to[field])
      if fields.size != size or fields.any(field => anchors.has(field)) { continue }
      expect by_fields.get(fields) is some(rows) and rows.has(old_row) and rows.has(new_row)
    }
  }
}
