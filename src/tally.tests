import random
import ./helpers
import ./leftovers { Leftovers }
import ./padded
import ./side { Side }

data Given { key: List<u8>, hash: u64, line: Size }

fn Tally.add_all(edit self, side: Side, records: [Given]) {
  var batch = Batch.new()
  batch.reset(side)
  for given in records {
    buffer = given.key + List.filled(padded.padding, u8('p'))
    batch.push(buffer, 0, given.key.size, given.hash, given.line)
  }

  @add_batch(batch)
}

fn Tally.add_one(edit self, side: Side, key: [u8], hash: u64, line: Size) {
  @add_all(side, [Given { key, hash, line }])
}

// Returns each key's signed count and its line.
fn contents(tally: Tally) -> Map<List<u8>, (Int, Int)> {
  all = helpers.listed(Leftovers.new([tally]))
  found = Map.of(all, ((key, count, line)) => (key, (count, line)))
  expect found.size == all.size
  found
}

test "three copies against two leave one, in any order" {
  (first_new, second_new) = (each(0..5), each(0..5))
  if first_new == second_new { return }

  var tally = Tally.new()
  for line in 0..5 {
    side: Side = if line == first_new or line == second_new { :new_file } else { :old_file }
    tally.add_one(side, "a", 7, line)
  }

  [(count, line)] = contents(tally).values() else panic("one key is left")
  expect count == 1 and line == [4, 3, 2].first_where(at => at != first_new and at != second_new)
}

test "keys with the same hash don't cancel if any one byte differs" {
  size = each(1, 31, 32, 63, 64, 65, 127, 128, 129)
  key = List.filled(size, u8('a'))
  for changed in 0..size {
    other = List.filled_by(size, at => if at == changed { u8('b') } else { 'a' })
    var tally = Tally.new()
    tally.add_one(:old_file, key, 7 << 40, 1)
    tally.add_one(:new_file, other, 7 << 40, 1)
    expect contents(tally) == Map.of_pairs([(key, (1, 1)), (other, (-1, 1))])
  }
}

test "the table agrees with a map of counts and lines, however much the hashes collide" (
  seed: u32,
  spread: u8,
) {
  var rng = random.new(seed), tally = Tally.new(), counts = Map<List<u8>, Int>(), line = 0
  var last_lines = Map<(List<u8>, Int), Int>()
  for _ in 0..12 {
    side: Side = if rng.chance(0.5) { :old_file } else { :new_file }
    var records = List<Given>()
    for _ in 0..rng.below(150) {
      id = rng.below(150)
      key = List.filled(id + 1, u8(id))
      line += 1

      // These hashes crowd the last buckets, so that runs wrap around, and one tag is zero.
      hash = 0 -% (u64(id % (Int(spread) + 1)) << (40 + seed % 17))
      records.push(Given { key, hash, line })
      counts.get_or_insert(key, 0) += side.sign
      last_lines[(key, side.sign)] = line
    }

    tally.add_all(side, records)
  }

  var model = Map<List<u8>, (Int, Int)>()
  for key, count in counts {
    if last_lines.get((key, count.sign())) is some(last) { model[key] = (count, last) }
  }

  expect contents(tally) == model
  expect tally.size() == model.size
  expect 2 * tally.table.matched + model.values().sum(((count, _)) => count.abs()) == line
}

test "a count, a line or a key may be too large for a narrow header" {
  (key, line) = (List.filled(each(1, 4094, 4095), u8('k')), each(1, (1 << 40) - 1, 1 << 40))
  side = each(Side.all)
  var tally = Tally.new()
  for copies in [2047, 1, 1] {
    tally.add_all(side, List.filled(copies, Given { key, hash: 7, line }))
  }

  expect contents(tally) == Map.of_pairs([(key, (2049 * side.sign, line))])
  tally.add_all(side.other(), List.filled(2050, Given { key, hash: 7, line: 5 }))
  expect contents(tally) == Map.of_pairs([(key, (-side.sign, 5))])
}

test "a later copy's line may be too large for the header of the first" {
  (side, line) = (each(Side.all), each((1 << 40) - 1, 1 << 40))
  var tally = Tally.new()
  for at in [1, line, line + 1] {
    tally.add_one(side, "a", 7, at)
    expect contents(tally).values().map(found => found.1) == [at]
  }
}

test "slots make room for larger addresses, even if the table doesn't grow" {
  keys = List.filled_by(4, id => List.filled(300_000, u8(id)))
  var tally = Tally.new()
  for id, key in keys { tally.add_one(:old_file, key, ~u64(id), id) }
  for id, key in keys { tally.add_one(:new_file, key, ~u64(id), id) }
  expect tally.table.buckets.size == 2 and contents(tally).is_empty()
}

test "canceled records give their space to later ones" {
  var tally = Tally.new()
  for id in 1000..3000 {
    for side in Side.all { tally.add_one(side, "{id}", u64(id) << 52, id) }
  }

  expect tally.table.buckets.size == 2
  expect tally.table.entries.end == 3
}

test "a long record's space is won back as soon as it cancels" {
  var tally = Tally.new()
  for side in Side.all {
    tally.add_one(side, List.filled(long_bytes + 1, u8('x')), 7, 1)
  }

  expect tally.table.entries.bytes.size < 1000
}

test "space is won back when no size of record comes twice" {
  var tally = Tally.new()
  for line in 1..=2 { tally.add_one(:new_file, "kept", 3, line) }
  for size in 8..6000 by 8 {
    for side in Side.all {
      tally.add_one(side, List.filled(size, u8('x')), u64(size), size)
    }

    expect 8 * tally.table.entries.end <= 3 * size + 500
  }

  expect contents(tally) == Map.of_pairs([(copy "kept".bytes, (-2, 2))])
}
