import random

fn signed_counts(tally: Tally) -> Map<List<u8>, Int> {
  remainders = [tally.finish()]
  left = leftovers(remainders)
  var counts = Map<List<u8>, Int>()
  for leftover in left.in_old { counts[leftover.key] = leftover.copies }
  for leftover in left.in_new { counts[leftover.key] = -leftover.copies }
  expect counts.size == left.in_old.size + left.in_new.size
  counts
}

test "three copies against two leave one, in any order" {
  (first_new, second_new) = (each(0..5), each(0..5))
  if first_new == second_new { return }

  var tally = Tally.new()
  for line in 0..5 {
    side: Side = if line == first_new or line == second_new { :new_file } else { :old_file }
    tally.add(side, "a", 7, line)
  }

  remainders = [tally.finish()]
  left = leftovers(remainders)
  expect left.in_new.is_empty()
  expect left.in_old.map(leftover => leftover.copies) == [1]
  expect not [first_new, second_new].has(left.in_old[0].line)
}

test "different keys with the same hash don't cancel" {
  var tally = Tally.new()
  tally.add(:old_file, "a", 7, 1)
  tally.add(:new_file, "b", 7, 1)
  expect signed_counts(tally) == Map.of_pairs([(copy "a".bytes, 1), (copy "b".bytes, -1)])
}

test "the table agrees with a map of counts, however much the hashes collide" (
  seed: u32,
  spread: u8,
) {
  var rng = random.new(seed), tally = Tally.new(), model = Map<List<u8>, Int>()
  for line in 0..300 {
    id = rng.below(60)
    key = List.filled(id, u8('k'))
    is_old = rng.chance(0.5)

    // These hashes crowd the last slots, so that runs of slots wrap around.
    hash = ~u64(id % (Int(spread) + 1))
    tally.add(if is_old { :old_file } else { :new_file }, key, hash, line)
    model.get_or_insert(key, 0) += if is_old { 1 } else { -1 }
  }

  model.retain((_, count) => count != 0)
  expect signed_counts(tally) == model
  expect tally.size == model.size
}

test "canceled records give their space to later ones" {
  var tally = Tally.new()
  for id in 1000..3000 {
    for side in Side.all { tally.add(side, "{id}", u64(id), id) }
  }

  expect tally.slots.size == initial_slots
  expect tally.entries.size() == 40
}

test "space is won back when no size of record comes twice" {
  var tally = Tally.new()
  for line in 1..=2 { tally.add(:new_file, "kept", 3, line) }
  for size in 8..6000 by 8 {
    for side in Side.all { tally.add(side, List.filled(size, u8('x')), u64(size), size) }
    expect tally.entries.size() <= 3 * size + 500
  }

  expect leftovers([tally.finish()])
    == Leftovers { in_old: [], in_new: [Leftover { key: "kept", copies: 2, line: 1 }] }
}
