import random
import ./model

// Divides a family all the way down, with new weights each time, and returns the sets at the ends.
// `all` is the sets that it should have.
fn leaves(edit rng: random.Rng, family: Family, field_count: Size, all: [Fields]) -> List<Fields> {
  if family.only_set() is some(only) { return [only] }
  weights = List.filled_by(field_count, _ => [1e-9, 0.5, 1.0, 1.0, 24.0][rng.below(5)])
  var found = List<Fields>()
  for branch in family.divide(weights) {
    own = all.filter(fields => branch.family.has(fields))
    expect own.all(fields => not fields.any(field => branch.shared.has(field)))
    reached = leaves(edit rng, branch.family, field_count, own)
    expect reached.sorted() == own
    found.append(reached)
  }

  found
}

test "every set is in exactly one branch, and avoids what that branch shares" (seed: u64) {
  var rng = random.new(seed)
  field_count = 3 + rng.below(7)
  size = 2 + rng.below(field_count - 2)
  all = model.sets_of(size, field_count, [])
  family = Family.new(key.all_fields(field_count), size)
  expect leaves(edit rng, family, field_count, all).sorted() == all
}

test "four differences among equal fields take five branches" {
  branches = Family.new(key.all_fields(60), 4).divide(List.filled(60, 1.0))
  expect branches.map(branch => branch.shared.size) == [12, 12, 12, 12, 12]
}

test "a field that tells records apart is a block by itself" {
  branches = Family.new([0, 1, 2, 3, 4], 2).divide([1.0, 1.0, 20.0, 1.0, 1.0])
  expect branches.map(branch => copy branch.shared) == [[2], [0, 1], [3, 4]]
}
