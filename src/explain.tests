import random
import ./helpers { leftovers_of, listed }

// The plain version, which shares no code with the search. `count` is signed.
data Plain { values: List<List<u8>>, count: Int, line: Int }

// An old line, a new line and how many pairs they make.
type PlainMatch = (Int, Int, Int)

// Pairs all that agree without a field, group by group in the order of their first old lines.
fn pair_plainly(edit all: List<Plain>, field: Size) -> List<PlainMatch> {
  var by_others = Map<List<List<u8>>, List<Int>>(), matches = List<PlainMatch>()
  for index, leftover in all {
    by_others.get_or_insert(leftover.values[..field] + leftover.values[field + 1..], []).push(index)
  }

  for _, group in by_others {
    for from in group {
      for to in group {
        pairs = min(all[from].count, -all[to].count)
        if pairs <= 0 { continue }
        all[from].count -= pairs
        all[to].count += pairs
        matches.push((all[from].line, all[to].line, pairs))
      }
    }
  }

  matches
}

fn expect_plain_answer(
  olds: [List<Text>],
  news: [List<Text>],
  leeway: Leeway,
  max_examples: Size,
  ranges: List<Fields>?,
) {
  var leftovers = leftovers_of(olds, news)
  var all = listed(leftovers).map(((bytes, count, line)) => Plain {
    values: key.values(bytes).map(value => copy value),
    count,
    line,
  })

  alone = List.filled_by(leeway.field_count, field => {
    if leeway.anchors.has(field) { return 0 }
    var untouched = copy all
    pair_plainly(edit untouched, field).sum(found => found.2)
  })

  var expected = List<(Int, Int, Int, List<PlainMatch>)>()
  for field in List.filled_by(alone.size, index => index).sorted_by(index => -alone[index]) {
    if alone[field] == 0 { continue }
    matches = pair_plainly(edit all, field)
    expected.push(
      (field, matches.sum(found => found.2), alone[field], matches.first_items(max_examples))
    )
  }

  ranking = match ranges {
    some(chosen) => rank(edit leftovers, leeway, chosen, max_examples)
    none => run(edit leftovers, leeway, max_examples)
  }

  expect expected.sorted_by(blame => -blame.1) == ranking.map(blame => {
    examples = blame.examples.map(example => {
      (from, to) = (leftovers.get(example.old_place), leftovers.get(example.new_place))
      (Int(from.line), Int(to.line), Int(example.pairs))
    })

    (Int(blame.fields[0]), Int(blame.pairs), Int(blame.alone), examples)
  })

  // Each copy is in exactly one near match, or is still there.
  expect listed(leftovers).map(((_, count, line)) => (count, line))
    == all.filter(left => left.count != 0).map(left => (left.count, left.line))
}

// Each field has its own number of values, and its own chance of changing.
fn random_records(
  edit rng: random.Rng,
  size: Size,
  field_count: Size,
) -> (List<List<Text>>, List<List<Text>>) {
  spreads = List.filled_by(field_count, _ => [2, 5, 40, 100_000][rng.below(4)])
  faults = List.filled_by(field_count, _ => [0.0, 0.0, 0.01, 0.3, 1.0][rng.below(5)])
  filler = "-".repeat([0, 0, 10, 50][rng.below(4)])
  var olds = List<List<Text>>(), news = List<List<Text>>()
  for _ in 0..size {
    var record = spreads.map(spread => "{rng.below(spread)}{filler}")
    olds.grow_by(rng.below(3), record)
    for field, edit value in record {
      if rng.chance(faults[field]) { value = "{rng.below(2 * spreads[field])}{filler}" }
    }

    news.grow_by(rng.below(3), record)
  }

  rng.shuffle(edit news)
  (olds, news)
}

test "counts, examples and what's left agree with the plain version" (seed: u64) {
  var rng = random.new(seed)
  field_count = 2 + rng.below(6)
  (olds, news) = random_records(edit rng, rng.below(150), field_count)
  max_examples = [0, 2, 1000][rng.below(3)]
  leeway = Leeway {
    field_count,
    anchors: List.filled_by([0, 0, 1, 2][rng.below(4)], _ => rng.below(field_count)),
  }

  expect_plain_answer(olds, news, leeway, max_examples, none)

  // A sample could be misleading in any way.
  var ranges: List<Fields> = [[0]]
  for field in 1..field_count {
    if rng.chance(0.3) { ranges.push([]) }
    ranges[ranges.size - 1].push(field)
  }

  expect_plain_answer(olds, news, leeway, max_examples, ranges)
}
