import random
import ./helpers { leftovers_of, listed }
import ./model

// The plain version, which shares no code with the search. `count` is signed.
data Plain { values: List<List<u8>>, count: Int, line: Int }

// An old line, a new line and how many pairs they make.
type PlainMatch = (Int, Int, Int)

// Pairs all that agree without some fields, group by group in the order of their first old lines.
fn pair_plainly(edit all: List<Plain>, fields: [Size]) -> List<PlainMatch> {
  var by_others = Map<List<List<u8>>, List<Int>>(), matches = List<PlainMatch>()
  for index, leftover in all {
    var others = copy leftover.values
    for field in reverse fields { others.remove(field) }
    by_others.get_or_insert(others, []).push(index)
  }

  for _, group in by_others {
    for from in group {
      for to in group {
        pairs = min(all[from].count, -all[to].count)
        if pairs <= 0 { continue }
        all[from].count -= pairs
        all[to].count += pairs
        matches.push((all[from].line, all[to].line, pairs))
      }
    }
  }

  matches
}

fn expect_plain_answer(
  olds: [List<Text>],
  news: [List<Text>],
  leeway: Leeway,
  max_examples: Size,
  ranges: List<Fields>?,
) {
  var leftovers = leftovers_of(olds, news)
  var all = listed(leftovers).map(((bytes, count, line)) => Plain {
    values: key.values(bytes).map(value => copy value),
    count,
    line,
  })

  var expected = List<(Fields, Int, Int, List<PlainMatch>)>()
  for size in 1..=leeway.max_fields {
    all.retain(leftover => leftover.count != 0)
    turns = model.sets_of(size, leeway.field_count, leeway.anchors).map(fields => {
      var untouched = copy all
      (copy fields, pair_plainly(edit untouched, fields).sum(found => found.2))
    })

    for (fields, alone) in turns.filter(turn => turn.1 > 0).sorted_by(turn => -turn.1) {
      matches = pair_plainly(edit all, fields)
      if matches.is_empty() and size > 1 { continue }
      expected.push(
        (fields, matches.sum(found => found.2), alone, matches.first_items(max_examples))
      )
    }
  }

  ranking = match ranges {
    some(chosen) => rank(edit leftovers, leeway, chosen, max_examples)
    none => run(edit leftovers, leeway, max_examples)
  }

  expect expected.sorted_by(blame => -blame.1) == ranking.map(blame => {
    examples = blame.examples.map(example => {
      (from, to) = (leftovers.get(example.old_place), leftovers.get(example.new_place))
      (Int(from.line), Int(to.line), Int(example.pairs))
    })

    (copy blame.fields, Int(blame.pairs), Int(blame.alone), examples)
  })

  // Each copy is in exactly one near match, or is still there.
  expect listed(leftovers).map(((_, count, line)) => (count, line))
    == all.filter(left => left.count != 0).map(left => (left.count, left.line))
}

// Each field has its own number of values, and its own chance of changing.
fn random_records(
  edit rng: random.Rng,
  size: Size,
  field_count: Size,
) -> (List<List<Text>>, List<List<Text>>) {
  spreads = List.filled_by(field_count, _ => [2, 5, 40, 100_000][rng.below(4)])
  faults = List.filled_by(field_count, _ => [0.0, 0.0, 0.01, 0.3, 1.0][rng.below(5)])
  filler = "-".repeat([0, 0, 10, 50][rng.below(4)])
  var olds = List<List<Text>>(), news = List<List<Text>>()
  for _ in 0..size {
    var record = spreads.map(spread => "{rng.below(spread)}{filler}")
    olds.grow_by(rng.below(3), record)
    for field, edit value in record {
      if rng.chance(faults[field]) { value = "{rng.below(2 * spreads[field])}{filler}" }
    }

    news.grow_by(rng.below(3), record)
  }

  rng.shuffle(edit news)
  (olds, news)
}

test "counts, examples and what's left agree with the plain version" (seed: u64) {
  var rng = random.new(seed)
  field_count = 2 + rng.below(6)
  (olds, news) = random_records(edit rng, rng.below(150), field_count)
  max_examples = [0, 2, 1000][rng.below(3)]
  leeway = Leeway {
    field_count,
    max_fields: [1, 2, 3, 4, 8][rng.below(5)],
    anchors: List.filled_by([0, 0, 1, 2][rng.below(4)], _ => rng.below(field_count)),
  }

  expect_plain_answer(olds, news, leeway, max_examples, none)

  // A sample could be misleading in any way.
  var ranges: List<Fields> = [[0]]
  for field in 1..field_count {
    if rng.chance(0.3) { ranges.push([]) }
    ranges[ranges.size - 1].push(field)
  }

  expect_plain_answer(olds, news, leeway, max_examples, ranges)
}

test "raising the most fields only adds near matches" (seed: u64) {
  var rng = random.new(seed)
  field_count = 3 + rng.below(7)
  (olds, news) = random_records(edit rng, rng.below(60), field_count)
  anchors = List.filled_by(rng.below(2), _ => Size(rng.below(field_count)))
  var earlier = List<(Fields, List<NearMatch>)>()
  for max_fields in 1..=8 {
    var leftovers = leftovers_of(olds, news)
    ranking = run(edit leftovers, Leeway { field_count, max_fields, anchors }, 1000)
    found = ranking.map(blame => (copy blame.fields, copy blame.examples))
    expect found.filter(((fields, _)) => fields.size < max_fields) == earlier
    earlier = found
  }
}
