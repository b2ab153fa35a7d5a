// What the shards' counts come to: the verdict, the near matches and the numbers in the report.
import ./explain { Blame }
import ./leeway { Leeway }
import ./leftovers { Leftovers, Place }
import ./schedule { Totals }
import ./side { Side }
import ./tally { all_news, all_olds }

// The leftovers have only their unexplained copies left. `olds` and `news` are the keys of all the
// records that were counted.
pub type Comparison {
  old_records: Size,
  new_records: Size,
  pub readonly matched: Size,
  pub readonly leftovers: Leftovers,
  pub readonly ranking: List<Blame>,
  pub readonly olds: ProofOnly<List<List<u8>>>,
  pub readonly news: ProofOnly<List<List<u8>>>,
}
  claim @old_records == @olds.size and @new_records == @news.size

  // On each side, every record is matched, in a near match or still among the leftovers.
  claim @old_records
    == @matched + @ranking.sum(blame => blame.pairs) + @leftovers.total(:old_copies)
  claim @new_records
    == @matched + @ranking.sum(blame => blame.pairs) + @leftovers.total(:new_copies)

  // Nothing was left over just if each key has as many old copies as new ones.
  claim (@leftovers.size == 0) == is_permutation(@olds, @news)

  // A near match differs in every field that's blamed, and in no other.
  claim every blame in @ranking {
    blame.is_fair(@leftovers)
      and every near in blame.matches { explain.differ_in_just(@leftovers, near, blame.fields) }
  }

pub fn Comparison.new(take totals: Totals, leeway: Leeway, max_examples: Size) -> Comparison {
  claim result.olds == all_olds(totals.shards) and result.news == all_news(totals.shards)

  // No near match is blamed on an anchor, on too many fields, or on all of them.
  claim every blame in result.ranking {
    blame.fields.size <= leeway.max_fields
      and blame.fields.size < leeway.field_count
      and every anchor in leeway.anchors { not blame.fields.has(anchor) }
  }

  // A key's near matches and unexplained copies are just the copies that the other side lacks.
  claim every place: Place {
    copies = result.leftovers.copies(place)
      + result.ranking.sum(blame => leftovers.used(blame.matches, place))
    copies == 0
      or copies == leftovers.surplus(result.olds, result.news, result.leftovers.key(place), place)
  }

  Totals { shards, old_records, new_records } = take totals
  spec olds = all_olds(shards)
  spec news = all_news(shards)
  counted = tally.add_up(shards)
  if counted.old_records != old_records or counted.new_records != new_records {
    panic("every record that's read is counted once")
  }

  var left = Leftovers.new(shards), ranking = List<Blame>()
  spec before = left
  if counted.matched < min(old_records, new_records) {
    ranking = explain.run(edit left, leeway, max_examples)
  }

  proof explain.matches_are_near(ranking, before, left, olds, news)
  Comparison {
    old_records,
    new_records,
    matched: counted.matched,
    leftovers: left,
    ranking,
    olds: proof_only(olds),
    news: proof_only(news),
  }
}

pub fn Comparison.is_same(self) -> Bool {
  claim result == is_permutation(@olds, @news)

  @leftovers.size == 0
}

pub fn Comparison.records(self, side: Side) -> Size {
  claim result == if side is :old_file { @olds.size } else { @news.size }

  if side is :old_file { @old_records } else { @new_records }
}

pub fn Comparison.near_matches(self) -> Int {
  claim result == @ranking.sum(blame => leftovers.pairs_in(blame.matches))

  @ranking.sum(blame => blame.pairs)
}

// This is worked out by subtracting, and is as many copies as the leftovers really have.
pub fn Comparison.unexplained(self, side: Side) -> Int {
  claim result == @leftovers.total(if side is :old_file { :old_copies } else { :new_copies })
  claim result >= 0

  @records(side) - @matched - @near_matches()
}
