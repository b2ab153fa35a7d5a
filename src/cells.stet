// What an arena holds, as claims see it: a cell for each of its words. None of this is compiled.

// `header_words` is zero unless an entry starts here. `is_listed` says that it's on a free list.
pub spec data Cell {
  header_words: Int = 0,
  key: List<u8> = [],
  count: Int = 0,
  line: Int = 0,
  is_listed: Bool = false,
}

// Something to add up over entries. `holding` counts those that are live and have a key, and a
// key's `balance` is its old copies less its new ones.
pub spec type Measure = entries | holding(List<u8>) | old_copies | new_copies | balance(List<u8>)

pub spec fn Measure.of(self, key: [u8], count: Int) -> Int {
  match self {
    :entries => Int(count != 0)
    :holding(wanted) => Int(count != 0 and key == wanted)
    :old_copies => max(count, 0)
    :new_copies => max(-count, 0)
    :balance(wanted) => if key == wanted { count } else { 0 }
  }
}

pub spec fn total(cells: [Cell], measure: Measure) -> Int {
  cells.sum(cell => measure.of(cell.key, cell.count))
}

// Says that the live cells are what's left of some old and new records, once `matched` pairs have
// canceled.
pub spec fn are_left_by(cells: [Cell], olds: [List<u8>], news: [List<u8>], matched: Int) -> Bool {
  // Records cancel copy for copy, and only if their keys are the same bytes.
  (every key: List<u8> {
    total(cells, :balance(key)) == olds.count_of(key) - news.count_of(key)
  })
    // A key has at most one entry, so no two records that could have canceled are left.
    and (every key: List<u8> { total(cells, :holding(key)) <= 1 })
    and olds.size == matched + total(cells, :old_copies)
    and news.size == matched + total(cells, :new_copies)
}

pub spec fn is_entry(cells: [Cell], at: Int) -> Bool {
  0 <= at < cells.size and cells[at].header_words > 0
}

// An entry is live until its count is zero.
pub spec fn is_live(cells: [Cell], at: Int) -> Bool {
  0 <= at < cells.size and cells[at].count != 0
}

// The entry at `at` has a new count, and every other cell is as it was.
pub spec fn is_recounted(before: [Cell], after: [Cell], at: Int, count: Int) -> Bool {
  0 <= at < before.size
    and after.size == before.size
    and after[at].count == count
    and after[at].key == before[at].key
    and after[at].header_words == before[at].header_words
    and every other in 0..before.size { other == at or after[other] == before[other] }
}

// There's one more entry, at `at`, and it has taken the place of none that was live.
pub spec fn is_added(before: [Cell], after: [Cell], at: Int, key: [u8], count: Int) -> Bool {
  0 < at < after.size
    and before.size <= after.size
    and not is_live(before, at)
    and after[at].count == count
    and after[at].key == key
    and (every other in 0..before.size { other == at or after[other] == before[other] })
    and every other in before.size..after.size { other == at or after[other].count == 0 }
}

pub proof fn recounted_total(before: [Cell], after: [Cell], at: Int, count: Int) {
  require is_recounted(before, after, at, count)
  claim every measure: Measure {
    total(after, measure) + measure.of(before[at].key, before[at].count)
      == total(before, measure) + measure.of(before[at].key, count)
  }
}

pub proof fn added_total(before: [Cell], after: [Cell], at: Int, key: [u8], count: Int) {
  require is_added(before, after, at, key, count)
  claim every measure: Measure {
    total(after, measure) == total(before, measure) + measure.of(key, count)
  } by {
    spec blanked = after.with_item_at(at, if at < before.size { before[at] } else { Cell {} })
    empty_total(blanked[before.size..])
  }
}

pub proof fn empty_total(cells: [Cell]) {
  require every cell in cells { cell.count == 0 }
  claim every measure: Measure { total(cells, measure) == 0 }
}

pub proof fn one_entry_has_the_balance(cells: [Cell], key: [u8]) {
  require total(cells, :holding(key)) <= 1
  decreases cells.size
  claim (total(cells, :holding(key)) == 0) == (total(cells, :balance(key)) == 0)
  claim every cell in cells {
    if cell.key == key and cell.count != 0 {
      total(cells, :holding(key)) == 1 and cell.count == total(cells, :balance(key))
    }
  }

  if cells.size > 0 { one_entry_has_the_balance(cells[..cells.size - 1], key) }
}

// Nothing is left just if the records are the same, and an entry's count is its key's balance.
pub proof fn what_is_left(cells: [Cell], olds: [List<u8>], news: [List<u8>], matched: Int) {
  require are_left_by(cells, olds, news, matched)
  require every cell in cells { cell.key.size <= 1 << 48 }
  require every key in olds + news { key.size <= 1 << 48 }
  claim (total(cells, :entries) == 0) == is_permutation(olds, news)
  claim every cell in cells {
    cell.count == 0 or cell.count == olds.count_of(cell.key) - news.count_of(cell.key)
  }

  prove every cell in cells {
    cell.count == 0 or cell.count == olds.count_of(cell.key) - news.count_of(cell.key)
  } by {
    one_entry_has_the_balance(cells, cell.key)
  }
}
