// What an arena holds, as claims see it: a cell for each of its words. None of this is compiled.

// `header_words` is zero unless an entry starts here. `is_listed` says that it's on a free list.
pub spec data Cell {
  header_words: Int = 0,
  key: List<u8> = [],
  count: Int = 0,
  line: Int = 0,
  is_listed: Bool = false,
}

// Something to add up over entries. A key's balance is its old copies less its new ones.
pub spec type Measure = entries | old_copies | new_copies | balance(List<u8>)

pub spec fn Measure.of(self, key: [u8], count: Int) -> Int {
  match self {
    :entries => Int(count != 0)
    :old_copies => max(count, 0)
    :new_copies => max(-count, 0)
    :balance(wanted) => if key == wanted { count } else { 0 }
  }
}

pub spec fn total(cells: [Cell], measure: Measure) -> Int {
  cells.sum(cell => measure.of(cell.key, cell.count))
}

pub spec fn is_entry(cells: [Cell], at: Int) -> Bool {
  0 <= at < cells.size and cells[at].header_words > 0
}

// An entry is live until its count is zero.
pub spec fn is_live(cells: [Cell], at: Int) -> Bool {
  0 <= at < cells.size and cells[at].count != 0
}

// The entry at `at` has a new count, and every other cell is as it was.
pub spec fn is_recounted(before: [Cell], after: [Cell], at: Int, count: Int) -> Bool {
  0 <= at < before.size
    and after.size == before.size
    and after[at].count == count
    and after[at].key == before[at].key
    and after[at].header_words == before[at].header_words
    and every other in 0..before.size { other == at or after[other] == before[other] }
}

// There's one more entry, at `at`, and it has taken the place of none that was live.
pub spec fn is_added(before: [Cell], after: [Cell], at: Int, key: [u8], count: Int) -> Bool {
  0 < at < after.size
    and before.size <= after.size
    and not is_live(before, at)
    and after[at].count == count
    and after[at].key == key
    and (every other in 0..before.size { other == at or after[other] == before[other] })
    and every other in before.size..after.size { other == at or after[other].count == 0 }
}
