// Why writing back changes takes just the copies that were paired, and from the right leftovers.
part of leftovers

spec fn cell_in(all: [Cell], place: Place) -> Cell { all.get(address_of(place)) else Cell {} }

spec fn copies_in(cell: Cell, place: Place) -> Int {
  max(if is_new(place) { -cell.count } else { cell.count }, 0)
}

proof fn shards_are_left(shards: [Tally], left: Leftovers) {
  require left.arenas.size == shards.size, left.size == tally.all_unmatched(shards)
  require every index, shard in shards { shard.leaves(left.arenas[index]) }
  require every index, shard in shards {
    shard.share.index == index and shard.share.count == shards.size
  }

  claim left.are_left_by(all_olds(shards), all_news(shards), all_matched(shards))

  spec joined = left.arenas.flat_map(entries => entries.cells)
  tally.shards_add_up(shards, left.arenas)
  cells.what_is_left(joined, all_olds(shards), all_news(shards), all_matched(shards))
  cells_are_joined(left.arenas)
}

proof fn cells_are_joined(arenas: [Arena]) {
  decreases arenas.size

  spec joined = arenas.flat_map(entries => entries.cells)
  claim every measure: Measure {
    cells.total(joined, measure) == arenas.sum(entries => cells.total(entries.cells, measure))
  }

  claim every entries in arenas {
    every cell in entries.cells { joined.has(cell) }
  }

  if arenas.size > 0 { cells_are_joined(arenas[..arenas.size - 1]) }
}

spec fn taken(own: [Change], place: Place) -> Int {
  own.sum(change => if change.place == place { change.copies } else { 0 })
}

spec fn taken_from_side(own: [Change], is_new_side: Bool) -> Int {
  own.sum(change => if is_new(change.place) == is_new_side { change.copies } else { 0 })
}

spec fn are_in_shard(own: [Change], shard: Int) -> Bool {
  every change in own { change.copies > 0 and shard_of(change.place) == shard }
}

spec fn Changes.in_shard(self, shard: Int) -> List<Change> { @by_shard.get(shard) else [] }

spec fn changes_to(all: [Changes], shard: Int) -> List<Change> {
  all.flat_map(changes => changes.in_shard(shard))
}

spec fn can_lower(before: [Cell], own: [Change], shard: Int) -> Bool {
  are_in_shard(own, shard) and every place: Place {
    if shard_of(place) == shard {
      taken(own, place) <= copies_in(cell_in(before, place), place)
    }
  }
}

// One shard's cells have lost the copies in these changes.
spec fn is_lowered(before: [Cell], after: [Cell], own: [Change], shard: Int) -> Bool {
  after.size == before.size
    and (every at in 0..before.size {
      after[at].key == before[at].key
        and after[at].header_words == before[at].header_words
        and min(before[at].count, 0) <= after[at].count <= max(before[at].count, 0)
    })
    and (every place: Place {
      if shard_of(place) == shard {
        copies_in(cell_in(after, place), place) + taken(own, place)
          == copies_in(cell_in(before, place), place)
      }
    })
    and cells.total(after, :old_copies) + taken_from_side(own, false)
      == cells.total(before, :old_copies)
    and cells.total(after, :new_copies) + taken_from_side(own, true)
      == cells.total(before, :new_copies)
}

proof fn changes_split(all: [Changes], position: Int, shard: Int) {
  require 0 <= position < all.size
  claim changes_to(all[..position + 1], shard)
    == changes_to(all[..position], shard) + all[position].in_shard(shard)
  claim changes_to(all, shard)
    == changes_to(all[..position + 1], shard) + changes_to(all[position + 1..], shard)
}

proof fn change_is_possible(
  start: [Cell],
  now: [Cell],
  done: [Change],
  change: Change,
  rest: [Change],
  shard: Int,
) {
  require can_lower(start, done + [change] + rest, shard), is_lowered(start, now, done, shard)
  claim shard_of(change.place) == shard
  claim 0 < change.copies <= copies_in(cell_in(now, change.place), change.place)
}

proof fn change_is_made(
  start: [Cell],
  before: [Cell],
  after: [Cell],
  done: [Change],
  change: Change,
  shard: Int,
  count: Int,
) {
  spec cell = cell_in(before, change.place)

  require is_lowered(start, before, done, shard), shard_of(change.place) == shard
  require 0 < change.copies <= copies_in(cell, change.place)
  require count == cell.count + if is_new(change.place) { change.copies } else { -change.copies }
  require is_recounted(before, after, address_of(change.place), count)

  claim is_lowered(start, after, done + [change], shard)

  cells.recounted_total(before, after, address_of(change.place), count)
}

proof fn changes_add_up(all: [Changes], shard_count: Size) {
  require every changes in all { changes.by_shard.size == shard_count }
  decreases all.size

  spec shards = range_list(0, shard_count)
  claim every shard in 0..shard_count { are_in_shard(changes_to(all, shard), shard) }
  claim every place: Place {
    taken(changes_to(all, shard_of(place)), place) == used(matches_in(all), place)
  }

  claim shards.sum(shard => taken_from_side(changes_to(all, shard), false))
    == pairs_in(matches_in(all))
  claim shards.sum(shard => taken_from_side(changes_to(all, shard), true))
    == pairs_in(matches_in(all))

  if all.last() is some(last) {
    spec rest = all[..all.size - 1]
    changes_add_up(rest, shard_count)
    prove matches_in(all) == matches_in(rest) + last.matches
    prove every shard: Int {
      changes_to(all, shard) == changes_to(rest, shard) + last.in_shard(shard)
    }

    sides_add_up(all, rest, last, false)
    sides_add_up(all, rest, last, true)
  }
}

proof fn sides_add_up(all: [Changes], rest: [Changes], last: Changes, side: Bool) {
  spec shards = range_list(0, last.by_shard.size)

  require every shard in shards {
    changes_to(all, shard) == changes_to(rest, shard) + last.in_shard(shard)
  }

  claim shards.sum(shard => taken_from_side(changes_to(all, shard), side))
    == shards.sum(shard => taken_from_side(changes_to(rest, shard), side))
      + last.by_shard.sum(own => taken_from_side(own, side))
}

proof fn totals_are_lowered(before: [Arena], after: [Arena], all: [Changes], count: Int) {
  require 0 <= count <= before.size, after.size == before.size
  require every shard in 0..before.size {
    is_lowered(before[shard].cells, after[shard].cells, changes_to(all, shard), shard)
  }

  decreases count

  spec shards = range_list(0, count)
  claim after[..count].sum(entries => cells.total(entries.cells, :old_copies))
      + shards.sum(shard => taken_from_side(changes_to(all, shard), false))
    == before[..count].sum(entries => cells.total(entries.cells, :old_copies))
  claim after[..count].sum(entries => cells.total(entries.cells, :new_copies))
      + shards.sum(shard => taken_from_side(changes_to(all, shard), true))
    == before[..count].sum(entries => cells.total(entries.cells, :new_copies))

  if count > 0 { totals_are_lowered(before, after, all, count - 1) }
}

proof fn shards_have_given(before: Leftovers, after: Leftovers, all: [Changes]) {
  require every changes in all { changes.by_shard.size == before.arenas.size }
  require after.arenas.size == before.arenas.size, after.size == before.size
  require every place: Place { used(matches_in(all), place) <= before.copies(place) }
  require every shard in 0..before.arenas.size {
    is_lowered(before.arenas[shard].cells, after.arenas[shard].cells, changes_to(all, shard), shard)
  }

  claim after.have_given(before, matches_in(all))

  changes_add_up(all, before.arenas.size)
  totals_are_lowered(before.arenas, after.arenas, all, before.arenas.size)
}
