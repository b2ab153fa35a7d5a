// Why the table finds every key that it has, and loses or invents no record.
part of tally

spec data Spot { index: Int, lane: Int }

const no_gap = -1

// ---- A slot's bits

spec fn is_low_mask(mask: u64) -> Bool { (mask & (mask +% 1)) == 0 }

spec fn tag_of(slot: u64, mask: u64) -> u64 {
  opaque
  slot & ~mask
}

spec fn address_in(slot: u64, mask: u64) -> Int {
  opaque

  claim 0 <= result <= mask and (slot != 0 or result == 0)

  Int(slot & mask & ((1 << 53) - 1))
}

spec fn home_of(tag: u64, shift: Shift) -> Int {
  opaque
  Int.wrap(tag >> shift)
}

spec fn tag_for(key: [u8], mask: u64) -> u64 { tag_of(padded.hash_of(key, 0), mask) }

proof fn mask_widens(mask: u64, bits: Int) {
  require is_low_mask(mask), 0 <= bits < 62

  spec wider = mask | ((u64(4) <<% bits) -% 1)
  claim is_low_mask(wider) and (mask & ~wider) == 0 by bits
}

proof fn tags_narrow(slot: u64, hash: u64, mask: u64, wider: u64) {
  require (mask & ~wider) == 0, tag_of(slot, mask) == tag_of(hash, mask)
  claim tag_of(slot, wider) == tag_of(hash, wider)
}

// ---- What's true between changes

spec fn is_full(bucket: Bucket) -> Bool {
  every lane in 0..bucket_size { bucket[lane] != 0 }
}

// A search that goes from `home` to `index` leaves the bucket `over` behind.
spec fn passes(home: Int, index: Int, over: Int) -> Bool {
  if home <= index { home <= over < index } else { over >= home or over < index }
}

spec fn Table.slot_at(self, index: Int, lane: Int) -> u64 {
  if 0 <= index < @buckets.size and 0 <= lane < bucket_size { @buckets[index][lane] } else { 0 }
}

spec fn Table.is_used(self, index: Int, lane: Int) -> Bool { @slot_at(index, lane) != 0 }

spec fn Table.address_at(self, index: Int, lane: Int) -> Int {
  address_in(@slot_at(index, lane), @address_mask)
}

spec fn Table.home_at(self, index: Int, lane: Int) -> Int {
  home_of(tag_of(@slot_at(index, lane), @address_mask), @shift)
}

spec fn Table.spot_of(self, at: Int) -> Spot { @spots.get(at) else Spot { index: -1, lane: -1 } }

// The slot has the address of a live cell, under the tag of that cell's key.
spec fn Table.leads_to_cell(self, cells: [Cell], index: Int, lane: Int) -> Bool {
  at = @address_at(index, lane)
  is_live(cells, at)
    and @spot_of(at) == Spot { index, lane }
    and tag_of(@slot_at(index, lane), @address_mask) == tag_for(cells[at].key, @address_mask)
}

spec fn Table.has_slot_for(self, at: Int) -> Bool {
  spot = @spot_of(at)
  @is_used(spot.index, spot.lane) and @address_at(spot.index, spot.lane) == at
}

spec fn Table.has_shape(self) -> Bool {
  @buckets.size.is_power_of_two() and is_low_mask(@address_mask)
}

// The slots that are used go one to one with the live entries.
spec fn Table.is_indexed(self) -> Bool {
  @has_shape()
    and (every index in 0..@buckets.size {
      every lane in 0..bucket_size {
        if @is_used(index, lane) { @leads_to_cell(@entries.cells, index, lane) }
      }
    })
    and every at in 0..@entries.cells.size {
      if is_live(@entries.cells, at) { @has_slot_for(at) }
    }
}

// The search for each slot passes only full buckets, apart from the one at `gap`.
spec fn Table.is_reachable(self, gap: Int) -> Bool {
  every index in 0..@buckets.size {
    every lane in 0..bucket_size {
      if @is_used(index, lane) {
        0 <= @home_at(index, lane) < @buckets.size and every over in 0..@buckets.size {
          if passes(@home_at(index, lane), index, over) { over == gap or is_full(@buckets[over]) }
        }
      }
    }
  }
}

spec fn has_no_repeats(cells: [Cell]) -> Bool {
  every key: List<u8> { total(cells, :holding(key)) <= 1 }
}

spec fn Table.is_sound(self) -> Bool {
  @is_indexed() and @is_reachable(no_gap) and has_no_repeats(@entries.cells)
}

spec fn Table.is_valid(self) -> Bool { @is_sound() and @size == total(@entries.cells, :entries) }

spec fn Table.has_slots_of(self, other: Table) -> Bool {
  identical(@buckets, other.buckets) and identical(@spots, other.spots) and @has_layout_of(other)
}

spec fn Table.has_layout_of(self, other: Table) -> Bool {
  @buckets.size == other.buckets.size
    and @shift == other.shift
    and @address_mask == other.address_mask
}

spec fn Table.has_counts_of(self, other: Table) -> Bool {
  @size == other.size and @matched == other.matched and every measure: Measure {
    total(@entries.cells, measure) == total(other.entries.cells, measure)
  }
}

proof fn same_slots_are_sound(before: Table, after: Table) {
  require before.is_sound(), after.has_slots_of(before), after.entries.cells == before.entries.cells
  claim after.is_sound()
}

// An empty slot leads to the entry that's nowhere.
proof fn slot_has_entry(table: Table, index: Int, lane: Int) {
  require table.is_indexed()

  spec at = table.address_at(index, lane)
  claim is_entry(table.entries.cells, at)
  claim is_live(table.entries.cells, at) == table.is_used(index, lane)
  claim if table.is_used(index, lane) { at > 0 } else { table.entries.cells[at].key == [] }
}

// ---- Searching and inserting

spec fn Table.has_key_at(self, key: [u8], index: Int, lane: Int) -> Bool {
  at = @address_at(index, lane)
  @is_used(index, lane)
    and tag_of(@slot_at(index, lane), @address_mask) == tag_for(key, @address_mask)
    and is_live(@entries.cells, at)
    and @entries.cells[at].key == key
}

spec fn Table.home_for(self, key: [u8]) -> Int { home_of(tag_for(key, @address_mask), @shift) }

// The search for a key has come to `index`, past buckets that are full and don't have it.
spec fn Table.has_searched(self, key: [u8], index: Int) -> Bool {
  (index == @home_for(key) or 0 <= @home_for(key) < @buckets.size)
    and every over in 0..@buckets.size {
      if passes(@home_for(key), index, over) {
        is_full(@buckets[over])
          and every lane in 0..bucket_size { not @has_key_at(key, over, lane) }
      }
    }
}

proof fn search_ends(table: Table, key: [u8], index: Int) {
  require table.is_sound(), table.has_searched(key, index)
  require 0 <= index < table.buckets.size, not is_full(table.buckets[index])
  require every lane in 0..bucket_size { not table.has_key_at(key, index, lane) }
  claim total(table.entries.cells, :holding(key)) == 0

  prove every at in 0..table.entries.cells.size {
    table.entries.cells[at].count == 0 or table.entries.cells[at].key != key
  } by {
    spec spot = table.spot_of(at)
    prove table.has_key_at(key, spot.index, spot.lane)
    prove table.home_at(spot.index, spot.lane) == table.home_for(key)
  }
}

// Only one slot differs from `before`'s, and it has this hash's tag and this address.
spec fn Table.is_written(self, before: Table, index: Int, lane: Int, hash: u64, at: Int) -> Bool {
  @has_layout_of(before)
    and @is_used(index, lane)
    and @address_at(index, lane) == at
    and tag_of(@slot_at(index, lane), @address_mask) == tag_of(hash, @address_mask)
    and identical(@spots, before.spots.with_entry(at, Spot { index, lane }))
    and @differs_only_at(before, index, lane)
}

spec fn Table.differs_only_at(self, before: Table, index: Int, lane: Int) -> Bool {
  @buckets.size == before.buckets.size and every i in 0..@buckets.size {
    every k in 0..bucket_size {
      (i == index and k == lane) or @buckets[i][k] == before.buckets[i][k]
    }
  }
}

proof fn written_is_reachable(before: Table, after: Table, index: Int, lane: Int) {
  require before.is_reachable(no_gap), after.has_layout_of(before)
  require after.differs_only_at(before, index, lane), after.is_used(index, lane)
  require 0 <= after.home_at(index, lane) < after.buckets.size
  require every over in 0..before.buckets.size {
    if passes(after.home_at(index, lane), index, over) { is_full(before.buckets[over]) }
  }

  claim after.is_reachable(no_gap)
}

proof fn key_is_inserted(
  before: Table,
  after: Table,
  index: Int,
  lane: Int,
  at: Int,
  key: [u8],
  count: Int,
) {
  require before.is_sound(), before.has_searched(key, index), not before.is_used(index, lane)
  require total(before.entries.cells, :holding(key)) == 0, count != 0
  require is_added(before.entries.cells, after.entries.cells, at, key, count)
  require after.is_written(before, index, lane, padded.hash_of(key, 0), at)
  claim after.is_sound()
  claim every measure: Measure {
    total(after.entries.cells, measure)
      == total(before.entries.cells, measure) + measure.of(key, count)
  }

  added_total(before.entries.cells, after.entries.cells, at, key, count)
  written_is_reachable(before, after, index, lane)
}

proof fn count_is_changed(before: Table, after: Table, at: Int, count: Int) {
  require before.is_sound(),
    after.has_slots_of(before),
    is_live(before.entries.cells, at),
    count != 0
  require is_recounted(before.entries.cells, after.entries.cells, at, count)

  spec was = before.entries.cells[at]
  claim after.is_sound()
  claim every measure: Measure {
    total(after.entries.cells, measure) + measure.of(was.key, was.count)
      == total(before.entries.cells, measure) + measure.of(was.key, count)
  }

  recounted_total(before.entries.cells, after.entries.cells, at, count)
}

proof fn entry_is_moved(
  before: Table,
  freed: [Cell],
  after: Table,
  index: Int,
  lane: Int,
  at: Int,
  count: Int,
) {
  require before.is_sound(), before.is_used(index, lane), count != 0
  require is_recounted(before.entries.cells, freed, before.address_at(index, lane), 0)

  spec was = before.entries.cells[before.address_at(index, lane)]

  require is_added(freed, after.entries.cells, at, was.key, count)
  require after.is_written(before, index, lane, before.slot_at(index, lane), at)

  claim after.is_sound()
  claim every measure: Measure {
    total(after.entries.cells, measure) + measure.of(was.key, was.count)
      == total(before.entries.cells, measure) + measure.of(was.key, count)
  }

  recounted_total(before.entries.cells, freed, before.address_at(index, lane), 0)
  added_total(freed, after.entries.cells, at, was.key, count)
  written_is_reachable(before, after, index, lane)
}

// ---- Deleting

// The bucket is full but for one slot.
spec fn Table.is_gap(self, index: Int, lane: Int) -> Bool {
  0 <= index < @buckets.size
    and 0 <= lane < bucket_size
    and every k in 0..bucket_size { (@buckets[index][k] == 0) == (k == lane) }
}

proof fn slot_is_emptied(before: Table, after: Table, index: Int, lane: Int) {
  require before.is_sound(), before.is_used(index, lane), not after.is_used(index, lane)
  require after.has_layout_of(before), after.differs_only_at(before, index, lane)
  require identical(after.spots, before.spots)
  require is_recounted(before.entries.cells, after.entries.cells, before.address_at(index, lane), 0)
  claim after.is_indexed() and has_no_repeats(after.entries.cells)
  claim if is_full(before.buckets[index]) {
    after.is_gap(index, lane) and after.is_reachable(index)
  } else {
    after.is_reachable(no_gap)
  }

  recounted_total(before.entries.cells, after.entries.cells, before.address_at(index, lane), 0)
  prove every over in 0..before.buckets.size {
    over == index or is_full(before.buckets[over]) == is_full(after.buckets[over])
  }
}

// No slot in the buckets after the gap, up to `next`, is found by passing the gap.
spec fn Table.is_cleared(self, gap: Int, next: Int) -> Bool {
  every index in 0..@buckets.size {
    every lane in 0..bucket_size {
      if @is_used(index, lane) and (next == gap or passes(gap, next, index)) {
        not passes(@home_at(index, lane), index, gap)
      }
    }
  }
}

spec fn Table.after(self, index: Int) -> Int {
  if index + 1 == @buckets.size { 0 } else { index + 1 }
}

spec fn Table.is_closing(self, gap: Int, lane: Int, next: Int) -> Bool {
  0 <= next < @buckets.size and @is_gap(gap, lane) and @is_reachable(gap) and @is_cleared(gap, next)
}

proof fn distances_compare(size: Size, home: Int, index: Int, gap: Int) {
  require size.is_power_of_two(), 0 <= index < size, 0 <= gap < size

  spec mask = u64(size - 1)
  claim if 0 <= home < size {
    (((u64(index) -% u64.wrap(home)) & mask) >= (u64.wrap(index - gap) & mask))
      == (gap == index or passes(home, index, gap))
  }

  distance_wraps(size, gap, index)
  if 0 <= home < size { distance_wraps(size, home, index) }
}

proof fn distance_wraps(size: Size, from: Int, to: Int) {
  require size.is_power_of_two(), 0 <= from < size, 0 <= to < size
  claim u64.wrap(to - from) == u64(to) -% u64(from)
  claim (u64(to) -% u64(from)) & u64(size - 1)
    == if from <= to { to - from } else { to - from + size }
}

proof fn bucket_is_skipped(table: Table, gap: Int, lane: Int, next: Int) {
  require table.is_closing(gap, lane, next)
  require every k in 0..bucket_size {
    if table.is_used(next, k) { not passes(table.home_at(next, k), next, gap) }
  }

  claim if is_full(table.buckets[next]) {
    table.is_closing(gap, lane, table.after(next))
  } else {
    table.is_reachable(no_gap)
  }
}

proof fn slot_is_moved(before: Table, after: Table, gap: Int, lane: Int, next: Int, moved: Int) {
  require before.is_indexed(), before.is_closing(gap, lane, next), before.is_used(next, moved)
  require gap == next or passes(before.home_at(next, moved), next, gap)
  require after.has_layout_of(before), after.entries.cells == before.entries.cells
  require identical(after.spots, before.spots.with_entry(before.address_at(next, moved), Spot {
    index: gap,
    lane,
  }))

  require every i in 0..after.buckets.size {
    every k in 0..bucket_size {
      after.buckets[i][k]
        == if i == gap and k == lane {
          before.slot_at(next, moved)
        } else if i == next and k == moved {
          0
        } else {
          before.buckets[i][k]
        }
    }
  }

  claim after.is_indexed()
  claim if is_full(before.buckets[next]) {
    after.is_closing(next, moved, after.after(next))
  } else {
    after.is_reachable(no_gap)
  }

  prove every over in 0..before.buckets.size {
    over == next or is_full(after.buckets[over]) == (over == gap or is_full(before.buckets[over]))
  }
}

// ---- Rebuilding and compacting, which visit the slots in order

// The visit has come to a bucket, where the lanes in `rest` are still to come.
spec fn is_visited(spot: Spot, index: Int, rest: u64) -> Bool {
  spot.index < index or (spot.index == index and not has_bit(rest, spot.lane))
}

spec fn Table.is_rebuilding(self, start: Table, used: [u8], from: Int, rest: u64) -> Bool {
  cells = start.entries.cells
  @has_shape()
    and used.size == @buckets.size
    and (start.address_mask & ~@address_mask) == 0
    and @is_reachable(no_gap)
    and (every index in 0..@buckets.size {
      every lane in 0..bucket_size {
        @is_used(index, lane) == (lane < used[index])
          and if @is_used(index, lane) {
            @leads_to_cell(cells, index, lane)
              and is_visited(start.spot_of(@address_at(index, lane)), from, rest)
          }
      }
    })
    and every at in 0..cells.size {
      if is_live(cells, at) and is_visited(start.spot_of(at), from, rest) { @has_slot_for(at) }
    }
}

// Passing over empty slots changes nothing.
proof fn rebuilding_skips(
  table: Table,
  start: Table,
  used: [u8],
  from: Int,
  rest: u64,
  next: Int,
  next_rest: u64,
) {
  require start.is_indexed(), table.is_rebuilding(start, used, from, rest)
  require every index in 0..start.buckets.size {
    every lane in 0..bucket_size {
      spot = Spot { index, lane }
      if start.is_used(index, lane) {
        is_visited(spot, from, rest) == is_visited(spot, next, next_rest)
      }
    }
  }

  claim table.is_rebuilding(start, used, next, next_rest)

  prove every at in 0..start.entries.cells.size {
    if is_live(start.entries.cells, at) {
      is_visited(start.spot_of(at), from, rest) == is_visited(start.spot_of(at), next, next_rest)
    }
  }
}

proof fn slot_is_rebuilt(
  before: Table,
  after: Table,
  start: Table,
  used: [u8],
  from: Int,
  rest: u64,
  index: Int,
) {
  spec lane = first_set_bit(rest)
  spec slot = start.slot_at(from, lane)
  spec home = home_of(tag_of(slot, before.address_mask), before.shift)

  require start.is_indexed(), before.is_rebuilding(start, used, from, rest), rest != 0, slot != 0
  require 0 <= index < used.size, 0 <= home < used.size, used[index] < bucket_size
  require every over in 0..used.size {
    if passes(home, index, over) { used[over] == bucket_size }
  }

  require after.is_written(before, index, used[index], slot, start.address_at(from, lane))

  claim after.is_rebuilding(
    start,
    used.with_item_at(index, used[index] + 1),
    from,
    clear_first_set_bit(rest),
  )

  spec at = start.address_at(from, lane)
  prove start.leads_to_cell(start.entries.cells, from, lane)
  tags_narrow(
    slot,
    padded.hash_of(start.entries.cells[at].key, 0),
    start.address_mask,
    after.address_mask,
  )
  prove every over in 0..used.size {
    if used[over] == bucket_size { is_full(before.buckets[over]) }
  }

  written_is_reachable(before, after, index, used[index])
}

proof fn rebuilding_ends(table: Table, start: Table, used: [u8]) {
  require start.is_sound(), table.entries.cells == start.entries.cells
  require table.is_rebuilding(start, used, start.buckets.size, ~u64(0))
  claim table.is_sound()
}

spec fn cleared(cells: [Cell], at: Int) -> List<Cell> {
  if 0 <= at < cells.size { cells.with_item_at(at, Cell { ..cells[at], count: 0 }) } else { cells }
}

// `left` has the cells that have yet to move to `packed`.
spec fn Table.is_compacting(
  self,
  start: Table,
  packed: [Cell],
  left: [Cell],
  from: Int,
  rest: u64,
) -> Bool {
  opaque

  cells = start.entries.cells
  @has_layout_of(start)
    and left.size == cells.size
    and (every index in 0..@buckets.size {
      every lane in 0..bucket_size {
        if start.is_used(index, lane) and is_visited(Spot { index, lane }, from, rest) {
          @is_used(index, lane)
            and @leads_to_cell(packed, index, lane)
            and @home_at(index, lane) == start.home_at(index, lane)
        } else {
          @buckets[index][lane] == start.buckets[index][lane]
        }
      }
    })
    and (every at in 0..packed.size {
      if is_live(packed, at) { @has_slot_for(at) and is_visited(@spot_of(at), from, rest) }
    })
    and (every at in 0..cells.size {
      left[at].key == cells[at].key
        and left[at].count
          == if is_visited(start.spot_of(at), from, rest) { 0 } else { cells[at].count }
    })
    and every measure: Measure {
      total(packed, measure) + total(left, measure) == total(cells, measure)
    }
}

proof fn compacting_enters(
  table: Table,
  start: Table,
  packed: [Cell],
  left: [Cell],
  from: Int,
  rest: u64,
) {
  require start.is_indexed(), table.is_compacting(start, packed, left, from, ~u64(0))
  require every lane in 0..64 { has_bit(rest, lane) == table.is_used(from, lane) }
  claim table.is_compacting(start, packed, left, from, rest)
  claim every lane in 0..64 { has_bit(rest, lane) == start.is_used(from, lane) }

  prove every lane in 0..64 { table.slot_at(from, lane) == start.slot_at(from, lane) }
}

proof fn entry_is_packed(
  before: Table,
  after: Table,
  start: Table,
  was_packed: [Cell],
  packed: [Cell],
  left: [Cell],
  from: Int,
  rest: u64,
  at: Int,
) {
  spec lane = first_set_bit(rest)
  spec was_at = start.address_at(from, lane)
  spec cells = start.entries.cells

  require start.is_indexed(), before.is_compacting(start, was_packed, left, from, rest)
  require rest != 0, start.is_used(from, lane), is_live(cells, was_at)
  require is_added(was_packed, packed, at, cells[was_at].key, cells[was_at].count)
  require after.is_written(before, from, lane, start.slot_at(from, lane), at)

  claim after.is_compacting(start, packed, cleared(left, was_at), from, clear_first_set_bit(rest))

  unfold before.is_compacting(start, was_packed, left, from, rest)
  unfold after.is_compacting(start, packed, cleared(left, was_at), from, clear_first_set_bit(rest))
  prove start.leads_to_cell(cells, from, lane)
  added_total(was_packed, packed, at, cells[was_at].key, cells[was_at].count)
  recounted_total(left, cleared(left, was_at), was_at, 0)
}

proof fn compacting_leaves(table: Table, start: Table, packed: [Cell], left: [Cell], from: Int) {
  require start.is_indexed(), table.is_compacting(start, packed, left, from, 0)
  claim table.is_compacting(start, packed, left, from + 1, ~u64(0))
}

proof fn compacting_ends(last: Table, after: Table, start: Table, left: [Cell]) {
  require start.is_sound(), after.has_slots_of(last)
  require last.is_compacting(start, after.entries.cells, left, start.buckets.size, ~u64(0))
  claim after.is_sound()
  claim every measure: Measure {
    total(after.entries.cells, measure) == total(start.entries.cells, measure)
  }

  unfold last.is_compacting(start, after.entries.cells, left, start.buckets.size, ~u64(0))
  empty_total(left)
  prove every over in 0..start.buckets.size {
    if is_full(start.buckets[over]) { is_full(after.buckets[over]) }
  }
}

// ---- Counting a batch

// What one record adds to a measure, whether it gets an entry or cancels.
spec fn weight(measure: Measure, key: [u8], sign: Int) -> Int {
  if measure is :entries | :holding(_) { 0 } else { measure.of(key, sign) }
}

// The weight of all the records that have been added.
spec fn Table.counted(self, measure: Measure) -> Int {
  match measure {
    :entries | :holding(_) => 0
    :old_copies | :new_copies => total(@entries.cells, measure) + @matched
    :balance(_) => total(@entries.cells, measure)
  }
}

spec fn weight_of(keys: [List<u8>], measure: Measure, sign: Int) -> Int {
  keys.sum(key => weight(measure, key, sign))
}

spec fn Table.has_added(self, before: Table, keys: [List<u8>], sign: Int) -> Bool {
  every measure: Measure {
    @counted(measure) == before.counted(measure) + weight_of(keys, measure, sign)
  }
}

spec fn is_record(batch: Batch, record: Record) -> Bool {
  record.key_size > 0
    and record.key_start + record.key_size <= batch.keys.size
    and record.hash == padded.hash_of(record.key_in(batch.keys), 0)
}

spec fn is_group(batch: Batch, group: [Record]) -> Bool {
  group.size <= group_size and every record in group { is_record(batch, record) }
}

spec fn keys_of(batch: Batch, group: [Record]) -> List<List<u8>> {
  group.map(record => record.key_in(batch.keys))
}

// The weight of the records that have a bit in `chosen`.
spec fn pending(batch: Batch, group: [Record], chosen: u64, measure: Measure) -> Int {
  opaque

  decreases group.size

  last = group.last() else return 0
  pending(batch, group[..group.size - 1], chosen, measure)
    + if has_bit(chosen, group.size - 1) {
      weight(measure, last.key_in(batch.keys), batch.side.sign)
    } else {
      0
    }
}

// Since `before`, the records that are in `chosen` and not in `rest` have been added.
spec fn Table.has_advanced(
  self,
  before: Table,
  batch: Batch,
  group: [Record],
  chosen: u64,
  rest: u64,
) -> Bool {
  every measure: Measure {
    @counted(measure) + pending(batch, group, rest, measure)
      == before.counted(measure) + pending(batch, group, chosen, measure)
  }
}

proof fn bit_is_cleared(
  batch: Batch,
  group: [Record],
  mask: u64,
  rest: u64,
  bit: Int,
  measure: Measure,
) {
  require has_bit(mask, bit)
  require every k in 0..64 { has_bit(rest, k) == (has_bit(mask, k) and k != bit) }
  decreases group.size
  claim pending(batch, group, mask, measure)
    == pending(batch, group, rest, measure)
      + if bit < group.size {
        weight(measure, group[bit].key_in(batch.keys), batch.side.sign)
      } else {
        0
      }

  if group.size > 0 {
    bit_is_cleared(batch, group[..group.size - 1], mask, rest, bit, measure)
  }
}

proof fn first_is_taken(batch: Batch, group: [Record], chosen: u64, rest: u64) {
  spec first = first_set_bit(rest)
  spec next = clear_first_set_bit(rest)

  require rest != 0, first < group.size, (rest & ~chosen) == 0

  claim (next & ~chosen) == 0 and (chosen ^ next).count_ones() == (chosen ^ rest).count_ones() + 1
  claim every measure: Measure {
    pending(batch, group, rest, measure)
      == pending(batch, group, next, measure)
        + weight(measure, group[first].key_in(batch.keys), batch.side.sign)
  } by {
    bit_is_cleared(batch, group, rest, next, first, measure)
  }

  one_more_bit(chosen, rest)
}

proof fn one_more_bit(chosen: u64, rest: u64) {
  spec next = clear_first_set_bit(rest)

  require rest != 0, (rest & ~chosen) == 0

  claim (next & ~chosen) == 0
    and (chosen ^ next).count_ones() == (chosen ^ rest).count_ones() + 1 by bits
}

proof fn group_is_added(
  before: Table,
  halfway: Table,
  after: Table,
  batch: Batch,
  group: [Record],
  first: u64,
  second: u64,
) {
  require every k in 0..group.size { has_bit(first, k) != has_bit(second, k) }
  require halfway.has_advanced(before, batch, group, first, 0)
  require after.has_advanced(halfway, batch, group, second, 0)
  claim after.has_added(before, keys_of(batch, group), batch.side.sign)
}

proof fn weights_count(keys: [List<u8>], key: [u8], sign: Int) {
  require sign == 1 or sign == -1
  claim weight_of(keys, :balance(key), sign)
    == if sign == 1 { keys.count_of(key) } else { -keys.count_of(key) }
  claim weight_of(keys, :old_copies, sign) == if sign == 1 { keys.size } else { 0 }
  claim weight_of(keys, :new_copies, sign) == if sign == 1 { 0 } else { keys.size }
}

proof fn batch_is_counted(
  before: Table,
  after: Table,
  olds: [List<u8>],
  news: [List<u8>],
  keys: [List<u8>],
  sign: Int,
) {
  require are_left_by(before.entries.cells, olds, news, before.matched)
  require has_no_repeats(after.entries.cells),
    after.has_added(before, keys, sign),
    sign == 1 or sign == -1
  claim if sign == 1 {
    are_left_by(after.entries.cells, olds + keys, news, after.matched)
  } else {
    are_left_by(after.entries.cells, olds, news + keys, after.matched)
  }

  prove every key: List<u8> {
    total(after.entries.cells, :balance(key))
      == total(before.entries.cells, :balance(key))
        + if sign == 1 { keys.count_of(key) } else { -keys.count_of(key) }
  } by {
    weights_count(keys, key, sign)
  }
}

// ---- Joining the shards

proof fn other_keys_are_absent(shard: Tally, entries: Arena, key: [u8]) {
  require shard.leaves(entries), not shard.share.has(key), key.size <= 1 << 48
  claim total(entries.cells, :holding(key)) == 0

  count_of_positive(shard.olds, key)
  count_of_positive(shard.news, key)
  cells.one_entry_has_the_balance(entries.cells, key)
}

proof fn first_shards_add_up(shards: [Tally], arenas: [Arena], count: Size) {
  require arenas.size == shards.size, every index, shard in shards { shard.leaves(arenas[index]) }
  require every index, shard in shards { shard.share.index == index and shard.share.count == count }
  decreases shards.size

  spec joined = arenas.flat_map(entries => entries.cells)
  claim are_left_by(joined, all_olds(shards), all_news(shards), all_matched(shards))
  claim total(joined, :entries) == all_unmatched(shards)
  claim every key in all_olds(shards) + all_news(shards) { key.size <= 1 << 48 }
  claim every key: List<u8> {
    total(joined, :holding(key)) == 0 or batch.shard_of_key(key, count) < shards.size
  }

  if shards.last() is some(last) {
    spec rest = shards.size - 1
    spec earlier = arenas[..rest].flat_map(entries => entries.cells)
    first_shards_add_up(shards[..rest], arenas[..rest], count)
    prove joined == earlier + arenas[rest].cells
    prove all_olds(shards) == all_olds(shards[..rest]) + last.olds
    prove all_news(shards) == all_news(shards[..rest]) + last.news
    prove every key: List<u8> {
      last.share.has(key) or total(arenas[rest].cells, :holding(key)) == 0
    } by {
      other_keys_are_absent(last, arenas[rest], key)
    }
  }
}
