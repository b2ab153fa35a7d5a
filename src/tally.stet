// The signed-count hash table. An old record adds one to its key's count and a new record subtracts
// one. An entry is deleted as soon as its count is zero, so the table holds only what's unmatched.
//
// The slots are one flat array, which is probed linearly, a cache line's bucket at a time. Deleting
// from a full bucket shifts a later slot back, so there are no tombstones to slow down a long run.
part proofs/tally

import masks { clear_first_set_bit, first_set_bit }
import ./arena { Address, Arena, Entry }
import ./batch { Batch, Record, Share, long_bytes }
import ./cells {
  Cell, Measure, added_total, are_left_by, empty_total, is_added, is_entry, is_live, is_recounted,
  recounted_total, total,
}
import ./padded

const bucket_size = 8
const max_load = 5  // for each bucket

// A batch is added in groups of this many records, while the next two groups' memory is loading.
const group_size = 64
const lookahead = 16

// An empty slot is zero. Any other has an entry's address under the table's `address_mask`, and as
// much of its key's hash as fits above that, which is called its tag.
type Bucket = [u64; bucket_size]
type AddressMask = u64 where it < 1 << 53
type Shift = Int where 0 <= it < 64

// There is always a power of two of buckets, and the top bits of a tag choose among them.
type Table {
  buckets: List<Bucket> = List.filled(2, [u64(0); bucket_size]),
  shift: Shift = 63,
  address_mask: AddressMask = 0xffff,
  entries: Arena = Arena.new(),
  size: Int = 0,
  matched: Int = 0,
  spots: ProofOnly<SpecMap<Int, Spot>> = proof_only(SpecMap()),  // each live address's slot
}

// `olds` and `news` are the keys of all the records that have been added.
pub type Tally {
  table: Table = Table {},
  pub readonly share: Share,
  old_records: Size = 0,
  new_records: Size = 0,
  pub readonly olds: ProofOnly<List<List<u8>>> = proof_only([]),
  pub readonly news: ProofOnly<List<List<u8>>> = proof_only([]),
}
  claim @table.is_valid() and @old_records == @olds.size and @new_records == @news.size
  claim are_left_by(@table.entries.cells, @olds, @news, @table.matched)
  claim every key in @olds + @news { @share.has(key) and key.size <= 1 << 48 }

pub fn Tally.new(share: Share = Share {}) -> Tally {
  claim result.olds == [] and result.news == []

  Tally { share }
}

// How many keys are unmatched.
pub fn Tally.size(self) -> Int { @table.size }

pub fn Tally.add_batch(edit self, batch: Batch) {
  require batch.share == @share
  claim @olds == old @olds + if batch.side is :old_file { batch.all_keys() } else { [] }
  claim @news == old @news + if batch.side is :new_file { batch.all_keys() } else { [] }

  @table.add_batch(batch)
  if batch.side is :old_file { @old_records += batch.size() } else { @new_records += batch.size() }
  proof batch_is_counted(old @table, @table, @olds, @news, batch.all_keys(), batch.side.sign)
  @olds = proof_only(@olds + if batch.side is :old_file { batch.all_keys() } else { [] })
  @news = proof_only(@news + if batch.side is :new_file { batch.all_keys() } else { [] })
}

pub spec fn all_olds(shards: [Tally]) -> List<List<u8>> { shards.flat_map(shard => shard.olds) }
pub spec fn all_news(shards: [Tally]) -> List<List<u8>> { shards.flat_map(shard => shard.news) }
pub spec fn all_matched(shards: [Tally]) -> Int { shards.sum(shard => shard.table.matched) }
pub spec fn all_unmatched(shards: [Tally]) -> Int { shards.sum(shard => shard.table.size) }

pub data Counts {
  old_records: Int = 0,
  new_records: Int = 0,
  matched: Int = 0,
  unmatched_keys: Int = 0,
}

pub fn add_up(shards: [Tally]) -> Counts {
  claim result.old_records == all_olds(shards).size and result.new_records == all_news(shards).size
  claim result.matched == all_matched(shards) and result.unmatched_keys == all_unmatched(shards)

  Counts {
    old_records: shards.sum(shard => shard.old_records),
    new_records: shards.sum(shard => shard.new_records),
    matched: shards.sum(shard => shard.table.matched),
    unmatched_keys: shards.sum(shard => shard.table.size),
  }
}

// These are the entries that the table had.
pub spec fn Tally.leaves(self, entries: Arena) -> Bool {
  are_left_by(entries.cells, @olds, @news, @table.matched)
    and total(entries.cells, :entries) == @table.size
}

// The shards together have what one table would, since each key has only one shard.
pub proof fn shards_add_up(shards: [Tally], arenas: [Arena]) {
  require arenas.size == shards.size, every index, shard in shards { shard.leaves(arenas[index]) }
  require every index, shard in shards {
    shard.share.index == index and shard.share.count == shards.size
  }

  spec cells = arenas.flat_map(entries => entries.cells)
  claim are_left_by(cells, all_olds(shards), all_news(shards), all_matched(shards))
  claim total(cells, :entries) == all_unmatched(shards)
  claim every key in all_olds(shards) + all_news(shards) { key.size <= 1 << 48 }

  first_shards_add_up(shards, arenas, shards.size)
}

// Empties the table. Returns the entries that never canceled, and the addresses of about so many.
pub fn Tally.take_entries(edit self, sample_size: Size) -> (Arena, List<Address>) {
  claim (old self).leaves(result.0)

  var table = replace(edit self, Tally.new()).table

  // It's quicker to move the entries together once than to step over many gaps. It takes a
  // second arena, so that waits until three quarters of this one are free.
  if table.entries.is_mostly_free(table.entries.end / 2) { table.compact() }

  var sample = List<Address>()
  for bucket in table.buckets {
    if sample.size >= sample_size { break }
    each_used(bucket, lane => sample.push(table.address(bucket[lane])))
  }

  (take table.entries, sample)
}

// Returns the bucket where the search for a hash begins, or the one that a slot belongs in.
inline fn Table.home(self, hash: u64) -> Int {
  claim result == home_of(tag_of(hash, @address_mask), @shift)

  Int.wrap((hash & ~@address_mask) >> @shift)
}

inline fn Table.following(self, index: Int) -> Int {
  proved require @buckets.size.is_power_of_two(), 0 <= index < @buckets.size
  claim result == if index + 1 == @buckets.size { 0 } else { index + 1 }

  (index + 1) & (@buckets.size - 1)
}

inline fn Table.address(self, slot: u64) -> Address {
  claim result == address_in(slot, @address_mask)

  Address(slot & @address_mask)
}

inline fn Table.slot_for(self, hash: u64, at: Address) -> u64 {
  require u64(at) <= @address_mask
  proved require is_low_mask(@address_mask), at > 0
  claim result != 0 and address_in(result, @address_mask) == at
  claim tag_of(result, @address_mask) == tag_of(hash, @address_mask)

  (hash & ~@address_mask) | u64(at)
}

inline fn slots_where(bucket: Bucket, is_wanted: fn(u64) -> Bool) -> u64 {
  var row = [u64(0); bucket_size], found = u64(0)
  for k in 0..bucket_size { row[k] = bucket[k] }
  for k in 0..bucket_size {
    found |= if is_wanted(row[k]) { u64(1) << k } else { 0 }
  }

  found
}

inline fn empty_slots(bucket: Bucket) -> u64 {
  claim every lane in 0..64 {
    has_bit(result, lane) == (lane < bucket_size and bucket[lane] == 0)
  }

  claim (result == 0) == is_full(bucket)

  slots_where(bucket, slot => slot == 0)
}

inline fn used_slots(bucket: Bucket) -> u64 {
  claim every lane in 0..64 {
    has_bit(result, lane) == (lane < bucket_size and bucket[lane] != 0)
  }

  empty_slots(bucket) ^ ((1 << bucket_size) - 1)
}

inline fn each_used(bucket: Bucket, visit: fn(Int)) {
  var used = used_slots(bucket)
  while used != 0 {
    visit(first_set_bit(used))
    used = clear_first_set_bit(used)
  }
}

// If the tag is zero, this includes the empty slots, whose entry matches no key.
inline fn Table.slots_tagged(self, bucket: Bucket, hash: u64) -> u64 {
  proved require is_low_mask(@address_mask)
  claim every lane in 0..64 {
    has_bit(result, lane)
      == (lane < bucket_size and tag_of(bucket[lane], @address_mask) == tag_of(hash, @address_mask))
  }

  prove every slot in bucket {
    ((slot ^ hash) <= @address_mask) == (tag_of(slot, @address_mask) == tag_of(hash, @address_mask))
  }

  slots_where(bucket, slot => (slot ^ hash) <= @address_mask)
}

// For each record in a group, the slot that seemed to have its key. That may be out of date by the
// time it's used, which is harmless, since the keys are compared.
type Guesses = [Int; group_size]

// Whether a record will meet an entry is too random for a branch to predict, so in each group those
// that seem to are added first. Equal keys always get the same guess, so they keep their order.
fn Table.add_batch(edit self, batch: Batch) {
  proved require @is_valid()
  claim @is_valid() and @has_added(old self, batch.all_keys(), batch.side.sign)

  arena_end = @entries.end
  for record in batch.records.first_items(group_size) { @buckets.prefetch(@home(record.hash)) }

  var guesses = [[0; group_size]; 2], meeting = @look_ahead(batch, 0, edit guesses[0]), start = 0
  while start < batch.size() {
    invariant @is_valid() and @has_added(old self, batch.all_keys()[..start], batch.side.sign)

    group = batch.records[start..].first_items(group_size)
    turn = start / group_size % 2
    @reserve(group)
    next_meeting = @look_ahead(batch, start + group.size, edit guesses[1 - turn])
    @add_group(batch, group, guesses[turn], meeting)
    prove batch.all_keys()[..start + group.size]
      == batch.all_keys()[..start] + keys_of(batch, group)
    meeting = next_meeting
    start += group.size
  }

  // Compacting visits every slot, so it waits until there's at least that much space to win back.
  // An arena that isn't growing can usually keep its space, but not every shard can keep room for a
  // long record.
  is_pressing = @entries.end > arena_end or batch.keys_size > long_bytes
  if is_pressing and @entries.is_mostly_free(@buckets.size * bucket_size) { @compact() }
}

inline fn Table.add_group(
  edit self,
  batch: Batch,
  group: [Record],
  guesses: Guesses,
  meeting: u64,
) {
  proved require @is_valid(), is_group(batch, group), group.size > 0
  claim @is_valid() and @has_added(old self, keys_of(batch, group), batch.side.sign)

  var rest = meeting
  while rest != 0 {
    rest = @cancel_some(batch, group, guesses, rest)
    @add_first(batch, group, edit rest)
  }

  spec halfway = self
  others = ~meeting & (~u64(0) >> (group_size - group.size))
  rest = others
  while rest != 0 {
    invariant @is_valid() and @has_advanced(halfway, batch, group, others, rest)

    rest = @insert_some(batch, group, rest)
    @add_first(batch, group, edit rest)
  }

  proof group_is_added(old self, halfway, self, batch, group, meeting, others)
}

// Returns a bit for each record of a group whose tag is in its home bucket. It starts to load the
// group's keys and those records' entries, and the buckets of the group after.
simd fn Table.look_ahead(self, batch: Batch, start: Size, edit guesses: Guesses) -> u64 {
  proved require is_low_mask(@address_mask)

  records = batch.records[start..]
  var meeting = u64(0)
  for index in 0..min(records.size, group_size) {
    if records.get(index + group_size) is some(later) { @buckets.prefetch(@home(later.hash)) }

    record = records[index]
    home = @home(record.hash)
    tagged = @slots_tagged(@buckets[home], record.hash)
    is_met = u64(tagged != 0)
    lane = first_set_bit(tagged) & (bucket_size - 1)
    guesses[index] = bucket_size * home + lane
    slot = @buckets[home][lane] & (0 -% is_met)
    @entries.prefetch(@address(slot), record.key_size)
    @buckets.prefetch(home + Int(empty_slots(@buckets[home]) == 0))
    batch.keys.prefetch(record.key_start)
    batch.keys.prefetch(record.key_start + 64)
    meeting |= is_met << index
  }

  meeting
}

// This and `insert_some` take the records that have a bit in `chosen`, for as long as each is the
// usual case. They return the bits that are left.
simd fn Table.cancel_some(
  edit self,
  batch: Batch,
  group: [Record],
  guesses: Guesses,
  chosen: u64,
) -> u64 {
  proved require @is_valid(), is_group(batch, group)
  claim @is_valid() and @has_advanced(old self, batch, group, chosen, result)

  var rest = chosen
  while rest != 0 {
    invariant @is_sound()
      and total(@entries.cells, :entries) == @size - (chosen ^ rest).count_ones()
    invariant every measure: Measure {
      @counted(measure)
          + pending(batch, group, rest, measure)
          + (if measure is :old_copies | :new_copies { (chosen ^ rest).count_ones() } else { 0 })
        == (old self).counted(measure) + pending(batch, group, chosen, measure)
    }

    spec before = self
    record = group[first_set_bit(rest)]
    guess = guesses[first_set_bit(rest)]
    (index, lane) = (guess >> 3, guess & (bucket_size - 1))
    was_full = empty_slots(@buckets[index]) == 0
    at = @address(@buckets[index][lane])
    proof slot_has_entry(self, index, lane)
    if not @entries.free_if_equal(
      at,
      batch.keys,
      record.key_start,
      record.key_size,
      -batch.side.sign,
    ) {
      break
    }

    proof recounted_total(before.entries.cells, @entries.cells, at, 0)
    @vacate(index, lane, was_full, proof_only(before))
    proof first_is_taken(batch, group, chosen, rest)
    rest = clear_first_set_bit(rest)
  }

  @size -= (chosen ^ rest).count_ones()
  @matched += (chosen ^ rest).count_ones()
  rest
}

simd fn Table.insert_some(edit self, batch: Batch, group: [Record], chosen: u64) -> u64 {
  proved require @is_valid(), is_group(batch, group)
  claim @is_valid() and @has_advanced(old self, batch, group, chosen, result)

  var rest = chosen
  while rest != 0 {
    invariant @is_sound()
      and total(@entries.cells, :entries) == @size + (chosen ^ rest).count_ones()
    invariant @has_advanced(old self, batch, group, chosen, rest)

    spec before = self
    record = group[first_set_bit(rest)]
    index = @home(record.hash)
    lane = first_set_bit(empty_slots(@buckets[index]))
    if lane >= bucket_size or @slots_tagged(@buckets[index], record.hash) != 0 { break }
    spec key = record.key_in(batch.keys)
    proof search_ends(self, key, index)
    at = @entries.allocate_narrow(batch.keys, new_entry(batch, record)) else break
    @occupy(index, lane, record.hash, at)
    proof key_is_inserted(before, self, index, lane, at, key, batch.side.sign)
    proof first_is_taken(batch, group, chosen, rest)
    rest = clear_first_set_bit(rest)
  }

  @size += (chosen ^ rest).count_ones()
  rest
}

inline fn new_entry(batch: Batch, record: Record) -> Entry {
  Entry {
    key_start: record.key_start,
    key_size: record.key_size,
    count: batch.side.sign,
    line: batch.lines_before + record.line,
  }
}

fn Table.add_first(edit self, batch: Batch, group: [Record], edit chosen: u64) {
  proved require @is_valid(), is_group(batch, group)
  claim @is_valid() and @has_advanced(old self, batch, group, old chosen, chosen)

  if chosen == 0 { return }
  @add(batch, group[first_set_bit(chosen)])
  proof first_is_taken(batch, group, chosen, chosen)
  chosen = clear_first_set_bit(chosen)
}

// Adds any record.
simd fn Table.add(edit self, batch: Batch, record: Record) {
  proved require @is_valid(), is_record(batch, record)
  claim @is_valid()
  claim every measure: Measure {
    @counted(measure)
      == (old self).counted(measure) + weight(measure, record.key_in(batch.keys), batch.side.sign)
  }

  key = batch.keys[record.key_start..record.key_start + record.key_size]
  var index = @home(record.hash)
  loop {
    invariant identical(self, old self) and @has_searched(key, index)

    var tagged = @slots_tagged(@buckets[index], record.hash)
    empty = empty_slots(@buckets[index])
    while tagged != 0 {
      invariant identical(self, old self)
      invariant every lane in 0..bucket_size {
        has_bit(tagged, lane) or not @has_key_at(key, index, lane)
      }

      lane = first_set_bit(tagged)
      tagged = clear_first_set_bit(tagged)
      at = @address(@buckets[index][lane])
      proof slot_has_entry(self, index, lane)
      entry = @entries.entry(at)
      if @entries.key(entry) != key { continue }

      count = entry.count + batch.side.sign
      is_matched = count.abs() < entry.count.abs()
      @matched += Int(is_matched)

      // If a side ends up with more copies, the count never gets back to zero after its last one.
      // So that copy's line stays, however the two sides' batches take turns.
      line = if is_matched { entry.line } else { new_entry(batch, record).line }
      if count == 0 {
        @entries.free(at, entry)
        proof recounted_total(old @entries.cells, @entries.cells, at, 0)
        @size -= 1
        @vacate(index, lane, empty == 0, proof_only(old self))
      } else if @entries.update(at, count, line) {
        proof count_is_changed(old self, self, at, count)
      } else {
        proof same_slots_are_sound(old self, self)
        @widen(index, lane, count, line)
      }

      return
    }

    if empty != 0 {
      proof search_ends(self, key, index)
      at = @entries.allocate(batch.keys, new_entry(batch, record))
      @occupy(index, first_set_bit(empty), record.hash, at)
      proof key_is_inserted(old self, self, index, first_set_bit(empty), at, key, batch.side.sign)
      @size += 1
      return
    }

    index = @following(index)
  }
}

inline fn Table.occupy(edit self, index: Int, lane: Int, hash: u64, at: Address) {
  proved require is_low_mask(@address_mask), at > 0
  claim @is_written(old self, index, lane, hash, at)
  claim identical(self, Table { ..old self, buckets: @buckets, spots: @spots })

  @buckets[index][lane] = @slot_for(hash, at)
  @spots = proof_only(@spots.with_entry(at, Spot { index, lane }))
}

// Empties a slot whose entry has just been freed. `before` is the table before that.
inline fn Table.vacate(edit self, index: Int, lane: Int, was_full: Bool, before: ProofOnly<Table>) {
  proved require before.is_sound(), before.is_used(index, lane), @has_slots_of(before)
  proved require was_full == is_full(@buckets[index])
  proved require is_recounted(
    before.entries.cells,
    @entries.cells,
    before.address_at(index, lane),
    0,
  )
  claim @is_sound()
  claim identical(self, Table { ..old self, buckets: @buckets, spots: @spots })

  @buckets[index][lane] = 0
  proof slot_is_emptied(before, self, index, lane)
  if was_full { @close_gap(index, lane) }
}

// A search stops at the first bucket with an empty slot. So if a full bucket loses a slot, it has
// to take one back from those that went past it, if there are any.
simd fn Table.close_gap(edit self, index: Int, lane: Int) {
  proved require @is_indexed(), @is_gap(index, lane), @is_reachable(index)
  claim @is_indexed() and @is_reachable(no_gap)
  claim identical(self, Table { ..old self, buckets: @buckets, spots: @spots })

  var gap = index, gap_lane = lane, next = @following(index)
  loop {
    invariant @is_indexed() and @is_closing(gap, gap_lane, next)

    spec before = self
    spec old_gap = gap
    spec old_lane = gap_lane
    empty = empty_slots(@buckets[next])
    movable = ~empty & @slots_past(gap, next)
    if movable != 0 {
      moved = first_set_bit(movable)
      slot = replace(edit @buckets[next][moved], 0)
      @buckets[gap][gap_lane] = slot
      @spots = proof_only(
        @spots.with_entry(address_in(slot, @address_mask), Spot { index: gap, lane: gap_lane })
      )
      proof slot_is_moved(before, self, gap, gap_lane, next, moved)
      (gap, gap_lane) = (next, moved)
    } else {
      proof bucket_is_skipped(self, gap, gap_lane, next)
    }

    if empty != 0 { return }
    next = @following(next)
  }
}

// Marks the slots of a bucket whose searches begin at `gap` or before it.
inline fn Table.slots_past(self, gap: Int, index: Int) -> u64 {
  proved require @buckets.size.is_power_of_two(),
    0 <= gap < @buckets.size,
    0 <= index < @buckets.size
  claim every lane in 0..64 { lane < bucket_size or not has_bit(result, lane) }
  claim every lane in 0..bucket_size {
    home = @home_at(index, lane)
    if 0 <= home < @buckets.size {
      has_bit(result, lane) == (gap == index or passes(home, index, gap))
    }
  }

  mask = u64(@buckets.size - 1)
  distance = u64.wrap(index - gap) & mask
  prove every lane in 0..bucket_size {
    home = @home_at(index, lane)
    if 0 <= home < @buckets.size {
      (((u64(index) -% u64.wrap(home)) & mask) >= distance)
        == (gap == index or passes(home, index, gap))
    }
  } by {
    distances_compare(@buckets.size, @home_at(index, lane), index, gap)
  }

  slots_where(@buckets[index], slot => ((u64(index) -% u64.wrap(@home(slot))) & mask) >= distance)
}

// Moves an entry whose count or line has outgrown its header.
fn Table.widen(edit self, index: Int, lane: Int, count: Int, line: Size) {
  proved require @is_sound(), @is_used(index, lane), count != 0
  spec was = (old @entries.cells)[(old self).address_at(index, lane)]
  claim @is_sound() and @size == old @size and @matched == old @matched
  claim every measure: Measure {
    total(@entries.cells, measure) + measure.of(was.key, was.count)
      == total(old @entries.cells, measure) + measure.of(was.key, count)
  }

  slot = @buckets[index][lane]
  entry = @entries.entry(@address(slot))
  key = copy @entries.key(entry)
  @entries.free(@address(slot), entry)
  spec freed = @entries.cells
  at = @entries.allocate(key, Entry { ..entry, key_start: 0, count, line })
  @occupy(index, lane, slot, at)
  proof entry_is_moved(old self, freed, self, index, lane, at, count)
}

// Makes sure that each of these records could have a slot, and an address that fits in one.
fn Table.reserve(edit self, group: [Record]) {
  proved require @is_valid()
  claim @is_valid() and @has_counts_of(old self)

  (first, last) = (group[0], group[group.size - 1])
  end = @entries.end
    + arena.most_words(group.size, last.key_start + last.key_size - first.key_start)
  @entries.reserve(end)
  var bucket_count = @buckets.size
  while @size + group.size > max_load * bucket_count { bucket_count *= 2 }

  if bucket_count > @buckets.size or u64(end) > @address_mask { @rebuild(bucket_count, end) }
}

// Leaves room in each slot for addresses several times as large as `end`.
simd fn Table.rebuild(edit self, bucket_count: Size, end: Size) {
  proved require @is_sound(), bucket_count.is_power_of_two()
  claim @is_sound() and @has_counts_of(old self)

  old_mask = @address_mask
  old_buckets = replace(edit @buckets, List.filled(bucket_count, [u64(0); bucket_size]))
  @shift = 65 - bucket_count.bit_width()
  @address_mask |= (u64(4) << end.bit_width()) - 1
  @spots = proof_only(SpecMap())
  proof mask_widens(old_mask, end.bit_width())

  spec start = self
  var used = List.filled(bucket_count, u8(0))
  for from, bucket in old_buckets {
    invariant identical(self, Table { ..start, buckets: @buckets, spots: @spots })
    invariant @is_rebuilding(old self, used, from, ~u64(0))

    var rest = used_slots(bucket)
    proof rebuilding_skips(self, old self, used, from, ~u64(0), from, rest)
    while rest != 0 {
      invariant identical(self, Table { ..start, buckets: @buckets, spots: @spots })
      invariant @is_rebuilding(old self, used, from, rest)
      invariant every lane in 0..64 {
        if has_bit(rest, lane) { (old self).is_used(from, lane) }
      }

      slot = bucket[first_set_bit(rest)]
      var index = @home(slot)
      spec home = index
      while used[index] == bucket_size {
        invariant 0 <= index
        invariant every over in 0..used.size {
          if passes(home, index, over) { used[over] == bucket_size }
        }

        index = @following(index)
      }

      spec before = self
      proof slot_has_entry(old self, from, first_set_bit(rest))
      @occupy(index, Int(used[index]), slot, Address(slot & old_mask))
      proof slot_is_rebuilt(before, self, old self, used, from, rest, index)
      used[index] += 1
      rest = clear_first_set_bit(rest)
    }

    proof rebuilding_skips(self, old self, used, from, 0, from + 1, ~u64(0))
  }

  proof rebuilding_ends(self, old self, used)
}

// Moves the entries to a new arena. Without this, space would pile up on the free lists of sizes
// that the input has stopped using.
simd fn Table.compact(edit self) {
  proved require @is_valid()
  claim @is_valid() and @has_counts_of(old self)

  var packed = Arena.new()
  spec var left = @entries.cells
  for index in 0..@buckets.size {
    invariant @is_compacting(old self, packed.cells, left, index, ~u64(0))

    if @buckets.get(index + lookahead) is some(later) {
      each_used(later, lane => @entries.prefetch(@address(later[lane]), padded.padding))
    }

    var rest = used_slots(@buckets[index])
    proof compacting_enters(self, old self, packed.cells, left, index, rest)
    while rest != 0 {
      invariant @is_compacting(old self, packed.cells, left, index, rest)
      invariant every lane in 0..64 {
        if has_bit(rest, lane) { (old self).is_used(index, lane) }
      }

      spec before = self
      spec was_packed = packed.cells
      lane = first_set_bit(rest)
      slot = @buckets[index][lane]
      prove slot == (old @buckets)[index][lane]

      proof slot_has_entry(old self, index, lane)
      at = packed.allocate(@entries.bytes, @entries.entry(@address(slot)))
      @occupy(index, lane, slot, at)
      proof entry_is_packed(before, self, old self, was_packed, packed.cells, left, index, rest, at)
      spec left = cleared(left, address_in(slot, @address_mask))
      rest = clear_first_set_bit(rest)
    }

    proof compacting_leaves(self, old self, packed.cells, left, index)
  }

  spec last = self
  @entries = packed
  proof compacting_ends(last, self, old self, left)
}
