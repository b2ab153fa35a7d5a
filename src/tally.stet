// The signed-count hash table. An old record adds one to its key's count and a new record subtracts
// one. An entry is deleted as soon as its count is zero, so the table holds only what's unmatched.
//
// The slots are one flat array, which is probed linearly, a cache line's bucket at a time. Deleting
// from a full bucket shifts a later slot back, so there are no tombstones to slow down a long run.
import masks { clear_first_set_bit, first_set_bit }
import ./arena { Address, Arena, Entry }
import ./batch { Batch, Record }
import ./padded

const bucket_size = 8
const max_load = 5  // for each bucket

// A batch is added in groups of this many records, while the next two groups' memory is loading.
const group_size = 64
const lookahead = 16

// An empty slot is zero. Any other has an entry's address under the table's `address_mask`, and as
// much of its key's hash as fits above that, which is called its tag.
type Bucket = [u64; bucket_size]
type AddressMask = u64 where it < 1 << 53
type Shift = Int where 0 <= it < 64

// There is always a power of two of buckets, and the top bits of a tag choose among them.
pub type Tally {
  buckets: List<Bucket> = List.filled(2, [u64(0); bucket_size]),
  shift: Shift = 63,
  address_mask: AddressMask = 0xffff,
  entries: Arena = Arena.new(),
  pub readonly size: Int = 0,
  pub readonly matched: Int = 0,  // how many pairs of records have canceled
}

pub fn Tally.new() -> Tally { Tally {} }

// Returns the bucket where the search for a hash begins, or the one that a slot belongs in.
inline fn Tally.home(self, hash: u64) -> Int { Int.wrap((hash & ~@address_mask) >> @shift) }

inline fn Tally.following(self, index: Int) -> Int { (index + 1) & (@buckets.size - 1) }

inline fn Tally.address(self, slot: u64) -> Address { Address(slot & @address_mask) }

inline fn slots_where(bucket: Bucket, is_wanted: fn(u64) -> Bool) -> u64 {
  var row = [u64(0); bucket_size], found = u64(0)
  for k in 0..bucket_size { row[k] = bucket[k] }
  for k in 0..bucket_size {
    found |= if is_wanted(row[k]) { u64(1) << k } else { 0 }
  }

  found
}

inline fn empty_slots(bucket: Bucket) -> u64 { slots_where(bucket, slot => slot == 0) }

inline fn each_used(bucket: Bucket, visit: fn(Int)) {
  var used = empty_slots(bucket) ^ ((1 << bucket_size) - 1)
  while used != 0 {
    visit(first_set_bit(used))
    used = clear_first_set_bit(used)
  }
}

// If the tag is zero, this includes the empty slots, whose entry matches no key.
inline fn Tally.slots_tagged(self, bucket: Bucket, hash: u64) -> u64 {
  slots_where(bucket, slot => (slot ^ hash) <= @address_mask)
}

// For each record in a group, the slot that seemed to have its key. That may be out of date by the
// time it's used, which is harmless, since the keys are compared.
type Guesses = [Int; group_size]

// Counts records. Equal keys have to come with equal hashes, but different keys may share one.
//
// Whether a record will meet an entry is too random for a branch to predict, so in each group those
// that seem to are added first. Equal keys always get the same guess, so they keep their order.
pub fn Tally.add_batch(edit self, batch: Batch) {
  arena_end = @entries.end
  for record in batch.records.first_items(group_size) { @buckets.prefetch(@home(record.hash)) }

  var guesses = [[0; group_size]; 2], meeting = @look_ahead(batch, 0, edit guesses[0])
  for start in 0..batch.size() by group_size {
    group = batch.records[start..].first_items(group_size)
    turn = start / group_size % 2
    @reserve(group)
    next_meeting = @look_ahead(batch, start + group.size, edit guesses[1 - turn])
    var rest = meeting
    while rest != 0 {
      left = @cancel_some(batch, group, guesses[turn], rest)
      @size -= (rest ^ left).count_ones()
      @matched += (rest ^ left).count_ones()
      rest = left
      @add_first(batch, group, edit rest)
    }

    rest = ~meeting & (~u64(0) >> (group_size - group.size))
    while rest != 0 {
      left = @insert_some(batch, group, rest)
      @size += (rest ^ left).count_ones()
      rest = left
      @add_first(batch, group, edit rest)
    }

    meeting = next_meeting
  }

  // Compacting visits every slot, so it waits until there's at least that much space to win back.
  has_grown = @entries.end > arena_end
  if has_grown and @entries.is_mostly_free(@buckets.size * bucket_size) { @compact() }
}

// Returns a bit for each record of a group whose tag is in its home bucket. It starts to load the
// group's keys and those records' entries, and the buckets of the group after.
simd fn Tally.look_ahead(self, batch: Batch, start: Size, edit guesses: Guesses) -> u64 {
  records = batch.records[start..]
  var meeting = u64(0)
  for index in 0..min(records.size, group_size) {
    if records.get(index + group_size) is some(later) { @buckets.prefetch(@home(later.hash)) }

    record = records[index]
    home = @home(record.hash)
    tagged = @slots_tagged(@buckets[home], record.hash)
    is_met = u64(tagged != 0)
    lane = first_set_bit(tagged) & (bucket_size - 1)
    guesses[index] = bucket_size * home + lane
    slot = @buckets[home][lane] & (0 -% is_met)
    @entries.prefetch(@address(slot), record.key_size)
    @buckets.prefetch(home + Int(empty_slots(@buckets[home]) == 0))
    batch.keys.prefetch(record.key_start)
    batch.keys.prefetch(record.key_start + 64)
    meeting |= is_met << index
  }

  meeting
}

// This and `insert_some` take the records that have a bit in `chosen`, for as long as each is the
// usual case. They return the bits that are left, and leave the totals to the caller.
simd fn Tally.cancel_some(
  edit self,
  batch: Batch,
  group: [Record],
  guesses: Guesses,
  chosen: u64,
) -> u64 {
  var rest = chosen
  while rest != 0 {
    record = group[first_set_bit(rest)]
    guess = guesses[first_set_bit(rest)]
    (index, lane) = (guess >> 3, guess & (bucket_size - 1))
    was_full = empty_slots(@buckets[index]) == 0
    at = @address(@buckets[index][lane])
    if not @entries.free_if_equal(
      at,
      batch.keys,
      record.key_start,
      record.key_size,
      -batch.side.sign,
    ) {
      break
    }

    @buckets[index][lane] = 0
    if was_full { @close_gap(index, lane) }
    rest = clear_first_set_bit(rest)
  }

  rest
}

simd fn Tally.insert_some(edit self, batch: Batch, group: [Record], chosen: u64) -> u64 {
  var rest = chosen
  while rest != 0 {
    record = group[first_set_bit(rest)]
    index = @home(record.hash)
    lane = first_set_bit(empty_slots(@buckets[index]))
    if lane >= bucket_size or @slots_tagged(@buckets[index], record.hash) != 0 { break }
    at = @entries.allocate_narrow(batch.keys, new_entry(batch, record)) else break
    @buckets[index][lane] = (record.hash & ~@address_mask) | u64(at)
    rest = clear_first_set_bit(rest)
  }

  rest
}

inline fn new_entry(batch: Batch, record: Record) -> Entry {
  Entry {
    key_start: record.key_start,
    key_size: record.key_size,
    count: batch.side.sign,
    line: batch.lines_before + record.line,
  }
}

fn Tally.add_first(edit self, batch: Batch, group: [Record], edit chosen: u64) {
  if chosen == 0 { return }
  @add(batch, group[first_set_bit(chosen)])
  chosen = clear_first_set_bit(chosen)
}

// Adds any record.
simd fn Tally.add(edit self, batch: Batch, record: Record) {
  key = batch.keys[record.key_start..record.key_start + record.key_size]
  var index = @home(record.hash)
  loop {
    var tagged = @slots_tagged(@buckets[index], record.hash)
    empty = empty_slots(@buckets[index])
    while tagged != 0 {
      lane = first_set_bit(tagged)
      tagged = clear_first_set_bit(tagged)
      at = @address(@buckets[index][lane])
      entry = @entries.entry(at)
      if @entries.key(entry) != key { continue }

      count = entry.count + batch.side.sign
      @matched += Int(count.abs() < entry.count.abs())
      if count == 0 {
        @entries.free(at, entry)
        @size -= 1
        @buckets[index][lane] = 0
        if empty == 0 { @close_gap(index, lane) }
      } else if not @entries.set_count(at, count) {
        @widen(index, lane, count)
      }

      return
    }

    if empty != 0 {
      at = @entries.allocate(batch.keys, new_entry(batch, record))
      @buckets[index][first_set_bit(empty)] = (record.hash & ~@address_mask) | u64(at)
      @size += 1
      return
    }

    index = @following(index)
  }
}

// A search stops at the first bucket with an empty slot. So if a full bucket loses a slot, it has
// to take one back from those that went past it, if there are any.
simd fn Tally.close_gap(edit self, index: Int, lane: Int) {
  mask = u64(@buckets.size - 1)
  var gap = index, gap_lane = lane, next = @following(index)
  loop {
    bucket = @buckets[next]
    distance = u64.wrap(next - gap) & mask
    empty = empty_slots(bucket)
    movable = ~empty
      & slots_where(bucket, slot => ((u64(next) -% u64.wrap(@home(slot))) & mask) >= distance)
    if movable != 0 {
      @buckets[gap][gap_lane] = replace(edit @buckets[next][first_set_bit(movable)], 0)
      (gap, gap_lane) = (next, first_set_bit(movable))
    }

    if empty != 0 { return }
    next = @following(next)
  }
}

// Moves an entry whose count has outgrown its header.
fn Tally.widen(edit self, index: Int, lane: Int, count: Int) {
  slot = @buckets[index][lane]
  entry = @entries.entry(@address(slot))
  key = copy @entries.key(entry)
  @entries.free(@address(slot), entry)
  at = @entries.allocate(key, Entry { ..entry, key_start: 0, count })
  @buckets[index][lane] = (slot & ~@address_mask) | u64(at)
}

// Makes sure that each of these records could have a slot, and an address that fits in one.
fn Tally.reserve(edit self, group: [Record]) {
  (first, last) = (group[0], group[group.size - 1])
  end = @entries.end
    + arena.most_words(group.size, last.key_start + last.key_size - first.key_start)
  @entries.reserve(end)
  var bucket_count = @buckets.size
  while @size + group.size > max_load * bucket_count { bucket_count *= 2 }
  if bucket_count > @buckets.size or u64(end) > @address_mask { @rebuild(bucket_count, end) }
}

// Leaves room in each slot for addresses several times as large as `end`.
simd fn Tally.rebuild(edit self, bucket_count: Size, end: Size) {
  old_mask = @address_mask
  old_buckets = replace(edit @buckets, List.filled(bucket_count, [u64(0); bucket_size]))
  @shift = 65 - bucket_count.bit_width()
  @address_mask |= (u64(4) << end.bit_width()) - 1

  var used = List.filled(bucket_count, u8(0))
  for bucket in old_buckets {
    each_used(bucket, lane => {
      slot = bucket[lane]
      var index = @home(slot)
      while used[index] == bucket_size { index = @following(index) }
      @buckets[index][Int(used[index])] = (slot & ~@address_mask) | (slot & old_mask)
      used[index] += 1
    })
  }
}

// Moves the entries to a new arena. Without this, space would pile up on the free lists of sizes
// that the input has stopped using.
simd fn Tally.compact(edit self) {
  var packed = Arena.new()
  for index in 0..@buckets.size {
    if @buckets.get(index + lookahead) is some(later) {
      each_used(later, lane => @entries.prefetch(@address(later[lane]), padded.padding))
    }

    each_used(copy @buckets[index], lane => {
      slot = @buckets[index][lane]
      at = packed.allocate(@entries.bytes, @entries.entry(@address(slot)))
      @buckets[index][lane] = (slot & ~@address_mask) | u64(at)
    })
  }

  @entries = packed
}

// Empties the table. Returns the entries that never canceled, and the addresses of about so many.
pub fn Tally.take_entries(edit self, sample_size: Size) -> (Arena, List<Address>) {
  // It's quicker to move the entries together once than to step over many gaps. It takes a
  // second arena, so that waits until three quarters of this one are free.
  if @entries.is_mostly_free(@entries.end / 2) { @compact() }

  var sample = List<Address>()
  for bucket in @buckets {
    if sample.size >= sample_size { break }
    each_used(bucket, lane => sample.push(@address(bucket[lane])))
  }

  (replace(edit self, Tally.new()).entries, sample)
}
