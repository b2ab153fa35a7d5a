// The signed-count hash table. An old record adds one to its key's count and a new record subtracts
// one. An entry is deleted as soon as its count is zero, so the table holds only what's unmatched.
//
// The slots are one flat array with linear probing. A deletion shifts later slots back, so there
// are no tombstones to slow down a long run.
import ./arena { Address, Arena, nowhere }
import ./padded

const growth_bytes = 4096
const initial_slots = 16
const slot_bytes = 16

// How many records ahead memory is prefetched.
const lookahead = 16

pub table Side | sign: Int | label: Str {
  old_file     | 1         | "old"
  new_file     | -1        | "new"
}

pub fn Side.other(self) -> Side {
  if self is :old_file { :new_file } else { :old_file }
}

// The records of one block that belong to one shard. Their keys are stored one after another, in a
// padded buffer.
pub type Batch {
  side: Side = :old_file,
  pub lines_before: Size = 0,
  keys: List<u8> = [],
  keys_size: Size = 0,
  records: List<Record> = [],
}

data Record { key_end: Size, hash: u64, line: Size }

pub fn Batch.new() -> Batch { Batch {} }

pub fn Batch.size(self) -> Size { @records.size }

// Returns a record's key and its line.
pub fn Batch.get(self, index: Size) -> ([u8], Size) {
  start = if index == 0 { 0 } else { @records[index - 1].key_end }
  (@keys[start..@records[index].key_end], @lines_before + @records[index].line)
}

pub fn Batch.reset(edit self, side: Side) {
  @side = side
  @keys_size = 0
  @records.clear()
}

// Adds the key that's at `start` in a padded buffer.
pub inline fn Batch.push(edit self, keys: [u8], start: Size, size: Size, hash: u64, line: Size) {
  key_end = @keys_size + size
  if key_end + padded.padding > @keys.size { @keys.grow_to(key_end + growth_bytes, 0) }
  padded.copy_over(keys, start, size, edit @keys, @keys_size)
  @keys_size = key_end
  @records.push(Record { key_end, hash, line })
}

// A key that one side has more copies of than the other. `line` is where one of them is.
pub data Leftover { key: [u8], copies: Size, line: Size }

// Keys are scattered over the arena, so a loop over leftovers should ask for them early.
pub fn Leftover.prefetch(self) {
  for at in [0, @key.size / 2, @key.size - 1] { @key.prefetch(at) }
}

// Each list is in the order of its lines.
pub data Leftovers { in_old: List<Leftover>, in_new: List<Leftover> }

pub fn Leftovers.is_empty(self) -> Bool { @in_old.is_empty() and @in_new.is_empty() }

data Slot { hash: u64 = 0, entry: Address = nowhere }

pub type Tally { slots: List<Slot>, entries: Arena, size: Size = 0 }

pub fn Tally.new() -> Tally {
  Tally { slots: List.filled(initial_slots, Slot {}), entries: Arena.new() }
}

// Returns the slot where the search for a hash begins. There is always a power of two of them.
fn home(slots: [Slot], hash: u64) -> Int { Int(hash & u64(slots.size - 1)) }

fn following(slots: [Slot], index: Size) -> Int { (index + 1) & (slots.size - 1) }

// Counts one record. Equal keys have to come with equal hashes, but different keys may share one.
fn Tally.add(edit self, side: Side, key: [u8], hash: u64, line: Size) {
  index = @find(key, hash)
  entry = @slots[index].entry
  if entry == nowhere {
    @insert(index, side, key, hash, line)
    return
  }

  count = @entries.count(entry) + side.sign
  if count == 0 { @delete(index) } else { @entries.set_count(entry, count) }
}

// A large table misses the cache twice for each record, at the slot and at its entry. To hide both,
// the slot is prefetched well before the record is added, and the entry in between.
pub fn Tally.add_batch(edit self, batch: Batch) {
  records = batch.records
  var start = 0
  for index, record in records {
    if records.get(index + 2 * lookahead) is some(later) {
      @slots.prefetch(home(@slots, later.hash))
    }

    if records.get(index + lookahead) is some(later) { @prefetch_entry(later.hash) }
    line = batch.lines_before + record.line
    @add(batch.side, batch.keys[start..record.key_end], record.hash, line)
    start = record.key_end
  }
}

fn Tally.prefetch_entry(self, hash: u64) {
  var index = home(@slots, hash)
  while @slots[index].entry != nowhere and @slots[index].hash != hash {
    index = following(@slots, index)
  }

  @entries.prefetch(@slots[index].entry)
}

// Returns the slot that has this key, or else the empty slot where it belongs.
fn Tally.find(self, key: [u8], hash: u64) -> Size {
  var index = home(@slots, hash)
  loop {
    slot = @slots[index]
    if slot.entry == nowhere { return index }
    if slot.hash == hash and @entries.key(slot.entry) == key { return index }
    index = following(@slots, index)
  }
}

fn Tally.insert(edit self, index: Size, side: Side, key: [u8], hash: u64, line: Size) {
  arena_size = @entries.size()
  @slots[index] = Slot { hash, entry: @entries.allocate(key, side.sign, line) }
  @size += 1
  if @size * 2 > @slots.size { @double_slots() }

  // Compacting visits every slot, so it waits until there's at least that much space to win back.
  has_grown = @entries.size() > arena_size
  if has_grown and @entries.is_mostly_free(@slots.size * slot_bytes) { @compact() }
}

fn Tally.delete(edit self, index: Size) {
  @entries.free(@slots[index].entry)
  @size -= 1

  mask = @slots.size - 1
  var gap = index, next = following(@slots, index)
  while @slots[next].entry != nowhere {
    // A slot may move back into the gap, unless that would put it before its home.
    distance_from_home = (next - home(@slots, @slots[next].hash)) & mask
    if distance_from_home >= ((next - gap) & mask) {
      @slots[gap] = @slots[next]
      gap = next
    }

    next = following(@slots, next)
  }

  @slots[gap] = Slot {}
}

fn Tally.double_slots(edit self) {
  var slots = List.filled(@slots.size * 2, Slot {})
  for slot in @slots {
    if slot.entry == nowhere { continue }
    var index = home(slots, slot.hash)
    while slots[index].entry != nowhere { index = following(slots, index) }
    slots[index] = slot
  }

  @slots = slots
}

// Moves the entries to a new arena. Without this, space would pile up on the free lists of sizes
// that the input has stopped using.
fn Tally.compact(edit self) {
  var packed = Arena.new()
  for edit slot in @slots {
    at = slot.entry
    if at == nowhere { continue }
    slot.entry = packed.allocate(@entries.key(at), @entries.count(at), @entries.line(at))
  }

  @entries = packed
}

// The entries that never canceled.
pub type Remainder { entries: Arena, addresses: List<Address> }

// Frees the slots, so that the search for near matches can have their memory.
pub fn Tally.finish(take self) -> Remainder {
  addresses = @slots.filter_map(slot => if slot.entry == nowhere { none } else { slot.entry })
  Remainder { entries: take @entries, addresses }
}

pub fn leftovers(remainders: [Remainder]) -> Leftovers {
  var in_old = List<Leftover>(), in_new = List<Leftover>()
  for remainder in remainders {
    entries = remainder.entries
    for index, at in remainder.addresses {
      if remainder.addresses.get(index + lookahead) is some(later) { entries.prefetch(later) }

      // A count can't change its sign without being deleted, so the line is from the same side.
      count = entries.count(at)
      leftover = Leftover { key: entries.key(at), copies: count.abs(), line: entries.line(at) }
      if count > 0 { in_old.push(leftover) } else { in_new.push(leftover) }
    }
  }

  in_old.sort_by_int(leftover => leftover.line)
  in_new.sort_by_int(leftover => leftover.line)
  Leftovers { in_old, in_new }
}
