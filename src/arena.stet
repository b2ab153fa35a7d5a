// Holds the table's entries in one padded block of bytes, and reuses the space of those that have
// canceled.
//
// An entry is a header and then its key, rounded up to a whole number of words. Nearly every header
// is one word, which has a line, a signed count and the key's size. If one of those doesn't fit,
// that word only says so, and each gets a word of its own after it.
//
// A freed entry has a count of zero. If its header is narrow, it has the address of the next free
// entry of its size in place of a line. A wide one's space comes back when the table compacts.
part proofs/arena

import ./cells { Cell, is_added, is_entry, is_live, is_recounted }
import ./padded

const word = 8
const cache_line = 64
const region_bits = 19  // A region is 4 MB.

// A walk loads this far ahead, so that the bytes have come by the time it gets there. Each step
// loads a few cache lines, since it may move on by as many.
const walk_lead_bytes = 2048
const cache_lines_per_step = 3

// These describe a narrow header, from its lowest bit up.
const size_bits = 12
const line_bits = 40
const count_bits = 12
const wide_size = (1 << size_bits) - 1
const max_line = (1 << line_bits) - 1
const max_count = (1 << (count_bits - 1)) - 1

// The offset of an entry in its arena, in words.
pub type Address = Int where 0 <= it <= 1 << 53

// The entry here has an empty key, which no record has.
pub const nowhere: Address = 0

// `key_start` is an offset in the arena's bytes.
pub data Entry { key_start: Size, key_size: Size, count: Int, line: Size }

// The entries that start in one stretch of an arena. None has a line before `earliest_line`.
pub data Region { first: Address = 1 << 53, earliest_line: Size = 1 << 56 }

pub type Arena {
  pub readonly regions: List<Region> = [],
  pub readonly bytes: List<u8>,
  pub readonly end: Address = 1,
  free_lists: [Address; 1 + (1 << size_bits) / word],  // indexed by a key's size in words
  free_words: Int = 0,
  pub readonly cells: ProofOnly<List<Cell>> = proof_only([Cell { header_words: 1 }]),
}
  // The bytes hold just what the cells say, and a freed entry's space is given out only once.
  claim @cells.size == @end and are_tiled(@cells) and are_stored(@bytes, @cells)
  claim are_linked(@free_lists, @cells)
  claim start_regions(@regions, @cells)

pub spec fn region_of(at: Int) -> Int { at / (1 << region_bits) }

// Says that `entry` has the key that's stored at `at`.
pub spec fn Arena.locates(self, at: Int, entry: Entry) -> Bool {
  is_entry(@cells, at)
    and entry.key_start == word * (at + @cells[at].header_words)
    and entry.key_size == @cells[at].key.size
    and entry.has_key(@bytes, @cells[at].key)
}

pub spec fn Entry.has_key(self, keys: [u8], key: [u8]) -> Bool {
  @key_start + @key_size <= keys.size and keys[@key_start..@key_start + @key_size] == key
}

// Says that `after` is `before` with this entry added at `at`. Its key is in `keys`.
pub spec fn is_allocated(before: [Cell], after: [Cell], at: Int, keys: [u8], entry: Entry) -> Bool {
  entry.key_start + entry.key_size <= keys.size
    and is_added(
      before,
      after,
      at,
      keys[entry.key_start..entry.key_start + entry.key_size],
      entry.count,
    )
}

pub fn Arena.new() -> Arena {
  claim result.cells == [Cell { header_words: 1 }]

  Arena {
    bytes: List.filled(word + padded.padding, u8(0)),
    free_lists: [nowhere; 1 + (1 << size_bits) / word],
  }
}

inline fn words_for(bytes: Size) -> Int { (bytes + word - 1) >> 3 }

// Returns the most that so many entries can add to an arena, if their keys have `key_bytes` in all.
pub fn most_words(count: Size, key_bytes: Size) -> Int { 5 * count + words_for(key_bytes) }

inline fn narrow_header(key_size: Size, line: Size, count: Int) -> u64 {
  u64(key_size) | (u64(line) <<% size_bits) | (u64.wrap(count) <<% (size_bits + line_bits))
}

pub inline fn Arena.entry(self, at: Address) -> Entry {
  claim if is_entry(@cells, at) { @locates(at, result) and result.count == @cells[at].count }

  header = @bytes.load_le64(word * at)
  key_size = Int(header & wide_size)
  if key_size == wide_size {
    return Entry {
      key_start: word * (at + 4),
      key_size: Int(@bytes.load_le64(word * (at + 1))),
      count: Int.wrap(@bytes.load_le64(word * (at + 2))),
      line: Int(@bytes.load_le64(word * (at + 3))),
    }
  }

  Entry {
    key_start: word * (at + 1),
    key_size,
    count: Int.wrap(header) >> (size_bits + line_bits),
    line: Int((header >> size_bits) & max_line),
  }
}

// A walk over a region's entries goes from its start, by `step`, for as long as it's before its
// end.
pub inline fn Arena.region_start(self, index: Size) -> Address {
  claim @can_walk(index, result)

  @regions[index].first
}

pub inline fn Arena.region_end(self, index: Size) -> Int { min(@end, (index + 1) << region_bits) }

pub spec fn Arena.can_walk(self, region: Int, at: Int) -> Bool {
  at >= @end or (is_entry(@cells, at) and region_of(at) >= region)
}

// Returns the entry at an address, and where the next one is.
pub inline fn Arena.step(self, at: Address) -> (Entry, Address) {
  claim if is_entry(@cells, at) {
    result.0.count == @cells[at].count
      and result.1 > at
      and (result.1 == @end or is_entry(@cells, result.1))
  }

  // Each header says where the next is, so without this a walk would wait for every one.
  for index in 0..cache_lines_per_step {
    @bytes.prefetch(word * at + walk_lead_bytes + index * cache_line)
  }

  entry = @entry(at)
  (entry, words_for(entry.key_start + entry.key_size))
}

pub inline fn Arena.key(self, entry: Entry) -> [u8] {
  @bytes[entry.key_start..entry.key_start + entry.key_size]
}

// The entry's key is at its `key_start` in `keys`.
pub inline fn Arena.allocate(edit self, keys: [u8], entry: Entry) -> Address {
  claim is_allocated(old @cells, @cells, result, keys, entry)

  @reserve(@end + most_words(1, entry.key_size))
  @allocate_narrow(keys, entry) else @allocate_wide(keys, entry)
}

// Makes room for the arena to grow as far as `end`.
pub inline fn Arena.reserve(edit self, end: Address) {
  claim @cells == old @cells

  @bytes.grow_to(word * end + padded.padding, 0)
  @regions.grow_to((end >> region_bits) + 1, Region {})
}

inline fn note_entry(edit regions: [Region], at: Address, line: Size) {
  edit region = regions[at >> region_bits]
  region = Region { first: min(region.first, at), earliest_line: min(region.earliest_line, line) }
}

// There has to be room already. This returns none if the entry needs a wide header.
pub inline fn Arena.allocate_narrow(edit self, keys: [u8], entry: Entry) -> Address? {
  claim if result is some(at) {
    is_allocated(old @cells, @cells, at, keys, entry)
  } else {
    @cells == old @cells
  }

  if entry.key_size >= wide_size or entry.line > max_line or entry.count.abs() > max_count {
    return none
  }

  // The entry that was freed last is the likeliest to be in the cache.
  key_words = words_for(entry.key_size)
  var at = @free_lists[key_words]
  if at == nowhere {
    at = @end
    @end += 1 + key_words
  } else {
    proof unfold is_stored(@bytes, at, @cells[at])
    @free_lists[key_words] = Int((@bytes.load_le64(word * at) >> size_bits) & max_line)
    @free_words -= 1 + key_words
  }

  @bytes.store_le64(word * at, narrow_header(entry.key_size, entry.line, entry.count))
  spec with_header = @bytes
  padded.copy_exactly(keys, entry.key_start, entry.key_size, edit @bytes, word * (at + 1))
  note_entry(edit @regions, at, entry.line)

  spec cell = cell_for(keys, entry, 1)
  prove is_stored(@bytes, at, cell) by {
    narrow_header_reads_back(entry.key_size, entry.line, entry.count)
    loads_same(@bytes, word * at, with_header, word * at)
  }

  proof if at == old @end {
    entry_is_appended(old @bytes, @bytes, @cells, cell)
  } else {
    entry_is_replaced(old @bytes, @bytes, @cells, at, cell)
  }

  @cells =
    proof_only(if at == old @end { appended(@cells, cell) } else { @cells.with_item_at(at, cell) })
  at
}

fn Arena.allocate_wide(edit self, keys: [u8], entry: Entry) -> Address {
  claim is_allocated(old @cells, @cells, result, keys, entry)

  at = @end
  @end += 4 + words_for(entry.key_size)
  @bytes.store_le64(word * at, wide_size)
  @bytes.store_le64(word * (at + 1), u64(entry.key_size))
  @bytes.store_le64(word * (at + 2), u64.wrap(entry.count))
  @bytes.store_le64(word * (at + 3), u64(entry.line))
  spec with_header = @bytes
  padded.copy_exactly(keys, entry.key_start, entry.key_size, edit @bytes, word * (at + 4))
  note_entry(edit @regions, at, entry.line)

  spec cell = cell_for(keys, entry, 4)
  prove is_stored(@bytes, at, cell) by {
    loads_same(@bytes, word * (at + 3), with_header, word * (at + 3))
  }

  proof entry_is_appended(old @bytes, @bytes, @cells, cell)
  @cells = proof_only(appended(@cells, cell))
  at
}

// Frees the entry, and returns true, if it's narrow and has this count and the key at `start`.
pub inline fn Arena.free_if_equal(
  edit self,
  at: Address,
  keys: [u8],
  start: Size,
  size: Size,
  count: Int,
) -> Bool {
  proved require is_entry(@cells, at), count == 1 or count == -1
  claim if result {
    is_recounted(old @cells, @cells, at, 0)
      and (old @cells)[at].count == count
      and start + size <= keys.size
      and (old @cells)[at].key == keys[start..start + size]
  } else {
    @cells == old @cells
  }

  if size >= wide_size { return false }
  if (@bytes.load_le64(word * at) & ~narrow_header(0, max_line, 0))
      != narrow_header(size, 0, count) {
    return false
  }

  proof header_matches(@bytes.load_le64(word * at), size, count)
  if not padded.are_equal(@bytes, word * (at + 1), keys, start, size) { return false }
  @free(at, Entry { key_start: word * (at + 1), key_size: size, count, line: 0 })
  true
}

pub inline fn Arena.free(edit self, at: Address, entry: Entry) {
  proved require is_live(@cells, at), @locates(at, entry)
  claim is_recounted(old @cells, @cells, at, 0)

  key_words = words_for(entry.key_size)
  if entry.key_start == word * (at + 1) and at <= max_line {
    @free_words += 1 + key_words
    @bytes.store_le64(word * at, narrow_header(entry.key_size, @free_lists[key_words], 0))
    spec cell = Cell { ..@cells[at], count: 0, line: @free_lists[key_words], is_listed: true }
    prove is_stored(@bytes, at, cell) by {
      narrow_header_reads_back(entry.key_size, @free_lists[key_words], 0)
    }

    proof entry_is_replaced(old @bytes, @bytes, @cells, at, cell)
    @cells = proof_only(@cells.with_item_at(at, cell))
    @free_lists[key_words] = at
  } else {
    // A wide entry can't be in a free list, and nor can one whose address doesn't fit in a link.
    @free_words += entry.key_start / word - at + key_words
    @rewrite(at, 0, 0)
  }
}

// Returns false, and changes nothing, if the count or the line doesn't fit in the entry's header.
// A live entry's line mustn't go back, since its region isn't told.
pub inline fn Arena.update(edit self, at: Address, count: Int, line: Size) -> Bool {
  proved require is_live(@cells, at)
  claim if result { is_recounted(old @cells, @cells, at, count) } else { @cells == old @cells }

  // A small count and line fit in any header.
  claim if fits_narrow(count, line) { result }

  if not @is_wide(at) and not fits_narrow(count, line) { return false }
  @rewrite(at, count, line)
  true
}

inline fn fits_narrow(count: Int, line: Size) -> Bool {
  -max_count <= count <= max_count and line <= max_line
}

inline fn Arena.is_wide(self, at: Address) -> Bool {
  (@bytes.load_le64(word * at) & wide_size) == wide_size
}

inline fn Arena.rewrite(edit self, at: Address, count: Int, line: Size) {
  proved require is_live(@cells, at), @is_wide(at) or fits_narrow(count, line)
  claim is_recounted(old @cells, @cells, at, count)

  proof unfold is_stored(@bytes, at, @cells[at])
  key_size = Int(@bytes.load_le64(word * at) & wide_size)
  if key_size == wide_size {
    @bytes.store_le64(word * (at + 2), u64.wrap(count))
    @bytes.store_le64(word * (at + 3), u64(line))
  } else {
    @bytes.store_le64(word * at, narrow_header(key_size, line, count))
    proof narrow_header_reads_back(key_size, line, count)
  }

  spec cell = Cell { ..@cells[at], count, line }
  proof entry_is_replaced(old @bytes, @bytes, @cells, at, cell)
  @cells = proof_only(@cells.with_item_at(at, cell))
}

// Starts to load the cache lines of an entry with a key of this size, or the first three.
pub inline fn Arena.prefetch(self, at: Address, key_size: Size) {
  last = min(word + key_size - 1, 2 * cache_line)
  for offset in [0, min(cache_line, last), last] { @bytes.prefetch(word * at + offset) }
}

// Says whether freed space outweighs the live entries by more than `allowance` words.
pub fn Arena.is_mostly_free(self, allowance: Int) -> Bool {
  @free_words > @end - @free_words + allowance
}
