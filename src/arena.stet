// Holds the table's entries in one padded block of bytes, and reuses the space of those that have
// canceled.
//
// An entry is a header and then its key, rounded up to a whole number of words. Nearly every header
// is one word, which has a line, a signed count and the key's size. If one of those doesn't fit,
// that word only says so, and each gets a word of its own after it.
//
// A freed entry has a count of zero. If its header is narrow, it has the address of the next free
// entry of its size in place of a line. A wide one's space comes back when the table compacts.
import ./padded

const word = 8
const cache_line = 64
const region_bits = 19  // A region is 4 MB.

// These describe a narrow header, from its lowest bit up.
const size_bits = 12
const line_bits = 40
const count_bits = 12
const wide_size = (1 << size_bits) - 1
const max_line = (1 << line_bits) - 1
const max_count = (1 << (count_bits - 1)) - 1

// The offset of an entry in its arena, in words.
pub type Address = Int where 0 <= it <= 1 << 53

// The entry here has an empty key, which no record has.
pub const nowhere: Address = 0

// `key_start` is an offset in the arena's bytes.
pub data Entry { key_start: Size, key_size: Size, count: Int, line: Size }

// The entries that start in one stretch of an arena. None has a line before `earliest_line`.
pub data Region { first: Address = 1 << 53, earliest_line: Size = 1 << 56 }

pub type Arena {
  pub readonly regions: List<Region> = [],
  pub readonly bytes: List<u8>,
  pub readonly end: Address = 1,
  free_lists: [Address; 1 + (1 << size_bits) / word],  // indexed by a key's size in words
  free_words: Int = 0,
}

pub fn Arena.new() -> Arena {
  Arena {
    bytes: List.filled(word + padded.padding, u8(0)),
    free_lists: [nowhere; 1 + (1 << size_bits) / word],
  }
}

inline fn words_for(bytes: Size) -> Int { (bytes + word - 1) >> 3 }

// Returns the most that so many entries can add to an arena, if their keys have `key_bytes` in all.
pub fn most_words(count: Size, key_bytes: Size) -> Int { 5 * count + words_for(key_bytes) }

inline fn narrow_header(key_size: Size, line: Size, count: Int) -> u64 {
  u64(key_size) | (u64(line) <<% size_bits) | (u64.wrap(count) <<% (size_bits + line_bits))
}

pub inline fn Arena.entry(self, at: Address) -> Entry {
  header = @bytes.load_le64(word * at)
  key_size = Int(header & wide_size)
  if key_size == wide_size {
    return Entry {
      key_start: word * (at + 4),
      key_size: Int(@bytes.load_le64(word * (at + 1))),
      count: Int.wrap(@bytes.load_le64(word * (at + 2))),
      line: Int(@bytes.load_le64(word * (at + 3))),
    }
  }

  Entry {
    key_start: word * (at + 1),
    key_size,
    count: Int.wrap(header) >> (size_bits + line_bits),
    line: Int((header >> size_bits) & max_line),
  }
}

// Visits the entries whose counts aren't zero.
pub inline fn Arena.each_in_region(self, index: Size, visit: fn(Address, Entry)) {
  end = min(@end, (index + 1) << region_bits)
  var at = @regions[index].first
  while at < end {
    // Each header says where the next is, so without this the loop would wait for every one.
    for line in 32..35 { @bytes.prefetch(word * at + line * cache_line) }
    entry = @entry(at)
    if entry.count != 0 { visit(at, entry) }
    at = words_for(entry.key_start + entry.key_size)
  }
}

pub inline fn Arena.key(self, entry: Entry) -> [u8] {
  @bytes[entry.key_start..entry.key_start + entry.key_size]
}

// The entry's key is at its `key_start` in `keys`.
pub inline fn Arena.allocate(edit self, keys: [u8], entry: Entry) -> Address {
  @reserve(@end + most_words(1, entry.key_size))
  @allocate_narrow(keys, entry) else @allocate_wide(keys, entry)
}

// Makes room for the arena to grow as far as `end`.
pub inline fn Arena.reserve(edit self, end: Address) {
  @bytes.grow_to(word * end + padded.padding, 0)
  @regions.grow_to((end >> region_bits) + 1, Region {})
}

inline fn Arena.note_entry(edit self, at: Address, line: Size) {
  edit region = @regions[at >> region_bits]
  region = Region { first: min(region.first, at), earliest_line: min(region.earliest_line, line) }
}

// There has to be room already. This returns none if the entry needs a wide header.
pub inline fn Arena.allocate_narrow(edit self, keys: [u8], entry: Entry) -> Address? {
  if entry.key_size >= wide_size or entry.line > max_line or entry.count.abs() > max_count {
    return none
  }

  // The entry that was freed last is the likeliest to be in the cache.
  key_words = words_for(entry.key_size)
  var at = @free_lists[key_words]
  if at == nowhere {
    at = @end
    @end += 1 + key_words
  } else {
    @free_lists[key_words] = Int((@bytes.load_le64(word * at) >> size_bits) & max_line)
    @free_words -= 1 + key_words
  }

  @bytes.store_le64(word * at, narrow_header(entry.key_size, entry.line, entry.count))
  padded.copy_exactly(keys, entry.key_start, entry.key_size, edit @bytes, word * (at + 1))
  @note_entry(at, entry.line)
  at
}

fn Arena.allocate_wide(edit self, keys: [u8], entry: Entry) -> Address {
  at = @end
  @end += 4 + words_for(entry.key_size)
  for index, field in [wide_size, entry.key_size, entry.count, entry.line] {
    @bytes.store_le64(word * (at + index), u64.wrap(field))
  }

  padded.copy_exactly(keys, entry.key_start, entry.key_size, edit @bytes, word * (at + 4))
  @note_entry(at, entry.line)
  at
}

// Frees the entry, and returns true, if it's narrow and has this count and the key at `start`.
pub inline fn Arena.free_if_equal(
  edit self,
  at: Address,
  keys: [u8],
  start: Size,
  size: Size,
  count: Int,
) -> Bool {
  if size >= wide_size { return false }
  if (@bytes.load_le64(word * at) & ~narrow_header(0, max_line, 0))
      != narrow_header(size, 0, count) {
    return false
  }

  if not padded.are_equal(@bytes, word * (at + 1), keys, start, size) { return false }
  @free(at, Entry { key_start: word * (at + 1), key_size: size, count, line: 0 })
  true
}

// `entry` has to be the one that's at `at`.
pub inline fn Arena.free(edit self, at: Address, entry: Entry) {
  key_words = words_for(entry.key_size)
  if entry.key_start == word * (at + 1) and at <= max_line {
    @free_words += 1 + key_words
    @bytes.store_le64(word * at, narrow_header(entry.key_size, @free_lists[key_words], 0))
    @free_lists[key_words] = at
  } else {
    @free_words += entry.key_start / word - at + key_words
    _ = @set_count(at, 0)
  }
}

// Returns false, and changes nothing, if the count doesn't fit in the entry's header.
pub inline fn Arena.set_count(edit self, at: Address, count: Int) -> Bool {
  header = @bytes.load_le64(word * at)
  if (header & wide_size) == wide_size {
    @bytes.store_le64(word * (at + 2), u64.wrap(count))
    return true
  }

  if count.abs() > max_count { return false }
  @bytes.store_le64(word * at, (header & (~u64(0) >> count_bits)) | narrow_header(0, 0, count))
  true
}

// Starts to load the cache lines of an entry with a key of this size, or the first three.
pub inline fn Arena.prefetch(self, at: Address, key_size: Size) {
  last = min(word + key_size - 1, 2 * cache_line)
  for offset in [0, min(cache_line, last), last] { @bytes.prefetch(word * at + offset) }
}

// Says whether freed space outweighs the live entries by more than `allowance` words.
pub fn Arena.is_mostly_free(self, allowance: Int) -> Bool {
  @free_words > @end - @free_words + allowance
}
