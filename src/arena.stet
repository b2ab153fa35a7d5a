// Holds the table's entries in one block of bytes, and reuses the space of those that have
// canceled.
//
// An entry is three 64-bit words (its count, its line and its key's size) and then its key, padded
// to a whole number of words. In a freed entry, the first word links to the next free entry of the
// same size.

const word = 8
const line_offset = word
const size_offset = 2 * word
const key_offset = 3 * word
const cache_line = 64

// Entries of this size or more have no free list. Their space comes back when the table compacts.
const large_entry = 4096

// The offset of an entry in its arena.
pub type Address = Size

// No entry has this address, since an arena leaves its first word unused.
pub const nowhere: Address = 0

pub type Arena {
  bytes: List<u8>,
  free_lists: List<Address>,  // indexed by an entry's size in words
  live_bytes: Size = 0,
}

pub fn Arena.new() -> Arena {
  Arena { bytes: List.filled(word, u8(0)), free_lists: List.filled(large_entry / word, nowhere) }
}

fn entry_size(key_size: Size) -> Int { key_offset + key_size.round_up(word) }

pub fn Arena.allocate(edit self, key: [u8], count: Int, line: Size) -> Address {
  size = entry_size(key.size)
  at = @reuse(size) else @grow(size)
  @live_bytes += size

  @set_count(at, count)
  @bytes.store_le64(at + line_offset, u64(line))
  @bytes.store_le64(at + size_offset, u64(key.size))
  @bytes[at + key_offset..at + key_offset + key.size].copy_from(key)
  at
}

// Takes the entry of this size that was freed last, which is the likeliest to be in the cache.
fn Arena.reuse(edit self, size: Size) -> Address? {
  if size >= large_entry { return none }
  at = @free_lists[size / word]
  if at == nowhere { return none }
  @free_lists[size / word] = Int(@bytes.load_le64(at))
  at
}

fn Arena.grow(edit self, size: Size) -> Address {
  at = @bytes.size
  @bytes.grow_by(size, 0)
  at
}

pub fn Arena.free(edit self, at: Address) {
  size = entry_size(@key(at).size)
  @live_bytes -= size
  if size < large_entry {
    @bytes.store_le64(at, u64(@free_lists[size / word]))
    @free_lists[size / word] = at
  }
}

// A count is stored in two's complement.
pub fn Arena.count(self, at: Address) -> Int { Int.wrap(@bytes.load_le64(at)) }

pub fn Arena.set_count(edit self, at: Address, count: Int) {
  @bytes.store_le64(at, u64.wrap(count))
}

pub fn Arena.line(self, at: Address) -> Size { Int(@bytes.load_le64(at + line_offset)) }

pub fn Arena.key(self, at: Address) -> [u8] {
  @bytes[at + key_offset..at + key_offset + Int(@bytes.load_le64(at + size_offset))]
}

// Starts to load as much of an entry as a typical record takes.
pub fn Arena.prefetch(self, at: Address) {
  for index in 0..3 { @bytes.prefetch(at + index * cache_line) }
}

// Says whether freed space outweighs the live entries by more than `allowance` bytes.
pub fn Arena.is_mostly_free(self, allowance: Int) -> Bool {
  @bytes.size - @live_bytes > @live_bytes + allowance
}

pub fn Arena.size(self) -> Size { @bytes.size }
