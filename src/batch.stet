// Carries records from the core that encoded them to the shard of the table that counts them.
import ./padded
import ./side { Side }

const growth_bytes = 4096

// Only a long record makes a buffer larger than this. Such a buffer isn't kept for reuse, or each
// of the many that there are would end up as large as the longest record.
pub const long_bytes = 1024 * 1024

// The hashes that one of `count` shards is responsible for.
pub data Share { index: Size = 0, count: Size = 1 }

// This takes bits that a slot has no use for.
pub inline fn shard_for(hash: u64, count: Size) -> Int { (Int(hash & 0xffff) * count) >> 16 }

pub spec fn shard_of_key(key: [u8], count: Int) -> Int {
  (Int(padded.hash_of(key, 0) & 0xffff) * count) / (1 << 16)
}

pub spec fn Share.has(self, key: [u8]) -> Bool { shard_of_key(key, @count) == @index }

// The records of one block that belong to one shard. Their keys are stored one after another, in a
// padded buffer.
pub type Batch {
  pub readonly side: Side = :old_file,
  pub readonly share: Share = Share {},
  pub lines_before: Size = 0,
  pub readonly keys: List<u8> = [],
  pub readonly keys_size: Size = 0,
  pub readonly records: List<Record> = [],
}
  // Equal keys come with equal hashes, and none has the empty key of the entry that's nowhere.
  claim @keys_size <= @keys.size
  claim every record in @records {
    record.key_size > 0
      and record.key_start + record.key_size <= @keys_size
      and record.hash == padded.hash_of(record.key_in(@keys), 0)
      and @share.has(record.key_in(@keys))
  }

pub data Record { key_start: Size, key_size: Size, hash: u64, line: Size }

pub spec fn Record.key_in(self, keys: [u8]) -> [u8] {
  if @key_start + @key_size <= keys.size { keys[@key_start..@key_start + @key_size] } else { [] }
}

pub spec fn Batch.all_keys(self) -> List<List<u8>> { @records.map(record => record.key_in(@keys)) }

pub spec fn are_one_per_shard(batches: [Batch]) -> Bool {
  every index, batch in batches {
    batch.share.index == index and batch.share.count == batches.size
  }
}

pub fn Batch.new() -> Batch { Batch {} }

pub fn Batch.size(self) -> Size { @records.size }

// The memory that it needs, at four words for each `Record`.
pub fn Batch.bytes(self) -> Size { @keys_size + 32 * @records.size }

// One that was mostly empty got its size from a block whose records nearly all went to one shard.
pub fn Batch.is_worth_reusing(self) -> Bool {
  @keys.size <= min(4 * (@keys_size + growth_bytes), long_bytes)
}

pub fn Batch.reset(edit self, side: Side, share: Share = Share {}) {
  @side = side
  @share = share
  @keys_size = 0
  @records.clear()
}

// Adds the key that's at `start` in a padded buffer.
pub inline fn Batch.push(edit self, keys: [u8], start: Size, size: Size, hash: u64, line: Size) {
  require size > 0
  proved require start + size <= keys.size and hash == padded.hash_of(keys[start..start + size], 0)
  proved require @share.has(keys[start..start + size])
  claim @all_keys() == (old self).all_keys() + [keys[start..start + size]]

  key_end = @keys_size + size
  if key_end + padded.padding > @keys.size { @keys.grow_to(key_end + growth_bytes, 0) }
  padded.copy_over(keys, start, size, edit @keys, @keys_size)
  prove every record in @records { record.key_in(@keys) == record.key_in(old @keys) }
  @records.push(Record { key_start: @keys_size, key_size: size, hash, line })
  @keys_size = key_end
}
