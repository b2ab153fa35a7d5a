import ./batch { Batch, Side }
import ./leftovers { Leftovers }
import ./padded
import ./tally { Tally }

// Cancels some records in a table of several shards. A record's line is its index.
pub fn leftovers_of(olds: [List<Text>], news: [List<Text>], shard_count: Size = 3) -> Leftovers {
  var shards = List.filled(shard_count, Tally.new())
  for side in Side.all {
    var batches = List.filled(shard_count, Batch.new())
    for edit batch in batches { batch.reset(side) }
    for line, values in if side is :old_file { olds } else { news } {
      key = "{values.join("\u{0}")}\u{0}"
      buffer = concat([key, [u8(0); padded.padding]])
      hash = padded.hash(buffer, 0, key.size)
      batches[Int(hash % u64(shard_count))].push(buffer, 0, key.size, hash, line)
    }

    for index, batch in batches { shards[index].add_batch(batch) }
  }

  Leftovers.new(shards)
}

// Returns the key, signed count and line of each leftover: the old ones by line, and then the new.
pub fn listed(leftovers: Leftovers) -> List<(List<u8>, Int, Int)> {
  Side.all.flat_map(side => leftovers.earliest(side, leftovers.size).map(place => {
    leftover = leftovers.get(place)
    (copy leftover.key, side.sign * leftover.copies, Int(leftover.line))
  }))
}
