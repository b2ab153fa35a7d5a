import ./batch { Batch, Share, shard_for }
import ./leftovers { Leftovers }
import ./padded
import ./side { Side }
import ./tally { Tally }

// Cancels some records in a table of several shards. A record's line is its index.
pub fn leftovers_of(olds: [List<Text>], news: [List<Text>], shard_count: Size = 3) -> Leftovers {
  shares = List.filled_by(shard_count, index => Share { index, count: shard_count })
  var shards = shares.map(share => Tally.new(share))
  for side in Side.all {
    var batches = List.filled(shard_count, Batch.new())
    for index, edit batch in batches { batch.reset(side, shares[index]) }
    for line, values in if side is :old_file { olds } else { news } {
      key = "{values.join("\u{0}")}\u{0}"
      buffer = concat([key, [u8(0); padded.padding]])
      hash = padded.hash(buffer, 0, key.size)
      batches[shard_for(hash, shard_count)].push(buffer, 0, key.size, hash, line)
    }

    for index, batch in batches { shards[index].add_batch(batch) }
  }

  Leftovers.new(shards)
}

// Returns the key, signed count and line of each leftover: the old ones by line, and then the new.
pub fn listed(leftovers: Leftovers) -> List<(List<u8>, Int, Int)> {
  Side.all.flat_map(side => leftovers.earliest(side, leftovers.size).map(place => {
    leftover = leftovers.get(place)
    (copy leftover.key, side.sign * leftover.copies, Int(leftover.line))
  }))
}
