test "a batch is reused only while it's about as large as its keys need" {
  var batch = Batch.new()
  for (size, is_reused) in [(50, true), (200_000, true), (50, false), (long_bytes, false)] {
    keys = List.filled(size + padded.padding, u8('k'))
    batch.reset(:old_file)
    batch.push(keys, 0, size, padded.hash(keys, 0, size), 1)
    expect batch.is_worth_reusing() == is_reused
  }
}
