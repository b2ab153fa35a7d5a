// A hash for short keys, which takes one wide multiplication for each 16 bytes. It only proposes
// matches, so a collision costs time and can't change an answer.

// These are digits of pi. Any constants with well-mixed bits would do.
const first_salt: u64 = 0x243f_6a88_85a3_08d3
const second_salt: u64 = 0xa409_3822_299f_31d1
const third_salt: u64 = 0x4528_21e6_38d0_1377

fn fold(first: u64, second: u64) -> u64 { (first *% second) ^ first.mul_high(second) }

pub inline fn hash(bytes: [u8], seed: u64 = 0) -> u64 {
  size = bytes.size
  var state = second_salt ^ (seed *% third_salt), at = 0
  while at + 16 < size {
    state = fold(bytes.load_le64(at) ^ first_salt, bytes.load_le64(at + 8) ^ state)
    at += 16
  }

  (first, second) = last_words(bytes)
  fold(fold(first ^ first_salt, second ^ state), third_salt ^ u64(size))
}

// Returns two words that between them have each of the last 16 bytes. They may overlap.
inline fn last_words(bytes: [u8]) -> (u64, u64) {
  size = bytes.size
  if size < 8 { return (bytes.load_le64_padded(), 0) }
  (bytes.load_le64(max(size - 16, 0)), bytes.load_le64(size - 8))
}

test "the seed, the size and every byte change the hash" {
  var hashes = List<u64>()
  for size in 0..50 {
    zeros = List.filled(size, u8(0))
    hashes.extend([hash(zeros), hash(zeros, seed: 1)])
    for changed in 0..size {
      hashes.push(hash(List.filled_by(size, at => u8(at == changed))))
    }
  }

  expect Set.of(hashes).size == hashes.size
}

test "consecutive numbers spread evenly over a table" {
  (width, shift) = (each(1, 12, 40), each(0, 26))
  var buckets = [0; 64]
  for id in 0..6400 { buckets[Int((hash(id.zero_pad(width)) >> shift) & 63)] += 1 }
  expect buckets.all(count => 60 <= count <= 140)
}
