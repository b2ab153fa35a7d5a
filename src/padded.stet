// Hashes, copies and compares short runs of bytes in whole vectors, with no branch on their size.
// That reads past the end of a run, so each has to be followed by `padding` bytes of its buffer.
part proofs/padded

import masks { bitmask_x64, first_set_bit }

pub const padding = 128
pub const vector = 64

// These are digits of pi. Any constants with well-mixed bits would do.
const salts: [u64; 16] = [
  0x243f_6a88_85a3_08d3, 0x1319_8a2e_0370_7344, 0xa409_3822_299f_31d0, 0x082e_fa98_ec4e_6c89,
  0x4528_21e6_38d0_1377, 0xbe54_66cf_34e9_0c6c, 0xc0ac_29b7_c97c_50dd, 0x3f84_d5b5_b547_0917,
  0x9216_d5d9_8979_fb1b, 0xd131_0ba6_98df_b5ac, 0x2ffd_72db_d01a_dfb7, 0xb8e1_afed_6a26_7e96,
  0xba7c_9045_f12c_7f99, 0x24a1_9947_b391_6cf7, 0x0801_f2e2_858e_fc16, 0x6369_20d8_7157_4e69,
]

const mixer: u64 = 0x9e37_79b9_7f4a_7c15

// The `padding` bytes that start n before the middle are a mask for the first n.
const first_bytes: [u8; 2 * padding] = make_first_bytes()

fn make_first_bytes() -> [u8; 2 * padding] {
  var bytes = [u8(0); 2 * padding]
  bytes[..padding].fill(0xff)
  bytes
}

pub inline fn load(buffer: [u8], at: Size) -> [u8; vector] {
  claim at + vector <= buffer.size and every k in 0..vector { result[k] == buffer[at + k] }

  part = buffer[at..at + vector]
  var bytes = [u8(0); vector]
  for k in 0..vector { bytes[k] = part[k] }
  bytes
}

fn fold(first: u64, second: u64) -> u64 { (first *% second) ^ first.mul_high(second) }

// A run's hash depends on its bytes, and not on where it is or on what follows it.
pub spec fn hash_of(run: [u8], seed: u64) -> u64 {
  opaque

  decreases run.size

  if run.size > padding {
    return hash_of(run[padding..], fold(seed ^ digest(run[..padding], padding), mixer))
  }

  fold(fold(seed ^ digest(zero_filled(run), run.size), mixer), mixer)
}

// A hash only proposes matches, so a collision costs time and can't change an answer. It takes no
// account of zeros at the end, which is harmless for runs with equally many terminators.
pub inline fn hash(buffer: [u8], at: Size, size: Size, seed: u64 = 0) -> u64 {
  claim at + size <= buffer.size and result == hash_of(buffer[at..at + size], seed)

  var state = seed, start = at, rest = size
  while rest > padding {
    invariant start + rest == at + size and at <= start and rest >= 0
    invariant if at + size <= buffer.size {
      hash_of(buffer[start..at + size], state) == hash_of(buffer[at..at + size], seed)
    }

    state = fold(state ^ digest(buffer[start..start + padding], padding), mixer)
    start += padding
    rest -= padding
  }

  proof if start + padding <= buffer.size {
    unfold hash_of(buffer[start..at + size], state)
    digest_ignores_padding(
      buffer[start..start + padding],
      zero_filled(buffer[start..at + size]),
      rest,
    )
  }

  fold(fold(state ^ digest(buffer[start..start + padding], rest), mixer), mixer)
}

// This is the inner step of XXH3, on the first `size` bytes.
inline fn digest(bytes: [u8], size: Size) -> u64 {
  require bytes.size == padding, size <= padding

  mask = first_bytes[padding - size..2 * padding - size]
  var sums = [u64(0); 8]
  for half in 0..2 {
    for k in 0..8 {
      lane = 8 * half + k
      word = bytes.load_le64(8 * lane) & mask.load_le64(8 * lane)
      salted = word ^ salts[lane]
      sums[k] = sums[k] +% word +% (salted & 0xffff_ffff) *% (salted >> 32)
    }
  }

  var sum = u64(0)
  for k in 0..8 { sum = sum +% sums[k] }
  sum
}

spec fn is_copied(source: [u8], from: Size, size: Size, target: [u8], to: Size) -> Bool {
  from + size <= source.size
    and to + size <= target.size
    and target[to..to + size] == source[from..from + size]
}

// This may overwrite the padding after the copy.
pub inline fn copy_over(source: [u8], from: Size, size: Size, edit target: [u8], to: Size) {
  claim is_copied(source, from, size, target, to)
  claim every at in 0..target.size {
    to <= at < to + max(size, padding) or target[at] == (old target)[at]
  }

  if size > padding {
    target[to..to + size].copy_from(source[from..from + size])
    return
  }

  bytes = source[from..from + padding]
  edit copied = target[to..to + padding]
  for half in 0..2 {
    var row = [u8(0); vector]
    for k in 0..vector { row[k] = bytes[half * vector + k] }
    for k in 0..vector { copied[half * vector + k] = row[k] }
  }
}

// This reads and writes only the bytes of the run.
pub inline fn copy_exactly(source: [u8], from: Size, size: Size, edit target: [u8], to: Size) {
  claim is_copied(source, from, size, target, to)
  claim every at in 0..target.size { to <= at < to + size or target[at] == (old target)[at] }

  bytes = source[from..from + size]
  edit copied = target[to..to + size]
  if size < 32 or size > 128 {
    copied.copy_from(bytes)
    return
  }

  for at in [0, min(32, size - 32), min(64, size - 32), size - 32] {
    var row = [u8(0); 32]
    for k in 0..32 { row[k] = bytes[at + k] }
    for k in 0..32 { copied[at + k] = row[k] }
  }
}

// This reads past the runs only if they're shorter than a vector.
pub inline fn are_equal(
  first: [u8],
  first_at: Size,
  second: [u8],
  second_at: Size,
  size: Size,
) -> Bool {
  claim first_at + size <= first.size
    and second_at + size <= second.size
    and result == (first[first_at..first_at + size] == second[second_at..second_at + size])

  if size > 2 * vector {
    return first[first_at..first_at + size] == second[second_at..second_at + size]
  }

  last = max(size - vector, 0)
  different = differences(first, first_at, second, second_at)
    | differences(first, first_at + last, second, second_at + last)
  first_set_bit(different) >= min(size, vector)
}

pub inline fn differences(first: [u8], first_at: Size, second: [u8], second_at: Size) -> u64 {
  claim first_at + vector <= first.size
    and second_at + vector <= second.size
    and every k in 0..vector {
      has_bit(result, k) == (first[first_at + k] != second[second_at + k])
    }

  (left, right) = (load(first, first_at), load(second, second_at))
  bitmask_x64(k => left[k] != right[k])
}

test "the seed and every byte change the hash, and the padding doesn't" {
  var hashes = List<u64>()
  for size in [1, 2, 63, 64, 65, 127, 128, 129, 256, 257] {
    same = List.filled(size + padding, u8('a'))
    hashes.extend([hash(same, 0, size), hash(same, 0, size, seed: 1)])
    expect hash(concat(["b", same[..size], [u8(0xff); padding]]), 1, size) == hash(same, 0, size)
    for changed in 0..size {
      hashes.push(hash(List.filled_by(same.size, at => 'a' + u8(at == changed)), 0, size))
    }
  }

  expect Set.of(hashes).size == hashes.size
}

test "consecutive numbers spread evenly over a table" {
  (width, shift) = (each(1, 12, 40, 140), each(0, 10, 26, 58))
  var buckets = [0; 64]
  for id in 0..6400 {
    digits = id.zero_pad(width)
    buckets[Int((hash(concat([digits, [u8(0); padding]]), 0, digits.size) >> shift) & 63)] += 1
  }

  expect buckets.all(count => 60 <= count <= 140)
}
