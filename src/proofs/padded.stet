// Why the padding can't change a hash.
part of padded

spec fn zero_filled(run: [u8]) -> [u8] {
  require run.size <= padding
  claim result.size == padding and result[..run.size] == run

  run + repeated_byte(0, padding - run.size)
}

proof fn word_ignores_padding(first: [u8], second: [u8], size: Size, at: Int) {
  require first.size == padding, second.size == padding, size <= padding
  require first[..size] == second[..size], 0 <= at <= padding - 8

  spec mask = first_bytes[padding - size..2 * padding - size]
  claim (first.load_le64(at) & mask.load_le64(at)) == (second.load_le64(at) & mask.load_le64(at))

  prove every k in 0..8 { mask[at + k] == 0 or first[at + k] == second[at + k] }
  masked_words_agree(first.load_le64(at), second.load_le64(at), mask.load_le64(at))
}

proof fn masked_words_agree(first: u64, second: u64, mask: u64) {
  require every k in 0..8 {
    byte_of(mask, k) == 0 or byte_of(first, k) == byte_of(second, k)
  }

  claim (first & mask) == (second & mask) by bits
}

proof fn digest_ignores_padding(first: [u8], second: [u8], size: Size) {
  require first.size == padding, second.size == padding, size <= padding
  require first[..size] == second[..size]
  claim digest(first, size) == digest(second, size)

  spec mask = first_bytes[padding - size..2 * padding - size]
  prove every lane in 0..16 {
    (first.load_le64(8 * lane) & mask.load_le64(8 * lane))
      == (second.load_le64(8 * lane) & mask.load_le64(8 * lane))
  } by {
    word_ignores_padding(first, second, size, 8 * lane)
  }
}
