// Why parsing finds a numeral's parts, and why masks with no faults describe a short spelling.
part of numeral

spec fn window_at(text: [u8], start: Int) -> List<u8> {
  if 0 <= start and start + 64 <= text.size { text[start..start + 64] } else { [] }
}

spec fn are_classes_of(bytes: [u8], digits: u64, zeros: u64, points: u64, minuses: u64) -> Bool {
  opaque

  bytes.size == 64 and every k in 0..64 {
    has_bit(digits, k) == ('0' <= bytes[k] <= '9')
      and has_bit(zeros, k) == (bytes[k] == '0')
      and has_bit(points, k) == (bytes[k] == '.')
      and has_bit(minuses, k) == (bytes[k] == '-')
  }
}

proof fn one_bit_divides(mask: u64) {
  require (mask & (mask -% 1)) == 0
  claim every k in 0..64 { has_bit(mask, k) == (k == first_set_bit(mask)) } by bits
  claim every k in 0..64 { has_bit(mask -% 1, k) == (k < first_set_bit(mask)) } by bits
}

proof fn shifted_bit_divides(mask: u64, past: Shift) {
  require (mask & (mask -% 1)) == 0
  claim every k in 0..64 {
    has_bit(0 -% (mask <<% past), k) == (k >= first_set_bit(mask) + past)
  }

  if mask != 0 {
    prove mask == u64(1) <<% first_set_bit(mask) by bits
    negated_bit_divides(first_set_bit(mask), past)
  }
}

proof fn negated_bit_divides(bit: Shift, past: Shift) {
  claim every k in 0..64 {
    has_bit(0 -% ((u64(1) <<% bit) <<% past), k) == (k >= bit + past)
  } by bits
}

proof fn width_ends_bits(mask: u64) {
  claim mask == 0 or has_bit(mask, mask.bit_width() - 1) by bits
  claim every k in 0..64 { k < mask.bit_width() or not has_bit(mask, k) } by bits
}

proof fn first_digit_is_checked(digits: u64, zeros: u64, minus: u64) {
  require minus <= 1, ((minus + 1) & ~digits) == 0, ((minus + 1) & zeros & (digits >> 1)) == 0
  claim has_bit(digits, Int(minus))
    and not (has_bit(zeros, Int(minus)) and has_bit(digits, Int(minus) + 1)) by bits
}

proof fn no_term_has_a_fault(
  size: Int,
  all_digits: u64,
  zeros: u64,
  all_points: u64,
  minuses: u64,
  past: Shift,
) {
  require faults_in(size, all_digits, zeros, all_points, minuses, past) == 0

  spec digits = all_digits & first_bits(size)
  spec points = all_points & first_bits(size)
  spec minus = minuses & 1
  claim 0 <= size < 64 by bits
  claim (first_bits(size) ^ digits ^ points ^ minus) == 0 and (points & (points -% 1)) == 0
  claim ((minus + 1) & ~digits) == 0 and ((minus + 1) & zeros & (digits >> 1)) == 0
  claim minus == 0 or (digits & ~zeros) != 0
  claim (digits & ~zeros & (0 -% (points <<% past))) == 0
}

proof fn dropping_zeros_spells(text: [u8], sign: Int, point: Int, kept: Int, places: Size?) {
  require 0 <= sign <= 1, sign < point <= kept <= text.size, (text[0] == '-') == (sign == 1)
  require point == text.size or text[point] == '.'
  require every at in sign..text.size { at == point or '0' <= text[at] <= '9' }
  require every at in kept..text.size { at == point or text[at] == '0' }
  require text[sign] != '0' or point == sign + 1
  require kept == point or '1' <= text[kept - 1] <= '9'
  require places is none or kept - point <= (places else 0) + 1
  require sign == 0 or kept > point or text[sign] != '0'
  claim is_numeral(text) and spells(text[..kept], parts_of(text), places)

  spec short = Parts { ..parts_of(text), fraction: text[min(point + 1, kept)..kept] }
  decimals.rounding_down_spells(parts_of(text), short, places)
}

proof fn no_faults_shorten(
  bytes: [u8],
  size: Int,
  digits: u64,
  zeros: u64,
  points: u64,
  minuses: u64,
  places: Size?,
) {
  spec past = min((places else 62) + 1, 63)

  require are_classes_of(bytes, digits, zeros, points, minuses)
  require faults_in(size, digits, zeros, points, minuses, past) == 0

  spec kept = size_to_keep(size, digits, zeros, points)
  claim is_shortened(bytes, size, kept, places)

  spec sign = Int(minuses & 1)
  spec inside = first_bits(size)
  spec own_points = points & inside
  spec significant = digits & inside & ~zeros
  spec point = min(first_set_bit(own_points), size)
  spec to_keep = ((digits & ~zeros) | (own_points -% 1)) & inside
  unfold are_classes_of(bytes, digits, zeros, points, minuses)
  no_term_has_a_fault(size, digits, zeros, points, minuses, past)
  one_bit_divides(own_points)
  shifted_bit_divides(own_points, past)
  width_ends_bits(to_keep)
  first_digit_is_checked(digits & inside, zeros, minuses & 1)
  prove has_bit(minuses, 0) == (sign == 1)
  prove every k in 0..size {
    (bytes[k] == '.') == has_bit(own_points, k) and (bytes[k] == '.') == (k == point)
  }

  prove every k in sign..size {
    not has_bit(inside ^ (digits & inside) ^ own_points ^ (minuses & 1), k)
      and (k == point or '0' <= bytes[k] <= '9')
  }

  prove every k in 0..64 {
    has_bit(significant, k) == (k < size and '1' <= bytes[k] <= '9')
  }

  prove every k in 0..64 {
    has_bit(to_keep, k) == (k < point or has_bit(significant, k))
  }

  prove every k in 0..64 {
    not has_bit(significant & (0 -% (own_points <<% past)), k)
      and (k < point + past or point == size or not has_bit(significant, k))
  }

  prove sign < point and has_bit(to_keep, point - 1) and kept == to_keep.bit_width()
  prove sign == 0 or has_bit(significant, first_set_bit(significant))
  prove bytes[..size][..kept] == bytes[..kept]
  dropping_zeros_spells(bytes[..size], sign, point, kept, places)
}
