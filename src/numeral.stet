// Gives each decimal number one spelling. It works on the digits, so it's exact at any length.
part proofs/numeral

import masks { bitmask_x64, first_set_bit }
import ./decimals { Parts, are_digits, incremented, is_numeral, parts_of, spells }
import ./padded

type Shift = Int where 0 <= it < 64

// A numeral is an optional sign and at least one digit, with at most one point among the digits.
pub type Numeral {
  is_negative: Bool,
  whole: [u8],  // without leading zeros
  fraction: [u8],
}
  claim are_digits(@whole) and are_digits(@fraction) and @whole.first() != '0'

pub spec fn Numeral.parts(self) -> Parts {
  Parts { is_negative: @is_negative, whole: @whole, fraction: @fraction }
}

// Spelling this gives what spelling the text would.
pub spec fn Numeral.is_read_from(self, text: [u8]) -> Bool {
  written = parts_of(text)
  @is_negative == written.is_negative
    and @fraction == written.fraction
    and value_of_digits(@whole, 10) == value_of_digits(written.whole, 10)
}

pub inline fn parse(text: [u8]) -> Numeral? {
  claim (result is not none) == is_numeral(text)
  claim if result is some(number) { number.is_read_from(text) }

  sign = try text.first()
  unsigned = if sign is '-' | '+' { text[1..] } else { text }
  point = count_digits(unsigned)
  fraction = if point == unsigned.size {
    unsigned[point..]
  } else {
    try unsigned[point..].strip_prefix(".")
  }

  if count_digits(fraction) < fraction.size or point + fraction.size == 0 { return none }

  start = unsigned[..point].find_where(digit => digit != '0') else point
  proof decimals.leading_zeros_add_nothing(unsigned[..point], start)

  Numeral { is_negative: sign == '-', whole: unsigned[start..point], fraction }
}

fn count_digits(text: [u8]) -> Size { text.find_where(byte => not byte.is_digit()) else text.size }

// Replaces `out` with the number's spelling, which has no plus sign, no minus sign on zero, and no
// needless zeros apart from one before the point. With `places`, halves round away from zero.
pub fn Numeral.spell(self, edit out: List<u8>, places: Size?) {
  claim spells(out, @parts(), places)

  kept = @fraction.first_items(places else @fraction.size)
  rounds_up = @fraction.get(kept.size) is some(dropped) and dropped >= '5'

  // When a number rounds up, it's the trailing nines that become needless zeros.
  needless: u8 = if rounds_up { '9' } else { '0' }
  var size = kept.size
  while size > 0 and kept[size - 1] == needless { size -= 1 }

  out.clear()
  is_zero = @whole.is_empty() and size == 0 and not rounds_up
  if @is_negative and not is_zero { out.push('-') }
  first_digit = out.size
  if @whole.is_empty() { out.push('0') } else { out.extend(@whole) }
  if size > 0 {
    out.push('.')
    out.extend(kept[..size])
  }

  spec short = Parts {
    is_negative: first_digit == 1,
    whole: if @whole.is_empty() { ['0'] } else { @whole },
    fraction: kept[..size],
  }

  proof if rounds_up {
    decimals.rounding_up_spells(@parts(), short, kept.size)
  } else {
    decimals.rounding_down_spells(@parts(), short, places)
  }

  if rounds_up { increment(edit out, first_digit) }
}

// Adds one to the last digit. A fraction never ends in a nine here, so no carry crosses the point.
fn increment(edit digits: List<u8>, first_digit: Size) {
  proved require first_digit <= digits.size
  claim digits == (old digits)[..first_digit] + incremented((old digits)[first_digit..])

  for at in reverse first_digit..digits.size {
    invariant incremented((old digits)[first_digit..])
      == incremented((old digits)[first_digit..at]) + digits[at..]

    if digits[at] != '9' {
      digits[at] += 1
      return
    }

    digits[at] = '0'
  }

  digits.insert(first_digit, '1')
}

// For each of some values, a mask of which of its first 64 bytes are in each class.
pub type Classes {
  digits: List<u64> = [],
  zeros: List<u64> = [],
  points: List<u64> = [],
  minuses: List<u64> = [],
  pub readonly windows: ProofOnly<List<List<u8>>> = proof_only([]),  // those bytes
}
  claim @windows.size <= @digits.size
    and @zeros.size == @digits.size
    and @points.size == @digits.size
    and @minuses.size == @digits.size
  claim every index, bytes in @windows {
    are_classes_of(bytes, @digits[index], @zeros[index], @points[index], @minuses[index])
  }

pub fn Classes.new() -> Classes { Classes {} }

// `text` has to be padded.
pub inline fn Classes.read(edit self, text: [u8], starts: [Int]) {
  claim @windows.size == starts.size and every index, start in starts {
    0 <= start and start + 64 <= text.size and @windows[index] == text[start..start + 64]
  }

  if starts.size > @digits.size {
    blank = List.filled(2 * starts.size, u64(0))
    self = Classes { digits: blank, zeros: blank, points: blank, minuses: blank }
  }

  edit digits = @digits[..starts.size]
  edit zeros = @zeros[..starts.size]
  edit points = @points[..starts.size]
  edit minuses = @minuses[..starts.size]
  for index, start in starts {
    bytes = padded.load(text, start)
    digits[index] = bitmask_x64(k => (bytes[k] -% '0') < 10)
    zeros[index] = bitmask_x64(k => bytes[k] == '0')
    points[index] = bitmask_x64(k => bytes[k] == '.')
    minuses[index] = bitmask_x64(k => bytes[k] == '-')
  }

  @windows = proof_only(starts.map(start => window_at(text, start)))
}

// The first `size` bytes are a numeral, and the first `kept` of those spell it.
pub spec fn is_shortened(bytes: [u8], size: Int, kept: Int, places: Size?) -> Bool {
  0 < kept <= size <= bytes.size
    and is_numeral(bytes[..size])
    and spells(bytes[..kept], parts_of(bytes[..size]), places)
}

// Most numerals are spelled just by dropping zeros from the end. For each value that was read, this
// says how many bytes to keep, or zero if it isn't such a numeral. It returns whether all were.
pub inline fn Classes.shorten(self, sizes: [Int], places: Size?, edit kept: [Int]) -> Bool {
  require kept.size == sizes.size
  proved require sizes.size <= @windows.size
  claim every index, size in sizes {
    (kept[index] == 0 and not result) or is_shortened(@windows[index], size, kept[index], places)
  }

  count = sizes.size
  (all_digits, all_zeros) = (@digits[..count], @zeros[..count])
  (all_points, all_minuses) = (@points[..count], @minuses[..count])
  past_places = min((places else 62) + 1, 63)
  var any_faults = u64(0)
  for index, size in sizes {
    invariant every done in 0..index {
      (kept[done] == 0 and any_faults != 0)
        or is_shortened(@windows[done], sizes[done], kept[done], places)
    }

    (digits, zeros, points) = (all_digits[index], all_zeros[index], all_points[index])
    faults = faults_in(size, digits, zeros, points, all_minuses[index], past_places)
    any_faults |= faults
    kept[index] = if faults == 0 { size_to_keep(size, digits, zeros, points) } else { 0 }
    proof if faults == 0 {
      no_faults_shorten(@windows[index], size, digits, zeros, points, all_minuses[index], places)
    }
  }

  any_faults == 0
}

inline fn first_bits(size: Int) -> u64 { (u64(1) <<% (size & 63)) -% 1 }

inline fn faults_in(
  size: Int,
  all_digits: u64,
  zeros: u64,
  all_points: u64,
  minuses: u64,
  past_places: Shift,
) -> u64 {
  inside = first_bits(size)
  (digits, points, minus) = (all_digits & inside, all_points & inside, minuses & 1)
  (significant, first_digit) = (digits & ~zeros, minus + 1)
  u64.wrap(size >> 6)  // more bytes than were read
    | (inside ^ digits ^ points ^ minus)               // another character
    | (points & (points -% 1))                         // a second point
    | (first_digit & ~digits)                          // no whole part
    | (first_digit & zeros & (digits >> 1))            // a leading zero
    | (if significant == 0 { minus } else { 0 })       // negative zero
    | (significant & (0 -% (points <<% past_places)))  // a digit to round
}

// This is up to the point, or the last digit after it that isn't zero.
inline fn size_to_keep(size: Int, digits: u64, zeros: u64, points: u64) -> Int {
  inside = first_bits(size)
  (((digits & ~zeros) | ((points & inside) -% 1)) & inside).bit_width()
}
