// Gives each decimal number one spelling. It works on the digits, so it's exact at any length.
import masks { bitmask_x64 }
import ./decimals { Parts, are_digits, incremented, is_numeral, parts_of, spells }
import ./padded

// A numeral is an optional sign and at least one digit, with at most one point among the digits.
pub type Numeral {
  is_negative: Bool,
  whole: [u8],  // without leading zeros
  fraction: [u8],
}
  claim are_digits(@whole) and are_digits(@fraction) and @whole.first() != '0'

pub spec fn Numeral.parts(self) -> Parts {
  Parts { is_negative: @is_negative, whole: @whole, fraction: @fraction }
}

// Spelling this gives what spelling the text would.
pub spec fn Numeral.is_read_from(self, text: [u8]) -> Bool {
  written = parts_of(text)
  @is_negative == written.is_negative
    and @fraction == written.fraction
    and value_of_digits(@whole, 10) == value_of_digits(written.whole, 10)
}

pub inline fn parse(text: [u8]) -> Numeral? {
  claim (result is not none) == is_numeral(text)
  claim if result is some(number) { number.is_read_from(text) }

  proof unfold parts_of(text)
  sign = try text.first()
  unsigned = if sign is '-' | '+' { text[1..] } else { text }
  point = count_digits(unsigned)
  proof if is_numeral(text) { point_ends_digits(text, point) }
  fraction = if point == unsigned.size {
    unsigned[point..]
  } else {
    try unsigned[point..].strip_prefix(".")
  }

  if count_digits(fraction) < fraction.size or point + fraction.size == 0 { return none }

  start = unsigned[..point].find_where(digit => digit != '0') else point
  proof {
    Parts { is_negative: sign == '-', whole: unsigned[..point], fraction }.is_read_from(text)
    decimals.leading_zeros_add_nothing(unsigned[..point], start)
  }

  Numeral { is_negative: sign == '-', whole: unsigned[start..point], fraction }
}

proof fn point_ends_digits(text: [u8], point: Int) {
  spec rest = decimals.unsigned(text)

  require is_numeral(text), 0 <= point <= rest.size, are_digits(rest[..point])
  require point == rest.size or not '0' <= rest[point] <= '9'

  claim point == parts_of(text).whole.size and (point == rest.size or rest[point] == '.')

  unfold parts_of(text)
  prove every at in 0..parts_of(text).whole.size { rest[at] == parts_of(text).whole[at] }
}

fn count_digits(text: [u8]) -> Size { text.find_where(byte => not byte.is_digit()) else text.size }

// Replaces `out` with the number's spelling, which has no plus sign, no minus sign on zero, and no
// needless zeros apart from one before the point. With `places`, halves round away from zero.
pub fn Numeral.spell(self, edit out: List<u8>, places: Size?) {
  claim spells(out, @parts(), places)

  kept = @fraction.first_items(places else @fraction.size)
  rounds_up = @fraction.get(kept.size) is some(dropped) and dropped >= '5'

  // When a number rounds up, it's the trailing nines that become needless zeros.
  needless: u8 = if rounds_up { '9' } else { '0' }
  var size = kept.size
  while size > 0 and kept[size - 1] == needless {
    invariant 0 <= size <= kept.size and every at in size..kept.size { kept[at] == needless }

    size -= 1
  }

  out.clear()
  is_zero = @whole.is_empty() and size == 0 and not rounds_up
  if @is_negative and not is_zero { out.push('-') }
  first_digit = out.size
  if @whole.is_empty() { out.push('0') } else { out.extend(@whole) }
  if size > 0 {
    out.push('.')
    out.extend(kept[..size])
  }

  spec short = Parts {
    is_negative: first_digit == 1,
    whole: if @whole.is_empty() { ['0'] } else { @whole },
    fraction: kept[..size],
  }

  prove out == short.written()
    and out[first_digit..] == Parts { ..short, is_negative: false }.written()
  proof if rounds_up {
    decimals.rounding_up_spells(@parts(), short, kept.size)
  } else {
    decimals.rounding_down_spells(@parts(), short, places)
  }

  if rounds_up { increment(edit out, first_digit) }
}

// Adds one to the last digit. A fraction never ends in a nine here, so no carry crosses the point.
fn increment(edit digits: List<u8>, first_digit: Size) {
  proved require first_digit <= digits.size
  claim digits == (old digits)[..first_digit] + incremented((old digits)[first_digit..])

  for at in reverse first_digit..digits.size {
    invariant digits.size == old digits.size and digits[..at] == (old digits)[..at]
    invariant incremented((old digits)[first_digit..])
      == incremented((old digits)[first_digit..at]) + digits[at..]

    prove (old digits)[first_digit..at + 1][..at - first_digit] == (old digits)[first_digit..at]
    if digits[at] != '9' {
      digits[at] += 1
      return
    }

    digits[at] = '0'
  }

  digits.insert(first_digit, '1')
}

// For each of some values, a mask of which of its first 64 bytes are in each class.
pub data Classes {
  digits: List<u64> = [],
  zeros: List<u64> = [],
  points: List<u64> = [],
  minuses: List<u64> = [],
}

// `text` has to be padded.
pub inline fn Classes.read(edit self, text: [u8], starts: [Int]) {
  if starts.size > @digits.size {
    blank = List.filled(2 * starts.size, u64(0))
    self = Classes { digits: blank, zeros: blank, points: blank, minuses: blank }
  }

  edit digits = @digits[..starts.size]
  edit zeros = @zeros[..starts.size]
  edit points = @points[..starts.size]
  edit minuses = @minuses[..starts.size]
  for index, start in starts {
    bytes = padded.load(text, start)
    digits[index] = bitmask_x64(k => (bytes[k] -% '0') < 10)
    zeros[index] = bitmask_x64(k => bytes[k] == '0')
    points[index] = bitmask_x64(k => bytes[k] == '.')
    minuses[index] = bitmask_x64(k => bytes[k] == '-')
  }
}

// Most numerals are spelled just by dropping zeros from the end. For each value that was read, this
// says how many bytes to keep, or zero if it isn't such a numeral. It returns whether all were.
pub inline fn Classes.shorten(self, sizes: [Int], places: Size?, edit kept: [Int]) -> Bool {
  require kept.size == sizes.size

  count = sizes.size
  (all_digits, all_zeros) = (@digits[..count], @zeros[..count])
  (all_points, all_minuses) = (@points[..count], @minuses[..count])
  past_places = min((places else 62) + 1, 63)
  var any_faults = u64(0)
  for index, size in sizes {
    inside = (u64(1) <<% (size & 63)) -% 1
    (digits, zeros) = (all_digits[index] & inside, all_zeros[index])
    (points, minus) = (all_points[index] & inside, all_minuses[index] & 1)
    (significant, first_digit) = (digits & ~zeros, minus + 1)
    faults = u64.wrap(size >> 6)  // more bytes than were read
      | (inside ^ digits ^ points ^ minus)               // another character
      | (points & (points -% 1))                         // a second point
      | (first_digit & ~digits)                          // no whole part
      | (first_digit & zeros & (digits >> 1))            // a leading zero
      | (if significant == 0 { minus } else { 0 })       // negative zero
      | (significant & (0 -% (points <<% past_places)))  // a digit to round
    any_faults |= faults
    kept[index] = if faults == 0 { ((significant | (points -% 1)) & inside).bit_width() } else { 0 }
  }

  any_faults == 0
}
