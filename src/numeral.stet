// Gives each decimal number one spelling. It works on the digits, so it's exact at any length.
import masks { bitmask_x64, first_set_bit }

// A numeral is an optional sign and at least one digit, with at most one point among the digits.
pub type Numeral {
  is_negative: Bool,
  whole: [u8],  // without leading zeros
  fraction: [u8],
}

pub inline fn parse(text: [u8]) -> Numeral? {
  sign = try text.first()
  unsigned = if sign is '-' | '+' { text[1..] } else { text }
  point = count_digits(unsigned)
  fraction = if point == unsigned.size {
    unsigned[point..]
  } else {
    try unsigned[point..].strip_prefix(".")
  }

  if count_digits(fraction) < fraction.size or point + fraction.size == 0 { return none }

  start = unsigned[..point].find_where(digit => digit != '0') else point
  Numeral { is_negative: sign == '-', whole: unsigned[start..point], fraction }
}

fn count_digits(text: [u8]) -> Size { text.find_where(byte => not byte.is_digit()) else text.size }

// Replaces `out` with the number's spelling, which has no plus sign, no minus sign on zero, and no
// needless zeros apart from one before the point. With `places`, halves round away from zero.
pub fn Numeral.spell(self, edit out: List<u8>, places: Size?) {
  kept = @fraction.first_items(places else @fraction.size)
  rounds_up = @fraction.get(kept.size) is some(dropped) and dropped >= '5'

  // When a number rounds up, it's the trailing nines that become needless zeros.
  needless: u8 = if rounds_up { '9' } else { '0' }
  var size = kept.size
  while size > 0 and kept[size - 1] == needless { size -= 1 }

  out.clear()
  is_zero = @whole.is_empty() and size == 0 and not rounds_up
  if @is_negative and not is_zero { out.push('-') }
  first_digit = out.size
  if @whole.is_empty() { out.push('0') } else { out.extend(@whole) }
  if size > 0 {
    out.push('.')
    out.extend(kept[..size])
  }

  if rounds_up { increment(edit out, first_digit) }
}

// Adds one to the last digit. A fraction never ends in a nine here, so no carry crosses the point.
fn increment(edit digits: List<u8>, first_digit: Size) {
  for at in reverse first_digit..digits.size {
    if digits[at] != '9' {
      digits[at] += 1
      return
    }

    digits[at] = '0'
  }

  digits.insert(first_digit, '1')
}

// Most numerals are spelled just by dropping zeros from the end. If the first `size` bytes are such
// a numeral, this returns how many of them to keep.
pub inline fn spelled_prefix(bytes: [u8; 64], size: Size, places: Size?) -> Size? {
  if size >= 64 { return none }
  inside = (u64(1) << size) - 1
  digits = bitmask_x64(k => (bytes[k] -% '0') < 10) & inside
  zeros = bitmask_x64(k => bytes[k] == '0')
  points = bitmask_x64(k => bytes[k] == '.') & inside
  minus = bitmask_x64(k => bytes[k] == '-') & 1
  first_digit = minus + 1
  kept = (((digits & ~zeros) | (points -% 1)) & inside).bit_width()

  faults = (inside ^ digits ^ points ^ minus)  // other characters
    | (points & (points -% 1))               // a second point
    | (first_digit & ~digits)                // no whole part
    | (first_digit & zeros & (digits >> 1))  // a leading zero
    | (minus & u64((digits & ~zeros) == 0))  // negative zero
  if faults != 0 { return none }
  if places is some(most) and kept - first_set_bit(points) - 1 > most { return none }
  kept
}
