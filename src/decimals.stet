// What a numeral means, and what it is to spell one. None of this is compiled.
part proofs/decimals

pub spec fn are_digits(text: [u8]) -> Bool {
  every byte in text { '0' <= byte <= '9' }
}

// A numeral's pieces, as they're written.
pub spec data Parts { is_negative: Bool, whole: List<u8>, fraction: List<u8> }

pub spec fn unsigned(text: [u8]) -> [u8] {
  if text.size > 0 and (text[0] == '-' or text[0] == '+') { text[1..] } else { text }
}

pub spec fn parts_of(text: [u8]) -> Parts {
  opaque

  rest = unsigned(text)
  point = rest.find_where(byte => byte == '.') else rest.size
  Parts {
    is_negative: text.first() == '-',
    whole: rest[..point],
    fraction: rest[min(point + 1, rest.size)..],
  }
}

pub spec fn is_numeral(text: [u8]) -> Bool {
  parts = parts_of(text)
  are_digits(parts.whole)
    and are_digits(parts.fraction)
    and parts.whole.size + parts.fraction.size > 0
}

pub spec fn digit_at(fraction: [u8], index: Int) -> Int { (fraction.get(index) else '0') - '0' }

// The number without its sign, in units of the last of so many places, and rounded down.
pub spec fn Parts.truncated(self, places: Int) -> Int {
  decreases places

  if places <= 0 { return value_of_digits(@whole, 10) }
  10 * @truncated(places - 1) + digit_at(@fraction, places - 1)
}

// The number in those units, with halves going away from zero.
pub spec fn Parts.rounded(self, places: Int) -> Int {
  size = (@truncated(places + 1) + 5) / 10
  if @is_negative { -size } else { size }
}

pub spec fn Parts.written(self) -> List<u8> {
  (if @is_negative { ['-'] } else { [] })
    + @whole
    + if @fraction.is_empty() { [] } else { ['.'] + @fraction }
}

// There's no minus sign on zero, and no needless zero apart from one before the point.
pub spec fn Parts.is_shortest(self) -> Bool {
  are_digits(@whole)
    and are_digits(@fraction)
    and @whole.size > 0
    and (@whole.size == 1 or @whole[0] != '0')
    and @fraction.last() != '0'
    and not (@is_negative and @whole == ['0'] and @fraction.is_empty())
}

// `out` is the shortest way to write the number, once that's rounded. Without `places` it's exact.
pub spec fn spells(out: [u8], number: Parts, places: Size?) -> Bool {
  opaque

  (parts, kept) = (parts_of(out), places else number.fraction.size)
  out == parts.written()
    and parts.is_shortest()
    and parts.fraction.size <= kept
    and parts.rounded(kept) == number.rounded(kept)
}

// Two numerals get the same spelling just if they're the same number, after any rounding.
pub proof fn spellings_compare_numbers(
  first: Parts,
  first_out: [u8],
  second: Parts,
  second_out: [u8],
  places: Size?,
) {
  require are_digits(first.fraction), spells(first_out, first, places)
  require are_digits(second.fraction), spells(second_out, second, places)

  spec kept = places else max(first.fraction.size, second.fraction.size)
  claim (first_out == second_out) == (first.rounded(kept) == second.rounded(kept))

  if places is none {
    more_places_agree(parts_of(first_out), first, first.fraction.size, kept)
    more_places_agree(parts_of(second_out), second, second.fraction.size, kept)
  }

  if first.rounded(kept) == second.rounded(kept) {
    shortest_is_unique(parts_of(first_out), parts_of(second_out), kept)
  }
}

pub proof fn Parts.is_read_from(self, text: [u8]) {
  require @is_negative == (text.first() == '-'), not @whole.has('.')
  require unsigned(text) == @whole + ['.'] + @fraction
    or (unsigned(text) == @whole and @fraction.is_empty())
  claim parts_of(text) == self
}

// `short` has the number's digits up to `places`, and the digit after those is under five.
pub proof fn rounding_down_spells(number: Parts, short: Parts, places: Size?) {
  spec kept = places else number.fraction.size

  require short.is_shortest(), are_digits(number.fraction), short.fraction.size <= kept
  require value_of_digits(short.whole, 10) == value_of_digits(number.whole, 10)
  require every at in 0..kept {
    digit_at(short.fraction, at) == digit_at(number.fraction, at)
  }

  require digit_at(number.fraction, kept) < 5
  require short.is_negative == number.is_negative
    or (short.whole == ['0'] and short.fraction.is_empty())

  claim spells(short.written(), number, places)

  same_digits_agree(short, number, kept)
  zero_has_one_form(short, kept)
}

// Adds one to the last digit, and carries.
pub spec fn incremented(digits: [u8]) -> List<u8> {
  last = digits.last() else return ['1']
  front = digits[..digits.size - 1]
  if last == '9' { incremented(front) + ['0'] } else { front + [last +% 1] }
}

// `short` has the number's digits, but for those from some nines up to `places` and on.
pub proof fn rounding_up_spells(number: Parts, short: Parts, places: Size) {
  spec size = short.fraction.size
  spec sign = if number.is_negative { ['-'] } else { [] }
  spec digits = Parts { ..short, is_negative: false }.written()

  require are_digits(short.whole), are_digits(number.fraction), short.whole.size > 0
  require short.whole.size == 1 or short.whole[0] != '0'
  require value_of_digits(short.whole, 10) == value_of_digits(number.whole, 10)
  require size <= places < number.fraction.size, short.fraction == number.fraction[..size]
  require short.fraction.last() != '9', every at in size..places { number.fraction[at] == '9' }
  require number.fraction[places] >= '5'

  claim spells(sign + incremented(digits), number, places)

  spec up = if size == 0 {
    Parts { is_negative: number.is_negative, whole: incremented(short.whole), fraction: [] }
  } else {
    Parts {
      is_negative: number.is_negative,
      whole: short.whole,
      fraction: incremented(short.fraction),
    }
  }

  if size == 0 { incrementing_adds_one(short.whole) }

  prove up.written() == sign + incremented(digits) and up.is_shortest()
  nines_carry(up, number, size, places)
  shortest_reads_back(up)
  is_exact(up, places)
}

pub proof fn leading_zeros_add_nothing(digits: [u8], start: Int) {
  require 0 <= start <= digits.size, every at in 0..start { digits[at] == '0' }
  decreases digits.size
  claim value_of_digits(digits[start..], 10) == value_of_digits(digits, 10)

  if digits.size > 0 {
    leading_zeros_add_nothing(digits[..digits.size - 1], min(start, digits.size - 1))
  }
}

// The number is the same however its whole part is written.
pub proof fn spelling_ignores_zeros(out: [u8], first: Parts, second: Parts, places: Size?) {
  require first.is_negative == second.is_negative, first.fraction == second.fraction
  require value_of_digits(first.whole, 10) == value_of_digits(second.whole, 10)
  claim spells(out, first, places) == spells(out, second, places)

  same_digits_agree(first, second, (places else first.fraction.size) + 1)
}
