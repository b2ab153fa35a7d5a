// Inductions over a numeral's places.
part of decimals

proof fn same_digits_agree(first: Parts, second: Parts, places: Int) {
  require value_of_digits(first.whole, 10) == value_of_digits(second.whole, 10)
  require every at in 0..places {
    digit_at(first.fraction, at) == digit_at(second.fraction, at)
  }

  decreases places
  claim first.truncated(places) == second.truncated(places)

  if places > 0 { same_digits_agree(first, second, places - 1) }
}

proof fn rounds_by_next_digit(number: Parts, places: Int) {
  require are_digits(number.fraction), places >= 0
  decreases places

  spec size = number.truncated(places) + Int(digit_at(number.fraction, places) >= 5)
  claim number.truncated(places) >= 0
  claim number.rounded(places) == if number.is_negative { -size } else { size }

  if places > 0 { rounds_by_next_digit(number, places - 1) }
}

proof fn is_exact(number: Parts, places: Int) {
  require are_digits(number.fraction), places >= number.fraction.size

  spec size = number.truncated(places)
  claim size >= 0 and number.rounded(places) == if number.is_negative { -size } else { size }

  rounds_by_next_digit(number, places)
}

proof fn more_places_agree(first: Parts, second: Parts, from: Int, to: Int) {
  require are_digits(first.fraction), are_digits(second.fraction)
  require first.fraction.size <= from <= to, second.fraction.size <= from
  require first.rounded(from) == second.rounded(from)
  decreases to
  claim first.rounded(to) == second.rounded(to)

  if to > from {
    more_places_agree(first, second, from, to - 1)
    is_exact(first, to - 1)
  }
}

proof fn nines_carry(up: Parts, number: Parts, from: Int, to: Int) {
  require up.fraction.size == from, from <= to <= number.fraction.size
  require up.truncated(from) == number.truncated(from) + 1
  require every at in from..to { number.fraction[at] == '9' }
  decreases to
  claim up.truncated(to) == number.truncated(to) + 1

  if to > from { nines_carry(up, number, from, to - 1) }
}

proof fn incrementing_adds_one(digits: [u8]) {
  require are_digits(digits), digits.size <= 1 or digits[0] != '0'
  decreases digits.size

  spec next = incremented(digits)
  claim are_digits(next) and next.size > 0 and next[0] != '0'
  claim value_of_digits(next, 10) == value_of_digits(digits, 10) + 1

  if digits.size > 0 { incrementing_adds_one(digits[..digits.size - 1]) }
}

proof fn shortest_reads_back(short: Parts) {
  require short.is_shortest()
  claim parts_of(short.written()) == short

  short.is_read_from(short.written())
}

proof fn digits_are_decided(first: Parts, second: Parts, places: Int) {
  require are_digits(first.fraction), are_digits(second.fraction)
  require first.truncated(places) == second.truncated(places)
  decreases places
  claim value_of_digits(first.whole, 10) == value_of_digits(second.whole, 10)
  claim every at in 0..places {
    digit_at(first.fraction, at) == digit_at(second.fraction, at)
  }

  if places > 0 { digits_are_decided(first, second, places - 1) }
}

proof fn same_size_has_same_digits(first: Parts, second: Parts, places: Int) {
  require first.is_shortest(), second.is_shortest()
  require first.fraction.size <= places, second.fraction.size <= places
  require first.truncated(places) == second.truncated(places)
  claim first.whole == second.whole and first.fraction == second.fraction

  digits_are_decided(first, second, places)
  one_decimal(first.whole)
  one_decimal(second.whole)
}

proof fn zero_is_zero(places: Int) {
  decreases places
  claim Parts { is_negative: false, whole: ['0'], fraction: [] }.truncated(places) == 0

  if places > 0 { zero_is_zero(places - 1) }
}

proof fn zero_has_one_form(short: Parts, places: Int) {
  require short.is_shortest(), short.fraction.size <= places
  claim (short.truncated(places) == 0) == (short.whole == ['0'] and short.fraction.is_empty())

  spec zero = Parts { is_negative: false, whole: ['0'], fraction: [] }
  zero_is_zero(places)
  if short.truncated(places) == 0 { same_size_has_same_digits(short, zero, places) }
}

proof fn shortest_is_unique(first: Parts, second: Parts, places: Int) {
  require first.is_shortest(), second.is_shortest()
  require first.fraction.size <= places, second.fraction.size <= places
  require first.rounded(places) == second.rounded(places)
  claim first == second

  is_exact(first, places)
  same_size_has_same_digits(first, second, places)
  zero_has_one_form(first, places)
}
