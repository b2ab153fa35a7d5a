// Why a counting sort neither loses an item nor repeats one. None of this is compiled.

pub spec fn count_below(digits: [Int], digit: Int) -> Int { digits.count(other => other < digit) }

// Where the next item with this digit goes, once the first `done` have been placed.
pub spec fn next_position(digits: [Int], done: Int, digit: Int) -> Int {
  require 0 <= done <= digits.size

  count_below(digits, digit) + digits[..done].count_of(digit)
}

spec fn position(digits: [Int], index: Int) -> Int {
  opaque

  require 0 <= index < digits.size

  next_position(digits, index, digits[index])
}

pub spec fn are_placed(items: [u64], digits: [Int], done: Int, out: [u64]) -> Bool {
  opaque

  0 <= done <= items.size
    and digits.size == items.size
    and out.size == items.size
    and every index in 0..done { out.get(position(digits, index)) == items[index] }
}

pub proof fn counts_accumulate(digits: [Int], digit: Int) {
  claim count_below(digits, digit + 1) == count_below(digits, digit) + digits.count_of(digit)
}

pub proof fn placing_starts(items: [u64], digits: [Int], out: [u64]) {
  require digits.size == items.size, out.size == items.size
  claim are_placed(items, digits, 0, out)
}

proof fn counts_grow(digits: [Int], low: Int, high: Int) {
  require low < high
  claim count_below(digits, low) + digits.count_of(low) <= count_below(digits, high)
}

proof fn positions_differ(digits: [Int], first: Int, second: Int) {
  require 0 <= first < second < digits.size
  claim position(digits, first) != position(digits, second)

  unfold position(digits, first)
  unfold position(digits, second)
  if digits[first] < digits[second] { counts_grow(digits, digits[first], digits[second]) }
}

pub proof fn item_is_placed(items: [u64], digits: [Int], done: Int, before: [u64], after: [u64]) {
  require are_placed(items, digits, done, before), 0 <= done < digits.size, done < items.size

  spec at = next_position(digits, done, digits[done])

  require 0 <= at < before.size, after == before.with_item_at(at, items[done])

  claim are_placed(items, digits, done + 1, after)

  prove every index in 0..done { position(digits, index) != at } by {
    positions_differ(digits, index, done)
  }
}

proof fn distinct_positions_permute(items: [u64], positions: [Int], out: [u64]) {
  require positions.size == items.size, out.size == items.size
  require every index, at in positions { 0 <= at < out.size and out[at] == items[index] }
  require every second in 0..positions.size {
    every first in 0..second { positions[first] != positions[second] }
  }

  decreases items.size
  claim is_permutation(out, items)

  if positions.last() is some(gap) {
    spec last = items.size - 1
    spec closed = positions[..last].map(at => if at > gap { at - 1 } else { at })
    distinct_positions_permute(items[..last], closed, out[..gap] + out[gap + 1..])
  }
}

pub proof fn placing_ends(items: [u64], digits: [Int], out: [u64]) {
  require are_placed(items, digits, items.size, out)
  claim is_permutation(out, items)

  prove every second in 0..digits.size {
    every first in 0..second { position(digits, first) != position(digits, second) }
  } by {
    positions_differ(digits, first, second)
  }

  spec positions = range_list(0, digits.size).map(index => position(digits, index))
  distinct_positions_permute(items, positions, out)
}
