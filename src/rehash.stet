// Finds the old and new leftovers whose hashes become equal when some fields are omitted.
//
// One pass over the keys deals their hashes into bins, and then each bin is searched by itself,
// within one core's cache.
part proofs/rehash

import parallel
import ./counting { are_placed, count_below, next_position }
import ./key { Fields }
import ./leftovers { Leftovers, Part, Place, is_new }
import ./padded { padding, vector }
import ./tile

const leftovers_per_bin = 16 * 1024
const max_bins = 1024
const keys_per_step = 64

// One part's marks for one omission, in the order of their bins. Each bin has its old marks and
// then its new ones. A mark is a place, under as much of its hash as fits.
data Dealt { marks: List<u64>, starts: List<Size> }

// The hashes of some leftovers, with some fields omitted.
pub type Rehashed { pub readonly bin_count: Size, place_mask: u64, parts: List<Dealt> }

// How many marks a place has, in all the bins together.
pub spec fn Rehashed.count_of(self, place: Place) -> Int {
  @parts.sum(part => marked(part.marks, @place_mask, place))
}

// The same, of the halves of bins that come before this one.
pub spec fn Rehashed.count_before(self, half: Int, place: Place) -> Int {
  claim 0 <= result <= @count_of(place)

  @parts.sum(part => marked(part.before(half), @place_mask, place))
}

// Says that `places` is some of what's in a bin.
pub spec fn Rehashed.has_in_bin(self, bin: Int, places: [Place]) -> Bool {
  every place: Place {
    places.count_of(place) <= @count_before(2 * bin + 2, place) - @count_before(2 * bin, place)
  }
}

pub proof fn bins_share_no_mark(hashes: Rehashed, bins: [List<Place>]) {
  require every bin, places in bins { hashes.has_in_bin(bin, places) }
  claim every place: Place {
    bins.sum(places => places.count_of(place)) <= hashes.count_of(place)
  } by {
    bins_add_up(hashes, bins, place)
  }
}

// Rehashes `size` leftovers once for each omission. No field may be in two of them.
pub fn run(
  leftovers: Leftovers,
  parts: [Part],
  size: Size,
  field_count: Size,
  omissions: [Fields],
) -> List<Rehashed> {
  proved require every place: Place {
    parts.sum(part => leftovers.count_in(part, place)) <= Int(leftovers.copies(place) > 0)
  }

  // Each leftover has at most one mark, and so it's in at most one bin.
  claim every hashes in result {
    every place: Place { hashes.count_of(place) <= Int(leftovers.copies(place) > 0) }
  }

  bin_count = min(1 << (size / leftovers_per_bin).bit_width(), max_bins)
  place_mask = leftovers.place_mask()
  proof parts_have_leftovers(leftovers, parts)
  dealt = parallel.map(parts, part => {
    hashes = hash_part(leftovers, part, size / parts.size * 5 / 4, field_count, omissions)
    prove every place in hashes.places { hashes.places.count_of(place) > 0 and place <= place_mask }
    deal_each(hashes, bin_count, place_mask)
  })

  spec each_dealt = dealt
  prove every at in 0..parts.size {
    every one in dealt[at] {
      every place: Place {
        marked(one.marks, place_mask, place) <= leftovers.count_in(parts[at], place)
      }
    }
  }

  var all = List.filled(omissions.size, Rehashed { bin_count, place_mask, parts: [] })
  for done, part in take dealt {
    invariant every hashes in all { hashes.is_from(leftovers, parts[..done], place_mask) }

    spec own = each_dealt[done]
    for index, marks in take part {
      invariant every at in 0..all.size {
        all[at].is_from(leftovers, parts[..done + Int(at < index)], place_mask)
      }

      prove marks == own[index]
      all[index].parts.push(marks)
      prove parts[..done + 1] == parts[..done] + [parts[done]]
    }

    prove parts[..done + 1] == parts[..done] + [parts[done]]
  }

  all
}

// A key's hash is the sum of a term for each of its segments, so omitting one takes a subtraction,
// and each byte is hashed only once. `terms` has a list for each omission.
pub data Hashes { places: List<Place>, sums: List<u64>, terms: List<List<u64>> }

// The part is expected to have about `size` leftovers.
pub simd fn hash_part(
  leftovers: Leftovers,
  part: Part,
  size: Size,
  field_count: Size,
  omissions: [Fields],
) -> Hashes {
  claim every place: Place {
    result.places.count_of(place) <= leftovers.count_in(part, place)
  }

  var hashes = Hashes { places: [], sums: [], terms: List.filled(omissions.size, []) }
  hashes.places.reserve(size)
  hashes.sums.reserve(size)
  for edit terms in hashes.terms { terms.reserve(size) }

  var segments = Segments.new(field_count, omissions), cursor = leftovers.start_of(part)
  loop {
    invariant every place: Place {
      hashes.places.count_of(place) <= leftovers.count_before(part, cursor, place)
    }

    leftovers.list_next(part, keys_per_step, edit cursor, edit hashes.places)
    if hashes.places.size == hashes.sums.size { return hashes }
    hashes.catch_up(leftovers, edit segments)
  }
}

// Hashes the places that have no sum yet.
simd fn Hashes.catch_up(edit self, leftovers: Leftovers, edit segments: Segments) {
  keys = @places[@sums.size..].map(place => leftovers.padded_key(place))
  segments.locate(keys)

  var sums = [u64(0); keys_per_step], terms = [u64(0); keys_per_step]
  for segment in 0..segments.cuts.size - 1 {
    (starts, ends) =
      (segments.offsets[segment][..keys.size], segments.offsets[segment + 1][..keys.size])
    for index, padded_key in keys {
      size = ends[index] - starts[index]
      terms[index] = padded.hash(padded_key, starts[index], size, seed: u64(segment))
    }

    for k in 0..keys_per_step { sums[k] = sums[k] +% terms[k] }
    omission = segments.omitted_by[segment] else continue
    edit list = @terms[omission]
    if list.size == @sums.size {
      list.extend(terms[..keys.size])
    } else {
      for k, edit term in list[@sums.size..] { term = term +% terms[k] }
    }
  }

  @sums.extend(sums[..keys.size])
}

// A segment is a range of fields that are in the same omission, or in none. `cuts` has the first
// field of each, and then the number of fields. `offsets` says where each cut is in a step's keys.
type Segments {
  cuts: List<Size>,
  omitted_by: List<Size?>,
  offsets: List<[Int; keys_per_step]>,
  field_starts: List<Size>,
}

fn Segments.new(field_count: Size, omissions: [Fields]) -> Segments {
  var by_field = List<Size?>.filled(field_count, none)
  for index, fields in omissions {
    for field in fields { by_field[field] = index }
  }

  firsts = key.all_fields(field_count).filter(at => at == 0 or by_field[at] != by_field[at - 1])
  cuts = firsts + [field_count]
  Segments {
    omitted_by: firsts.map(field => by_field[field]),
    offsets: List.filled(cuts.size, [0; keys_per_step]),
    field_starts: List.filled(field_count + 1 + vector, 0),
    cuts,
  }
}

inline fn Segments.locate(edit self, keys: [[u8]]) {
  require keys.size <= keys_per_step

  last = @cuts.size - 1
  var lows = [u64(0); keys_per_step], highs = [u64(0); keys_per_step], longest = 0
  for index, padded_key in keys {
    (lows[index], highs[index]) = (key.ends_at(padded_key, 0), key.ends_at(padded_key, vector))
    @offsets[last][index] = padded_key.size - padding
    longest = max(longest, padded_key.size - padding)
  }

  if longest <= 2 * vector {
    for cut in 1..last { select_all(lows, highs, @cuts[cut], edit @offsets[cut]) }
  } else {
    for index, padded_key in keys {
      locate_fields(padded_key, edit @field_starts)
      for cut in 1..last { @offsets[cut][index] = @field_starts[@cuts[cut]] }
    }
  }
}

inline fn select_all(
  lows: [u64; keys_per_step],
  highs: [u64; keys_per_step],
  count: Size,
  edit offsets: [Int; keys_per_step],
) {
  for first in 0..keys_per_step by 8 {
    var row = [0; 8]
    for k in 0..8 {
      row[k] = after_set_bits(lows[first + k], highs[first + k], count)
    }

    offsets[first..first + 8].copy_from(row)
  }
}

// Returns the position just after the first so many set bits of 128, by a binary search that a
// vector can do for several masks at once.
inline fn after_set_bits(low: u64, high: u64, count: Size) -> Int {
  is_high = count > low.count_ones()
  var bits = if is_high { high } else { low }, position = if is_high { 65 } else { 1 }
  var rest = if is_high { count - low.count_ones() } else { count }
  for step in 0..6 {
    half = 32 >> step
    below = (bits & ((u64(1) << half) - 1)).count_ones()
    is_above = rest > below
    bits = if is_above { bits >> half } else { bits }
    position += if is_above { half } else { 0 }
    rest -= if is_above { below } else { 0 }
  }

  position
}

// This may write nonsense after the last start.
inline fn locate_fields(padded_key: [u8], edit starts: [Size]) {
  size = padded_key.size - padding
  starts[0] = 0
  var count = 1
  for at in 0..size by vector {
    ends = key.ends_at(padded_key, at) & (~u64(0) >> max(at + vector - size, 0))
    tile.locate(ends, at + 1, edit starts[count..count + vector])
    count += ends.count_ones()
  }
}

fn deal_each(hashes: Hashes, bin_count: Size, place_mask: u64) -> List<Dealt> {
  proved require (place_mask & (place_mask +% 1)) == 0
  proved require every place in hashes.places { place <= place_mask }
  claim every one in result {
    every place: Place {
      marked(one.marks, place_mask, place) == hashes.places.count_of(place)
    }
  }

  hashes.terms.map(terms => deal(hashes, terms, bin_count, place_mask))
}

fn deal(hashes: Hashes, terms: [u64], bin_count: Size, place_mask: u64) -> Dealt {
  proved require (place_mask & (place_mask +% 1)) == 0
  proved require every place in hashes.places { place <= place_mask }
  claim every place: Place {
    marked(result.marks, place_mask, place) == hashes.places.count_of(place)
  }

  (places, sums) = (hashes.places[..], hashes.sums[..hashes.places.size])

  // Each start is first stored one entry late, and reaches the next one's as its marks are stored.
  var starts = List<Size>.filled(2 * bin_count + 2, 0)
  bin_mask = u64(bin_count - 1)
  spec indexes = range_list(0, places.size)
  spec omitted = indexes.map(index => sums[index] -% (terms.get(index) else 0))
  spec digits =
    indexes.map(index => 2 * Int(omitted[index] & bin_mask) + Int(is_new(places[index])))
  spec items = indexes.map(index => (omitted[index] & ~place_mask) | u64(places[index]))
  for index, place in places {
    invariant every at in 0..starts.size { starts[at] == digits[..index].count_of(at - 2) }

    starts[2 * Int((sums[index] -% terms[index]) & bin_mask) + Int(is_new(place)) + 2] += 1
  }

  for index in 1..starts.size {
    invariant every at in 0..index { starts[at] == count_below(digits, at - 1) }
    invariant every at in index..starts.size { starts[at] == digits.count_of(at - 2) }

    proof counting.counts_accumulate(digits, index - 2)
    starts[index] += starts[index - 1]
  }

  var marks = List.filled(places.size, u64(0))
  proof counting.placing_starts(items, digits, marks)
  for index, place in places {
    invariant every at in 0..starts.size { starts[at] == next_position(digits, index, at - 1) }
    invariant are_placed(items, digits, index, marks)

    spec before = marks
    hash = sums[index] -% terms[index]
    edit next = starts[2 * Int(hash & bin_mask) + Int(is_new(place)) + 1]
    marks[next] = (hash & ~place_mask) | u64(place)
    next += 1
    proof counting.item_is_placed(items, digits, index, before, marks)
  }

  proof counting.placing_ends(items, digits, marks)
  proof order_is_ignored(marks, items, place_mask)
  prove every index in 0..places.size { place_in(items[index], place_mask) == places[index] }
  prove items.map(mark => place_in(mark, place_mask)) == places
  Dealt { marks, starts }
}

// Returns a bin's leftovers that share a hash with one from the other side, and now and then some
// that don't. They come in runs, each with the old leftovers of one hash and then the new ones.
pub fn Rehashed.runs(self, bin: Size) -> List<Place> {
  claim @has_in_bin(bin, result)
  claim result.is_empty() or (not is_new(result[0]) and is_new(result[result.size - 1]))

  var olds = @gather(2 * bin), news = @gather(2 * bin + 1)
  if olds.is_empty() or news.is_empty() { return [] }

  // With this many bits of each hash, few pairs are left that agree by chance.
  bits = min(max(olds.size, news.size).bit_width() + 6, @place_mask.leading_zeros())
  spec gathered = (olds, news)
  sieve(edit news, olds, bits)
  sieve(edit olds, news, bits)
  proof fewer_marks(olds, gathered.0, @place_mask)
  proof fewer_marks(news, gathered.1, @place_mask)

  var marks = olds + news, runs = List<Place>(), start = 0
  shift = max(64 - marks.size.bit_width() - 10, @place_mask.bit_width())
  sort_by_top_bits(edit marks, shift)
  while start < marks.size {
    invariant 0 <= start <= marks.size
    invariant every place: Place {
      runs.count_of(place) <= marked(marks[..start], @place_mask, place)
    }

    var end = start + 1
    while end < marks.size and (marks[end] >> shift) == (marks[start] >> shift) { end += 1 }
    prove marks[..end] == marks[..start] + marks[start..end]
    spec before = runs
    if not is_new(Int(marks[start] & @place_mask)) and is_new(Int(marks[end - 1] & @place_mask)) {
      for done, mark in marks[start..end] {
        invariant runs
          == before + marks[start..start + done].map(earlier => place_in(earlier, @place_mask))

        runs.push(Int(mark & @place_mask))
      }
    }

    start = end
  }

  runs
}

// This is stable, and ignores the bits below `shift`. It's twice as fast here as `sort_by_int`.
fn sort_by_top_bits(edit marks: List<u64>, shift: Size) {
  require shift < 64
  claim is_permutation(marks, old marks)

  passes = (64 - shift).ceil_div(min(marks.size.bit_width() + 1, 12))
  digit_bits = (64 - shift).ceil_div(passes)
  digit_mask = (u64(1) << digit_bits) - 1
  var sorted = List.filled(marks.size, u64(0))
  for low_bit in shift..64 by digit_bits {
    spec digits = marks.map(mark => Int((mark >> low_bit) & digit_mask))
    var next = List.filled(1 << digit_bits, 0), total = 0
    for done, mark in marks {
      invariant every digit in 0..next.size { next[digit] == digits[..done].count_of(digit) }

      next[Int((mark >> low_bit) & digit_mask)] += 1
    }

    for done, edit count in next {
      invariant total == count_below(digits, done)
      invariant every digit in 0..done { next[digit] == count_below(digits, digit) }

      proof counting.counts_accumulate(digits, done)
      total += replace(edit count, total)
    }

    proof counting.placing_starts(marks, digits, sorted)
    for done, mark in marks {
      invariant every digit in 0..next.size { next[digit] == next_position(digits, done, digit) }
      invariant are_placed(marks, digits, done, sorted)

      spec before = sorted
      edit at = next[Int((mark >> low_bit) & digit_mask)]
      sorted[at] = mark
      at += 1
      proof counting.item_is_placed(marks, digits, done, before, sorted)
    }

    proof counting.placing_ends(marks, digits, sorted)
    swap(edit marks, edit sorted)
  }
}

fn Rehashed.gather(self, index: Size) -> List<u64> {
  claim every place: Place {
    marked(result, @place_mask, place)
      == @count_before(index + 1, place) - @count_before(index, place)
  }

  var marks = List<u64>()
  for at, part in @parts {
    invariant every place: Place {
      marked(marks, @place_mask, place)
          + @parts[..at].sum(done => marked(done.before(index), @place_mask, place))
        == @parts[..at].sum(done => marked(done.before(index + 1), @place_mask, place))
    }

    if @parts.get(at + 8) is some(later) { later.starts.prefetch(index) }
    if @parts.get(at + 4) is some(later) {
      for mark in later.starts[index]..later.starts[index + 1] by 8 { later.marks.prefetch(mark) }
    }

    marks.extend(part.marks[part.starts[index]..part.starts[index + 1]])
  }

  marks
}

// Keeps the marks whose top bits are those of one of the others.
pub fn sieve(edit marks: List<u64>, others: [u64], bits: Size) {
  require 6 <= bits < 64
  claim every mark: u64 { marks.count_of(mark) <= (old marks).count_of(mark) }

  var seen = List.filled(1 << (bits - 6), u64(0)), kept = 0
  for other in others {
    top = Int(other >> (64 - bits))
    seen[top >> 6] |= u64(1) << (top & 63)
  }

  for index in 0..marks.size {
    invariant 0 <= kept <= index and marks[index..] == (old marks)[index..]
    invariant every one: u64 {
      marks[..kept].count_of(one) <= (old marks)[..index].count_of(one)
    }

    spec before = marks[..kept]
    mark = marks[index]
    top = Int(mark >> (64 - bits))
    marks[kept] = mark
    prove marks[..kept] == before and marks[..kept + 1] == before + [mark]
    kept += Int((seen[top >> 6] >> (top & 63)) & 1)
  }

  marks.truncate(kept)
}
