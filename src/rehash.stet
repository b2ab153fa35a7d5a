// Finds the old and new leftovers whose hashes become equal when some fields are omitted.
//
// One pass over the keys deals their hashes into bins, and then each bin is searched by itself,
// within one core's cache.
import parallel
import ./key
import ./leftovers { Leftovers, Part, Place, is_new }
import ./padded { padding, vector }
import ./tile

const leftovers_per_bin = 16 * 1024
const max_bins = 1024
const keys_per_step = 64

// The fields from `first` up to `end`.
pub data Fields { first: Size, end: Size }

pub fn Fields.singles(self) -> List<Fields> {
  List.filled_by(@end - @first, index => Fields { first: @first + index, end: @first + index + 1 })
}

// One part's marks for one omission, in the order of their bins. Each bin has its old marks and
// then its new ones. A mark is a place, under as much of its hash as fits.
data Dealt { marks: List<u64>, starts: List<Size> }

// The hashes of some leftovers, with one range of fields omitted.
pub type Rehashed { pub readonly bin_count: Size, place_mask: u64, parts: List<Dealt> }

// Rehashes `size` leftovers once for each omission. Each has to begin where the one before ends.
pub fn run(
  leftovers: Leftovers,
  parts: [Part],
  size: Size,
  field_count: Size,
  omissions: [Fields],
) -> List<Rehashed> {
  bin_count = min(1 << (size / leftovers_per_bin).bit_width(), max_bins)
  place_mask = leftovers.place_mask()
  dealt = parallel.map(parts, part => {
    hashes = hash_part(leftovers, part, size / parts.size * 5 / 4, field_count, omissions)
    hashes.terms.map(terms => deal(hashes, terms, bin_count, place_mask))
  })

  var all = List.filled(omissions.size, Rehashed { bin_count, place_mask, parts: [] })
  for part in take dealt {
    for index, marks in take part { all[index].parts.push(marks) }
  }

  all
}

// A key's hash is the sum of a term for each of its segments, so omitting one takes a subtraction,
// and each byte is hashed only once. `terms` has a list for each omission.
pub data Hashes { places: List<Place>, sums: List<u64>, terms: List<List<u64>> }

// The part is expected to have about `size` leftovers.
pub simd fn hash_part(
  leftovers: Leftovers,
  part: Part,
  size: Size,
  field_count: Size,
  omissions: [Fields],
) -> Hashes {
  claim every place: Place {
    result.places.count_of(place) <= leftovers.count_in(part, place)
  }

  var hashes = Hashes { places: [], sums: [], terms: List.filled(omissions.size, []) }
  hashes.places.reserve(size)
  hashes.sums.reserve(size)
  for edit terms in hashes.terms { terms.reserve(size) }

  var segments = Segments.new(field_count, omissions), cursor = leftovers.start_of(part)
  loop {
    invariant leftovers.is_cursor(part, cursor)
    invariant every place: Place {
      hashes.places.count_of(place) <= leftovers.count_before(part, cursor, place)
    }

    leftovers.list_next(part, keys_per_step, edit cursor, edit hashes.places)
    if hashes.places.size == hashes.sums.size { return hashes }
    hashes.catch_up(leftovers, edit segments)
  }
}

// Hashes the places that have no sum yet.
simd fn Hashes.catch_up(edit self, leftovers: Leftovers, edit segments: Segments) {
  keys = @places[@sums.size..].map(place => leftovers.padded_key(place))
  segments.locate(keys)

  var sums = [u64(0); keys_per_step], terms = [u64(0); keys_per_step]
  for segment in 0..segments.cuts.size - 1 {
    (starts, ends) =
      (segments.offsets[segment][..keys.size], segments.offsets[segment + 1][..keys.size])
    for index, padded_key in keys {
      size = ends[index] - starts[index]
      terms[index] = padded.hash(padded_key, starts[index], size, seed: u64(segment))
    }

    for k in 0..keys_per_step { sums[k] = sums[k] +% terms[k] }
    if edit @terms.get(segment - segments.first_omission) is some(list) {
      list.extend(terms[..keys.size])
    }
  }

  @sums.extend(sums[..keys.size])
}

// The omissions, and any fields before or after them. `cuts` has the first field of each segment,
// and then the number of fields. `offsets` says where each cut is in each key of a step.
type Segments {
  cuts: List<Size>,
  first_omission: Size,
  offsets: List<[Int; keys_per_step]>,
  field_starts: List<Size>,
}

fn Segments.new(field_count: Size, omissions: [Fields]) -> Segments {
  var cuts: List<Size> = [0, omissions[0].first]
  cuts.extend(omissions.map(fields => fields.end))
  cuts.push(field_count)
  cuts.dedup()
  Segments {
    first_omission: Int(omissions[0].first > 0),
    offsets: List.filled(cuts.size, [0; keys_per_step]),
    field_starts: List.filled(field_count + 1 + vector, 0),
    cuts,
  }
}

inline fn Segments.locate(edit self, keys: [[u8]]) {
  require keys.size <= keys_per_step

  last = @cuts.size - 1
  var lows = [u64(0); keys_per_step], highs = [u64(0); keys_per_step], longest = 0
  for index, padded_key in keys {
    (lows[index], highs[index]) = (key.ends_at(padded_key, 0), key.ends_at(padded_key, vector))
    @offsets[last][index] = padded_key.size - padding
    longest = max(longest, padded_key.size - padding)
  }

  if longest <= 2 * vector {
    for cut in 1..last { select_all(lows, highs, @cuts[cut], edit @offsets[cut]) }
  } else {
    for index, padded_key in keys {
      locate_fields(padded_key, edit @field_starts)
      for cut in 1..last { @offsets[cut][index] = @field_starts[@cuts[cut]] }
    }
  }
}

inline fn select_all(
  lows: [u64; keys_per_step],
  highs: [u64; keys_per_step],
  count: Size,
  edit offsets: [Int; keys_per_step],
) {
  for first in 0..keys_per_step by 8 {
    var row = [0; 8]
    for k in 0..8 {
      row[k] = after_set_bits(lows[first + k], highs[first + k], count)
    }

    offsets[first..first + 8].copy_from(row)
  }
}

// Returns the position just after the first so many set bits of 128, by a binary search that a
// vector can do for several masks at once.
inline fn after_set_bits(low: u64, high: u64, count: Size) -> Int {
  is_high = count > low.count_ones()
  var bits = if is_high { high } else { low }, position = if is_high { 65 } else { 1 }
  var rest = if is_high { count - low.count_ones() } else { count }
  for step in 0..6 {
    half = 32 >> step
    below = (bits & ((u64(1) << half) - 1)).count_ones()
    is_above = rest > below
    bits = if is_above { bits >> half } else { bits }
    position += if is_above { half } else { 0 }
    rest -= if is_above { below } else { 0 }
  }

  position
}

// This may write nonsense after the last start.
inline fn locate_fields(padded_key: [u8], edit starts: [Size]) {
  size = padded_key.size - padding
  starts[0] = 0
  var count = 1
  for at in 0..size by vector {
    ends = key.ends_at(padded_key, at) & (~u64(0) >> max(at + vector - size, 0))
    tile.locate(ends, at + 1, edit starts[count..count + vector])
    count += ends.count_ones()
  }
}

fn deal(hashes: Hashes, terms: [u64], bin_count: Size, place_mask: u64) -> Dealt {
  (places, sums) = (hashes.places[..], hashes.sums[..hashes.places.size])

  // Each start is first stored one entry late, and reaches the next one's as its marks are stored.
  var starts = List<Size>.filled(2 * bin_count + 2, 0)
  bin_mask = u64(bin_count - 1)
  for index, place in places {
    starts[2 * Int((sums[index] -% terms[index]) & bin_mask) + Int(is_new(place)) + 2] += 1
  }

  for index in 1..starts.size { starts[index] += starts[index - 1] }

  var marks = List.filled(places.size, u64(0))
  for index, place in places {
    hash = sums[index] -% terms[index]
    edit next = starts[2 * Int(hash & bin_mask) + Int(is_new(place)) + 1]
    marks[next] = (hash & ~place_mask) | u64(place)
    next += 1
  }

  Dealt { marks, starts }
}

// Returns a bin's leftovers that share a hash with one from the other side, and now and then some
// that don't. They come in runs, each with the old leftovers of one hash and then the new ones.
pub fn Rehashed.runs(self, bin: Size) -> List<Place> {
  var olds = @gather(2 * bin), news = @gather(2 * bin + 1)
  if olds.is_empty() or news.is_empty() { return [] }

  // With this many bits of each hash, few pairs are left that agree by chance.
  bits = min(max(olds.size, news.size).bit_width() + 6, @place_mask.leading_zeros())
  sieve(edit news, olds, bits)
  sieve(edit olds, news, bits)

  var marks = olds + news, runs = List<Place>(), start = 0
  shift = max(64 - marks.size.bit_width() - 10, @place_mask.bit_width())
  sort_by_top_bits(edit marks, shift)
  while start < marks.size {
    var end = start + 1
    while end < marks.size and (marks[end] >> shift) == (marks[start] >> shift) { end += 1 }
    if not is_new(Int(marks[start] & @place_mask)) and is_new(Int(marks[end - 1] & @place_mask)) {
      for mark in marks[start..end] { runs.push(Int(mark & @place_mask)) }
    }

    start = end
  }

  runs
}

// This is stable, and ignores the bits below `shift`. It's twice as fast here as `sort_by_int`.
fn sort_by_top_bits(edit marks: List<u64>, shift: Size) {
  require shift < 64

  passes = (64 - shift).ceil_div(min(marks.size.bit_width() + 1, 12))
  digit_bits = (64 - shift).ceil_div(passes)
  digit_mask = (u64(1) << digit_bits) - 1
  var sorted = List.filled(marks.size, u64(0))
  for low_bit in shift..64 by digit_bits {
    var next = List.filled(1 << digit_bits, 0), total = 0
    for mark in marks { next[Int((mark >> low_bit) & digit_mask)] += 1 }
    for edit count in next { total += replace(edit count, total) }
    for mark in marks {
      edit at = next[Int((mark >> low_bit) & digit_mask)]
      sorted[at] = mark
      at += 1
    }

    swap(edit marks, edit sorted)
  }
}

fn Rehashed.gather(self, index: Size) -> List<u64> {
  var marks = List<u64>()
  for at, part in @parts {
    if @parts.get(at + 8) is some(later) { later.starts.prefetch(index) }
    if @parts.get(at + 4) is some(later) {
      for mark in later.starts[index]..later.starts[index + 1] by 8 { later.marks.prefetch(mark) }
    }

    marks.extend(part.marks[part.starts[index]..part.starts[index + 1]])
  }

  marks
}

// Keeps the marks whose top bits are those of one of the others.
pub fn sieve(edit marks: List<u64>, others: [u64], bits: Size) {
  require 6 <= bits < 64

  var seen = List.filled(1 << (bits - 6), u64(0)), kept = 0
  for other in others {
    top = Int(other >> (64 - bits))
    seen[top >> 6] |= u64(1) << (top & 63)
  }

  for index in 0..marks.size {
    mark = marks[index]
    top = Int(mark >> (64 - bits))
    marks[kept] = mark
    kept += Int((seen[top >> 6] >> (top & 63)) & 1)
  }

  marks.truncate(kept)
}
