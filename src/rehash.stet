// Finds the old and new leftovers whose hashes become equal when some fields are omitted.
//
// One pass over the keys deals their hashes into bins, and then each bin is searched by itself,
// within one core's cache.
import masks { bitmask_x64 }
import parallel
import ./key
import ./leftovers { Leftovers, Part, Place, is_new }
import ./padded { padding, vector }
import ./tile

const leftovers_per_bin = 16 * 1024
const max_bins = 1024
const keys_per_step = 64

// The fields from `first` up to `end`.
pub data Fields { first: Size, end: Size }

pub fn Fields.singles(self) -> List<Fields> {
  List.filled_by(@end - @first, index => Fields { first: @first + index, end: @first + index + 1 })
}

// One part's marks for one omission, in the order of their bins. Each bin has its old marks and
// then its new ones. A mark is a place, under as much of its hash as fits.
data Dealt { marks: List<u64>, starts: List<Size> }

// The hashes of some leftovers, with one range of fields omitted.
pub type Rehashed { pub readonly bin_count: Size, place_mask: u64, parts: List<Dealt> }

// Rehashes `size` leftovers once for each omission. Each has to begin where the one before ends.
pub fn run(
  leftovers: Leftovers,
  parts: [Part],
  size: Size,
  field_count: Size,
  omissions: [Fields],
) -> List<Rehashed> {
  bin_count = min(1 << (size / leftovers_per_bin).bit_width(), max_bins)
  place_mask = leftovers.place_mask()
  dealt = parallel.map(parts, part => {
    hashes = hash_part(leftovers, part, field_count, omissions)
    hashes.terms.map(terms => deal(hashes, terms, bin_count, place_mask))
  })

  var all = List.filled(omissions.size, Rehashed { bin_count, place_mask, parts: [] })
  for part in take dealt {
    for index, marks in take part { all[index].parts.push(marks) }
  }

  all
}

// A key's hash is the sum of a term for each of its segments, so omitting one takes a subtraction,
// and each byte is hashed only once. `terms` has a list for each omission.
pub data Hashes { places: List<Place>, sums: List<u64>, terms: List<List<u64>> }

pub simd fn hash_part(
  leftovers: Leftovers,
  part: Part,
  field_count: Size,
  omissions: [Fields],
) -> Hashes {
  before = Fields { first: 0, end: omissions[0].first }
  after = Fields { first: omissions[omissions.size - 1].end, end: field_count }
  segments = omissions + [before, after].filter(fields => fields.first < fields.end)
  var hashes = Hashes { places: [], sums: [], terms: List.filled(omissions.size, []) }
  var starts = List<Size>.filled(keys_per_step * (field_count + 1) + vector, 0)
  leftovers.each_in(part, place => {
    hashes.places.push(place)
    if hashes.places.size % keys_per_step == 0 {
      hashes.catch_up(leftovers, field_count, segments, edit starts)
    }
  })

  hashes.catch_up(leftovers, field_count, segments, edit starts)
  hashes
}

// Hashes the places that have no sum yet. `starts` is room for where each one's fields start.
simd fn Hashes.catch_up(
  edit self,
  leftovers: Leftovers,
  field_count: Size,
  segments: [Fields],
  edit starts: [Size],
) {
  keys = @places[@sums.size..].map(place => leftovers.padded_key(place))
  stride = field_count + 1
  for index, padded_key in keys { locate_fields(padded_key, edit starts[index * stride..]) }

  var sums = [u64(0); keys_per_step], terms = [u64(0); keys_per_step]
  for segment, fields in segments {
    for index, padded_key in keys {
      (start, end) = (starts[index * stride + fields.first], starts[index * stride + fields.end])
      terms[index] = padded.hash(padded_key, start, end - start, seed: u64(fields.first))
    }

    for k in 0..keys_per_step { sums[k] = sums[k] +% terms[k] }
    if segment < @terms.size { @terms[segment].extend(terms[..keys.size]) }
  }

  @sums.extend(sums[..keys.size])
}

// This may write nonsense after the last start.
inline fn locate_fields(padded_key: [u8], edit starts: [Size]) {
  size = padded_key.size - padding
  starts[0] = 0
  var count = 1
  for at in 0..size by vector {
    bytes = padded.load(padded_key, at)
    ends = bitmask_x64(k => bytes[k] == key.terminator) & (~u64(0) >> max(at + vector - size, 0))
    tile.locate(ends, at + 1, edit starts[count..count + vector])
    count += ends.count_ones()
  }
}

fn deal(hashes: Hashes, terms: [u64], bin_count: Size, place_mask: u64) -> Dealt {
  (places, sums) = (hashes.places[..], hashes.sums[..hashes.places.size])

  // Each start is first stored one entry late, and reaches the next one's as its marks are stored.
  var starts = List<Size>.filled(2 * bin_count + 2, 0)
  bin_mask = u64(bin_count - 1)
  for index, place in places {
    starts[2 * Int((sums[index] -% terms[index]) & bin_mask) + Int(is_new(place)) + 2] += 1
  }

  for index in 1..starts.size { starts[index] += starts[index - 1] }

  var marks = List.filled(places.size, u64(0))
  for index, place in places {
    hash = sums[index] -% terms[index]
    edit next = starts[2 * Int(hash & bin_mask) + Int(is_new(place)) + 1]
    marks[next] = (hash & ~place_mask) | u64(place)
    next += 1
  }

  Dealt { marks, starts }
}

// Returns a bin's leftovers that share a hash with one from the other side, and now and then some
// that don't. They come in runs, each with the old leftovers of one hash and then the new ones.
pub fn Rehashed.runs(self, bin: Size) -> List<Place> {
  var olds = @gather(2 * bin), news = @gather(2 * bin + 1)
  if olds.is_empty() or news.is_empty() { return [] }

  // With this many bits of each hash, few pairs are left that agree by chance.
  bits = min(max(olds.size, news.size).bit_width() + 6, @place_mask.leading_zeros())
  sieve(edit news, olds, bits)
  sieve(edit olds, news, bits)

  var marks = olds + news, runs = List<Place>(), start = 0
  shift = max(64 - bits - 10, @place_mask.bit_width())
  marks.sort_by_int(mark => Int(mark >> shift))
  while start < marks.size {
    var end = start + 1
    while end < marks.size and (marks[end] >> shift) == (marks[start] >> shift) { end += 1 }
    if not is_new(Int(marks[start] & @place_mask)) and is_new(Int(marks[end - 1] & @place_mask)) {
      for mark in marks[start..end] { runs.push(Int(mark & @place_mask)) }
    }

    start = end
  }

  runs
}

fn Rehashed.gather(self, index: Size) -> List<u64> {
  var marks = List<u64>()
  for at, part in @parts {
    if @parts.get(at + 8) is some(later) { later.starts.prefetch(index) }
    if @parts.get(at + 4) is some(later) {
      for mark in later.starts[index]..later.starts[index + 1] by 8 { later.marks.prefetch(mark) }
    }

    marks.extend(part.marks[part.starts[index]..part.starts[index + 1]])
  }

  marks
}

// Keeps the marks whose top bits are those of one of the others.
pub fn sieve(edit marks: List<u64>, others: [u64], bits: Size) {
  require 6 <= bits < 64

  var seen = List.filled(1 << (bits - 6), u64(0)), kept = 0
  for other in others {
    top = Int(other >> (64 - bits))
    seen[top >> 6] |= u64(1) << (top & 63)
  }

  for index in 0..marks.size {
    mark = marks[index]
    top = Int(mark >> (64 - bits))
    marks[kept] = mark
    kept += Int((seen[top >> 6] >> (top & 63)) & 1)
  }

  marks.truncate(kept)
}
