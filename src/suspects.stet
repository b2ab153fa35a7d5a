// Finds the sets of several fields that could explain some leftovers, and which leftovers those
// are.
//
// The search takes a family of sets and a run of leftovers, and splits the run by the fields that
// each of the family's branches shares. It goes on with each smaller run, until one side has so
// few leftovers that it can try every pair, or only one set is left.
import parallel
import sorted/numbers
import ./family { Branch, Family }
import ./fingerprints { Fingerprints, Row }
import ./key { Fields }
import ./leeway { Leeway }
import ./leftovers { Leftovers, Place, is_new }

const lookahead = 16

// The rows are positions in the list of places. They're in order, and none comes twice.
pub data Suspects { fields: Fields, rows: List<Row> }

type Found = Map<Fields, List<Row>>

// From the lowest bit up, this has a row, its side, and as much of a hash as fits. So sorting makes
// a run for each hash, with its old rows first.
type Mark = u64

// These only affect the time. A run isn't split if one of its sides has only a `few` rows, which
// can be up to 64.
data Tuning { few: Size = 16, marks_per_part: Size = 2048 }

type Search {
  leftovers: read Leftovers,
  places: [Place],
  prints: Fingerprints,
  tuning: Tuning = Tuning {},
}

// If an old leftover and a new one differ in just `size` fields, and in none of the anchors, both
// are among the suspects of those fields. There may be others too.
pub fn find(leftovers: Leftovers, places: [Place], leeway: Leeway, size: Size) -> List<Suspects> {
  if places.all(place => is_new(place) == is_new(places[0])) { return [] }
  prints = Fingerprints.new(leftovers, places, leeway.field_count)
  in_order(Search { leftovers, places, prints }.run(leeway.anchors, size))
}

fn in_order(take found: Found) -> List<Suspects> {
  var all = List<Suspects>()
  for fields, rows in take found { all.push(Suspects { fields, rows }) }
  all.parallel_each((_, edit one) => {
    parallel.sort_by_int(edit one.rows, row => row)
    one.rows.dedup()
  })

  all
}

fn Search.run(self, anchors: [Size], size: Size) -> Found {
  free = key.all_fields(@prints.field_count).filter(field => not anchors.has(field))
  root = Branch { shared: anchors, family: Family.new(free, size) }
  var found = Found()
  var marks = List.filled_by(@places.size, row => {
    u64(row) | if is_new(@places[row]) { @new_bit() } else { 0 }
  })

  if not root.family.is_empty() { @split(root, edit marks, edit found) }
  found
}

inline fn Search.new_bit(self) -> u64 { u64(1) << @places.size.bit_width() }

inline fn Search.hash_mask(self) -> u64 { ~(2 * @new_bit() - 1) }

inline fn Search.row_of(self, mark: Mark) -> Row { Row(mark & (@new_bit() - 1)) }

// The marks are rehashed and sorted where they are, so a deep search takes no more memory.
fn Search.split(self, branch: Branch, edit marks: [Mark], edit found: Found) {
  part_size = @tuning.marks_per_part
  if marks.size <= part_size {
    @rehash(branch.shared, edit marks)
    numbers.sort_u64s(edit marks)
    @explore_runs(branch.family, edit marks, edit found)
    return
  }

  marks.parallel_chunks(part_size, (_, edit part) => @rehash(branch.shared, edit part))
  parallel.sort_by_int(edit marks, mark => Int.wrap(mark ^ (u64(1) << 63)))

  // Each part has whole runs.
  var bounds: List<Int> = [0], end = 0
  while end < marks.size {
    end = @end_of_run(marks, min(end + part_size, marks.size) - 1)
    bounds.push(end)
  }

  add_all(edit found, parallel.map_parts(edit marks, bounds, (_, edit runs) => {
    var own = Found()
    @explore_runs(branch.family, edit runs, edit own)
    own
  }))
}

fn add_all(edit found: Found, take parts: List<Found>) {
  for part in take parts {
    for fields, rows in take part { found.get_or_insert(fields, []).append(rows) }
  }
}

fn Search.rehash(self, fields: [Size], edit marks: [Mark]) {
  for index in 0..marks.size {
    if marks.get(index + lookahead) is some(later) { @prints.prefetch(@row_of(later)) }
    hash = @prints.hash(@row_of(marks[index]), fields)
    marks[index] = (hash & @hash_mask()) | (marks[index] & ~@hash_mask())
  }
}

inline fn Search.end_of_run(self, marks: [Mark], inside: Size) -> Size {
  var end = inside + 1
  while end < marks.size and ((marks[end] ^ marks[inside]) & @hash_mask()) == 0 { end += 1 }
  end
}

// Explores each run that has both old and new rows.
fn Search.explore_runs(self, family: Family, edit marks: [Mark], edit found: Found) {
  var start = 0
  while start < marks.size {
    end = @end_of_run(marks, start)
    if (marks[start] & @new_bit()) != (marks[end - 1] & @new_bit()) {
      // Runs are mostly short, so this loads as many later rows as it's about to use.
      for later in marks[end..].first_items(lookahead).last_items(end - start) {
        @prints.prefetch(@row_of(later))
      }

      @explore(family, edit marks[start..end], edit found)
    }

    start = end
  }
}

fn Search.explore(self, family: Family, edit run: [Mark], edit found: Found) {
  if family.only_set() is some(fields) {
    found.get_or_insert(fields, []).append(run.map(mark => @row_of(mark)))
    return
  }

  old_count = run.partition_point(mark => (mark & @new_bit()) == 0)
  (olds, news) = (run[..old_count], run[old_count..])
  (fewer, more) = if olds.size < news.size { (olds, news) } else { (news, olds) }
  if fewer.size <= @tuning.few { return @try_pairs(family, fewer, more, edit found) }

  count = run.size.isqrt()
  weights = @prints.weights(@sample(olds, count), @sample(news, count))
  for branch in family.divide(weights) { @split(branch, edit run, edit found) }
}

fn Search.sample(self, marks: [Mark], count: Size) -> List<Row> {
  size = min(count, marks.size)
  List.filled_by(size, index => @row_of(marks[index * (marks.size / size)]))
}

fn Search.try_pairs(self, family: Family, fewer: [Mark], more: [Mark], edit found: Found) {
  part_size = @tuning.marks_per_part
  if more.size <= part_size { return @try_part(family, fewer, more, edit found) }

  add_all(edit found, parallel.filled_by(more.size.ceil_div(part_size), index => {
    var own = Found()
    @try_part(family, fewer, more[index * part_size..].first_items(part_size), edit own)
    own
  }))
}

simd fn Search.try_part(self, family: Family, fewer: [Mark], more: [Mark], edit found: Found) {
  require fewer.size <= 64

  var partners = Map<Fields, u64>()  // for each set, a mask of its suspects among `fewer`
  for index, mark in more {
    if more.get(index + lookahead) is some(later) { @prints.prefetch(@row_of(later)) }
    row = @row_of(mark)
    for at, other in fewer {
      fields = @likely_differences(row, @row_of(other), family.size) else continue
      if not family.has(fields) { continue }

      edit rows = found.get_or_insert(fields, [])
      if rows.last() != row { rows.push(row) }
      partners.get_or_insert(fields, 0) |= u64(1) << at
    }
  }

  for fields, mask in partners {
    edit rows = found.get_or_insert(fields, [])
    for at, other in fewer {
      if ((mask >> at) & 1) == 1 { rows.push(@row_of(other)) }
    }
  }
}

// If two rows differ in just `size` fields, this returns those. It's none for most other rows.
inline fn Search.likely_differences(self, first: Row, second: Row, size: Size) -> Fields? {
  (left, right) = (@prints.of(first), @prints.of(second))
  count = fingerprints.count_differences(left, right)
  if count > size { return none }
  if count == size { return fingerprints.differences(left, right) }

  // Two different values may have the same fingerprint.
  key.differences(@leftovers.get(@places[first]).key, @leftovers.get(@places[second]).key)
}
