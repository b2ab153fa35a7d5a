// The same piece of each of a tile's records, such as a run of fields or the start of a number.
// Each operation is a short loop over all of them, whose passes a processor can overlap.

import masks { bitmask_x64, first_set_bit }
import ./decimals { is_numeral, parts_of, spells }
import ./key
import ./normalize { Normalization }
import ./numeral { Classes }
import ./padded { padding, vector }

// These are offsets in a tile's text. The lists are separate so that loops can be vectorized.
pub type Pieces { starts: List<Int> = [], pub readonly sizes: List<Int> = [] }

spec fn run_of(text: [u8], start: Int, size: Int) -> List<u8> {
  if 0 <= start and 0 <= size and start + size <= text.size {
    text[start..start + size]
  } else {
    []
  }
}

pub spec fn Pieces.value(self, text: [u8], index: Int) -> List<u8> {
  run_of(text, @starts.get(index) else 0, @sizes.get(index) else 0)
}

// The pieces are in the text, and none reaches past `end`.
pub spec fn Pieces.end_by(self, text: [u8], end: Int) -> Bool {
  @starts.size == @sizes.size and end <= text.size and every index, start in @starts {
    0 <= start and 0 <= @sizes[index] and start + @sizes[index] <= end
  }
}

// `out` is a value's form under a rule for numbers, once it has been trimmed.
spec fn is_number_form(out: [u8], value: [u8], rule: Normalization) -> Bool {
  if is_numeral(value) {
    spells(out, parts_of(value), rule.places)
  } else {
    rule.ignores_case or out == value
  }
}

// Values that have to be rewritten go after the rows in a tile's text, from `end` on.
pub data Spare {
  end: Size = 0,
  value: List<u8> = [],
  classes: Classes = Classes.new(),
  kept: List<Int> = [],
}

pub fn Pieces.new() -> Pieces { Pieces {} }

// What's already in the list stays, which saves filling it for each tile.
pub inline fn resize<T: Plain>(edit list: List<T>, size: Size, filler: T) {
  list.grow_to(size, filler)
  list.truncate(size)
}

// Takes the columns from `first` up to `end`. `rows` has the index of each one's first field.
pub fn Pieces.cut(edit self, field_starts: [Size], rows: [Size], first: Size, end: Size) {
  require first < end

  resize(edit @starts, rows.size, 0)
  resize(edit @sizes, rows.size, 0)
  if rows.is_empty() { return }

  edit starts = @starts[..rows.size]
  edit sizes = @sizes[..rows.size]
  ends = field_starts[end..]
  firsts = field_starts[first..first + ends.size]
  for index, row in rows {
    starts[index] = firsts[row]
    sizes[index] = ends[row] - 1 - firsts[row]
  }
}

pub fn Pieces.drop_returns(edit self, text: [u8]) {
  for index, edit size in @sizes {
    if size > 0 { size -= Int(text[@starts[index] + size - 1] == '\r') }
  }
}

// Returns how many were quoted.
pub fn Pieces.unquote(edit self, text: [u8]) -> Size {
  edit sizes = @sizes[..@starts.size]
  var count = 0
  for index, edit start in @starts {
    quotes = Int(text[start] == '"')
    start += quotes
    sizes[index] -= 2 * quotes
    count += quotes
  }

  count
}

pub fn Pieces.trim(edit self, text: [u8]) {
  for index, edit start in @starts {
    var end = start + @sizes[index]
    while start < end and text[start].is_space() { start += 1 }
    while start < end and text[end - 1].is_space() { end -= 1 }
    @sizes[index] = end - start
  }
}

pub simd fn Pieces.spell_numbers(
  edit self,
  rule: Normalization,
  edit text: List<u8>,
  edit spare: Spare,
) {
  require @starts.size == @sizes.size
  spec is_ready = rule.is_number
    and (old self).end_by(old text, old spare.end)
    and every index in 0..old @sizes.size {
      value = (old self).value(old text, index)
      not rule.trims or value.trim() == value
    }

  // Each number gets its one spelling, whether it goes the short way or the long way.
  claim if is_ready {
    @end_by(text, spare.end) and every index in 0..@sizes.size {
      is_number_form(@value(text, index), (old self).value(old text, index), rule)
    }
  }

  spare.classes.read(text, @starts)
  spare.kept.grow_to(@sizes.size, 0)
  are_all_short = spare.classes.shorten(@sizes, rule.places, edit spare.kept[..@sizes.size])
  spec all_kept = spare.kept
  prove every index in 0..@sizes.size {
    (all_kept[index] == 0 and not are_all_short)
      or (0 < all_kept[index] <= @sizes[index]
        and is_number_form(
          run_of(text, @starts[index], all_kept[index]),
          @value(text, index),
          rule,
        ))
  } by {
    spec window = spare.classes.windows[index]
    if all_kept[index] != 0 {
      prove window[..@sizes[index]] == @value(text, index)
      prove window[..all_kept[index]] == run_of(text, @starts[index], all_kept[index])
    }
  }

  if are_all_short {
    @sizes[..].copy_from(spare.kept[..@sizes.size])
    return
  }

  for index in 0..@sizes.size {
    invariant spare.kept == all_kept and @sizes.size == old @sizes.size
    invariant if is_ready {
      @end_by(text, spare.end)
        and (every done in 0..index {
          is_number_form(@value(text, done), (old self).value(old text, done), rule)
        })
        and every later in index..@sizes.size {
          @value(text, later) == (old self).value(old text, later)
        }
    }

    kept = spare.kept[index]
    prove if is_ready and kept > 0 {
      run_of(text, @starts[index], kept) == (old self).value(old text, index)[..kept]
        and run_of(text, @starts[index], kept) == run_of(old text, (old @starts)[index], kept)
    }

    if kept > 0 { @sizes[index] = kept } else { @rewrite(index, rule, edit text, edit spare) }
  }
}

pub simd fn Pieces.fold_case(
  edit self,
  rule: Normalization,
  edit text: List<u8>,
  edit spare: Spare,
) {
  var index = 0
  loop {
    text.grow_to(spare.end + vector * (@sizes.size - index) + padding, 0)
    index += fold_ascii(edit text, edit @starts[index..], @sizes[index..], edit spare.end)
    if index == @sizes.size { return }
    @rewrite(index, rule, edit text, edit spare)
    index += 1
  }
}

// Returns how many pieces it could do.
inline fn fold_ascii(edit text: [u8], edit starts: [Int], sizes: [Int], edit end: Size) -> Size {
  require sizes.size == starts.size

  for index, edit start in starts {
    var bytes = padded.load(text, start)
    if sizes[index] > first_set_bit(bitmask_x64(k => bytes[k] >= 0x80)) { return index }
    for k in 0..vector {
      bytes[k] |= if (bytes[k] -% 'A') < 26 { 0x20 } else { 0 }
    }

    text[end..end + vector].copy_from(bytes)
    start = end
    end += sizes[index]
  }

  starts.size
}

pub fn Pieces.escape(edit self, edit text: List<u8>, edit spare: Spare) {
  claim if (old self).end_by(old text, old spare.end) {
    @end_by(text, spare.end) and every index in 0..@sizes.size {
      @value(text, index) == key.escaped((old self).value(old text, index))
    }
  }

  for index in 0..@sizes.size {
    invariant if (old self).end_by(old text, old spare.end) {
      @end_by(text, spare.end)
        and (every done in 0..index {
          @value(text, done) == key.escaped((old self).value(old text, done))
        })
        and every later in index..@sizes.size {
          @value(text, later) == (old self).value(old text, later)
        }
    }

    value = text[@starts[index]..@starts[index] + @sizes[index]]
    if value.all(byte => byte > key.escape) { continue }
    key.escape_value(value, edit spare.value)
    @move_to_spare(index, edit text, edit spare)
  }
}

fn Pieces.rewrite(
  edit self,
  index: Size,
  rule: Normalization,
  edit text: List<u8>,
  edit spare: Spare,
) {
  rule.apply(text[@starts[index]..@starts[index] + @sizes[index]], edit spare.value)
  @move_to_spare(index, edit text, edit spare)
}

fn Pieces.move_to_spare(edit self, index: Size, edit text: List<u8>, edit spare: Spare) {
  claim @sizes.size == old @sizes.size and spare.kept == old spare.kept
  claim if (old self).end_by(old text, old spare.end) {
    @end_by(text, spare.end) and every other in 0..@sizes.size {
      @value(text, other)
        == if other == index { old spare.value } else { (old self).value(old text, other) }
    }
  }

  (@starts[index], @sizes[index]) = (spare.end, spare.value.size)
  spare.end += spare.value.size
  text.grow_to(spare.end + padding, 0)
  text[@starts[index]..spare.end].copy_from(spare.value)
}

// Each key has room for its piece, and for what a copy may overwrite, before the next one starts.
pub spec fn Pieces.fit(self, text: [u8], keys: [u8], key_starts: [Int], key_ends: [Int]) -> Bool {
  @end_by(text, text.size)
    and key_starts.size == @sizes.size
    and key_ends.size == @sizes.size
    and (every index in 0..@sizes.size { 0 <= key_starts[index] <= key_ends[index] <= keys.size })
    and every later in 0..@sizes.size {
      every index in 0..later {
        key_ends[index] + @sizes[index] + padding < key_starts[later]
      }
    }
}

// Some keys as they're being made. Each goes from its start to its end.
pub spec data Laid { bytes: List<u8>, starts: List<Int>, ends: List<Int> }

pub spec fn Laid.key(self, index: Int) -> List<u8> {
  start = @starts.get(index) else 0
  run_of(@bytes, start, (@ends.get(index) else 0) - start)
}

// The first so many keys have gained their piece and a terminator, and the others are as they were.
pub spec fn Pieces.are_appended(self, text: [u8], before: Laid, after: Laid, count: Int) -> Bool {
  after.bytes.size == before.bytes.size
    and before.ends.size == @sizes.size
    and after.ends.size == @sizes.size
    and every index in 0..@sizes.size {
      if index < count {
        after.ends[index] == before.ends[index] + @sizes[index] + 1
          and after.ends[index] <= after.bytes.size
          and after.key(index) == before.key(index) + @value(text, index) + [key.terminator]
      } else {
        after.ends[index] == before.ends[index] and after.key(index) == before.key(index)
      }
    }
}

// Adds each piece and a terminator to its key, and moves that key's end past them. This may
// overwrite a vector's worth after each.
pub simd fn Pieces.append(
  self,
  text: [u8],
  edit keys: [u8],
  edit key_ends: [Int],
  key_starts: ProofOnly<List<Int>>,
) {
  spec first = Laid { bytes: old keys, starts: key_starts, ends: old key_ends }
  spec do_fit = @fit(text, old keys, key_starts, old key_ends)
  claim if do_fit {
    @are_appended(text, first, Laid { ..first, bytes: keys, ends: key_ends }, @sizes.size)
  }

  var any_size = 0
  for done, size in @sizes {
    invariant if do_fit {
      any_size >= 0 and every earlier in 0..done { @sizes[earlier] <= any_size }
    }

    any_size |= size
  }

  // A smaller vector is less often split between two cache lines.
  if any_size < 16 {
    @append_short<16>(text, edit keys, edit key_ends, key_starts)
  } else if any_size < 32 {
    @append_short<32>(text, edit keys, edit key_ends, key_starts)
  } else if any_size < 64 {
    @append_short<64>(text, edit keys, edit key_ends, key_starts)
  } else {
    for index in 0..key_ends.size {
      invariant if do_fit {
        @are_appended(text, first, Laid { ..first, bytes: keys, ends: key_ends }, index)
      }

      (start, size, end) = (@starts[index], @sizes[index], key_ends[index])
      padded.copy_over(text, start, size, edit keys, end)
      keys[end + size] = key.terminator
      key_ends[index] = end + size + 1
    }
  }
}

inline fn Pieces.append_short<n>(
  self,
  text: [u8],
  edit keys: [u8],
  edit key_ends: [Int],
  key_starts: ProofOnly<List<Int>>,
) {
  spec first = Laid { bytes: old keys, starts: key_starts, ends: old key_ends }
  spec do_fit = @fit(text, old keys, key_starts, old key_ends) and every size in @sizes { size < n }
  claim if do_fit {
    @are_appended(text, first, Laid { ..first, bytes: keys, ends: key_ends }, @sizes.size)
  }

  (starts, sizes) = (@starts[..key_ends.size], @sizes[..key_ends.size])
  for index in 0..key_ends.size {
    invariant if do_fit {
      @are_appended(text, first, Laid { ..first, bytes: keys, ends: key_ends }, index)
    }

    (size, end) = (sizes[index], key_ends[index])
    copy_terminated<n>(text[starts[index]..starts[index] + n], size, edit keys[end..end + n])
    key_ends[index] = end + size + 1
  }
}

inline fn copy_terminated<n>(from: [u8], size: Int, edit to: [u8]) {
  require from.size == n, to.size == n
  claim if 0 <= size < n { to[..size] == from[..size] and to[size] == key.terminator }

  var row = [u8(0); n]
  for k in 0..n { row[k] = from[k] }
  for k in 0..n {
    row[k] = if u8(k) == u8.wrap(size) { key.terminator } else { row[k] }
  }

  for k in 0..n { to[k] = row[k] }
}
