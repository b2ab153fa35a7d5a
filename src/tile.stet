// Splits rows into fields, a few kilobytes at a time, so that the text and the positions of its
// fields are still in the nearest cache when keys are made from them.
//
// This is several short loops, since a processor can overlap many passes of those. One loop that
// did it all spent most of its time waiting for each pass's long chain of results.
import masks { bitmask_x64, clear_first_set_bit, first_set_bit }
import ./delimited { Dialect }
import ./key
import ./marks { Marks, before_text, running_parity, window }
import ./padded

// A tile of this size fits in the nearest cache.
pub const min_tile_bytes = 6 * 1024

// This many of a window's fields are located without asking whether there are so many. A few wasted
// stores cost less than a mispredicted branch.
const usual_fields = 10

// The `Marks` of each window, after those of `before_text`. Each kind of mask has its own list, so
// that a loop can take several windows at a time.
data Windows {
  quotes: List<u64> = [],
  quoted: List<u64> = [],
  line_feeds: List<u64> = [],
  returns: List<u64> = [],
  field_ends: List<u64> = [],
  first_quotes: List<u64> = [],  // those that start a field
}

// `needs_escapes` says that some field may have a byte that can't go in a key as it is.
pub data Found {
  size: Size = 0,
  fields: Size = 0,
  quoted_fields: Size = 0,
  lines: Size = 0,
  has_quoted_lines: Bool = false,
  has_returns: Bool = false,
  needs_escapes: Bool = false,
}

// There's something wrong with the quoting or a line ending, which `delimited.measure` can
// describe.
pub data Flawed {}

// `text` is a padded copy of the rows, with a key's terminator after each field. `starts` has the
// offset of each field, and then where one more would start. The last field of a row includes the
// carriage return of a CR LF.
pub type Tile {
  pub text: List<u8> = [],
  pub readonly starts: List<Size> = [],
  pub readonly found: Found = Found {},
  windows: Windows = Windows {},
}

pub fn Tile.new() -> Tile { Tile {} }

// Splits as many of these whole rows as fit in `bytes`, or more if it takes more to get one.
pub fn Tile.split(edit self, rows: [u8], dialect: Dialect, bytes: Size) {
  var wanted = bytes.round_up(window)  // In a part of a window, a last quote would look flawed.
  loop {
    @found = @windows.mark(rows.first_items(wanted), dialect)
    if @found.size > 0 { break }
    if wanted >= rows.size { panic("a block ends with a whole row") }
    wanted *= 2
  }

  field_ends = @windows.field_ends[1..1 + @found.size.ceil_div(window)]
  @text.grow_to(window * field_ends.size + padded.padding, 0)
  @starts.grow_to(@found.fields + 1 + window, 0)
  copy_terminated(rows[..@found.size], field_ends, edit @text)
  locate_all(field_ends, edit @starts)
}

simd fn Windows.mark(edit self, text: [u8], dialect: Dialect) -> Found {
  count = 1 + text.size.ceil_div(window)
  if count > @quotes.size {
    zeros = List.filled(count, u64(0))
    self = Windows {
      quotes: zeros,
      quoted: zeros,
      line_feeds: zeros,
      returns: zeros,
      field_ends: zeros,
      first_quotes: zeros,
    }

    @field_ends[0] = before_text.field_ends
  }

  edit quotes = @quotes[..count]
  edit quoted = @quoted[..count]
  edit line_feeds = @line_feeds[..count]
  edit returns = @returns[..count]
  edit field_ends = @field_ends[..count]
  edit first_quotes = @first_quotes[..count]

  quoting = if dialect.has_quoting { ~u64(0) } else { 0 }
  var parity = u64(0), least = [u8(0xff); window]
  each_window(text, (index, bytes) => {
    at = index + 1
    found = bitmask_x64(k => bytes[k] == '"') & quoting
    quotes[at] = found
    quoted[at] = found ^ (parity & 1)
    parity ^= u64(found.count_ones())
    line_feeds[at] = bitmask_x64(k => bytes[k] == '\n')
    returns[at] = bitmask_x64(k => bytes[k] == '\r')
    field_ends[at] = bitmask_x64(k => bytes[k] == dialect.delimiter)
    for k in 0..window {
      least[k] = min(least[k], if bytes[k] == dialect.delimiter { 0xff } else { bytes[k] })
    }
  })

  var any_returns = u64(0), quoted_lines = u64(0)
  for at in 1..count {
    inside = running_parity(quoted[at])
    quoted[at] = inside
    field_ends[at] = (field_ends[at] | line_feeds[at]) & ~inside
    returns[at] &= ~inside
    any_returns |= returns[at]
    quoted_lines |= line_feeds[at] & inside
  }

  var flaws = u64(0)
  for at in 1..count {
    previous = marks_at(at - 1, quotes, quoted, line_feeds, returns, field_ends)
    marks = marks_at(at, quotes, quoted, line_feeds, returns, field_ends)
    first_quotes[at] = marks.quotes & marks.field_starts(previous)
    flaws |= marks.flaws(previous).all()
  }

  if flaws != 0 { fail Flawed {} }

  // What's after the last whole row is left for the next tile.
  var last = count - 1
  while last > 0 and (line_feeds[last] & field_ends[last]) == 0 { last -= 1 }
  if last == 0 { return Found {} }
  unused = (line_feeds[last] & field_ends[last]).leading_zeros()
  line_feeds[last] &= ~u64(0) >> unused
  field_ends[last] &= ~u64(0) >> unused
  first_quotes[last] &= ~u64(0) >> unused
  Found {
    size: window * last - unused,
    fields: count_bits(field_ends[1..last + 1]),
    quoted_fields: count_bits(first_quotes[1..last + 1]),
    lines: count_bits(line_feeds[1..last + 1]),
    has_quoted_lines: quoted_lines != 0,
    has_returns: any_returns != 0,
    needs_escapes: bitmask_x64(k => least[k] <= key.escape) != 0
      or (dialect.delimiter <= key.escape and quotes.any(mask => mask != 0)),
  }
}

inline fn marks_at(
  at: Size,
  quotes: [u64],
  quoted: [u64],
  line_feeds: [u64],
  returns: [u64],
  field_ends: [u64],
) -> Marks {
  Marks {
    quotes: quotes[at],
    quoted: quoted[at],
    line_feeds: line_feeds[at],
    returns: returns[at],
    field_ends: field_ends[at],
  }
}

// A window that runs past the end of the text is filled with a byte that marks nothing.
inline fn each_window(text: [u8], visit: fn(Size, [u8; window])) {
  whole = text.size / window
  for index in 0..whole { visit(index, padded.load(text, window * index)) }
  if text.size > window * whole {
    var last = [u8(0xff); window]
    last[..text.size - window * whole].copy_from(text[window * whole..])
    visit(whole, padded.load(last, 0))
  }
}

inline fn count_bits(bits: [u64]) -> Size {
  var count = u64(0)
  for mask in bits { count = count +% u64(mask.count_ones()) }
  Size(count)
}

simd fn copy_terminated(text: [u8], field_ends: [u64], edit out: [u8]) {
  each_window(text, (index, bytes) => {
    var copied = [u8(0); window]
    ends = field_ends[index]
    for k in 0..window {
      copied[k] = if ((ends >> k) & 1) != 0 { key.terminator } else { bytes[k] }
    }

    out[window * index..window * (index + 1)].copy_from(copied)
  })
}

simd fn locate_all(field_ends: [u64], edit starts: [Size]) {
  var count = 1
  for index, ends in field_ends {
    locate(ends, window * index + 1, edit starts[count..count + window])
    count += ends.count_ones()
  }
}

// Writes `base` plus the position of each set bit, and may write nonsense after those.
pub inline fn locate(mask: u64, base: Size, edit positions: [Size]) {
  require positions.size == window

  var rest = mask
  for k in 0..usual_fields {
    positions[k] = base + first_set_bit(rest)
    rest = clear_first_set_bit(rest)
  }

  var next = usual_fields
  while rest != 0 {
    for k in 0..6 {
      positions[next + k] = base + first_set_bit(rest)
      rest = clear_first_set_bit(rest)
    }

    next += 6
  }
}

// Returns how many fields are in the row that starts with field `first`. `rows` is what was split.
pub fn Tile.width_at(self, rows: [u8], first: Size) -> Size {
  var end = first + 1
  while rows[@starts[end] - 1] != '\n' { end += 1 }
  end - first
}

// Returns a field as it was written, apart from any line ending.
pub fn Tile.field(self, index: Size) -> [u8] {
  written = @text[@starts[index]..@starts[index + 1] - 1]
  written.strip_suffix("\r") else written
}

// Returns a field's value, without its quoting.
pub fn Tile.value(self, index: Size, dialect: Dialect) -> List<u8> {
  written = @field(index)
  is_quoted = dialect.has_quoting and written.starts_with(`"`)
  dialect.undouble(if is_quoted { written[1..written.size - 1] } else { written })
}
