// Turns a block's rows into keys, and deals those into a batch for each shard.
//
// A key is a few pieces of its row, such as a run of neighboring fields that need no change, or the
// start of a number. One short loop after another finds or adjusts the same piece in each row of a
// tile, and the last joins them.
import hint
import masks { bitmask_x64, first_set_bit }
import ./delimited { Dialect }
import ./key
import ./normalize { Normalization }
import ./numeral
import ./padded { vector }
import ./schema { Layout }
import ./source { BadInput, Block }
import ./batch { Batch }
import ./tile { Flawed, Tile }

const tile_bytes = 8 * 1024

// A step makes one piece, from the columns from `first` up to `end`. It has several only if they
// have no rule and no quotes.
data Step { first: Size, end: Size, rule: Normalization }

// Some of a tile's text.
data Piece { start: Size, size: Size }

// A record's first field and its line, as counted from zero in its tile.
data Row { first: Size, line: Size }

// How many rows and lines some text has.
pub data Extent { rows: Size = 0, lines: Size = 0 }

// Encodes one file's blocks. Each core has its own, which learns the columns that have quotes.
pub type Encoder {
  file: Text,
  dialect: Dialect,
  layout: Layout,
  rules: List<Normalization>,
  quoted_columns: List<Size> = [],
  has_quotes: List<Bool>,  // for each column
  steps: List<Step> = [],
  single_steps: List<Step> = [],  // without runs, for a tile that needs escapes

  // The rest is reused from tile to tile.
  tile: Tile = Tile.new(),
  rows: List<Row> = [],
  pieces: List<Piece> = [],  // those of the first step, and then those of the next
  keys: List<u8> = [],
  key_ends: List<Size> = [],
  hashes: List<u64> = [],
}

pub fn Encoder.new(file: Str, dialect: Dialect, layout: Layout, rules: [Normalization]) -> Encoder {
  var encoder = Encoder {
    file,
    dialect,
    layout,
    rules,
    has_quotes: List.filled(layout.width, false),
  }

  encoder.steps = encoder.plan(joins_runs: true)
  encoder.single_steps = encoder.plan(joins_runs: false)
  encoder
}

fn Encoder.plan(self, joins_runs: Bool) -> List<Step> {
  var steps = List<Step>(), run_end: Size? = none
  for field, column in @layout.columns {
    is_plain = joins_runs and @rules[field] == Normalization {} and not @has_quotes[column]
    if is_plain and run_end == column {
      steps[steps.size - 1].end += 1
    } else {
      steps.push(Step { first: column, end: column + 1, rule: @rules[field] })
    }

    run_end = if is_plain { column + 1 } else { none }
  }

  steps
}

// Each record's line counts from the start of the block.
pub fn Encoder.encode(edit self, block: Block, has_header: Bool, edit batches: [Batch]) -> Extent {
  // A flaw anywhere in what was read is reported before a row's width, as it may be the cause.
  extent = @encode_rows(block.rows(), has_header, edit batches) catch e {
    _ = source.check(@file, block.all_read(), @dialect)
    match e {
      BadInput(bad) => fail bad
      Flawed(_) => panic("a check of the whole block finds the flaw in a part of it")
    }
  }

  _ = source.check(@file, block.all_read()[block.rows().size..], @dialect) catch BadInput(bad) {
    fail BadInput { ..bad, line: extent.lines + bad.line }
  }

  extent
}

fn Encoder.encode_rows(edit self, text: [u8], has_header: Bool, edit batches: [Batch]) -> Extent {
  var at = 0, extent = Extent {}
  while at < text.size {
    @tile.split(text[at..], @dialect, tile_bytes)
    extent.rows += @find_records(text[at..], extent.lines)
    @learn_quotes()
    if has_header and at == 0 { @rows.remove(0) }

    step_count = @cut_pieces()
    @keys.grow_to(@tile.text.size, 0)
    @key_ends.grow_to(@rows.size, 0)
    @hashes.grow_to(@rows.size, 0)
    join(@tile.text, @pieces[..step_count * @rows.size], edit @keys, edit @key_ends[..@rows.size])
    @deal(extent.lines + 1, edit batches)

    at += @tile.found.size
    extent.lines += @tile.found.lines
  }

  extent
}

// Lists the tile's records, and returns how many rows it has, which includes the blank ones.
fn Encoder.find_records(edit self, text: [u8], lines_before: Size) -> Size {
  (found, width) = (@tile.found, @layout.width)

  // If each line feed is where a row of the right width would end, no other field need be looked
  // at.
  if not found.has_quoted_lines and found.fields == found.lines * width {
    @rows.truncate(found.lines)
    while @rows.size < found.lines {
      @rows.push(Row { first: @rows.size * width, line: @rows.size })
    }

    if has_regular_rows(text, @tile.starts, width, edit @rows) { return found.lines }
  }

  @rows.clear()
  var row = Row { first: 0, line: 0 }, count = 0
  while row.first < found.fields {
    fields = @tile.width_at(text, row.first)
    if fields == width {
      @rows.push(row)
    } else if fields > 1 or not @tile.field(row.first).is_empty() {
      problem = "found {fields.with_noun("field", "fields")}, but line 1 has {width}"
      fail BadInput { file: @file, line: lines_before + row.line + 1, problem }
    }

    written = text[@tile.starts[row.first]..@tile.starts[row.first + fields]]
    row.line += if found.has_quoted_lines { written.count(byte => byte == '\n') } else { 1 }
    row.first += fields
    count += 1
  }

  count
}

fn has_regular_rows(text: [u8], starts: [Size], width: Size, edit rows: [Row]) -> Bool {
  var first = 0
  for line, edit row in rows {
    row = Row { first, line }
    first += width
    if text[starts[first] - 1] != '\n' { return false }
  }

  true
}

// If the known columns don't account for the tile's quoted fields, this finds the others.
fn Encoder.learn_quotes(edit self) {
  known = @quoted_columns.sum(column => count_quoted(@tile.text, @tile.starts, @rows, column))
  if known == @tile.found.quoted_fields { return }

  for column in 0..@layout.width {
    if not @has_quotes[column] and count_quoted(@tile.text, @tile.starts, @rows, column) > 0 {
      @has_quotes[column] = true
      @quoted_columns.push(column)
    }
  }

  @steps = @plan(joins_runs: true)
}

fn count_quoted(text: [u8], starts: [Size], rows: [Row], column: Size) -> Size {
  rows.count(row => text[starts[row.first + column]] == '"')
}

// Finds each record's pieces, and returns how many a record has.
fn Encoder.cut_pieces(edit self) -> Size {
  needs_escapes = @tile.found.needs_escapes
  steps = if needs_escapes { @single_steps[..] } else { @steps[..] }
  @pieces.grow_to(steps.size * @rows.size, Piece { start: 0, size: 0 })
  var spare = Spare { end: @tile.found.size }
  for index, step in steps {
    edit pieces = @pieces.chunk(index, @rows.size)
    cut(@tile.starts, @rows, step, edit pieces)
    if step.end == @layout.width and @tile.found.has_returns {
      drop_returns(@tile.text, edit pieces)
    }

    if @has_quotes[step.first] { unquote(@tile.text, edit pieces) }
    if step.rule.trims { trim(@tile.text, edit pieces) }
    if step.rule.is_number {
      spell_numbers(step.rule, edit @tile.text, edit pieces, edit spare)
    } else if step.rule.ignores_case {
      fold_case(step.rule, edit @tile.text, edit pieces, edit spare)
    }

    if needs_escapes { escape(edit @tile.text, edit pieces, edit spare) }
  }

  steps.size
}

fn cut(starts: [Size], rows: [Row], step: Step, edit pieces: [Piece]) {
  require pieces.size == rows.size

  for index, row in rows {
    start = starts[row.first + step.first]
    pieces[index] = Piece { start, size: starts[row.first + step.end] - 1 - start }
  }
}

fn drop_returns(text: [u8], edit pieces: [Piece]) {
  for edit piece in pieces {
    if piece.size > 0 {
      piece.size -= Int(text[piece.start + piece.size - 1] == '\r')
    }
  }
}

fn unquote(text: [u8], edit pieces: [Piece]) {
  for edit piece in pieces {
    quotes = Int(text[piece.start] == '"')
    piece = Piece { start: piece.start + quotes, size: piece.size - 2 * quotes }
  }
}

fn trim(text: [u8], edit pieces: [Piece]) {
  for edit piece in pieces {
    var start = piece.start, end = piece.start + piece.size
    while start < end and text[start].is_space() { start += 1 }
    while start < end and text[end - 1].is_space() { end -= 1 }
    piece = Piece { start, size: end - start }
  }
}

// Values that have to be rewritten go after the rows in a tile's text, from `end` on.
data Spare { end: Size, value: List<u8> = [] }

fn Spare.rewrite(edit self, rule: Normalization, edit text: List<u8>, piece: Piece) -> Piece {
  hint.no_inline()
  rule.apply(text[piece.start..piece.start + piece.size], edit @value)
  @store(edit text)
}

fn Spare.store(edit self, edit text: List<u8>) -> Piece {
  start = @end
  @end += @value.size
  text.grow_to(@end + padded.padding, 0)
  text[start..@end].copy_from(@value)
  Piece { start, size: @value.size }
}

fn escape(edit text: List<u8>, edit pieces: [Piece], edit spare: Spare) {
  for edit piece in pieces {
    value = text[piece.start..piece.start + piece.size]
    if value.all(byte => byte > key.escape) { continue }
    key.escape_value(value, edit spare.value)
    piece = spare.store(edit text)
  }
}

simd fn spell_numbers(
  rule: Normalization,
  edit text: List<u8>,
  edit pieces: [Piece],
  edit spare: Spare,
) {
  var index = 0
  loop {
    index += shorten_numbers(text, rule.places, edit pieces[index..])
    if index == pieces.size { return }
    pieces[index] = spare.rewrite(rule, edit text, pieces[index])
    index += 1
  }
}

// Returns how many pieces it could do.
inline fn shorten_numbers(text: [u8], places: Size?, edit pieces: [Piece]) -> Size {
  for index, edit piece in pieces {
    bytes = padded.load(text, piece.start)
    piece.size = numeral.spelled_prefix(bytes, piece.size, places) else return index
  }

  pieces.size
}

simd fn fold_case(
  rule: Normalization,
  edit text: List<u8>,
  edit pieces: [Piece],
  edit spare: Spare,
) {
  var index = 0
  loop {
    text.grow_to(spare.end + vector * (pieces.size - index) + padded.padding, 0)
    index += fold_ascii(edit text, edit pieces[index..], edit spare.end)
    if index == pieces.size { return }
    pieces[index] = spare.rewrite(rule, edit text, pieces[index])
    index += 1
  }
}

// Returns how many pieces it could do.
inline fn fold_ascii(edit text: [u8], edit pieces: [Piece], edit end: Size) -> Size {
  for index, edit piece in pieces {
    var bytes = padded.load(text, piece.start)
    if piece.size > first_set_bit(bitmask_x64(k => bytes[k] >= 0x80)) { return index }
    for k in 0..vector {
      bytes[k] |= if (bytes[k] -% 'A') < 26 { 0x20 } else { 0 }
    }

    text[end..end + vector].copy_from(bytes)
    piece.start = end
    end += piece.size
  }

  pieces.size
}

simd fn join(text: [u8], pieces: [Piece], edit keys: [u8], edit key_ends: [Size]) {
  var size = 0
  for row, edit key_end in key_ends {
    var index = row
    while index < pieces.size {
      piece = pieces[index]
      var done = 0
      loop {
        keys[size + done..size + done + vector].copy_from(padded.load(text, piece.start + done))
        done += vector
        if done >= piece.size { break }
      }

      keys[size + piece.size] = key.terminator
      size += piece.size + 1
      index += key_ends.size
    }

    key_end = size
  }
}

fn Encoder.deal(edit self, first_line: Size, edit batches: [Batch]) {
  hash_keys(@keys, @key_ends[..@rows.size], edit @hashes[..@rows.size])
  deal_keys(@keys, @key_ends[..@rows.size], @hashes[..@rows.size], @rows, first_line, edit batches)
}

simd fn hash_keys(keys: [u8], key_ends: [Size], edit hashes: [u64]) {
  require hashes.size == key_ends.size

  var start = 0
  for index, end in key_ends {
    hashes[index] = padded.hash(keys, start, end - start)
    start = end
  }
}

simd fn deal_keys(
  keys: [u8],
  key_ends: [Size],
  hashes: [u64],
  rows: [Row],
  first_line: Size,
  edit batches: [Batch],
) {
  require hashes.size == key_ends.size, rows.size == key_ends.size

  var start = 0
  for index, end in key_ends {
    shard = (Int(hashes[index] & 0xffff) * batches.size) >> 16  // A slot has no use for these bits.
    batches[shard].push(keys, start, end - start, hashes[index], first_line + rows[index].line)
    start = end
  }
}
