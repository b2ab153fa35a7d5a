// Turns a block's rows into keys, and deals those into a batch for each shard.
//
// A key is a few pieces of its row, such as a run of neighboring fields that need no change. The
// keys of a tile's rows are made together, a step for each piece.
part proofs/encode

import ./batch { Batch, are_one_per_shard, shard_for }
import ./damage { Malformed }
import ./delimited { Dialect }
import ./full_rows { FullRows, Progress }
import ./key
import ./normalize { Normalization }
import ./padded { padding, vector }
import ./pieces { Laid, Pieces, Spare, resize }
import ./schema { Layout }
import ./source { Block }
import ./tile { Flawed, Tile, min_tile_bytes }

// A tile should have enough rows to make each step worth starting.
const tile_bytes_per_step = 512

// A step makes one piece, from the columns from `first` up to `end`. It has several only if they
// have no rule and no quotes.
data Step { first: Size, end: Size, rule: Normalization }

// Encodes one file's blocks. Each core has its own, which learns the columns that have quotes.
pub type Encoder {
  dialect: Dialect,
  layout: Layout,
  rules: List<Normalization>,
  has_quotes: List<Bool>,  // for each column
  ignored_with_quotes: List<Size> = [],
  steps: List<Step> = [],
  single_steps: List<Step> = [],  // without runs, for a tile that needs escapes

  // The rest is reused from tile to tile.
  tile: Tile = Tile.new(),
  rows: FullRows = FullRows.new(),
  pieces: List<Pieces> = [],  // for each step
  spare: Spare = Spare {},
  keys: Keys = Keys {},
}

pub fn Encoder.new(dialect: Dialect, layout: Layout, rules: [Normalization]) -> Encoder {
  var encoder = Encoder { dialect, layout, rules, has_quotes: List.filled(layout.width, false) }

  encoder.steps = encoder.plan(joins_runs: true)
  encoder.single_steps = encoder.plan(joins_runs: false)
  encoder
}

pub fn Encoder.drop_buffers(edit self) {
  @tile = Tile.new()
  @keys = Keys {}
}

fn Encoder.plan(self, joins_runs: Bool) -> List<Step> {
  var steps = List<Step>(), run_end: Size? = none
  for field, column in @layout.columns {
    is_plain = joins_runs and @rules[field] == Normalization {} and not @has_quotes[column]
    if is_plain and run_end == column {
      steps[steps.size - 1].end += 1
    } else {
      steps.push(Step { first: column, end: column + 1, rule: @rules[field] })
    }

    run_end = if is_plain { column + 1 } else { none }
  }

  steps
}

// Each record's line counts from the start of the block.
pub fn Encoder.encode(
  edit self,
  block: Block,
  has_header: Bool,
  edit batches: [Batch],
) -> Progress {
  proved require are_one_per_shard(batches)

  {
    progress = @encode_rows(block.rows(), has_header, edit batches)
    _ = delimited.measure(block.all_read()[block.rows().size..], @dialect)
    progress
  } catch e {
    // A flaw anywhere in what was read is reported before a row's width, as it may be the cause.
    _ = delimited.measure(block.all_read(), @dialect)
    match e {
      Malformed(found) => fail found
      Flawed(_) => panic("a check of the whole block finds the flaw in a part of it")
    }
  }
}

fn Encoder.encode_rows(edit self, text: [u8], has_header: Bool, edit batches: [Batch]) -> Progress {
  proved require are_one_per_shard(batches)

  var at = 0, progress = Progress {}
  while at < text.size {
    @tile.split(text[at..], @dialect, max(min_tile_bytes, tile_bytes_per_step * @steps.size))
    @rows.find(@tile, text[at..], @layout.width, progress.lines)
    progress.full_rows += @rows.firsts.size
    if has_header and at == 0 { @rows.drop_first() }

    // If the known columns don't account for the tile's quoted fields, there may be others.
    if @cut_pieces() < @tile.found.quoted_fields {
      @learn_quotes()
      _ = @cut_pieces()
    }

    @keys.join(@tile.text, @pieces[..@tile_steps().size])
    @keys.deal(@rows.lines, progress.lines + 1, edit batches)
    at += @tile.found.size
    progress.lines += @tile.found.lines
  }

  progress
}

fn Encoder.learn_quotes(edit self) {
  compared = Set.of(@layout.columns)
  for column in 0..@layout.width {
    if @has_quotes[column] or @count_quoted(column) == 0 { continue }
    @has_quotes[column] = true
    if not compared.has(column) { @ignored_with_quotes.push(column) }
  }

  @steps = @plan(joins_runs: true)
}

fn Encoder.count_quoted(self, column: Size) -> Size {
  @rows.firsts.count(first => @tile.text[@tile.starts[first + column]] == '"')
}

fn Encoder.tile_steps(self) -> [Step] {
  if @tile.found.needs_escapes { @single_steps } else { @steps }
}

// Finds each record's pieces, and returns how many quoted fields are in the known columns.
fn Encoder.cut_pieces(edit self) -> Size {
  found = @tile.found
  var quoted = @ignored_with_quotes.sum(column => @count_quoted(column))
  @spare.end = found.size
  @pieces.grow_to(@tile_steps().size, Pieces.new())
  for index in 0..@tile_steps().size {
    step = copy @tile_steps()[index]
    edit pieces = @pieces[index]
    pieces.cut(@tile.starts, @rows.firsts, step.first, step.end)
    if step.end == @layout.width and found.has_returns { pieces.drop_returns(@tile.text) }
    if @has_quotes[step.first] { quoted += pieces.unquote(@tile.text) }
    if step.rule.trims { pieces.trim(@tile.text) }
    if step.rule.is_number {
      pieces.spell_numbers(step.rule, edit @tile.text, edit @spare)
    } else if step.rule.ignores_case {
      pieces.fold_case(step.rule, edit @tile.text, edit @spare)
    }

    if found.needs_escapes { pieces.escape(edit @tile.text, edit @spare) }
  }

  quoted
}

// A tile's keys. Each starts on a cache line, and has room after it for a step to overwrite.
data Keys {
  bytes: List<u8> = [],
  starts: List<Int> = [],
  ends: List<Int> = [],
  hashes: List<u64> = [],
}

spec fn Keys.laid(self) -> Laid { Laid { bytes: @bytes, starts: @starts, ends: @ends } }

spec fn joined(all_pieces: [Pieces], text: [u8], index: Int) -> List<u8> {
  all_pieces.flat_map(pieces => pieces.value(text, index) + [key.terminator])
}

simd fn Keys.join(edit self, text: [u8], all_pieces: [Pieces]) {
  spec are_cut = every pieces in all_pieces {
    pieces.end_by(text, text.size) and pieces.sizes.size == all_pieces[0].sizes.size
  }

  // Each key is its own record's pieces and nothing else, though the copies overrun.
  claim if are_cut {
    all_pieces.size > 0 and every index in 0..all_pieces[0].sizes.size {
      @laid().key(index) == joined(all_pieces, text, index)
    }
  }

  count = all_pieces[0].sizes.size
  resize(edit @starts, count, 0)
  resize(edit @ends, count, 0)
  edit starts = @starts[..count]
  edit ends = @ends[..count]

  // Until it's laid out, each key's end is as if it started at zero.
  ends.fill(all_pieces.size)
  for done, pieces in all_pieces {
    invariant every index in 0..count {
      ends[index] == all_pieces.size + size_of(all_pieces[..done], index)
    }

    sizes = pieces.sizes[..count]
    for index, edit end in ends { end += sizes[index] }
  }

  spec key_sizes = ends

  var at = 0
  for index, edit end in ends {
    invariant if are_cut {
      at >= 0
        and (every done in 0..index {
          0 <= starts[done] == ends[done] and starts[done] + key_sizes[done] + padding < at
        })
        and every later in 0..index {
          every done in 0..later { starts[done] + key_sizes[done] + padding < starts[later] }
        }
    }

    (starts[index], end, at) = (at, at, at + ((end + padding) & ~(vector - 1)) + vector)
  }

  @bytes.grow_to(at + padding, 0)
  for done, pieces in all_pieces {
    invariant if are_cut {
      every index in 0..count {
        ends[index] == starts[index] + done + size_of(all_pieces[..done], index)
          and Laid { bytes: @bytes, starts, ends }.key(index)
            == joined(all_pieces[..done], text, index)
      }
    }

    proof if are_cut { sizes_add_up(all_pieces, text, done) }
    prove if are_cut { pieces.fit(text, @bytes, starts, ends) }
    pieces.append(text, edit @bytes, edit ends, proof_only(starts))
  }
}

simd fn Keys.deal(edit self, lines: [Size], first_line: Size, edit batches: [Batch]) {
  proved require are_one_per_shard(batches)
  claim are_one_per_shard(batches)

  // Each key goes once to the batch of its own shard.
  spec keys = range_list(0, lines.size).map(index => (old self).laid().key(index))
  claim every shard, batch in batches {
    batch.all_keys() == (old batches)[shard].all_keys() + keys.filter(one => batch.share.has(one))
  }

  @hashes.grow_to(lines.size, 0)
  (bytes, starts, ends) = (@bytes[..], @starts[..lines.size], @ends[..lines.size])
  edit hashes = @hashes[..lines.size]
  for index, start in starts {
    invariant every done in 0..index {
      0 <= starts[done] <= ends[done] <= bytes.size
        and hashes[done] == padded.hash_of(bytes[starts[done]..ends[done]], 0)
    }

    hashes[index] = padded.hash(bytes, start, ends[index] - start)
  }

  for index, start in starts {
    invariant every other, batch in batches {
      batch.all_keys()
        == (old batches)[other].all_keys() + keys[..index].filter(one => batch.share.has(one))
    }

    prove keys[..index + 1] == keys[..index] + [bytes[start..ends[index]]]
    shard = shard_for(hashes[index], batches.size)
    batches[shard].push(bytes, start, ends[index] - start, hashes[index], first_line + lines[index])
  }
}
