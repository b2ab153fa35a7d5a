// Cuts one input into blocks of whole rows. Only one core at a time can do that, so it does as
// little as it can, and leaves checking and counting the rows to whoever gets the block.
import io
import tasks
import ./damage { Malformed }
import ./delimited { Dialect }
import ./marks { window }
import ./tile { Tile }

const byte_order_mark = "\u{feff}"

// A pipe has sent nothing for as long as its source's patience. The read can be tried again.
pub data Silent {}

// A buffer that's used for one block after another. It starts with `size` bytes of whole rows, and
// has been read up to `end`.
pub type Block { buffer: List<u8> = [], size: Size = 0, end: Size = 0 }

pub fn Block.new() -> Block { Block {} }

pub fn Block.buffer_size(self) -> Size { @buffer.size }

pub fn Block.rows(self) -> [u8] { @buffer[..@size] }

// The rows, and then what was read of the next one.
pub fn Block.all_read(self) -> [u8] { @buffer[..@end] }

// An open file, and how it was before any of it was read.
data Opened { file: io.File, stat: io.Stat }

// If this succeeds, all that has been read so far is from one version of the file.
fn Opened.check_unchanged(self) {
  if @stat.kind is not :file { return }
  now = @file.stat()
  if now.size != @stat.size or now.modified != @stat.modified { fail @file.error(:changed) }
}

// A large regular file is read straight into a block, which saves a copy.
type Input = stream(io.Reader, Opened?) | regular(Regular)
data Regular { opened: Opened, at: Size, size: Size }

pub type Source {
  pub readonly name: Text,
  pub readonly peeked_rows: Size = 0,  // how many are in the block that `peek_row` looked at
  held: Deque<Block> = Deque(),        // read already, and next in line for `next_block`
  pub readonly dialect: Dialect,
  patience: Duration,  // how long a pipe may send nothing before a read gives up
  input: Input,
  has_begun: Bool = false,  // whether a stream is past any byte-order mark
  block_bytes: Size where it > 0,
  max_record_bytes: Size,  // without its line ending
}

// Without a path, it reads standard input. This doesn't wait for a pipe's writer.
pub fn Source.open(
  name: Str,
  path: Path?,
  dialect: Dialect,
  block_bytes: Size,
  max_record_bytes: Size,
  patience: Duration = forever,
) -> Source {
  require block_bytes > 0

  file = if path is some(named) { io.open(named) } else { io.open_stdin() }
  input: Input = match take file {
    some(found) => open_file(found, block_bytes)
    none => :stream(io.stdin(), none)
  }

  Source { name, input, dialect, block_bytes, max_record_bytes, patience }
}

fn open_file(take file: io.File, block_bytes: Size) -> Input {
  opened = Opened { stat: file.stat(), file }
  var reader = opened.file.reader()

  // Some files, such as those in /proc, have text though their size is zero.
  if reader.size() is some(size) and size > block_bytes {
    skip_byte_order_mark(edit reader)
    :regular(Regular { opened, at: reader.position(), size })
  } else {
    :stream(reader, opened)
  }
}

fn skip_byte_order_mark(edit reader: io.Reader) {
  _ = reader.fill(byte_order_mark.size)
  if reader.buffered().starts_with(byte_order_mark) { reader.skip(byte_order_mark.size) }
}

// The patience is for each read and not for them all, so a slow pipe isn't taken to be silent.
fn buffer_up_to(edit reader: io.Reader, wanted: Size, patience: Duration) {
  while reader.buffered().size < wanted {
    had = reader.buffered().size
    has = tasks.limit_waits(patience, () => reader.fill(had + 1)) catch e {
      if e.reason is :busy | :canceled and patience < forever and not tasks.is_canceled() {
        fail Silent {}
      }

      fail e
    }

    if has == had { return }
  }
}

// Returns the values of the next row without consuming it, or none at the end of the input.
pub fn Source.peek_row(edit self) -> List<List<u8>>? {
  if @look_ahead(0, () => {}) is none { return none }
  block = @held[0]
  @peeked_rows = delimited.measure(block.all_read(), @dialect).rows

  var tile = Tile.new()
  tile.split(block.rows(), @dialect, window) catch _ { panic("the block has no flaw") }
  List.filled_by(tile.width_at(block.rows(), 0), index => tile.value(index, @dialect))
}

// Returns the block that comes after `skipped` others, without consuming any of them, or none if
// the input ends first. This waits through any silence.
pub fn Source.look_ahead(edit self, skipped: Size, on_silence: fn()) -> edit Block?
    fails Malformed | io.Error {
  while @held.size <= skipped {
    var block = Block.new()
    has_block = @read_block(edit block) catch Silent(_) {
      on_silence()
      continue
    }

    if not has_block { return none }
    @held.push_back(block)
  }

  @held[skipped]
}

// Returns false at the end of the input. Where a block ends depends only on the input's bytes, and
// not on how a pipe delivers them. So the same flaw is found first from run to run.
pub fn Source.next_block(edit self, edit block: Block) -> Bool {
  block = @held.pop_front() else return @read_block(edit block)
  true
}

fn Source.read_block(edit self, edit block: Block) -> Bool {
  if not @peek_block(edit block) { return false }
  match edit @input {
    :stream(reader, _) => reader.skip(min(block.size, reader.buffered().size))
    :regular(regular) => regular.at = min(regular.at + block.size, regular.size)
  }

  true
}

fn Source.peek_block(edit self, edit block: Block) -> Bool {
  // Whatever the input has, a block never outgrows the largest record and a CR LF.
  claim block.buffer.size <= max(old block.buffer.size, @max_record_bytes + 2)

  var wanted = min(@block_bytes, @max_record_bytes + 1)
  loop {
    @fill(edit block, wanted)
    if block.end == 0 { return false }

    // The last row needn't have a line ending.
    is_last = block.end < wanted
    if is_last and not block.all_read().ends_with("\n") {
      block.buffer.grow_to(block.end + 1, 0)
      block.buffer[block.end] = '\n'
      block.end += 1
    }

    block.size = delimited.size_of_whole_rows(block.all_read(), @dialect)
    is_whole = if is_last { block.size == block.end } else { block.size > 0 }
    if is_whole {
      // Short rows take many times their size to encode, so a long one has its block to itself.
      if wanted > @block_bytes {
        block.size = delimited.size_of_first_row(block.rows(), @dialect)
      }

      return true
    }

    // A stray quote would make the rest of the input look like one row.
    line = delimited.measure(block.all_read(), @dialect).lines + 1
    if is_last { fail Malformed { line, flaw: :unclosed_quote } }

    // Reading stops where the largest record's line would end, so no whole row can be too long.
    ending_size = if block.all_read().get(@max_record_bytes) == '\r' { 2 } else { 1 }
    most = @max_record_bytes + ending_size
    if wanted >= most { fail Malformed { line, flaw: :too_long(@max_record_bytes) } }
    wanted = min(2 * wanted, most)
  }
}

// Reads `wanted` bytes without consuming them, or fewer if the input ends.
fn Source.fill(edit self, edit block: Block, wanted: Size) {
  proved require wanted <= @max_record_bytes + 2

  match edit @input {
    :stream(reader, opened) => {
      if not @has_begun {
        buffer_up_to(edit reader, byte_order_mark.size, @patience)
        skip_byte_order_mark(edit reader)
        @has_begun = true
      }

      buffer_up_to(edit reader, wanted, @patience)
      block.end = min(reader.buffered().size, wanted)
      block.buffer.grow_to(block.end, 0)
      block.buffer[..block.end].copy_from(reader.buffered()[..block.end])
      if opened is some(watched) { watched.check_unchanged() }
    }
    :regular(regular) => {
      block.end = min(regular.size - regular.at, wanted)
      block.buffer.grow_to(block.end, 0)
      file = regular.opened.file
      has_shrunk = file.read_at(regular.at, edit block.buffer[..block.end]) < block.end
      if has_shrunk { fail file.error(:changed) }
      regular.opened.check_unchanged()
    }
  }
}
