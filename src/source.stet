// Cuts one input into blocks of whole rows.
import io
import ./delimited { Dialect, Extent, Flaw }

const byte_order_mark = "\u{feff}"

pub data BadInput { file: Text, line: Size, problem: Text }

pub data Block { text: List<u8>, first_line: Size, rows: Size }

pub type Source {
  pub readonly name: Text,
  reader: io.Reader,
  dialect: Dialect,
  block_bytes: Size where it > 0,
  next_line: Size = 1,
  peeked: Block? = none,
}

pub fn Source.new(
  name: Str,
  take reader: io.Reader,
  dialect: Dialect,
  block_bytes: Size,
) -> Source {
  require block_bytes > 0

  _ = reader.fill(byte_order_mark.size)
  if reader.buffered().starts_with(byte_order_mark) { reader.skip(byte_order_mark.size) }
  Source { name, reader, dialect, block_bytes }
}

// Returns the values of the next row without consuming it, or none at the end of the input.
pub fn Source.peek_row(edit self) -> List<List<u8>>? {
  block = try @next_block()
  var values: List<List<u8>>? = none
  delimited.each_row(block.text, @dialect, block.first_line, row => {
    if values is none { values = row.values() }
  })

  @peeked = block
  values
}

// Where a block ends depends only on the input's bytes, and not on how a pipe delivers them. That
// keeps the report the same from run to run.
pub fn Source.next_block(edit self) -> Block? {
  if @peeked is not none { return @peeked.take() }

  var wanted = @block_bytes
  while @reader.fill(wanted) >= wanted {
    extent = @measure(@reader.buffered()[..wanted])
    if extent.size > 0 {
      text = copy @reader.buffered()[..extent.size]
      @reader.skip(extent.size)
      return @advance(text, extent)
    }

    wanted *= 2
  }

  @last_block()
}

// Takes the rest of the input, whose last row needn't have a line ending.
fn Source.last_block(edit self) -> Block? {
  var text = copy @reader.buffered()
  if text.is_empty() { return none }
  @reader.skip(text.size)
  if not text.ends_with("\n") { text.push('\n') }

  extent = @measure(text)
  if extent.size < text.size { fail @bad_input(extent.next_line, :unclosed_quote) }
  @advance(text, extent)
}

fn Source.measure(self, text: [u8]) -> Extent {
  delimited.measure(text, @dialect, @next_line) catch e { fail @bad_input(e.line, e.flaw) }
}

fn Source.bad_input(self, line: Size, flaw: Flaw) -> BadInput {
  BadInput { file: @name, line, problem: flaw.message }
}

fn Source.advance(edit self, take text: List<u8>, extent: Extent) -> Block {
  Block { text, first_line: replace(edit @next_line, extent.next_line), rows: extent.rows }
}
