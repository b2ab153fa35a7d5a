import system { FakeDisk }
import tasks

with Fs, Disk, FileInfo, FileControl = FakeDisk.new()

fn source_of(text: Str, block_bytes: Size) -> Source {
  io.save("in", text)
  Source.open("in", "in", Dialect {}, block_bytes)
}

// Reads the same text as a pipe would be read.
fn stream_of(text: Str, block_bytes: Size) -> Source {
  Source { ..source_of(text, text.size + 1), block_bytes }
}

// As the schedule does, this makes a flaw's line count from the start of the input.
fn read_blocks(take source: Source) -> Text {
  var text = List<u8>(), block = Block.new()
  loop {
    has_block = source.next_block(edit block) catch BadInput(bad) {
      fail BadInput { ..bad, line: bad.line + text.count(byte => byte == '\n') }
    }

    if not has_block { break }
    expect block.rows().ends_with("\n") and block.rows().count(byte => byte == '"') % 2 == 0
    text.extend(block.rows())
  }

  text.utf8_lossy()
}

test "blocks of any size are whole rows, and together are the input" {
  text = "a,b\r\n\"1\n\"\"2\",3\n\n4,a longer value\n5,6"
  (whole, size) = (each("", byte_order_mark) + text + each("", "\n"), each(1..45))
  var source = if each(false, true) { stream_of(whole, size) } else { source_of(whole, size) }
  expect source.peek_row() == [copy "a".bytes, copy "b".bytes]
  expect read_blocks(source) == "{text}\n"
}

test "an empty input has no rows" {
  var source = source_of("", 8)
  expect source.peek_row() is none
}

test "an input that's cut off inside quotes is refused" {
  expect read_blocks(source_of("a\n\"b\nc\n", each(1..10))) fails BadInput {
    file: "in",
    line: 2,
    ..,
  }
}

test "a stray quote is refused without reading on to the end" {
  var source = source_of("a\"\n{"b\n".repeat(100)}", 8), block = Block.new()
  expect source.next_block(edit block) fails BadInput { line: 1, .. }
  expect block.end == 8
}

test "a file that shrinks while it's read is refused" {
  source = source_of("a\n".repeat(100), 8)
  io.open_to_write("in").resize(50)
  expect read_blocks(source) fails io.Error { reason: :busy, .. }
}

test "a file that's rewritten while it's read is refused" {
  var source = source_of("a\n".repeat(100), 8), block = Block.new()
  expect source.next_block(edit block)
  _ = tasks.sleep(1s)
  io.open_to_write("in").write_at(0, "b\n".repeat(100))
  expect read_blocks(source) fails io.Error { reason: :changed, .. }
}
