import system { FakeDisk }

with Fs, Disk, FileInfo, FileControl = FakeDisk.new()

fn source_of(text: Str, block_bytes: Size) -> Source {
  io.save("in", text)
  Source.new("in", io.reader("in"), Dialect {}, block_bytes)
}

fn read_blocks(take source: Source) -> Text {
  var text = List<u8>()
  while source.next_block() is some(block) {
    expect block.first_line == 1 + text.count(byte => byte == '\n')
    expect block.text.ends_with("\n") and block.text.count(byte => byte == '"') % 2 == 0
    text.extend(block.text)
  }

  text.utf8_lossy()
}

test "blocks of any size are whole rows, and together are the input" {
  text = "a,b\r\n\"1\n\"\"2\",3\n\n4,a longer value\n5,6"
  var source = source_of(each("", byte_order_mark) + text + each("", "\n"), each(1..45))
  expect source.peek_row() == [copy "a".bytes, copy "b".bytes]
  expect read_blocks(source) == "{text}\n"
}

test "an empty input has no rows" {
  var source = source_of("", 8)
  expect source.peek_row() is none
}

test "an input that's cut off inside quotes is refused" {
  expect read_blocks(source_of("a\n\"b\nc\n", each(1..10))) fails BadInput {
    file: "in",
    line: 2,
    ..,
  }
}
