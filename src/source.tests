import random
import system { FakeDisk }
import tasks
import ./damage { BadInput }

with Fs, Disk, FileInfo, FileControl = FakeDisk.new()

fn source_of(text: Str, block_bytes: Size, max_record_bytes: Size = system.no_limit) -> Source {
  io.save("in", text)
  Source.open("in", "in", Dialect {}, block_bytes, max_record_bytes)
}

// Reads the same text as a pipe would be read.
fn stream_of(text: Str, block_bytes: Size, max_record_bytes: Size = system.no_limit) -> Source {
  Source { ..source_of(text, text.size + 1, max_record_bytes), block_bytes }
}

// As the schedule does, this makes a flaw's line count from the start of the input.
fn read_blocks(take source: Source) -> Text {
  var text = List<u8>(), block = Block.new()
  loop {
    has_block = source.next_block(edit block) catch Malformed(found) {
      fail found.in_file(source.name, text.count(byte => byte == '\n'))
    }

    if not has_block { break }
    expect block.rows().ends_with("\n") and block.rows().count(byte => byte == '"') % 2 == 0
    text.extend(block.rows())
  }

  text.utf8_lossy()
}

test "blocks of any size are whole rows, and together are the input" {
  text = "a,b\r\n\"1\n\"\"2\",3\n\n4,a longer value\n5,6"
  (whole, size) = (each("", byte_order_mark) + text + each("", "\n"), each(1..45))
  var source = if each(false, true) { stream_of(whole, size) } else { source_of(whole, size) }
  expect source.peek_row() == [copy "a".bytes, copy "b".bytes]
  expect read_blocks(source) == "{text}\n"
}

test "a block is larger than usual only if it has just one row" (seed: u64) {
  var rng = random.new(seed), block = Block.new()
  (text, usual) =
    (List.filled_by(20, _ => "{random_record(edit rng)}\n").join(""), 1 + rng.below(20))
  var source = source_of(text, usual)
  while source.next_block(edit block) {
    expect block.size <= usual or delimited.measure(block.rows(), Dialect {}).rows == 1
  }
}

test "an empty input has no rows" {
  var source = source_of("", 8)
  expect source.peek_row() is none
}

test "an input that's cut off inside quotes is refused" {
  expect read_blocks(source_of("a\n\"b\nc\n", each(1..10))) fails BadInput {
    file: "in",
    line: 2,
    ..,
  }
}

test "a stray quote is refused without reading on to the end" {
  var source = source_of("a\"\n{"b\n".repeat(100)}", 8), block = Block.new()
  expect source.next_block(edit block) fails Malformed { line: 1, .. }
  expect block.end == 8
}

const plain_parts: List<Text> = ["a", ",", "é"]
const quoted_parts: List<Text> = ["a", "\"\"", "\n", "\r", "\r\n"]

// Returns a sound record without its line ending. It may be empty, or have several lines.
fn random_record(edit rng: random.Rng) -> Text {
  (quote, parts) = if rng.chance(0.5) { ("\"", quoted_parts) } else { ("", plain_parts) }
  quote + List.filled_by(rng.below(10), _ => parts[rng.below(parts.size)]).join("") + quote
}

test "the first record that's over the limit is refused on its line, and no other is" (seed: u64) {
  var rng = random.new(seed), text = ""
  (limit, block_bytes) = (1 + rng.below(20), 1 + rng.below(40))
  var refused_line: Size? = none
  for _ in 0..rng.below(6) {
    record = random_record(edit rng)
    if record.size > limit and refused_line is none { refused_line = 1 + text.count("\n") }
    text += record + if rng.chance(0.5) { "\n" } else { "\r\n" }
  }

  // The last record has no line ending.
  last = random_record(edit rng)
  if last.size > limit and refused_line is none { refused_line = 1 + text.count("\n") }
  whole = (if rng.chance(0.3) { byte_order_mark } else { "" }) + text + last
  source = if rng.chance(0.5) {
    stream_of(whole, block_bytes, limit)
  } else {
    source_of(whole, block_bytes, limit)
  }

  if refused_line is some(line) {
    expect read_blocks(source) fails BadInput(bad)
      and bad.line == line
      and bad.flaw == :too_long(limit)
      and bad.message().contains("--max-record")
  } else {
    expect read_blocks(source) == if last.is_empty() { text } else { "{text}{last}\n" }
  }
}

test "a file that shrinks while it's read is refused" {
  source = source_of("a\n".repeat(100), 8)
  io.open_to_write("in").resize(50)
  expect read_blocks(source) fails io.Error { reason: :changed, .. }
}

test "a file that's rewritten while it's read is refused" {
  var source = source_of("a\n".repeat(100), 8), block = Block.new()
  expect source.next_block(edit block)
  _ = tasks.sleep(1s)
  io.open_to_write("in").write_at(0, "b\n".repeat(100))
  expect read_blocks(source) fails io.Error { reason: :changed, .. }
}

// What another program may do to a file of ten rows: cut it to a size, and then write at an offset.
table Change | size: Size | at: Size | text: Str {
  one_value  | 20         | 10       | "b"
  appended   | 20         | 20       | "b\n"
  half_a_row | 20         | 20       | "\"b"
  cut_short  | 10         | 0        | ""
  emptied    | 0          | 0        | ""
  same_size  | 0          | 0        | "b,b\nb,b\nb,b\nb,b\nb,b\n"
  larger     | 0          | 0        | "\"b\"\n\"b\"\n\"b\"\n\"b\"\n\"b\"\n\"b\"\n"
}

test "however and whenever a file changes before its end is read, it's refused for that reason" {
  (change, block_bytes, blocks_before) = (each(Change.all), each(3, 8, 20, 64), each(0..=10))
  var source = source_of("a\n".repeat(10), block_bytes), block = Block.new()
  expect source.peek_row() == [copy "a".bytes]
  for _ in 0..blocks_before {
    if not source.next_block(edit block) { return }
  }

  _ = tasks.sleep(1s)
  file = io.open_to_write("in")
  file.resize(change.size)
  file.write_at(change.at, change.text)
  expect read_blocks(source) fails io.Error { reason: :changed, .. }
}

test "a file that's replaced under its name is read to the end as it was" {
  var source = source_of("a\n".repeat(10), each(3, 64))
  _ = tasks.sleep(1s)
  io.save("in", "b\n")
  expect read_blocks(source) == "a\n".repeat(10)
}
