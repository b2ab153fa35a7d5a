import csv
import ./tile { Flawed, Tile }

// Checks the text, and splits it in tiles of about two windows.
fn read_rows(text: [u8], dialect: Dialect = Dialect {}) -> List<(Int, List<Text>)> {
  var tile = Tile.new(), rows = List<(Int, List<Text>)>(), at = 0
  extent = measure(text, dialect) catch e {
    expect tile.split(text, dialect, text.size) fails Flawed {}
    fail e
  }

  while at < extent.size {
    tile.split(text[at..extent.size], dialect, 100) catch _ { panic("measure found no flaw") }
    var first = 0
    while first < tile.found.fields {
      width = tile.width_at(text[at..], first)
      line = 1 + text[..at + tile.starts[first]].count(byte => byte == '\n')
      rows.push((line, List.filled_by(width, k => tile.value(first + k, dialect).utf8_lossy())))
      first += width
    }

    at += tile.found.size
  }

  expect size_of_whole_rows(text, dialect) == extent.size
  expect extent.rows == rows.size
  expect extent.lines == text[..extent.size].count(byte => byte == '\n')
  if extent.size < text.size {
    fail Malformed { line: extent.lines + 1, flaw: :unclosed_quote }
  }

  rows
}

// The library's reader goes a byte at a time, and shares no code with this module.
fn library_rows(text: Str) -> List<(Int, List<Text>)> {
  var reader = csv.reader_with_blank_lines(text, ','), rows = List<(Int, List<Text>)>()
  while reader.next() { rows.push((reader.line, reader.row)) }
  rows
}

test "quotes can hold delimiters, line breaks and quotes" {
  expect read_rows("\"a,b\",\"c\r\nd\"\r\n\"\"\"\",\n") == [(1, ["a,b", "c\r\nd"]), (3, ["\"", ""])]
}

test "without quoting, a quote is text" {
  expect read_rows("\"a\t5\" pipe,b\n", Dialect { delimiter: '\t', has_quoting: false })
    == [(1, ["\"a", "5\" pipe,b"])]
}

test "each flaw is found on its line, wherever a window ends" {
  first = "x".repeat(each(55..70))
  expect read_rows("{first}\n5\" pipe\n") fails Malformed { line: 2, flaw: :stray_quote }
  expect read_rows("{first}\n\"a\"b\n") fails Malformed { line: 2, flaw: :text_after_quote }
  expect read_rows("{first}\na\rb\n") fails Malformed { line: 2, flaw: :lone_return }
  expect read_rows("{first}\n\"a\nb\n") fails Malformed { line: 2, flaw: :unclosed_quote }
}

table Piece   | text: Str {
  letter      | "a"
  long        | "Zoë, and a run of text to fill much of a window"
  comma       | ","
  line_feed   | "\n"
  crlf        | "\r\n"
  quoted      | ",\"a,\"\"b\"\"\r\nc\r\","
  quoted_row  | "\n\"\"\r\n"
  lone_quote  | "\""
  lone_return | "\r"
}

test "any text is read or refused as the library does" (indent: u8, pieces: List<Piece>) {
  // Each prefix is tried, since a long text nearly always has a flaw.
  var text = "x".repeat(indent)
  for piece in pieces.first_items(20) {
    text += piece.text
    whole = "{text}\n"
    expected = library_rows(whole) catch _ {
      expect read_rows(whole) fails Malformed { .. }
      continue
    }

    expect read_rows(whole) == expected
  }
}
