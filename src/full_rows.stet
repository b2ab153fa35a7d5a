// Finds the rows that have every field, which are the records and any header. Any other row is
// skipped if it's a blank line, and is otherwise a flaw.
import ./damage { Malformed }
import ./delimited { Dialect }
import ./pieces { resize }
import ./source { Block }
import ./tile { Flawed, Tile, min_tile_bytes }

// How much of an input some blocks have.
pub data Progress { full_rows: Size = 0, lines: Size = 0 }

pub fn Progress.add(edit self, more: Progress) {
  @full_rows += more.full_rows
  @lines += more.lines
}

// The full rows of one tile.
pub type FullRows {
  pub readonly firsts: List<Size> = [],  // each one's first field
  pub readonly lines: List<Size> = [],   // each one's line, as counted from zero in the tile
}

pub fn FullRows.new() -> FullRows { FullRows {} }

pub fn FullRows.drop_first(edit self) {
  @firsts.remove(0)
  @lines.remove(0)
}

// `text` is what the tile was split from, and comes after `lines_before` lines of its block.
pub fn FullRows.find(edit self, tile: Tile, text: [u8], width: Size, lines_before: Size) {
  found = tile.found

  // If each line feed is where a row of the right width would end, no other field need be looked
  // at.
  if not found.has_quoted_lines and found.fields == found.lines * width {
    resize(edit @firsts, found.lines, 0)
    resize(edit @lines, found.lines, 0)
    if has_regular_rows(text, tile.starts, width, edit @firsts, edit @lines) { return }
  }

  @firsts.clear()
  @lines.clear()
  var first = 0, line = 0
  while first < found.fields {
    fields = tile.width_at(text, first)
    if fields == width {
      @firsts.push(first)
      @lines.push(line)
    } else if fields > 1 or not tile.field(first).is_empty() {
      fail Malformed { line: lines_before + line + 1, flaw: :wrong_width(fields, width) }
    }

    written = text[tile.starts[first]..tile.starts[first + fields]]
    line += if found.has_quoted_lines { written.count(byte => byte == '\n') } else { 1 }
    first += fields
  }
}

fn has_regular_rows(
  text: [u8],
  starts: [Size],
  width: Size,
  edit firsts: [Size],
  edit lines: [Size],
) -> Bool {
  require lines.size == firsts.size

  var first = 0
  for index in 0..firsts.size {
    (firsts[index], lines[index]) = (first, index)
    first += width
    if text[starts[first] - 1] != '\n' { return false }
  }

  true
}

// Fails at the same flaw as encoding the block would, without making any keys. Returns how many
// lines it has.
pub fn check(block: Block, dialect: Dialect, width: Size) -> Size {
  _ = delimited.measure(block.all_read(), dialect)
  var tile = Tile.new(), rows = FullRows {}, rest = block.rows(), lines = 0
  while not rest.is_empty() {
    tile.split(rest, dialect, min_tile_bytes) catch Flawed(_) { panic("the block has no flaw") }
    rows.find(tile, rest, width, lines)
    rest = rest[tile.found.size..]
    lines += tile.found.lines
  }

  lines
}
