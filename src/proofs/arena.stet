// How an arena's bytes, free lists and regions go with its cells.
part of arena

spec fn size_in(header: u64) -> Int { Int(header & wide_size) }
spec fn line_in(header: u64) -> Int { Int((header >> size_bits) & max_line) }
spec fn count_in(header: u64) -> Int { Int.wrap(header) >> (size_bits + line_bits) }

spec fn key_words_of(cell: Cell) -> Int { (cell.key.size + 7) / 8 }
spec fn words_of(cell: Cell) -> Int { cell.header_words + key_words_of(cell) }

// The bytes at this address have the cell's header and key.
spec fn is_stored(bytes: [u8], at: Int, cell: Cell) -> Bool {
  opaque

  start = word * (at + cell.header_words)
  at >= 0
    and (cell.header_words == 1 or cell.header_words == 4)
    and start + cell.key.size <= bytes.size <= 1 << 48
    and bytes[start..start + cell.key.size] == cell.key
    and if cell.header_words == 1 {
      header = bytes.load_le64(word * at)
      size_in(header) == cell.key.size
        and cell.key.size < wide_size
        and count_in(header) == cell.count
        and line_in(header) == cell.line
    } else {
      size_in(bytes.load_le64(word * at)) == wide_size
        and bytes.load_le64(word * (at + 1)) == cell.key.size
        and Int.wrap(bytes.load_le64(word * (at + 2))) == cell.count
        and bytes.load_le64(word * (at + 3)) == cell.line
    }
}

spec fn are_stored(bytes: [u8], cells: [Cell]) -> Bool {
  every at in 0..cells.size {
    if cells[at].header_words > 0 { is_stored(bytes, at, cells[at]) }
  }
}

// The entries follow one another with no gap or overlap, after the one that's nowhere.
spec fn are_tiled(cells: [Cell]) -> Bool {
  cells.size > 0
    and cells[0] == Cell { header_words: 1 }
    and (every at in 0..cells.size { cells[at].header_words > 0 or cells[at] == Cell {} })
    and (every at in 0..cells.size {
      if cells[at].header_words > 0 {
        at + words_of(cells[at]) == cells.size or is_entry(cells, at + words_of(cells[at]))
      }
    })
    and every at in 0..cells.size {
      every later in at + 1..cells.size {
        if cells[at].header_words > 0 and cells[later].header_words > 0 {
          at + words_of(cells[at]) <= later
        }
      }
    }
}

spec fn is_link(cells: [Cell], to: Int, key_words: Int) -> Bool {
  to == nowhere
    or (0 < to < cells.size
      and to <= max_line
      and cells[to].is_listed
      and key_words_of(cells[to]) == key_words)
}

// A free list has only freed entries of its own size, and at most one link leads to each of those.
spec fn are_linked(free_lists: [Address], cells: [Cell]) -> Bool {
  (every size in 0..free_lists.size { is_link(cells, free_lists[size], size) })
    and (every at in 0..cells.size {
      cell = cells[at]
      if cell.is_listed {
        cell.count == 0
          and cell.header_words == 1
          and key_words_of(cell) < free_lists.size
          and is_link(cells, cell.line, key_words_of(cell))
          and (cell.line == nowhere or cell.line != free_lists[key_words_of(cell)])
      }
    })
    and every at in 0..cells.size {
      every other in 0..cells.size {
        if cells[at].is_listed and cells[other].is_listed and cells[at].line == cells[other].line {
          at == other or cells[at].line == nowhere
        }
      }
    }
}

spec fn start_regions(regions: [Region], cells: [Cell]) -> Bool {
  every index in 0..regions.size {
    first = regions[index].first
    first == 1 << 53 or (is_entry(cells, first) and region_of(first) == index)
  }
}

// The bytes are the same, except from `from` up to `to`, and there may be more of them.
spec fn is_same_outside(before: [u8], after: [u8], from: Int, to: Int) -> Bool {
  before.size <= after.size <= 1 << 48
    and every at in 0..before.size { from <= at < to or after[at] == before[at] }
}

proof fn narrow_header_reads_back(key_size: Size, line: Size, count: Int) {
  require key_size < wide_size, line <= max_line, -max_count <= count <= max_count
  claim size_in(narrow_header(key_size, line, count)) == key_size
  claim line_in(narrow_header(key_size, line, count)) == line
  claim count_in(narrow_header(key_size, line, count)) == count
}

proof fn header_matches(header: u64, size: Size, count: Int) {
  require size < wide_size, count == 1 or count == -1
  require (header & ~narrow_header(0, max_line, 0)) == narrow_header(size, 0, count)
  claim size_in(header) == size and count_in(header) == count
}

spec fn cell_for(keys: [u8], entry: Entry, header_words: Int) -> Cell {
  require entry.key_start + entry.key_size <= keys.size

  key = keys[entry.key_start..entry.key_start + entry.key_size]
  Cell { header_words, key, count: entry.count, line: entry.line }
}

// Writing within one entry's words leaves all the others alone.
proof fn entry_is_replaced(before: [u8], after: [u8], cells: [Cell], at: Int, cell: Cell) {
  require are_stored(before, cells), are_tiled(cells), is_entry(cells, at), at > 0
  require words_of(cell) == words_of(cells[at]), cell.header_words > 0
  require is_same_outside(before, after, word * at, word * (at + words_of(cell)))
  require is_stored(after, at, cell)
  claim are_stored(after, cells.with_item_at(at, cell)), are_tiled(cells.with_item_at(at, cell))

  prove every other in 0..cells.size {
    if other != at and cells[other].header_words > 0 { is_stored(after, other, cells[other]) }
  }
}

spec fn appended(cells: [Cell], cell: Cell) -> List<Cell> {
  opaque

  require cell.header_words > 0
  claim result.size == cells.size + words_of(cell) and result[cells.size] == cell
  claim every at in 0..cells.size { result[at] == cells[at] }
  claim every at in cells.size + 1..result.size { result[at] == Cell {} }

  cells + [cell] + range_list(1, words_of(cell)).map(_ => Cell {})
}

proof fn entry_is_appended(before: [u8], after: [u8], cells: [Cell], cell: Cell) {
  require are_stored(before, cells), are_tiled(cells), cell.header_words > 0
  require is_same_outside(before, after, word * cells.size, 1 << 60)
  require is_stored(after, cells.size, cell)
  claim are_stored(after, appended(cells, cell)), are_tiled(appended(cells, cell))
}
