// Checks the quoting of CSV and similar text and finds where its rows end, 64 bytes at a time.
import masks { bitmask_x64, first_set_bit }
import ./damage { Flaw, Malformed }
import ./marks { Marks, before_text, running_parity, window }

pub type Delimiter = u8 where 0 < it < 128 and it != '"' and it != '\r' and it != '\n'

// Without `has_quoting`, a quote is an ordinary character.
pub data Dialect { delimiter: Delimiter = ',', has_quoting: Bool = true }

pub data Format { dialect: Dialect, has_header: Bool }

inline fn mark_window(bytes: [u8], dialect: Dialect, starts_quoted: Bool) -> Marks {
  require bytes.size == window

  quotes = if dialect.has_quoting { bitmask_x64(k => bytes[k] == '"') } else { 0 }
  quoted = running_parity(quotes ^ u64(starts_quoted))
  line_feeds = bitmask_x64(k => bytes[k] == '\n')
  delimiters = bitmask_x64(k => bytes[k] == dialect.delimiter)
  returns = bitmask_x64(k => bytes[k] == '\r') & ~quoted
  Marks { quotes, quoted, line_feeds, returns, field_ends: (delimiters | line_feeds) & ~quoted }
}

// Marks the first window of `rest`. A short one is padded with zeros, which mark nothing.
inline fn mark(rest: [u8], dialect: Dialect, starts_quoted: Bool) -> Marks {
  if rest.size >= window { return mark_window(rest[..window], dialect, starts_quoted) }
  var padded = [u8(0); window]
  padded[..rest.size].copy_from(rest)
  mark_window(padded, dialect, starts_quoted)
}

fn low_bits(count: Size) -> u64 {
  if count >= window { ~u64(0) } else { (u64(1) << count) - 1 }
}

// Returns where the last whole row ends, in text that begins at the start of a row. It doesn't look
// for flaws, and the answer means nothing if there is one.
pub simd fn size_of_whole_rows(text: [u8], dialect: Dialect) -> Size {
  if not dialect.has_quoting { return (text.find_last('\n') else -1) + 1 }

  var end = text.size, is_quoted = has_odd_quotes(text)
  while text[..end].find_last('\n') is some(line_feed) {
    is_quoted = is_quoted != has_odd_quotes(text[line_feed..end])
    if not is_quoted { return line_feed + 1 }
    end = line_feed
  }

  0
}

// Like `size_of_whole_rows`, but returns where the first one ends.
pub simd fn size_of_first_row(text: [u8], dialect: Dialect) -> Size {
  var end = 0, is_quoted = false
  while text[end..].find('\n') is some(length) {
    if dialect.has_quoting {
      is_quoted = is_quoted != has_odd_quotes(text[end..end + length])
    }

    end += length + 1
    if not is_quoted { return end }
  }

  0
}

inline fn has_odd_quotes(text: [u8]) -> Bool {
  var parity = u64(0), at = 0
  while at + window <= text.size {
    parity ^= bitmask_x64(k => text[at + k] == '"')
    at += window
  }

  (parity.count_ones() + text[at..].count(byte => byte == '"')) % 2 == 1
}

// The whole rows at the start of some text: their size in bytes, and how many rows and lines they
// have. A blank line is a row here.
pub data Extent { size: Size = 0, rows: Size = 0, lines: Size = 0 }

// Fails at the first flaw in the quoting or the line endings. `text` has to begin at the start of a
// row, and may stop anywhere.
pub simd fn measure(text: [u8], dialect: Dialect) -> Extent {
  var extent = Extent {}, lines = 0, previous = before_text
  for at in 0..text.size by window {
    marks = mark(text[at..], dialect, previous.ends_quoted())
    flaws = marks.flaws(previous)
    if (flaws.all() & low_bits(text.size - at)) != 0 {
      first = first_set_bit(flaws.all())
      flaw: Flaw = if first == first_set_bit(flaws.after_lone_returns) {
        :lone_return
      } else if first == first_set_bit(flaws.stray_quotes) {
        :stray_quote
      } else {
        :text_after_quote
      }

      fail Malformed { line: 1 + lines + (marks.line_feeds & low_bits(first)).count_ones(), flaw }
    }

    row_ends = marks.line_feeds & ~marks.quoted
    if row_ends != 0 {
      size = row_ends.bit_width()
      extent = Extent {
        size: at + size,
        rows: extent.rows + row_ends.count_ones(),
        lines: lines + (marks.line_feeds & low_bits(size)).count_ones(),
      }
    }

    lines += marks.line_feeds.count_ones()
    previous = marks
  }

  extent
}

// Undoes the doubling of quotes inside a quoted field.
pub fn Dialect.undouble(self, value: [u8]) -> List<u8> {
  if @has_quoting { value.replace(`""`, `"`) } else { value }
}
