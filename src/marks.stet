// The rules of quoting and line endings, as masks that have a bit for each byte of a window.

pub const window = 64

pub data Marks {
  quotes: u64 = 0,
  quoted: u64 = 0,  // from each opening quote up to its closing one, which is left out
  line_feeds: u64 = 0,
  returns: u64 = 0,     // outside quotes
  field_ends: u64 = 0,  // the delimiters and line feeds outside quotes
}

// Stands for the window before some text, which begins at the start of a field.
pub const before_text = Marks { field_ends: 1 << 63 }

// The bytes that shouldn't be where they are.
pub data Flaws { stray_quotes: u64, text_after_quotes: u64, after_lone_returns: u64 }

pub inline fn Flaws.all(self) -> u64 { @stray_quotes | @text_after_quotes | @after_lone_returns }

pub inline fn Marks.flaws(self, previous: Marks) -> Flaws {
  // A doubled quote looks like a closing quote and then an opening one.
  after_closing = following(previous.quotes & ~previous.quoted, @quotes & ~@quoted)
  Flaws {
    stray_quotes: @quotes & @quoted & ~(@field_starts(previous) | after_closing),
    text_after_quotes: after_closing & ~(@field_ends | @quotes | @returns),
    after_lone_returns: following(previous.returns, @returns) & ~@line_feeds,
  }
}

pub inline fn Marks.field_starts(self, previous: Marks) -> u64 {
  following(previous.field_ends, @field_ends)
}

pub inline fn Marks.ends_quoted(self) -> Bool { (@quoted >> 63) != 0 }

// Marks each byte that follows a marked one.
inline fn following(previous: u64, mask: u64) -> u64 { (mask <<% 1) | (previous >> 63) }

// Sets each bit that has an odd number of set bits at or below it.
pub inline fn running_parity(bits: u64) -> u64 {
  var parity = bits
  for step in 0..6 { parity ^= parity <<% (1 << step) }
  parity
}
