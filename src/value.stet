// Reads values back from a key, for the report. A key spells some characters with two bytes: those
// that it escapes, and quotes if the files have quoting. The report's other modules needn't know.
import ./delimited { Dialect }
import ./key

// Two values have the same `spelling` as far as they have the same characters. It's borrowed from
// the key, since a value may be long and only its start be shown.
pub data Value { spelling: [u8], dialect: Dialect }

pub fn values_in(bytes: [u8], dialect: Dialect) -> List<Value> {
  key.values(bytes).map(spelling => Value { spelling, dialect })
}

// Returns where the character that starts at `at` in the spelling ends. A character is a code
// point, or a byte that isn't UTF-8.
pub fn Value.char_end(self, at: Size) -> Size {
  if @spelling[at] == key.escape or (@spelling[at] == '"' and @dialect.has_quoting) {
    return at + 2
  }

  (_, size) = @spelling.decode_char(at) else return at + 1
  at + size
}

// `end` has to be where a character ends.
pub fn Value.up_to(self, end: Size) -> Value { Value { ..self, spelling: @spelling[..end] } }

// Returns the bytes that go between a value's quotes, where its own quotes are doubled.
pub fn Value.inside_quotes(self) -> List<u8> {
  bytes = key.unescaped(@spelling)
  if @dialect.has_quoting or not bytes.has('"') { bytes } else { bytes.replace(`"`, `""`) }
}
