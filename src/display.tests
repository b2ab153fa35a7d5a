import ./legible

test "just the listed characters are escaped, out of all that Unicode has" {
  // Those from U+10FE80 to U+10FEFF stand for invalid bytes, and src/main.tests covers them.
  for code in 0..=0x10ffff {
    char = Char.of(u32(code)) else continue
    if 0x10fe80 <= code <= 0x10feff { continue }
    expected = if legible.needs_escape(char) {
      `\u{` + code.to_radix(16, 1) + "}"
    } else {
      "{char}"
    }

    expect visible("{char}") == expected
  }
}
