import ./delimited { Dialect }

fn shown(spellings: [[u8]], dialect: Dialect, max_chars: MaxChars? = none) -> Text {
  var draft = Draft.new(max_chars)
  for spelling in spellings {
    draft.add_value(Value { spelling, dialect })
    draft.add(";")
  }

  draft.finish()
}

expect shown([concat(["é\"\n\u{1b}", [0xff]])], Dialect { has_quoting: false })
  == `"é""\u{a}\u{1b}\x{ff}";`

expect shown(["5\"\"\u{1}\u{2}"], Dialect {}) == `"5""\u{0}";`

test "a value is cut to suit those that are added after it" {
  expect shown(["abcde", "xyz", "ab", "abcxy"], Dialect {}, 2)
    == `"abcd"...;"xy"...;"ab";"abcx"...;`
}
