fn spelling(text: Str, places: Size? = none) -> Text? {
  var out = List<u8>()
  (try parse(text)).spell(edit out, places)
  out.into_text()
}

expect spelling("+001.500") == "1.5"
expect spelling("100") == "100"
expect spelling("100.") == "100"
expect spelling("-.50") == "-0.5"
expect spelling("-0.00") == "0"
expect spelling("-0.004", 2) == "0"
expect spelling("-0.005", 2) == "-0.01"
expect spelling("-99.995", 2) == "-100"
expect spelling("12345678901234567890123.45", 1) == "12345678901234567890123.5"

test "other text isn't a number" {
  expect spelling(each("", "-", ".", "+.", "1e3", "1,000", "1.2.3", " 1", "1 ", "--1", "1.-2"))
    is none
}

test "spelling and rounding agree with integer arithmetic" {
  offset = each(0, 9000)
  for thousandths in -1100..=1100 {
    size = thousandths.abs() + offset
    sign = if thousandths < 0 { "-" } else { "" }
    for places in 0..=3 {
      step = 10.pow(3 - places)
      rounded = (size + step / 2) / step * step
      digits =
        "{rounded / 1000}.{(rounded % 1000).zero_pad(3)}".trim_end_chars("0").trim_suffix(".")
      expect spelling("{sign}0{size / 1000}.{(size % 1000).zero_pad(3)}0", places)
        == if rounded == 0 { "0" } else { "{sign}{digits}" }
    }
  }
}

// Returns how much of the text is kept, if it's a numeral that can be shortened.
fn shortened(text: [u8], places: Size?) -> Int? {
  var classes = Classes.new(), kept = [0]
  classes.read(concat([text, [u8('0'); 64]]), [0])
  was_shortened = classes.shorten([text.size], places, edit kept)
  expect was_shortened == (kept[0] > 0)
  if was_shortened { kept[0] } else { none }
}

test "a numeral is only shortened if that gives its spelling" {
  (size, places) = (each(0..=5), each(none, 0, 1))
  for number in 0..5.pow(size) {
    bytes = List.filled_by(size, at => "-.05x"[number / 5.pow(at) % 5])
    kept = shortened(bytes, places) else continue
    expect spelling(bytes.utf8_lossy(), places) == bytes[..kept].utf8_lossy()
  }
}

test "a long numeral is only shortened if that gives its spelling" {
  (text, places) = ("1.{"0".repeat(each(58..70))}{each("", "1")}", each(none, 60, 61, 62, 1000))
  kept = shortened(text, places) else return
  expect spelling(text, places) == text[..kept]
}

test "ordinary amounts are shortened, and not spelled out" {
  expect shortened(each("0.0000", "-0.50", "100", "12.3400", "-7."), 2) is not none
}
