fn spelling(text: Str, places: Size? = none) -> Text? {
  var out = List<u8>()
  (try parse(text)).spell(edit out, places)
  out.into_text()
}

expect spelling("+001.500") == "1.5"
expect spelling("100") == "100"
expect spelling("100.") == "100"
expect spelling("-.50") == "-0.5"
expect spelling("-0.00") == "0"
expect spelling("-0.004", 2) == "0"
expect spelling("-0.005", 2) == "-0.01"
expect spelling("-99.995", 2) == "-100"
expect spelling("12345678901234567890123.45", 1) == "12345678901234567890123.5"

test "other text isn't a number" {
  expect spelling(each("", "-", ".", "+.", "1e3", "1,000", "1.2.3", " 1", "1 ", "--1", "1.-2"))
    is none
}

test "spelling and rounding agree with integer arithmetic" {
  offset = each(0, 9000)
  for thousandths in -1100..=1100 {
    size = thousandths.abs() + offset
    sign = if thousandths < 0 { "-" } else { "" }
    for places in 0..=3 {
      step = 10.pow(3 - places)
      rounded = (size + step / 2) / step * step
      digits =
        "{rounded / 1000}.{(rounded % 1000).zero_pad(3)}".trim_end_chars("0").trim_suffix(".")
      expect spelling("{sign}0{size / 1000}.{(size % 1000).zero_pad(3)}0", places)
        == if rounded == 0 { "0" } else { "{sign}{digits}" }
    }
  }
}
