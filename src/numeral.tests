fn spelling(text: Str, places: Size? = none) -> Text? {
  var out = List<u8>()
  (try parse(text)).spell(edit out, places)
  out.into_text()
}

expect spelling("+001.500") == "1.5"
expect spelling("100") == "100"
expect spelling("100.") == "100"
expect spelling("-.50") == "-0.5"
expect spelling("-0.00") == "0"
expect spelling("-0.004", 2) == "0"
expect spelling("-0.005", 2) == "-0.01"
expect spelling("-99.995", 2) == "-100"
expect spelling("12345678901234567890123.45", 1) == "12345678901234567890123.5"

test "other text isn't a number" {
  expect spelling(each("", "-", ".", "+.", "1e3", "1,000", "1.2.3", " 1", "1 ", "--1", "1.-2"))
    is none
}

test "spelling and rounding agree with integer arithmetic" {
  offset = each(0, 9000)
  for thousandths in -1100..=1100 {
    size = thousandths.abs() + offset
    sign = if thousandths < 0 { "-" } else { "" }
    for places in 0..=3 {
      step = 10.pow(3 - places)
      rounded = (size + step / 2) / step * step
      digits =
        "{rounded / 1000}.{(rounded % 1000).zero_pad(3)}".trim_end_chars("0").trim_suffix(".")
      expect spelling("{sign}0{size / 1000}.{(size % 1000).zero_pad(3)}0", places)
        == if rounded == 0 { "0" } else { "{sign}{digits}" }
    }
  }
}

test "a numeral is only shortened if that gives its spelling" {
  (size, places) = (each(0..=5), each(none, 0, 1))
  for number in 0..5.pow(size) {
    var bytes = [u8('0'); 64]
    for at in 0..size { bytes[at] = "-.05x"[number / 5.pow(at) % 5] }
    kept = spelled_prefix(bytes, size, places) else continue
    expect spelling(bytes[..size].utf8_lossy(), places) == bytes[..kept].utf8_lossy()
  }
}

test "ordinary amounts are shortened, and not spelled out" {
  text = each("0.0000", "-0.50", "100", "12.3400", "-7.")
  var bytes = [u8(0); 64]
  bytes[..text.size].copy_from(text)
  expect spelled_prefix(bytes, text.size, 2) is not none
}
