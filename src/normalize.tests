fn Normalization.agree(self, first: [u8], second: [u8]) -> Bool {
  var first_form = List<u8>(), second_form = List<u8>()
  @apply(first, edit first_form)
  @apply(second, edit second_form)
  first_form == second_form
}

test "each normalization forgives its own kind of difference, and no other" {
  (trims, ignores_case, is_number) = (each(false, true), each(false, true), each(false, true))
  rule = Normalization { trims, ignores_case, is_number }
  expect rule.agree(" a\t", "a") == trims
  expect rule.agree("Pro", "PRO") == ignores_case
  expect rule.agree("MÜLLERSTRASSE", "Müllerstraße") == ignores_case
  expect rule.agree([0xff, 'A'], [0xff, 'a']) == ignores_case
  expect rule.agree("1.50", "1.5") == is_number
  expect rule.agree(" 1.50", "1.5") == (trims and is_number)

  expect not rule.agree("a b", "ab")
  expect not rule.agree("", "0")
  expect not rule.agree("n/a", "none")
  expect not rule.agree("9007199254740993", "9007199254740992")
  expect not rule.agree([0xfe], [0xff])
}

test "rounding compares the rounded values, and isn't a tolerance" {
  cents = Normalization { is_number: true, places: 2 }
  expect cents.agree("0.995", "1.004")
  expect not cents.agree("1.004", "1.005")
}
