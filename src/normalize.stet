// Rewrites a value so that the spellings which the user calls equal become the same bytes.
import unicode
import ./decimals { is_numeral, parts_of, spells }
import ./numeral

// What's done to one field's values. `places` applies only if `is_number` is set.
pub data Normalization {
  trims: Bool = false,
  ignores_case: Bool = false,
  is_number: Bool = false,
  places: Size? = none,
}

// Replaces `out` with the normalized value.
pub fn Normalization.apply(self, value: [u8], edit out: List<u8>) {
  spec given = if @trims { value.trim() } else { value }
  claim if @is_number and is_numeral(given) {
    spells(out, parts_of(given), @places)
  } else {
    @ignores_case or out == given
  }

  trimmed = if @trims { value.trim() } else { value }
  if @is_number and numeral.parse(trimmed) is some(number) {
    number.spell(edit out, @places)
    proof decimals.spelling_ignores_zeros(out, number.parts(), parts_of(trimmed), @places)
  } else if @ignores_case {
    fold_case(trimmed, edit out)
  } else {
    out.clear()
    out.extend(trimmed)
  }
}

// If the value isn't UTF-8, only its ASCII letters are folded.
fn fold_case(value: [u8], edit folded: List<u8>) {
  folded.clear()
  if not value.is_ascii() and value.utf8() is some(text) {
    folded.extend(unicode.fold_full(text))
  } else {
    for byte in value { folded.push(byte.lower_ascii()) }
  }
}
