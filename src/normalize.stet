// Rewrites a value so that the spellings which the user calls equal become the same bytes.
import unicode
import ./key
import ./numeral

// What's done to one field's values. `places` applies only if `is_number` is set.
pub data Normalization {
  trims: Bool = false,
  ignores_case: Bool = false,
  is_number: Bool = false,
  places: Size? = none,
}

// Appends the normalized value to a key. `scratch` saves an allocation for each value.
pub inline fn Normalization.append(self, edit out: List<u8>, value: [u8], edit scratch: List<u8>) {
  if @trims or @ignores_case or @is_number {
    @append_changed(edit out, value, edit scratch)
  } else {
    key.append(edit out, value)
  }
}

fn Normalization.append_changed(self, edit out: List<u8>, value: [u8], edit scratch: List<u8>) {
  trimmed = if @trims { value.trim() } else { value }
  if @is_number and numeral.parse(trimmed) is some(number) {
    number.spell(edit scratch, @places)
    key.append(edit out, scratch)
  } else if @ignores_case {
    fold_case(trimmed, edit scratch)
    key.append(edit out, scratch)
  } else {
    key.append(edit out, trimmed)
  }
}

// If the value isn't UTF-8, only its ASCII letters are folded.
fn fold_case(value: [u8], edit folded: List<u8>) {
  folded.clear()
  if not value.is_ascii() and value.utf8() is some(text) {
    folded.extend(unicode.fold_full(text))
  } else {
    for byte in value { folded.push(byte.lower_ascii()) }
  }
}
