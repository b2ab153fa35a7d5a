// Shows a value or a field's name so that every character in it can be seen.
import error
import system
import unicode

// Escapes what a terminal would act on, and what it would hide. Text that looks like an escape has
// its backslash escaped, so no two texts are shown alike. Nothing is shortened here, since that
// could hide the very difference that's being shown.
pub fn visible(text: Str) -> Text {
  printable = error.printable(text, system.no_limit)
  if printable.is_ascii() { return printable }

  var shown = ""
  for char in printable.chars {
    if is_hidden(char) { shown.add("\\u\{{Int(char).hex(1)}}") } else { shown.push_char(char) }
  }

  shown
}

// Each of these looks like a plain space, like nothing, or like a part of the letter before it.
fn is_hidden(char: Char) -> Bool {
  (unicode.category(char) is :space_separator and char != ' ')
    or unicode.is_default_ignorable(char)
    or char is '\u{300}'..='\u{36f}'
}
