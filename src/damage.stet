// What can be wrong with an input, and where.
//
// A block is read and encoded before anyone knows how many lines come before it. So whatever finds
// a flaw fails with `Malformed`, and whatever adds up the blocks' lines makes that a `BadInput`.
import ./units { mebibyte }

pub type Flaw =
  | no_header
  | stray_quote
  | text_after_quote
  | unclosed_quote
  | lone_return
  | wrong_width(found: Size, expected: Size)
  | too_long(max_bytes: Size)

// A flaw in a block or some other text, whose first line is line 1.
pub data Malformed { line: Size, flaw: Flaw }

// A flaw in a file, on the line that the user is told.
pub data BadInput { file: Text, line: Size, flaw: Flaw }

// Takes how many of the file's lines come before the text that has the flaw.
pub fn Malformed.in_file(self, file: Str, lines_before: Size) -> BadInput {
  BadInput { file, line: lines_before + @line, flaw: @flaw }
}

pub fn BadInput.message(self) -> Text { "{@file}: line {@line}: {@flaw.message()}" }

fn Flaw.message(self) -> Text {
  match self {
    :no_header => "there's no header"
    :stray_quote =>
      "a quote is in the middle of a field (if quotes are plain text, use --no-quotes)"
    :text_after_quote => "there's text after a closing quote"
    :unclosed_quote => "a quote in the record that starts here is never closed"
    :lone_return => "a carriage return has no line feed after it"
    :wrong_width(found, expected) =>
      "found {found.with_noun("field", "fields")}, but line 1 has {expected}"
    :too_long(max_bytes) =>
      "the record that starts here is longer than {max_bytes / mebibyte} MiB, "
        + "so a quote may be unclosed (to allow longer records, use --max-record)"
  }
}
