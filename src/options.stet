// The command line. The comments on `Options` are its help.
import cli
import system
import ./delimited { Delimiter, Dialect, Format }
import ./schema { Rules }
import ./shortening { MaxChars }
import ./units { mebibyte }

type DelimiterName = Text
  where parse_delimiter(it) is not none,
    "has to be tab, or one ASCII character that isn't a quote or a line break"

type Rounding = Text
  where parse_rounding(it) is not none, "has to be FIELD=PLACES, with 0 or more whole places"

type Limit = Text where parse_limit(it) is not none, "has to be a whole number, 1 or more"

type FieldCount = Text
  where parse_field_count(it) is not none, "has to be a whole number from 1 to 8"

// Compares two CSV files whose records may be in any order, and ranks the fields that explain the
// differences. Exits with 0 if the records are the same, 1 if they differ, and 2 on trouble.
pub data Options {
  old_file: cli.FileOrDash,        // the old system's output, or - for standard input
  new_file: cli.FileOrDash,        // the new system's output, or - for standard input
  ignore: List<Text>,              // leave this field out of the comparison
  trim: List<Text>,                // drop the spaces around this field's values, or * for all
  ignore_case: List<Text>,         // compare this field whatever its case, or * for all
  number: List<Text>,              // compare this field as decimal numbers, or * for all
  round: List<Rounding>,           // like --number, after rounding to this many places
  max_fields: FieldCount = "1",    // pair records that differ in up to this many fields, 1 to 8
  anchor: List<Text>,              // never pair two records that differ in this field
  delimiter: DelimiterName = ",",  // the character between fields, or tab
  no_header: Bool,                 // the first line is a record, and fields are named 1, 2, 3...
  no_quotes: Bool,                 // a quote is an ordinary character
  max_record: Limit = "16",        // refuse a record that's longer than this many MiB
  examples: Size = 3,              // how many examples to show of each kind of difference
  shorten: Limit?,                 // cut values to N characters, or more if two would look alike
} where old_file.text() != "-" or new_file.text() != "-", "only one file can be standard input"

pub Options is cli.Cli {
  old_file as "OLD",
  new_file as "NEW",
  ignore as "-i --ignore FIELD",
  trim as "--trim FIELD",
  ignore_case as "--ignore-case FIELD",
  number as "--number FIELD",
  round as "--round FIELD=PLACES",
  max_fields as "--max-fields N",
  anchor as "--anchor FIELD",
  delimiter as "-d --delimiter CHAR",
  max_record as "--max-record MIB",
  examples as "-n --examples N",
  shorten as "--shorten N"
}

fn parse_delimiter(name: Str) -> Delimiter? {
  if name == "tab" { return '\t' }
  [byte] = name.bytes else return none
  Delimiter.of(byte)
}

// A field's name may have equals signs of its own.
fn parse_rounding(rounding: Str) -> (Text, Size)? {
  (field, some(digits)) = rounding.cut_last('=') else return none
  places = try Size.of(try digits.to_int())
  (field, places)
}

// A number that's too large for a Size is one that no record could reach.
fn parse_limit(digits: Str) -> Size? {
  if not digits.bytes.all(byte => byte.is_digit()) or digits.trim_chars("0").is_empty() {
    return none
  }

  number = digits.to_int() else return system.no_limit
  min(number, system.no_limit)
}

fn parse_field_count(digits: Str) -> Size? {
  count = try digits.parse_digits(10)
  if 1 <= count <= 8 { Size(count) } else { none }
}

pub fn Options.max_field_count(self) -> Size {
  parse_field_count(@max_fields) else panic("a FieldCount always parses")
}

pub fn Options.max_record_bytes(self) -> Size {
  mebibytes = parse_limit(@max_record) else panic("a Limit always parses")
  bytes = mebibytes.checked_mul(mebibyte) else return system.no_limit
  min(bytes, system.no_limit)
}

pub fn Options.max_chars(self) -> MaxChars? {
  parse_limit(try @shorten) else panic("a Limit always parses")
}

pub fn Options.format(self) -> Format {
  delimiter = parse_delimiter(@delimiter) else panic("a DelimiterName always parses")
  Format { dialect: Dialect { delimiter, has_quoting: not @no_quotes }, has_header: not @no_header }
}

pub fn Options.rules(self) -> Rules {
  Rules {
    ignored: @ignore,
    trimmed: @trim,
    caseless: @ignore_case,
    numbers: @number,
    rounded: Map.of(@round, given => parse_rounding(given) else panic("a Rounding always parses")),
    anchors: @anchor,
  }
}
