// Helpers that take apart what the command printed.
import ../legible

// Returns the label and the counts in each row of one of the report's tables.
pub fn rows_under(output: Str, heading: Str) -> List<(Text, List<Int>)> {
  paragraphs = output.split_text("\n\n").list()
  found = paragraphs.first_where(text => text.cut('\n').0.ends_with(heading)) else return []
  found.lines()[1..].map(line => {
    (label, some(counts)) = line.cut_text("  ") else panic("a row has counts")
    (
      copy label,
      counts.words().map(word => word.replace(",", "").to_int() else panic("a count is a number")),
    )
  })
}

// Returns whether the report has the warning, as a paragraph between the tables and the examples.
pub fn warns(output: Str) -> Bool {
  paragraphs = output.split_text("\n\n").list()
  at = paragraphs.find_where(text => text.starts_with("Some leftovers could")) else return false
  is_example = paragraphs.map(text => text.starts_with("Different") or text.starts_with("Only in"))
  expect not is_example[..at].has(true) and not is_example[at + 1..].has(false)
  true
}

// Returns a report's text with each value replaced by an underscore, and the values. Each has its
// quotes and any dots. No field's name may have a quote.
pub fn lift_values(output: Str) -> (Text, List<Text>) {
  var frame = "", values = List<Text>(), rest = output
  while rest.find('"') is some(start) {
    var end = start
    while rest.get(end) == '"' {
      end += 2 + (rest[end + 1..].find('"') else panic("a quote isn't closed"))
    }

    if rest[end..].starts_with("...") { end += 3 }
    frame.add("{rest[..start]}_")
    values.push(rest[start..end])
    rest = rest[end..]
  }

  (frame + rest, values)
}

// Expects that nothing is hidden in the output, and that its escapes stand for what's given.
pub fn expect_legible(output: Str, parts: [List<u8>]) {
  expect output.chars.all(char => char == '\n' or not legible.needs_escape(char))
  for part in parts { expect legible.read_back(output).contains(part) }
}
