// Words the outcome of a comparison.
import unicode
import ./comparison { Comparison }
import ./delimited { Dialect }
import ./display { visible }
import ./draft { Draft }
import ./explain { Blame }
import ./key
import ./leftovers { NearMatch }
import ./shortening { MaxChars }
import ./side { Side }
import ./value { Value, values_in }

const doubtful_blame = """
  Some leftovers could be paired in more than one way, so the wrong field may be blamed.
  If a field tells records apart and shouldn't change, name it with --anchor.
  """

pub data Report {
  names: [Text],
  dialect: Dialect,
  found: read Comparison,
  has_anchors: Bool,
  max_examples: Size,
  max_chars: MaxChars?,
}

pub fn Report.text(self) -> Text {
  if @found.is_same() { return "{@summary()}\nThe records are the same.\n" }

  var out = Draft.new(@max_chars)
  out.add(@summary())
  if not @found.ranking.is_empty() { out.add("\n{@ranking_table()}") }
  if @found.ranking.any(blame => blame.fields.size > 1) { out.add("\n{@field_table()}") }
  if @is_blame_doubtful() { out.add("\n{doubtful_blame}\n") }
  if @max_examples > 0 {
    for blame in @found.ranking { @add_near_matches(edit out, blame) }
    for side in Side.all { @add_unexplained(edit out, side) }
  }

  out.finish()
}

fn Report.summary(self) -> Text {
  count_table(
    ["", "old", "new"],
    [
      count_row("records", @found.records(:old_file), @found.records(:new_file)),
      count_row("matched", @found.matched, @found.matched),
      count_row("near matches", @found.near_matches(), @found.near_matches()),
      count_row("unexplained", @found.unexplained(:old_file), @found.unexplained(:new_file)),
    ],
  )
}

fn Report.ranking_table(self) -> Text {
  rows = @found.ranking.map(blame => count_row(@label(blame.fields), blame.pairs, blame.alone))
  count_table(["field", "near matches", "alone"], rows)
}

fn Report.is_blame_doubtful(self) -> Bool {
  not @has_anchors and @found.ranking.any(blame => blame.pairs < blame.alone)
}

// Says how many near matches differ in each field.
fn Report.field_table(self) -> Text {
  var counts = List.filled(@names.size, 0)
  for blame in @found.ranking {
    for field in blame.fields { counts[field] += blame.pairs }
  }

  fields = key.all_fields(counts.size).filter(at => counts[at] > 0).sorted_by(at => -counts[at])
  count_table(["field", "differs in"], fields.map(at => [@name(at), counts[at].with_commas()]))
}

fn count_table(headings: List<Text>, rows: List<List<Text>>) -> Text {
  unicode.format_table([headings] + rows, [:left, :right, :right])
}

fn count_row(label: Str, first: Int, second: Int) -> List<Text> {
  [label, first.with_commas(), second.with_commas()]
}

fn Report.add_near_matches(self, edit out: Draft, blame: Blame) {
  from self

  if blame.pairs == 0 { return }
  out.add("\nDifferent only in {@label(blame.fields)}:\n")

  for example in blame.examples { @add_near_match(edit out, blame.fields, example) }
  add_unshown(edit out, blame.pairs - blame.examples.sum(example => example.pairs))
}

fn Report.add_near_match(self, edit out: Draft, changed: [Size], example: NearMatch) {
  from self

  (from, to) = (@found.leftovers.get(example.old_place), @found.leftovers.get(example.new_place))
  out.add("  old line {from.line}, new line {to.line}{times(example.pairs)}:")
  (old_values, new_values) = (values_in(from.key, @dialect), values_in(to.key, @dialect))
  for field in changed {
    if changed.size > 1 { out.add("\n    {@name(field)}:") }
    out.add(" ")
    out.add_value(old_values[field])
    out.add(" -> ")
    out.add_value(new_values[field])
  }

  out.add("\n   ")
  @add_fields(edit out, old_values, omitted: changed)
}

fn Report.add_unexplained(self, edit out: Draft, side: Side) {
  from self

  var unshown = @found.unexplained(side)
  if unshown == 0 { return }

  out.add("\nOnly in the {side.label} file:\n")
  for place in @found.leftovers.earliest(side, @max_examples) {
    leftover = @found.leftovers.get(place)
    out.add("  line {leftover.line}{times(leftover.copies)}:")
    @add_fields(edit out, values_in(leftover.key, @dialect))
    unshown -= leftover.copies
  }

  add_unshown(edit out, unshown)
}

fn add_unshown(edit out: Draft, count: Int) {
  if count > 0 { out.add("  and {count.with_commas()} more\n") }
}

fn times(count: Size) -> Text {
  if count == 1 { "" } else { " ({count.with_commas()} times)" }
}

// Adds the rest of a line, with a space before each field.
fn Report.add_fields(self, edit out: Draft, values: [Value], omitted: [Size] = []) {
  from values

  for field, value in values {
    if omitted.has(field) { continue }
    out.add(" {@name(field)}=")
    out.add_value(value)
  }

  out.add("\n")
}

fn Report.name(self, field: Size) -> Text { visible(@names[field]) }

fn Report.label(self, fields: [Size]) -> Text { fields.map(field => @name(field)).join(" + ") }
