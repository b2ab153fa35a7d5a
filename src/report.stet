// Words the outcome of a comparison.
import error
import system
import unicode
import ./delimited { Dialect }
import ./explain { Blame, Explanation }
import ./key
import ./pairing { NearMatch }
import ./tally { Leftover, Leftovers }
import ./batch { Side }

pub data Report {
  names: [Text],
  dialect: Dialect,
  old_records: Size,
  new_records: Size,
  leftovers: Leftovers,
  explanation: Explanation,
  max_examples: Size,
}

pub fn Report.text(self) -> Text {
  var out = @summary()
  if @leftovers.is_empty() { return "{out}\nThe records are the same.\n" }
  if not @explanation.ranking.is_empty() { out.add("\n{@ranking()}") }
  if @max_examples == 0 { return out }

  for blame in @explanation.ranking { @add_near_matches(edit out, blame) }
  @add_unexplained(edit out, :old_file, @leftovers.in_old, @explanation.pairing.old_unpaired)
  @add_unexplained(edit out, :new_file, @leftovers.in_new, @explanation.pairing.new_unpaired)
  out
}

fn Report.summary(self) -> Text {
  paired = @explanation.pairing
  pairs = paired.matches.sum(near => near.pairs)
  old_matched = @old_records - @leftovers.in_old.sum(leftover => leftover.copies)
  new_matched = @new_records - @leftovers.in_new.sum(leftover => leftover.copies)
  count_table(
    ["", "old", "new"],
    [
      count_row("records", @old_records, @new_records),
      count_row("matched", old_matched, new_matched),
      count_row("near matches", pairs, pairs),
      count_row("unexplained", paired.old_unpaired.sum(), paired.new_unpaired.sum()),
    ],
  )
}

fn Report.ranking(self) -> Text {
  rows = @explanation.ranking.map(blame => count_row(@name(blame.field), blame.pairs, blame.alone))
  count_table(["field", "near matches", "alone"], rows)
}

fn count_table(headings: List<Text>, rows: List<List<Text>>) -> Text {
  unicode.format_table([headings] + rows, [:left, :right, :right])
}

fn count_row(label: Str, first: Int, second: Int) -> List<Text> {
  [label, first.with_commas(), second.with_commas()]
}

fn Report.add_near_matches(self, edit out: Text, blame: Blame) {
  if blame.pairs == 0 { return }
  out.add("\nDifferent only in {@name(blame.field)}:\n")

  var examples = 0, unshown = blame.pairs
  for near in @explanation.pairing.matches {
    if examples == @max_examples { break }
    if near.field != blame.field { continue }
    @add_near_match(edit out, near)
    examples += 1
    unshown -= near.pairs
  }

  add_unshown(edit out, unshown)
}

fn Report.add_near_match(self, edit out: Text, near: NearMatch) {
  (from, to) = (@leftovers.in_old[near.old_index], @leftovers.in_new[near.new_index])
  out.add("  old line {from.line}, new line {to.line}{times(near.pairs)}: ")
  out.add("{quoted(@values(from)[near.field])} -> {quoted(@values(to)[near.field])}\n")
  out.add("    {@fields(from, omitted: near.field)}\n")
}

fn Report.add_unexplained(
  self,
  edit out: Text,
  side: Side,
  leftovers: [Leftover],
  unpaired: [Size],
) {
  var examples = 0, unshown = unpaired.sum()
  if unshown == 0 { return }

  out.add("\nOnly in the {side.label} file:\n")
  for index, leftover in leftovers {
    if examples == @max_examples { break }
    if unpaired[index] == 0 { continue }
    out.add("  line {leftover.line}{times(unpaired[index])}: {@fields(leftover)}\n")
    examples += 1
    unshown -= unpaired[index]
  }

  add_unshown(edit out, unshown)
}

fn add_unshown(edit out: Text, count: Int) {
  if count > 0 { out.add("  and {count.with_commas()} more\n") }
}

fn times(count: Size) -> Text {
  if count == 1 { "" } else { " ({count.with_commas()} times)" }
}

fn Report.fields(self, leftover: Leftover, omitted: Size? = none) -> Text {
  var shown = List<Text>()
  for field, value in @values(leftover) {
    if field != omitted { shown.push("{@name(field)}={quoted(value)}") }
  }

  shown.join(" ")
}

fn Report.values(self, leftover: Leftover) -> List<List<u8>> {
  key.values(leftover.key).map(value => @dialect.undouble(value))
}

fn Report.name(self, field: Size) -> Text { error.printable(@names[field], system.no_limit) }

// Escapes what a terminal would act on. A value is never shortened, since that could hide the very
// difference that it's meant to show.
fn quoted(value: [u8]) -> Text {
  text = error.printable(system.decode_file_name(value), system.no_limit)
  "\"{text.replace(`"`, `""`)}\""
}

expect quoted(concat(["é\"\n\u{1b}", [0xff]])) == `"é""\u{a}\u{1b}\x{ff}"`
