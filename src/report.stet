// Words the outcome of a comparison.
import unicode
import ./cancel { Totals }
import ./tally { Leftovers }

pub fn summary(totals: Totals, leftovers: Leftovers) -> Text {
  old_left = leftovers.in_old.sum(leftover => leftover.copies)
  new_left = leftovers.in_new.sum(leftover => leftover.copies)
  rows: List<List<Text>> = [
    ["", "old", "new"],
    count_row("records", totals.old_records, totals.new_records),
    count_row("matched", totals.old_records - old_left, totals.new_records - new_left),
    count_row("unmatched", old_left, new_left),
  ]

  unicode.format_table(rows, [:left, :right, :right])
}

fn count_row(label: Str, first: Int, second: Int) -> List<Text> {
  [label, first.with_commas(), second.with_commas()]
}
