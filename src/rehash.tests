import ./helpers { leftovers_of }
import ./groups

test "partners meet in one run, whichever parts and bins they're in" {
  olds: List<List<Text>> = List.filled_by(200, id => ["a", "{id}", "{id % 7}", "z"])
  news: List<List<Text>> = List.filled_by(200, id => ["a", "{id}", "{id % 7 + 1}", "z"])
  left = leftovers_of(olds, news, 5)

  // Overstating the size makes more bins.
  omissions: List<Fields> = each([[2], [3]], [[0, 2], [1, 3]], [[0, 2, 3]])
  hashes = run(left, left.parts(), 5 * leftovers_per_bin, 4, omissions)[0]
  found = List.filled_by(hashes.bin_count, bin => hashes.runs(bin))
  expect found.size == 8 and found.all(runs => runs.size > 0)
  expect found.flatten().size == 400
  for runs in found {
    var start = 0
    while start < runs.size {
      lines = runs[start..groups.end_of_group(runs, start)].map(place => left.get(place).line)
      expect lines.size == 2 * Set.of(lines).size
      start += lines.size
    }
  }
}

test "an omission leaves out each of its fields, and no other" {
  changed = each(0..5)
  record: List<Text> = List.filled_by(5, field => if field == changed { "bc" } else { "a" })
  left = leftovers_of([["a", "a", "a", "a", "a"]], [record])
  omissions: List<Fields> = [[0, 2, 3], [4]]
  for index, hashes in run(left, left.parts(), left.size, 5, omissions) {
    expect hashes.runs(0).size == if omissions[index].has(changed) { 2 } else { 0 }
  }
}
