import ./helpers { leftovers_of }
import ./groups

test "partners meet in one run, whichever parts and bins they're in" {
  olds: List<List<Text>> = List.filled_by(200, id => ["a", "{id}", "{id % 7}", "z"])
  news: List<List<Text>> = List.filled_by(200, id => ["a", "{id}", "{id % 7 + 1}", "z"])
  left = leftovers_of(olds, news, 5)

  // Overstating the size makes more bins.
  omissions = [Fields { first: 2, end: 3 }, Fields { first: 3, end: 4 }]
  hashes = run(left, left.parts(), 5 * leftovers_per_bin, 4, omissions)[0]
  found = List.filled_by(hashes.bin_count, bin => hashes.runs(bin))
  expect found.size == 8 and found.all(runs => runs.size > 0)
  expect found.flatten().size == 400
  for runs in found {
    var start = 0
    while start < runs.size {
      lines = runs[start..groups.end_of_group(runs, start)].map(place => left.get(place).line)
      expect lines.size == 2 * Set.of(lines).size
      start += lines.size
    }
  }
}
