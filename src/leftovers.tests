import ./helpers { leftovers_of }

test "every leftover is in one part, even if entries reach across regions" {
  records: List<List<Text>> =
    List.filled_by(7, id => ["{id}".repeat(if id == 2 { 9_000_000 } else { 1_000_000 })])
  leftovers = leftovers_of(records, [records[4]], 1)
  var places = List<Place>()
  for part in leftovers.parts() {
    var cursor = leftovers.start_of(part)
    for count in [1, 2, 9] { leftovers.list_next(part, count, edit cursor, edit places) }
  }

  lines = places.map(place => leftovers.get(place).line)
  expect leftovers.parts().size == 4 and lines == [0, 1, 2, 3, 5, 6]
  expect leftovers.earliest(:old_file, 5).map(place => leftovers.get(place).line) == [0, 1, 2, 3, 5]
}
