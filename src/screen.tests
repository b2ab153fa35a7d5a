import ./helpers { leftovers_of }

// Each of the six fields identifies its record, and those that are `changed` differ in the new one.
fn ranges_if(changed: [Int]) -> List<Fields> {
  olds = List.filled_by(500, id => List.filled(6, "{id}"))
  news = List.filled_by(500, id => List.filled_by(6, at => if changed.has(at) {
    "x{id}"
  } else {
    "{id}"
  }))

  ranges(leftovers_of(olds, news), 6)
}

test "a field that explains the leftovers is omitted by itself, and the others together" {
  expect ranges_if([3]) == [[0, 1, 2], [3], [4, 5]]
}

test "if two fields always differ, two rehashes rule out every field" {
  expect ranges_if([1, 4]) == [[0, 1, 2, 3], [4, 5]]
}
