import ./helpers { leftovers_of }
import ./side { Side }

// Each digit is a record. Returns the leftovers, and their places: the old ones, and then the new.
fn leftovers_and_places(olds: Str, news: Str) -> (Leftovers, List<Place>) {
  left = leftovers_of(records_of(olds), records_of(news))
  places = Side.all.flat_map(side => left.earliest(side, left.size))
  (left, places)
}

fn records_of(digits: Str) -> List<List<Text>> { digits.char_list().map(digit => ["{digit}"]) }

test "a leftover gives only the copies that an earlier field left" {
  var (left, places) = leftovers_and_places("1222", "33444445")
  var earlier = left.no_changes(), matches = List<NearMatch>()
  earlier.add(NearMatch { old_place: places[0], new_place: places[4], pairs: 1 })
  left.apply([earlier])

  pair_group(left, places[..4], edit matches)
  expect matches == [
    NearMatch { old_place: places[1], new_place: places[2], pairs: 2 },
    NearMatch { old_place: places[1], new_place: places[3], pairs: 1 },
  ]
}

test "what one group has to spare doesn't go to another" {
  (left, places) = leftovers_and_places("123", "456")
  var matches = List<NearMatch>()
  pair_group(left, [places[0], places[1], places[3]], edit matches)
  expect matches == [NearMatch { old_place: places[0], new_place: places[3], pairs: 1 }]

  pair_group(left, [places[2], places[4], places[5]], edit matches)
  expect matches == [NearMatch { old_place: places[2], new_place: places[4], pairs: 1 }]
}
