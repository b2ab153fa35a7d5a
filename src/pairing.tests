fn members(list: [(Size, Size)]) -> List<Member> {
  list.map(((group, copies)) => Member { group, copies })
}

test "a member gives only the copies that an earlier field left" {
  expect assign(members([(0, 0), (0, 3)]), members([(0, 2), (0, 5)])) == Pairing {
    old_unpaired: [0, 0],
    new_unpaired: [0, 4],
    matches: [
      NearMatch { old_index: 1, new_index: 0, pairs: 2 },
      NearMatch { old_index: 1, new_index: 1, pairs: 1 },
    ],
  }
}

test "what one group has to spare doesn't go to another" {
  pairing = assign(members([(0, 1), (0, 1), (2, 1)]), members([(0, 1), (2, 1), (2, 1)]))
  expect pairing.old_unpaired == [0, 1, 0] and pairing.new_unpaired == [0, 0, 1]
  expect pairing.matches.map(near => (near.old_index, near.new_index)) == [(0, 0), (2, 1)]
}
