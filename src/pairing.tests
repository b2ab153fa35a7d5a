fn members(list: [(Size, Size)]) -> List<Member> {
  list.map(((group, index)) => Member { group, index })
}

test "a later field gets only the copies that an earlier one left" {
  first = Candidates { field: 4, in_old: members([(0, 0)]), in_new: members([(0, 0)]) }
  second = Candidates { field: 1, in_old: members([(0, 0)]), in_new: members([(0, 1)]) }
  expect count_alone([3], [2, 5], second) == 3
  expect assign([3], [2, 5], [first, second]) == Pairing {
    old_unpaired: [0],
    new_unpaired: [0, 4],
    matches: [
      NearMatch { field: 4, old_index: 0, new_index: 0, pairs: 2 },
      NearMatch { field: 1, old_index: 0, new_index: 1, pairs: 1 },
    ],
  }
}

test "what one group has to spare doesn't go to another" {
  candidates = Candidates {
    field: 0,
    in_old: members([(0, 0), (0, 1), (2, 2)]),
    in_new: members([(0, 2), (2, 0), (2, 1)]),
  }

  pairing = assign([1, 1, 1], [1, 1, 1], [candidates])
  expect pairing.old_unpaired == [0, 1, 0] and pairing.new_unpaired == [0, 1, 0]
  expect pairing.matches.map(near => (near.old_index, near.new_index)) == [(0, 2), (2, 0)]
}
