import ./helpers { leftovers_of }
import ./rehash
import ./side { Side }

table Value | text: Str {
  empty     | ""
  short     | "a"
  longer    | "aa"
  escaped   | "\u{1}\u{2}"
  long      | "a value that's long enough to make a key of more than two vectors, by itself or with another"
}

// Returns the lines of each group's old members and of its new ones.
fn lines_of(leftovers: Leftovers, members: [Place]) -> List<(List<Size>, List<Size>)> {
  var found = List<(List<Size>, List<Size>)>(), start = 0
  while start < members.size {
    group = members[start..end_of_group(members, start)]
    olds = group.filter(place => not is_new(place)).map(place => leftovers.get(place).line)
    found.push((olds, group[olds.size..].map(place => leftovers.get(place).line)))
    start += group.size
  }

  found.sorted()
}

test "two leftovers share a group just if their other fields agree, even when all hashes collide" (
  old_rows: List<[Value; 3]>,
  new_rows: List<[Value; 3]>,
) {
  olds = old_rows.map(row => row.map(value => copy value.text))
  news = new_rows.map(row => row.map(value => copy value.text))
  leftovers = leftovers_of(olds, news)
  [old_places, new_places] =
    Side.all.map(side => leftovers.earliest(side, leftovers.size)) else panic("there are two sides")
  if old_places.is_empty() or new_places.is_empty() { return }

  omissions: List<key.Fields> = each([[0], [1], [2]], [[0, 1]], [[0, 2]], [[1, 2]])
  for index, hashes in rehash.run(leftovers, leftovers.parts(), leftovers.size, 3, omissions) {
    fields = omissions[index]
    var expected = Map<List<Text>, (List<Size>, List<Size>)>()
    for place in old_places + new_places {
      line = leftovers.get(place).line
      var others = copy (if is_new(place) { news[line] } else { olds[line] })
      for field in reverse fields { others.remove(field) }
      edit lines = expected.get_or_insert(others, ([], []))
      if is_new(place) { lines.1.push(line) } else { lines.0.push(line) }
    }

    groups = expected.values().filter(lines => lines.0.size > 0 and lines.1.size > 0).sorted()
    expect lines_of(leftovers, confirm(leftovers, hashes.runs(0), fields).members) == groups
    expect lines_of(leftovers, confirm(leftovers, old_places + new_places, fields).members)
      == groups
  }
}

test "a lone pair with the same hash isn't a group unless it agrees" {
  leftovers =
    leftovers_of([["a", "b", "c"]], [each(["a", "x", "y"], ["x", "y", "c"], ["a", "bc", ""])])
  run = Side.all.flat_map(side => leftovers.earliest(side, 1))
  expect confirm(leftovers, run, [each(0..3)]) == Groups {}
}

test "nor is one that differs in a field besides those that are omitted" {
  leftovers = leftovers_of([["a", "b", "c"]], [each(["x", "y", "z"], ["ab", "", "cd"])])
  run = Side.all.flat_map(side => leftovers.earliest(side, 1))
  expect confirm(leftovers, run, each([0, 1], [0, 2], [1, 2])) == Groups {}
}
