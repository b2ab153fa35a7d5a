table Value | text: Str {
  empty     | ""
  short     | "a"
  long      | "aa"
  escaped   | "\u{1}\u{2}"
}

fn key_of(texts: [Str]) -> List<u8> {
  var bytes = List<u8>()
  for text in texts { bytes.extend("{text}\u{0}") }
  bytes
}

fn leftovers_of(keys: [List<u8>]) -> List<Leftover> {
  var leftovers = List<Leftover>()
  for line, bytes in keys { leftovers.push(Leftover { key: bytes, copies: 1, line }) }
  leftovers
}

test "two leftovers share a group just if their other fields agree, even when all hashes collide" (
  old_rows: List<[Value; 3]>,
  new_rows: List<[Value; 3]>,
) {
  old_keys = old_rows.map(row => key_of(row.map(value => value.text)))
  new_keys = new_rows.map(row => key_of(row.map(value => value.text)))
  (olds, news) = (leftovers_of(old_keys), leftovers_of(new_keys))
  for field in 0..3 {
    found = candidates(
      field,
      Hashed { leftovers: olds, hashes: Hashes.new(olds, 3).without(field) },
      Hashed { leftovers: news, hashes: Hashes.new(news, 3).without(field) },
    )

    expect found == candidates(
      field,
      Hashed { leftovers: olds, hashes: List.filled(olds.size, u32.max_value()) },
      Hashed { leftovers: news, hashes: List.filled(news.size, u32.max_value()) },
    )

    for old_index, old_row in old_rows {
      group = found.in_old.first_where(member => member.index == old_index)?.group
      var agreeing = List<Size>()
      for new_index, new_row in new_rows {
        if [0, 1, 2].all(at => at == field or old_row[at] == new_row[at]) {
          agreeing.push(new_index)
        }
      }

      expect found.in_new.filter(member => member.group == group).map(member => member.index)
        == agreeing
    }
  }
}

test "hashes keep their leftovers' order across parts" {
  keys = List.filled_by(leftovers_per_part + 2, index => key_of(["{index}", "{index % 7}"]))
  hashes = Hashes.new(leftovers_of(keys), 2).without(0)
  expect Set.of(hashes).size == 7
  expect hashes == List.filled_by(keys.size, index => hashes[index % 7])
}
