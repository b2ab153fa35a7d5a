// The plain version: a slow comparison of lists, with no hashing and none of the program's code.

pub data Outcome {
  matched: Int,
  pairs: List<Int>,  // for each field
  alone: List<Int>,  // for each field
  old_unexplained: Int,
  new_unexplained: Int,
}

pub fn compare(
  take olds: List<List<Text>>,
  take news: List<List<Text>>,
  field_count: Size,
) -> Outcome {
  matched = remove_pairs(edit olds, edit news, none)
  alone = List.filled_by(field_count, field => {
    var old_rest = copy olds, new_rest = copy news
    remove_pairs(edit old_rest, edit new_rest, field)
  })

  var pairs = List.filled(field_count, 0)
  for field in List.filled_by(field_count, index => index).sorted_by(index => -alone[index]) {
    pairs[field] = remove_pairs(edit olds, edit news, field)
  }

  Outcome { matched, pairs, alone, old_unexplained: olds.size, new_unexplained: news.size }
}

// Crosses off each old record that has a partner, along with the partner, and counts the pairs.
// Copies of a record have to be next to each other, since the program pairs them together.
fn remove_pairs(edit olds: List<List<Text>>, edit news: List<List<Text>>, omitted: Int?) -> Int {
  var count = 0
  for record in olds.take() {
    if news.find_where(other => without(other, omitted) == without(record, omitted)) is some(at) {
      news.remove(at)
      count += 1
    } else {
      olds.push(record)
    }
  }

  count
}

fn without(take record: List<Text>, omitted: Int?) -> List<Text> {
  if omitted is some(field) { record.remove(field) }
  record
}

// Every set of so many fields that has no anchor and leaves some field out, in column order.
pub fn sets_of(size: Size, field_count: Size, anchors: [Size]) -> List<List<Size>> {
  columns = List<Size>.filled_by(field_count, field => field)
  all = List.filled_by(1 << field_count, bits => columns.filter(at => ((bits >> at) & 1) == 1))
  all
    .filter(set => set.size == size and size < field_count and not set.any(at => anchors.has(at)))
    .sorted()
}
