// The plain version: a slow comparison of lists, with no hashing and none of the program's code.

pub data Blame { fields: List<Size>, pairs: Int, alone: Int }

pub data Outcome { matched: Int, ranking: List<Blame>, old_unexplained: Int, new_unexplained: Int }

pub fn compare(
  take olds: List<List<Text>>,
  take news: List<List<Text>>,
  field_count: Size,
  max_fields: Size,
  anchors: [Size],
) -> Outcome {
  (olds, news) = (by_last_copy(olds), by_last_copy(news))
  matched = remove_pairs(edit olds, edit news, [])
  var ranking = List<Blame>()
  for size in 1..=max_fields {
    turns = sets_of(size, field_count, anchors).map(fields => {
      var old_rest = copy olds, new_rest = copy news
      (copy fields, remove_pairs(edit old_rest, edit new_rest, fields))
    })

    for (fields, alone) in turns.sorted_by(turn => -turn.1) {
      pairs = remove_pairs(edit olds, edit news, fields)
      if pairs > 0 or (size == 1 and alone > 0) { ranking.push(Blame { fields, pairs, alone }) }
    }
  }

  ranking.sort_by(blame => -blame.pairs)
  Outcome { matched, ranking, old_unexplained: olds.size, new_unexplained: news.size }
}

// The rows of the second table, which are a field and how many near matches differ in it.
pub fn Outcome.differs_in(self, field_count: Size) -> List<(Int, Int)> {
  if @ranking.all(blame => blame.fields.size == 1) { return [] }
  rows = List.filled_by(field_count, field => {
    (field, @ranking.filter(blame => blame.fields.has(field)).sum(blame => blame.pairs))
  })

  rows.filter(row => row.1 > 0).sorted_by(row => -row.1)
}

// All of a record's copies stand where the last one is.
fn by_last_copy(records: [List<Text>]) -> List<List<Text>> {
  records.sorted_by(record => records.find_last(record) else panic("it's one of them"))
}

// Crosses off each old record that has a partner, along with the partner, and counts the pairs.
fn remove_pairs(edit olds: List<List<Text>>, edit news: List<List<Text>>, omitted: [Size]) -> Int {
  var count = 0
  for record in olds.take() {
    if news.find_where(other => without(other, omitted) == without(record, omitted)) is some(at) {
      news.remove(at)
      count += 1
    } else {
      olds.push(record)
    }
  }

  count
}

fn without(take record: List<Text>, omitted: [Size]) -> List<Text> {
  for field in reverse omitted { record.remove(field) }
  record
}

// Every set of so many fields that has no anchor and leaves some field out, in column order.
pub fn sets_of(size: Size, field_count: Size, anchors: [Size]) -> List<List<Size>> {
  columns = List<Size>.filled_by(field_count, field => field)
  all = List.filled_by(1 << field_count, bits => columns.filter(at => ((bits >> at) & 1) == 1))
  all
    .filter(set => set.size == size and size < field_count and not set.any(at => anchors.has(at)))
    .sorted()
}
