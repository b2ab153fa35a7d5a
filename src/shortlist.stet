// Keeps the few items that have the earliest lines, out of many. Ties stay in the order they came.

pub type Shortlist<T> { limit: Size, found: List<(Size, T)> = [], cutoff: Int }

pub spec fn Shortlist.kept(self) -> List<T> { @found.map(entry => entry.1) }

pub spec fn are_among<T: Exact>(items: [T], all: [T]) -> Bool {
  every item in items {
    any other in all { identical(item, other) }
  }
}

pub fn Shortlist.new<T>(limit: Size) -> Shortlist<T> {
  claim result.kept().is_empty()

  Shortlist { limit, cutoff: if limit == 0 { 0 } else { Int.max_value() } }
}

// If this is false, adding an item with this line would change nothing.
pub inline fn Shortlist.wants(self, line: Size) -> Bool { line < @cutoff }

pub fn Shortlist.add(edit self, line: Size, take item: T) {
  claim are_among(@kept(), (old self).kept() + [item])

  if not @wants(line) { return }
  @found.push((line, item))
  if @found.size >= 2 * @limit {
    @trim()
    @cutoff = @found[@limit - 1].0
  }
}

pub fn Shortlist.merge(edit self, take other: Shortlist<T>) {
  claim are_among(@kept(), (old self).kept() + other.kept())

  for (line, item) in take other.found { @add(line, item) }
}

fn Shortlist.trim(edit self) {
  claim are_among(@kept(), (old self).kept())

  @found.sort_by_int(((line, _)) => line)
  @found.truncate(@limit)
}

pub fn Shortlist.items(take self) -> List<T> {
  claim are_among(result, @kept())

  @trim()
  var items = List<T>()
  for (_, item) in take @found { items.push(item) }
  items
}

test "a shortlist is the start of a stable sort" (lines: List<u8>) {
  limit = each(0, 1, 3, 1000)
  var list = Shortlist<Int>.new(limit)
  for index, line in lines { list.add(line % 8, index) }
  sorted = List.filled_by(lines.size, index => index).sorted_by(index => lines[index] % 8)
  expect list.items() == sorted.first_items(limit)
}
