// Why a copy that overruns its own key leaves the other keys alone.
part of pieces

proof fn Pieces.next_is_appended(
  self,
  text: [u8],
  first: Laid,
  before: Laid,
  after: Laid,
  index: Int,
) {
  require @fit(text, first.bytes, first.starts, first.ends),
    @are_appended(text, first, before, index)
  require 0 <= index < @sizes.size, before.starts == first.starts, after.starts == first.starts

  spec end = before.ends[index]
  spec size = @sizes[index]

  require after.ends == before.ends.with_item_at(index, end + size + 1),
    after.bytes.size == before.bytes.size
  require end + size < after.bytes.size, after.bytes[end + size] == key.terminator
  require after.bytes[end..end + size] == @value(text, index)
  require every at in 0..after.bytes.size {
    end <= at <= end + size + padding or after.bytes[at] == before.bytes[at]
  }

  claim @are_appended(text, first, after, index + 1)

  prove every other in 0..@sizes.size { other == index or after.key(other) == before.key(other) }
  prove after.bytes[first.starts[index]..end] == before.key(index)
  prove after.key(index)
    == after.bytes[first.starts[index]..end] + after.bytes[end..end + size] + [key.terminator]
}
