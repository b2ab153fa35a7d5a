// Decides how much of each value a report shows.
import ./value { Value }

pub type MaxChars = Size where it >= 1

// A value that's over the limit, and where its spelling is to be cut. `gap` is where it goes in the
// report.
pub data Cut { value: Value, end: Size, gap: Size }

// Cuts a value after `max_chars` characters, or returns none if it has no more than that.
pub fn Cut.at_limit(value: Value, max_chars: MaxChars, gap: Size) -> Cut? {
  var end = 0, chars = 0
  while end < value.spelling.size {
    if chars == max_chars { return Cut { value, end, gap } }
    end = value.char_end(end)
    chars += 1
  }

  none
}

fn Cut.head(self) -> [u8] { @value.spelling[..@end] }

fn Cut.rest(self) -> [u8] { @value.spelling[@end..] }

// Takes all of a report's cuts, which are at the limit, and moves each as far as it takes to tell
// its value from the others with the same head. They're returned in the order of their gaps.
pub fn tell_apart(take cuts: List<Cut>) -> List<Cut> {
  cuts.sort_by(cut => (cut.head(), cut.rest()))

  // No value shares more of its start than one that's next to it in order.
  var previous: Cut? = none, start = 0
  while start < cuts.size {
    own = copy cuts[start]
    count = cuts[start..].find_where(cut => cut.value.spelling != own.value.spelling)
      else cuts.size - start
    end = max(own.end_apart_from(previous), own.end_apart_from(cuts.get(start + count)))
    for edit equal in cuts[start..start + count] { equal.end = end }
    previous = own
    start += count
  }

  cuts.sort_by_int(cut => cut.gap)
  cuts
}

// Two values with the same head would look alike, so each keeps the character where they differ.
fn Cut.end_apart_from(self, neighbor: Cut?) -> Size {
  other = neighbor else return @end
  if other.head() != @head() { return @end }

  difference = @end + @rest().common_prefix(other.rest()).size
  var end = @end
  while end <= difference and end < @value.spelling.size { end = @value.char_end(end) }
  end
}
