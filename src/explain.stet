// Works out which fields are responsible for the leftovers.
import parallel
import ./groups { Groups, end_of_group }
import ./leftovers { Changes, Leftovers, Part, Place, is_new }
import ./pairing { Member }
import ./rehash { Fields, Rehashed }
import ./screen
import ./shortlist { Shortlist }

// Only so many bins are paired at a time, to limit the memory that their changes take.
const bins_per_wave = 64
const suspects_per_part = 16 * 1024

// Says that `pairs` copies of an old leftover go with as many copies of a new one.
pub data Example { old_place: Place, new_place: Place, pairs: Size }

// `pairs` is how many near matches the field was given. `alone` is how many it would have if no
// other field took any, which is how many more records would match if it were ignored.
pub data Blame { field: Size, pairs: Size, alone: Size, examples: List<Example> }

// The groups that one field could pair, bin by bin.
data Turn { field: Size, alone: Size, bins: List<Groups> }

// Returns the fields that could explain anything, with the most pairs first. The copies that it
// pairs are taken from the leftovers, so what's left there is unexplained.
pub fn run(edit leftovers: Leftovers, field_count: Size, max_examples: Size) -> List<Blame> {
  // Two records that differ in their only field have nothing in common.
  if field_count < 2 { return [] }
  ranges = screen.ranges(leftovers, field_count)
  rank(edit leftovers, field_count, ranges, max_examples)
}

// The answer is the same however the fields are divided into `ranges`.
fn rank(
  edit leftovers: Leftovers,
  field_count: Size,
  ranges: [Fields],
  max_examples: Size,
) -> List<Blame> {
  // The strongest field chooses first. Otherwise a field such as an id would take the blame
  // whenever one record's wrong amount happened to be another's right one.
  var turns = find_turns(leftovers, field_count, ranges), ranking = List<Blame>()
  turns.retain(turn => turn.alone > 0)
  turns.sort_by(turn => (-turn.alone, turn.field))
  for turn in take turns { ranking.push(take_turn(edit leftovers, turn, max_examples)) }
  ranking.sorted_by(blame => -blame.pairs)
}

// Each field is omitted by itself, but only from the leftovers that its range couldn't rule out.
fn find_turns(leftovers: Leftovers, field_count: Size, ranges: [Fields]) -> List<Turn> {
  var turns = List<Turn>()
  for index, hashes in take rehash.run(
    leftovers,
    leftovers.parts(),
    leftovers.size,
    field_count,
    ranges,
  ) {
    singles = ranges[index].singles()
    if singles is [only] {
      turns.push(Turn.new(leftovers, only.first, hashes))
      continue
    }

    suspects = parallel.filled_by(hashes.bin_count, bin => hashes.runs(bin)).flatten()
    parts = suspects.chunks(suspects_per_part).map(chunk => Part.listed(chunk))
    for at, narrower in take rehash.run(leftovers, parts, suspects.size, field_count, singles) {
      turns.push(Turn.new(leftovers, singles[at].first, narrower))
    }
  }

  turns
}

fn Turn.new(leftovers: Leftovers, field: Size, hashes: Rehashed) -> Turn {
  bins =
    parallel.filled_by(hashes.bin_count, bin => groups.confirm(leftovers, hashes.runs(bin), field))
  Turn { field, alone: bins.sum(bin => bin.alone), bins }
}

// A leftover is in at most one of a field's groups, so its bins can be paired side by side.
fn take_turn(edit leftovers: Leftovers, turn: Turn, max_examples: Size) -> Blame {
  var pairs = 0, examples = Shortlist<Example>.new(max_examples)
  for wave in turn.bins.chunks(bins_per_wave) {
    var changes = List<Changes>()
    for paired in take parallel.map(wave, bin => pair_bin(leftovers, bin.members, max_examples)) {
      pairs += paired.pairs
      examples.merge(take paired.examples)
      changes.push(take paired.changes)
    }

    leftovers.apply(changes)
  }

  Blame { field: turn.field, pairs, alone: turn.alone, examples: examples.items() }
}

data Paired { pairs: Size, examples: Shortlist<Example>, changes: Changes }

// A group is named by the line of its first old leftover, and examples are in that order.
fn pair_bin(leftovers: Leftovers, members: [Place], max_examples: Size) -> Paired {
  var places = [List<Place>(), List<Place>()], sides = [List<Member>(), List<Member>()]
  var lines = List<Size>(), start = 0
  while start < members.size {
    end = end_of_group(members, start)
    for index in start..end {
      leftovers.prefetch_after(members, index, 0)
      side = Int(is_new(members[index]))
      places[side].push(members[index])
      sides[side].push(Member { group: lines.size, copies: leftovers.get(members[index]).copies })
    }

    lines.push(leftovers.get(members[start]).line)
    start = end
  }

  assigned = pairing.assign(sides[0], sides[1])
  var paired = Paired {
    pairs: 0,
    examples: Shortlist.new(max_examples),
    changes: leftovers.no_changes(),
  }

  for near in assigned.matches {
    (old_place, new_place) = (places[0][near.old_index], places[1][near.new_index])
    line = lines[sides[0][near.old_index].group]
    paired.examples.add(line, Example { old_place, new_place, pairs: near.pairs })
    paired.pairs += near.pairs
  }

  for index, place in places[0] {
    paired.changes.set_copies(place, assigned.old_unpaired[index])
  }

  for index, place in places[1] {
    paired.changes.set_copies(place, assigned.new_unpaired[index])
  }

  paired
}
