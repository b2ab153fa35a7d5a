// Works out which fields are responsible for the leftovers.
part proofs/explain

import parallel
import ./fingerprints { Row }
import ./groups { Groups, are_grouped, end_of_group, other_fields }
import ./key { Fields }
import ./leeway { Leeway }
import ./leftovers {
  Changes, Leftovers, NearMatch, Part, Place, is_new, matches_in, pairs_in, used,
}
import ./pairing { copies_among, pair_group }
import ./rehash { Rehashed }
import ./screen
import ./shortlist { Shortlist, are_among }
import ./suspects

// Only so many bins are paired at a time, to limit the memory that their changes take.
const bins_per_wave = 64
const suspects_per_part = 16 * 1024

// `pairs` is how many near matches these fields were given. `alone` is how many they would have if
// no other set of as many took any. Only a few of their `matches` are kept, as examples.
pub data Blame {
  fields: Fields,
  pairs: Size,
  alone: Size,
  examples: List<NearMatch>,
  matches: ProofOnly<List<NearMatch>>,
}

// An old leftover and a new one, with the same bytes in every field but these.
spec fn agree_elsewhere(leftovers: Leftovers, near: NearMatch, fields: [Size]) -> Bool {
  near.pairs > 0
    and not is_new(near.old_place)
    and is_new(near.new_place)
    and other_fields(leftovers, near.old_place, fields)
      == other_fields(leftovers, near.new_place, fields)
}

// They also differ in each of the fields. If there's just one, `matches_are_near` shows that.
pub spec fn is_near(leftovers: Leftovers, near: NearMatch, fields: [Size]) -> Bool {
  agree_elsewhere(leftovers, near, fields)
    and (fields.size < 2 or differ_in_just(leftovers, near, fields))
}

pub spec fn differ_in_just(leftovers: Leftovers, near: NearMatch, fields: [Size]) -> Bool {
  opaque
  key.differ_in_just(leftovers.key(near.old_place), leftovers.key(near.new_place), fields)
}

pub spec fn Blame.is_fair(self, leftovers: Leftovers) -> Bool {
  @pairs == pairs_in(@matches)
    and are_among(@examples, @matches)
    and every near in @matches { is_near(leftovers, near, @fields) }
}

// Every copy of every leftover is in exactly one near match, of any field, or is still there.
pub spec fn accounts_for(ranking: [Blame], before: Leftovers, after: Leftovers) -> Bool {
  after.come_from(before)
    and (every place: Place {
      before.copies(place) == after.copies(place) + ranking.sum(blame => used(blame.matches, place))
    })
    and before.total(:old_copies) == after.total(:old_copies) + ranking.sum(blame => blame.pairs)
    and before.total(:new_copies) == after.total(:new_copies) + ranking.sum(blame => blame.pairs)
}

// The two records of a near match aren't equal, since equal records would have canceled. So if only
// one field is blamed, they differ in it.
pub proof fn matches_are_near(
  ranking: [Blame],
  before: Leftovers,
  after: Leftovers,
  olds: [List<u8>],
  news: [List<u8>],
) {
  require accounts_for(ranking, before, after), every blame in ranking { blame.is_fair(before) }
  require every place: Place {
    before.copies(place) == 0
      or before.copies(place) == leftovers.surplus(olds, news, before.key(place), place)
  }

  claim every blame in ranking {
    blame.is_fair(after)
      and every near in blame.matches { differ_in_just(after, near, blame.fields) }
  } by {
    prove every near in blame.matches {
      before.copies(near.old_place) > 0 and before.copies(near.new_place) > 0
    } by {
      prove used(blame.matches, near.old_place) > 0 and used(blame.matches, near.new_place) > 0
    }

    prove every near in blame.matches { differ_in_just(before, near, blame.fields) } by {
      unequal_keys_differ(before, near, blame.fields)
    }
  }
}

// The groups that one set of fields could pair, bin by bin.
data Turn { fields: Fields, alone: Size, bins: List<Groups> }

// Returns the lines of the ranking, with the most pairs first. The copies that it pairs are taken
// from the leftovers, so what's left there is unexplained.
pub fn run(edit leftovers: Leftovers, leeway: Leeway, max_examples: Size) -> List<Blame> {
  claim accounts_for(result, old leftovers, leftovers)
  claim every blame in result { blame.is_fair(old leftovers) and leeway.allows(blame.fields) }

  // No record is explained more often than it occurs.
  claim every place: Place {
    result.sum(blame => used(blame.matches, place)) <= (old leftovers).copies(place)
  }

  if leeway.most_fields() < 1 { return [] }
  ranges = screen.ranges(leftovers, leeway.field_count)
  rank(edit leftovers, leeway, ranges, max_examples)
}

// Plays a round for each size of set. The answer is the same however the first round's fields are
// divided into `ranges`.
fn rank(
  edit leftovers: Leftovers,
  leeway: Leeway,
  ranges: [Fields],
  max_examples: Size,
) -> List<Blame> {
  claim accounts_for(result, old leftovers, leftovers)
  claim every blame in result { blame.is_fair(old leftovers) and leeway.allows(blame.fields) }

  var ranking = List<Blame>()
  for size in 1..leeway.most_fields() + 1 {
    invariant accounts_for(ranking, old leftovers, leftovers)
    invariant every blame in ranking {
      blame.is_fair(old leftovers) and leeway.allows(blame.fields)
    }

    turns = if size == 1 {
      find_turns(leftovers, leeway.field_count, ranges)
    } else {
      find_later_turns(leftovers, leeway, size)
    }

    ranking.append(play_round(edit leftovers, turns, leeway, max_examples))
  }

  ranking.sorted_by(blame => -blame.pairs)
}

// Afterward, no old leftover and new one that both have copies are in the same group of a turn.
fn play_round(
  edit leftovers: Leftovers,
  take turns: List<Turn>,
  leeway: Leeway,
  max_examples: Size,
) -> List<Blame> {
  proved require every turn in turns { turn.fits(leftovers) }
  claim accounts_for(result, old leftovers, leftovers)
  claim every blame in result { blame.is_fair(old leftovers) and leeway.allows(blame.fields) }

  // The strongest set chooses first. Otherwise a field such as an id would take the blame
  // whenever one record's wrong amount happened to be another's right one.
  var blames = List<Blame>()
  turns.retain(turn => turn.alone > 0 and leeway.allows(turn.fields))
  turns.sort_by(turn => (-turn.alone, turn.fields[..]))
  prove every turn in turns { turn.fits(leftovers) }
  for turn in take turns {
    invariant accounts_for(blames, old leftovers, leftovers)
    invariant every blame in blames { blame.is_fair(old leftovers) and leeway.allows(blame.fields) }

    proof turn_still_fits(turn, old leftovers, leftovers)
    spec before = leftovers
    blame = take_turn(edit leftovers, turn, max_examples)
    proof fields_are_kept(old leftovers, before, blame.fields)
    proof no_pairs_use_nothing(blame.matches)

    // A single field is ranked even if others took all its pairs, since it may be the real cause.
    if blame.pairs > 0 or blame.fields.size == 1 { blames.push(blame) }
  }

  blames
}

// Each field is omitted by itself, but only from the leftovers that its range couldn't rule out.
fn find_turns(leftovers: Leftovers, field_count: Size, ranges: [Fields]) -> List<Turn> {
  claim every turn in result { turn.fits(leftovers) }

  var turns = List<Turn>()
  for index, hashes in take rehash.run(
    leftovers,
    leftovers.parts(),
    leftovers.size,
    field_count,
    ranges,
  ) {
    invariant every turn in turns { turn.fits(leftovers) }

    singles = key.singles(ranges[index])
    if singles is [only] {
      turns.push(Turn.new(leftovers, only, hashes))
      continue
    }

    places = all_runs(hashes)
    parts = in_parts(leftovers, places)
    for at, narrower in take rehash.run(leftovers, parts, places.size, field_count, singles) {
      turns.push(Turn.new(leftovers, singles[at], narrower))
    }
  }

  turns
}

// There are too many sets of several fields to omit each from all the leftovers. So each is omitted
// only from its suspects.
fn find_later_turns(leftovers: Leftovers, leeway: Leeway, size: Size) -> List<Turn> {
  claim every turn in result { turn.fits(leftovers) }

  places = leftovers.unpaired()
  parallel.map(suspects.find(leftovers, places, leeway, size), found => {
    Turn.among(leftovers, pick(places, found.rows), leeway.field_count, found.fields)
  })
}

fn pick(places: [Place], rows: [Row]) -> List<Place> {
  claim every place: Place { result.count_of(place) <= places.count_of(place) }

  var picked = List<Place>(), next = 0
  picked.reserve(rows.size)
  for row in rows {
    invariant 0 <= next <= places.size
    invariant every place: Place { picked.count_of(place) <= places[..next].count_of(place) }

    if row < next { panic("suspects are in order") }
    picked.push(places[row])
    next = row + 1
  }

  picked
}

fn Turn.among(leftovers: Leftovers, places: [Place], field_count: Size, fields: Fields) -> Turn {
  proved require every place: Place { places.count_of(place) <= Int(leftovers.copies(place) > 0) }
  claim result.fits(leftovers)

  rehashed = rehash.run(leftovers, in_parts(leftovers, places), places.size, field_count, [fields])
  Turn.new(leftovers, fields, rehashed[0])
}

fn all_runs(hashes: Rehashed) -> List<Place> {
  claim every place: Place { result.count_of(place) <= hashes.count_of(place) }

  bins = parallel.filled_by(hashes.bin_count, bin => hashes.runs(bin))
  proof rehash.bins_share_no_mark(hashes, bins)
  proof joining_adds_counts(bins)
  bins.flatten()
}

fn in_parts(leftovers: Leftovers, places: [Place]) -> List<Part> {
  claim every place: Place {
    result.sum(part => leftovers.count_in(part, place)) == places.count_of(place)
  }

  var parts = List<Part>(), rest = places
  while not rest.is_empty() {
    invariant every place: Place {
      parts.sum(part => leftovers.count_in(part, place)) + rest.count_of(place)
        == places.count_of(place)
    }

    chunk = rest.first_items(suspects_per_part)
    parts.push(:listed(chunk))
    rest = rest[chunk.size..]
  }

  parts
}

fn Turn.new(leftovers: Leftovers, fields: [Size], hashes: Rehashed) -> Turn {
  proved require every place: Place { hashes.count_of(place) <= Int(leftovers.copies(place) > 0) }
  claim result.fits(leftovers)

  bins = parallel.filled_by(hashes.bin_count, bin => confirm_bin(leftovers, hashes, bin, fields))
  proof bins_fit(leftovers, hashes, bins)
  Turn { fields, alone: bins.sum(bin => bin.alone), bins }
}

fn confirm_bin(leftovers: Leftovers, hashes: Rehashed, bin: Size, fields: [Size]) -> Groups {
  proved require every place: Place { hashes.count_of(place) <= Int(leftovers.copies(place) > 0) }
  claim hashes.has_in_bin(bin, result.members) and are_grouped(leftovers, result.members, fields)

  groups.confirm(leftovers, hashes.runs(bin), fields)
}

// A leftover is in at most one of a turn's groups, so its bins can be paired side by side.
fn take_turn(edit leftovers: Leftovers, turn: Turn, max_examples: Size) -> Blame {
  proved require turn.fits(leftovers)
  claim leftovers.have_given(old leftovers, result.matches) and result.is_fair(old leftovers)

  var pairs = 0, examples = Shortlist<NearMatch>.new(max_examples)
  spec var matches = List<NearMatch>()
  for first in 0..turn.bins.size by bins_per_wave {
    invariant leftovers.have_given(old leftovers, matches) and pairs == pairs_in(matches)
    invariant every near in matches { is_near(old leftovers, near, turn.fields) }
    invariant are_among(examples.kept(), matches)

    wave = turn.bins[first..].first_items(bins_per_wave)
    proof wave_fits(turn, old leftovers, leftovers, first, first + wave.size)
    all = parallel.map(wave, bin => pair_bin(leftovers, bin.members, turn.fields, max_examples))
    spec each_found = all
    prove every index in 0..wave.size {
      all[index].is_from(leftovers, wave[index].members, turn.fields)
    }

    var changes = List<Changes>()
    for done, found in take all {
      invariant pairs == pairs_in(matches) + pairs_in(matches_in(changes))
      invariant are_among(examples.kept(), matches + matches_in(changes))
      invariant every earlier in changes { earlier.shard_count() == leftovers.shard_count() }
      invariant every near in matches_in(changes) { is_near(leftovers, near, turn.fields) }
      invariant every place: Place {
        used(matches_in(changes), place)
          <= if count_in(wave[..done], place) > 0 { leftovers.copies(place) } else { 0 }
      }

      proof bin_is_added(leftovers, wave, done, changes, each_found[done], turn.fields)
      pairs += found.pairs
      examples.merge(take found.examples)
      changes.push(take found.changes)
    }

    proof fields_are_kept(old leftovers, leftovers, turn.fields)
    leftovers.apply(changes)
    spec matches = matches + matches_in(changes)
  }

  Blame {
    fields: turn.fields,
    pairs,
    alone: turn.alone,
    examples: examples.items(),
    matches: proof_only(matches),
  }
}

// What a turn takes from one of its bins.
data BinResult { pairs: Size, examples: Shortlist<NearMatch>, changes: Changes }

fn pair_bin(
  leftovers: Leftovers,
  members: [Place],
  fields: [Size],
  max_examples: Size,
) -> BinResult {
  proved require are_grouped(leftovers, members, fields)
  proved require every place: Place { members.count_of(place) <= Int(leftovers.has(place)) }
  claim result.is_from(leftovers, members, fields)

  var found = BinResult {
    pairs: 0,
    examples: Shortlist.new(max_examples),
    changes: leftovers.no_changes(),
  }

  var matches = List<NearMatch>(), start = 0
  while start < members.size {
    invariant 0 <= start <= members.size and found.is_from(leftovers, members[..start], fields)

    end = end_of_group(members, start)
    for index in start..end { leftovers.prefetch_after(members, index, 0) }
    pair_group(leftovers, members[start..end], edit matches)

    // Any two members of a group agree, since each agrees with the first.
    proof groups.group_agrees(leftovers, members, fields, start, end)
    proof group_is_paired(leftovers, members, fields, start, end, found.changes.matches, matches)
    check_differences(leftovers, matches, fields)

    // Examples are in the order of the lines of their groups' first old leftovers.
    found.add(matches, leftovers.get(members[start]).line)
    start = end
  }

  found
}

inline fn BinResult.add(edit self, matches: [NearMatch], line: Size) {
  proved require @is_consistent()
  proved require every near in matches {
    near.pairs > 0 and not is_new(near.old_place) and is_new(near.new_place)
  }

  claim @is_consistent() and @changes.matches == (old self).changes.matches + matches
  claim @changes.shard_count() == (old self).changes.shard_count()

  for near in matches {
    @examples.add(line, near)
    @changes.add(near)
    @pairs += near.pairs
  }
}

// Two records that agreed in one of these fields as well would have been paired in an earlier
// round. That rests on the search missing nothing, which isn't proved.
inline fn check_differences(leftovers: Leftovers, matches: [NearMatch], fields: [Size]) {
  proved require every near in matches {
    leftovers.has(near.old_place) and leftovers.has(near.new_place)
  }

  claim fields.size < 2 or every near in matches { differ_in_just(leftovers, near, fields) }

  if fields.size < 2 { return }
  for near in matches {
    (from, to) = (leftovers.get(near.old_place), leftovers.get(near.new_place))
    if key.differences(from.key, to.key) != fields { panic("an earlier round missed a near match") }
  }
}
