// The entries that never canceled. They stay where the table put them, in each shard's arena, and
// their counts go down as they're paired.
part proofs/leftovers

import parallel
import ./arena { Address, Arena, Entry }
import ./cells { Cell, Measure, is_recounted }
import ./padded
import ./shortlist { Shortlist }
import ./side { Side }
import ./tally { Tally, all_matched, all_news, all_olds }

const shard_bits = 8
const lookahead = 48

// Names a leftover. From the lowest bit up, it has its side, its shard and its address.
pub type Place = Int where it >= 0

// A key that one side has more copies of than the other. `line` is where its last one is, and
// `copies` is how many haven't been paired.
pub data Leftover { key: [u8], copies: Size, line: Size }

// Some leftovers, as a unit of work.
pub type Part = region(shard: Size, index: Size) | listed([Place])

// `size` is how many there were at first, and `sample` is some of those, chosen by their hashes.
pub type Leftovers {
  arenas: List<Arena>,
  pub readonly size: Size,
  pub readonly sample: List<Place>,
}
  claim @arenas.size <= 1 << shard_bits

spec fn Leftovers.cell(self, place: Place) -> Cell {
  entries = @arenas.get(shard_of(place)) else return Cell {}
  cell_in(entries.cells, place)
}

pub spec fn Leftovers.shard_count(self) -> Int { @arenas.size }

pub spec fn Leftovers.key(self, place: Place) -> List<u8> { @cell(place).key }

// How many copies haven't been paired. It's zero for a number that names no leftover.
pub spec fn Leftovers.copies(self, place: Place) -> Int { copies_in(@cell(place), place) }

pub spec fn Leftovers.total(self, measure: Measure) -> Int {
  @arenas.sum(entries => cells.total(entries.cells, measure))
}

// The place is an entry's, and has its side, though all its copies may have been paired.
pub spec fn Leftovers.has(self, place: Place) -> Bool {
  @cell(place).header_words > 0 and @copies(place) == @cell(place).count.abs()
}

// How many times a part lists a place.
pub spec fn Leftovers.count_in(self, part: Part, place: Place) -> Int {
  claim result >= 0

  match part {
    :region(shard, index) => Int(
      @copies(place) > 0
        and shard_of(place) == shard
        and arena.region_of(address_of(place)) == index
    )
    :listed(places) => places.count_of(place)
  }
}

// How many more copies of a key there are on a place's side than on the other.
pub spec fn surplus(olds: [List<u8>], news: [List<u8>], key: [u8], place: Place) -> Int {
  if is_new(place) {
    news.count_of(key) - olds.count_of(key)
  } else {
    olds.count_of(key) - news.count_of(key)
  }
}

// These are what's left of some old and new records, once `matched` pairs have canceled.
pub spec fn Leftovers.are_left_by(self, olds: [List<u8>], news: [List<u8>], matched: Int) -> Bool {
  (@size == 0) == is_permutation(olds, news)
    and (every key: List<u8> {
      @total(:balance(key)) == olds.count_of(key) - news.count_of(key)
        and @total(:holding(key)) <= 1
    })
    and (every place: Place {
      @copies(place) == 0 or @copies(place) == surplus(olds, news, @key(place), place)
    })
    and olds.size == matched + @total(:old_copies)
    and news.size == matched + @total(:new_copies)
}

// Frees the table's slots, so that the search for near matches can have their memory.
pub fn Leftovers.new(take shards: List<Tally>) -> Leftovers {
  require shards.size <= 1 << shard_bits
  require every index, shard in shards {
    shard.share.index == index and shard.share.count == shards.size
  }

  claim result.are_left_by(all_olds(shards), all_news(shards), all_matched(shards))

  // If every leftover has a partner, a sample of this size has about 32 of those pairs.
  size = tally.add_up(shards).unmatched_keys
  spec before = shards
  sample_size = 8 * size.isqrt() / shards.size + 1
  var arenas = List.filled(shards.size, Arena.new())
  var samples = List.filled(shards.size, List<Place>())
  parallel.each_index(shards.size, index => {
    invariant every later in index..before.size { identical(shards[later], before[later]) }

    (entries, addresses) = shards[index].take_entries(sample_size)
    samples[index] = addresses.map(at => place_of(index, at, entries.entry(at).count))
    arenas[index] = entries
  })

  left = Leftovers { arenas, size, sample: samples.flatten() }
  proof shards_are_left(before, left)
  left
}

inline fn place_of(shard: Size, at: Address, count: Int) -> Place {
  proved require shard < 1 << shard_bits
  claim shard_of(result) == shard and address_of(result) == at and is_new(result) == (count < 0)
  claim result == (at * (1 << shard_bits) + shard) * 2 + Int(count < 0)

  (((at << shard_bits) | shard) << 1) | Int(count < 0)
}

pub inline fn is_new(place: Place) -> Bool { (place & 1) == 1 }

inline fn shard_of(place: Place) -> Int { (place >> 1) & ((1 << shard_bits) - 1) }

inline fn address_of(place: Place) -> Int { place >> (shard_bits + 1) }

// Returns a mask that covers every place.
pub fn Leftovers.place_mask(self) -> u64 {
  claim (result & (result +% 1)) == 0
  claim every place: Place { @copies(place) == 0 or place <= result }

  end = @arenas.map(entries => entries.end).max() else 0
  (u64(1) << place_of((1 << shard_bits) - 1, end, -1).bit_width()) - 1
}

pub inline fn Leftovers.get(self, place: Place) -> Leftover {
  claim if @has(place) {
    result.key == @key(place) and result.copies == @copies(place)
  }

  entries = @arenas[shard_of(place)]
  entry = entries.entry(address_of(place))
  Leftover { key: entries.key(entry), copies: entry.count.abs(), line: entry.line }
}

// Returns a leftover's key with the padding after it.
pub inline fn Leftovers.padded_key(self, place: Place) -> [u8] {
  claim result.size >= padded.padding
    and if @has(place) { result[..result.size - padded.padding] == @key(place) }

  entries = @arenas[shard_of(place)]
  entry = entries.entry(address_of(place))
  entries.bytes[entry.key_start..entry.key_start + entry.key_size + padded.padding]
}

// Leftovers are scattered, so a loop over a list of them calls this for each, to load a later one's
// header and so many bytes of its key.
pub inline fn Leftovers.prefetch_after(self, places: [Place], index: Size, key_bytes: Size) {
  later = places.get(index + lookahead) else return
  @arenas[shard_of(later)].prefetch(address_of(later), key_bytes)
}

// Divides all the leftovers into parts.
pub fn Leftovers.parts(self) -> List<Part> {
  // No leftover is in two parts, and they have nothing else.
  claim every place: Place {
    result.sum(part => @count_in(part, place)) <= Int(@copies(place) > 0)
  }

  var parts = List<Part>()
  for shard, entries in @arenas {
    for index in 0..entries.regions.size {
      invariant every place: Place {
        is_earlier = shard_of(place) < shard
          or (shard_of(place) == shard and arena.region_of(address_of(place)) < index)
        parts.sum(part => @count_in(part, place)) <= Int(@copies(place) > 0 and is_earlier)
      }

      parts.push(:region(shard, index))
    }
  }

  parts
}

// How far the listing of a part has got. It's an address in a region, or an index in a list.
pub type Cursor = Size

pub spec fn Leftovers.is_cursor(self, part: Part, cursor: Cursor) -> Bool {
  match part {
    :region(shard, index) => shard < @arenas.size and @arenas[shard].can_walk(index, cursor)
    :listed(places) => cursor <= places.size
  }
}

pub spec fn Leftovers.count_before(self, part: Part, cursor: Cursor, place: Place) -> Int {
  claim 0 <= result <= @count_in(part, place)

  match part {
    :region(_, _) => if address_of(place) < cursor { @count_in(part, place) } else { 0 }
    :listed(places) => places[..min(cursor, places.size)].count_of(place)
  }
}

pub inline fn Leftovers.start_of(self, part: Part) -> Cursor {
  claim @is_cursor(part, result)

  match part {
    :region(shard, index) => @arenas[shard].region_start(index)
    :listed(_) => 0
  }
}

// Adds the next `count` of a part's leftovers to `places`, or fewer if there are no more. Their
// keys are then in the cache, or on their way.
pub inline fn Leftovers.list_next(
  self,
  part: Part,
  count: Size,
  edit cursor: Cursor,
  edit places: List<Place>,
) {
  proved require @is_cursor(part, cursor)
  claim @is_cursor(part, cursor)
  claim every place: Place {
    places.count_of(place) - (old places).count_of(place)
      <= @count_before(part, cursor, place) - @count_before(part, old cursor, place)
  }

  match part {
    :region(shard, index) => {
      (end, limit) = (@arenas[shard].region_end(index), places.size + count)
      while cursor < end and places.size < limit {
        invariant @is_cursor(part, cursor)
        invariant every place: Place {
          places.count_of(place) - (old places).count_of(place)
            <= @count_before(part, cursor, place) - @count_before(part, old cursor, place)
        }

        (entry, next) = @arenas[shard].step(cursor)
        if entry.count != 0 { places.push(place_of(shard, cursor, entry.count)) }
        cursor = next
      }
    }
    :listed(listed) => {
      next = listed[cursor..].first_items(count)
      for index in cursor..cursor + next.size { @prefetch_after(listed, index, padded.padding) }
      places.extend(next)
      cursor += next.size
    }
  }
}

// Returns the leftovers that still have copies.
pub fn Leftovers.unpaired(self) -> List<Place> {
  claim every place: Place { result.count_of(place) <= Int(@copies(place) > 0) }

  parts = @parts()
  lists = parallel.map(parts, part => @list(part))
  var places = List<Place>()
  places.reserve(lists.sum(list => list.size))
  for done, list in lists {
    invariant every place: Place {
      places.count_of(place) <= parts[..done].sum(part => @count_in(part, place))
    }

    places.extend(list)
  }

  places
}

fn Leftovers.list(self, part: Part) -> List<Place> {
  claim every place: Place { result.count_of(place) <= @count_in(part, place) }

  var places = List<Place>(), cursor = @start_of(part)
  @list_next(part, @size, edit cursor, edit places)
  places
}

// Says that `pairs` copies of an old leftover go with as many copies of a new one.
pub data NearMatch { old_place: Place, new_place: Place, pairs: Size }

// How many copies of a leftover are in these matches.
pub spec fn used(matches: [NearMatch], place: Place) -> Int {
  matches.sum(
    near => (if near.old_place == place { near.pairs } else { 0 })
      + (if near.new_place == place { near.pairs } else { 0 })
  )
}

pub spec fn pairs_in(matches: [NearMatch]) -> Int { matches.sum(near => near.pairs) }

// These are the same leftovers as `before`, whatever copies they have left.
pub spec fn Leftovers.come_from(self, before: Leftovers) -> Bool {
  @size == before.size and every place: Place {
    @key(place) == before.key(place) and (@has(place) or not before.has(place))
  }
}

// Since `before`, the leftovers have lost just the copies that are in these matches.
pub spec fn Leftovers.have_given(self, before: Leftovers, matches: [NearMatch]) -> Bool {
  @come_from(before)
    and (every place: Place {
      @copies(place) + used(matches, place) == before.copies(place)
    })
    and @total(:old_copies) + pairs_in(matches) == before.total(:old_copies)
    and @total(:new_copies) + pairs_in(matches) == before.total(:new_copies)
}

// The copies that some matches take from the leftovers, in a list for each shard.
pub type Changes {
  by_shard: List<List<Change>>,
  pub readonly matches: ProofOnly<List<NearMatch>> = proof_only([]),
}
  claim every shard, own in @by_shard { are_in_shard(own, shard) }
  claim every place: Place {
    taken(@in_shard(shard_of(place)), place) == used(@matches, place)
  }
  claim @by_shard.sum(own => taken_from_side(own, false)) == pairs_in(@matches)
  claim @by_shard.sum(own => taken_from_side(own, true)) == pairs_in(@matches)

data Change { place: Place, copies: Size }

pub spec fn Changes.shard_count(self) -> Int { @by_shard.size }

pub spec fn matches_in(all: [Changes]) -> List<NearMatch> {
  all.flat_map(changes => changes.matches)
}

pub fn Leftovers.no_changes(self) -> Changes {
  claim result.matches == [] and result.shard_count() == @shard_count()

  Changes { by_shard: List.filled(@arenas.size, []) }
}

pub inline fn Changes.add(edit self, near: NearMatch) {
  proved require near.pairs > 0, not is_new(near.old_place), is_new(near.new_place)
  claim @matches == old @matches + [near] and @shard_count() == (old self).shard_count()

  @by_shard[shard_of(near.old_place)].push(Change { place: near.old_place, copies: near.pairs })
  @by_shard[shard_of(near.new_place)].push(Change { place: near.new_place, copies: near.pairs })
  @matches = proof_only(@matches + [near])
}

pub fn Leftovers.apply(edit self, all: [Changes]) {
  proved require every changes in all { changes.shard_count() == @shard_count() }
  proved require every place: Place { used(matches_in(all), place) <= @copies(place) }
  claim @have_given(old self, matches_in(all))

  spec before = @arenas
  proof changes_add_up(all, @arenas.size)
  prove every shard in 0..before.size {
    can_lower(before[shard].cells, changes_to(all, shard), shard)
  }

  @arenas.parallel_each((shard, edit entries) => take_copies(edit entries, all, shard))

  proof shards_have_given(old self, self, all)
}

fn take_copies(edit entries: Arena, all: [Changes], shard: Size) {
  proved require can_lower(entries.cells, changes_to(all, shard), shard)
  claim is_lowered(old entries.cells, entries.cells, changes_to(all, shard), shard)

  spec var done = List<Change>()
  for position, changes in all {
    invariant done == changes_to(all[..position], shard)
    invariant is_lowered(old entries.cells, entries.cells, done, shard)

    own = changes.by_shard[shard]
    spec earlier = done
    proof changes_split(all, position, shard)
    for index, change in own {
      invariant done == earlier + own[..index]

      if own.get(index + lookahead) is some(later) { entries.prefetch(address_of(later.place), 0) }
      spec before = entries.cells
      proof change_is_possible(
        old entries.cells,
        before,
        done,
        change,
        own[index + 1..] + changes_to(all[position + 1..], shard),
        shard,
      )
      at = address_of(change.place)
      entry = entries.entry(at)
      count = entry.count + if is_new(change.place) { change.copies } else { -change.copies }
      if not entries.update(at, count, entry.line) { panic("a smaller count always fits") }
      proof change_is_made(old entries.cells, before, entries.cells, done, change, shard, count)
      spec done = done + [change]
    }
  }
}

// Returns the first so many of a side's leftovers that still have copies, in the order of their
// lines.
pub fn Leftovers.earliest(self, side: Side, count: Size) -> List<Place> {
  var found = Shortlist<Place>.new(count)
  for part in take parallel.filled_by(@arenas.size, shard => @earliest_in(shard, side, count)) {
    found.merge(part)
  }

  found.items()
}

fn Leftovers.earliest_in(self, shard: Size, side: Side, count: Size) -> Shortlist<Place> {
  var found = Shortlist<Place>.new(count)
  entries = @arenas[shard]
  for index, region in entries.regions {
    if not found.wants(region.earliest_line) { continue }
    var at = entries.region_start(index)
    while at < entries.region_end(index) {
      (entry, next) = entries.step(at)
      if found.wants(entry.line) & (entry.count.sign() == side.sign) {
        found.add(entry.line, place_of(shard, at, entry.count))
      }

      at = next
    }
  }

  found
}
