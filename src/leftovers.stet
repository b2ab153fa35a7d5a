// The entries that never canceled. They stay where the table put them, in each shard's arena, and
// their counts go down as they're paired.
import parallel
import ./arena { Address, Arena, Entry }
import ./batch { Side }
import ./padded
import ./shortlist { Shortlist }
import ./tally { Tally }

const shard_bits = 8
const lookahead = 48

// Names a leftover. From the lowest bit up, it has its side, its shard and its address.
pub type Place = Int where it >= 0

// A key that one side has more copies of than the other. `line` is where one of them is, and
// `copies` is how many haven't been paired.
pub data Leftover { key: [u8], copies: Size, line: Size }

// Some leftovers, as a unit of work.
pub type Part = region(shard: Size, index: Size) | listed([Place])

// `size` is how many there were at first, and `sample` is some of those, chosen by their hashes.
pub type Leftovers {
  arenas: List<Arena>,
  pub readonly size: Size,
  pub readonly sample: List<Place>,
}

// Frees the table's slots, so that the search for near matches can have their memory.
pub fn Leftovers.new(take shards: List<Tally>) -> Leftovers {
  require shards.size <= 1 << shard_bits

  // If every leftover has a partner, a sample of this size has about 32 of those pairs.
  size = shards.sum(shard => shard.size())
  sample_size = 8 * size.isqrt() / shards.size + 1
  var arenas = List.filled(shards.size, Arena.new())
  var samples = List.filled(shards.size, List<Place>())
  parallel.each_index(shards.size, index => {
    (entries, addresses) = shards[index].take_entries(sample_size)
    samples[index] = addresses.map(at => place_of(index, at, entries.entry(at).count))
    arenas[index] = entries
  })

  Leftovers { arenas, size, sample: samples.flatten() }
}

inline fn place_of(shard: Size, at: Address, count: Int) -> Place {
  (((at << shard_bits) | shard) << 1) | Int(count < 0)
}

pub inline fn is_new(place: Place) -> Bool { (place & 1) == 1 }

inline fn shard_of(place: Place) -> Int { (place >> 1) & ((1 << shard_bits) - 1) }

inline fn address_of(place: Place) -> Int { place >> (shard_bits + 1) }

// Returns a mask that covers every place.
pub fn Leftovers.place_mask(self) -> u64 {
  end = @arenas.map(entries => entries.end).max() else 0
  (u64(1) << place_of((1 << shard_bits) - 1, end, -1).bit_width()) - 1
}

pub inline fn Leftovers.get(self, place: Place) -> Leftover {
  entries = @arenas[shard_of(place)]
  entry = entries.entry(address_of(place))
  Leftover { key: entries.key(entry), copies: entry.count.abs(), line: entry.line }
}

// Returns a leftover's key with the padding after it.
pub inline fn Leftovers.padded_key(self, place: Place) -> [u8] {
  entries = @arenas[shard_of(place)]
  entry = entries.entry(address_of(place))
  entries.bytes[entry.key_start..entry.key_start + entry.key_size + padded.padding]
}

// Leftovers are scattered, so a loop over a list of them calls this for each, to load a later one's
// header and so many bytes of its key.
pub inline fn Leftovers.prefetch_after(self, places: [Place], index: Size, key_bytes: Size) {
  later = places.get(index + lookahead) else return
  @arenas[shard_of(later)].prefetch(address_of(later), key_bytes)
}

// Divides all the leftovers into parts.
pub fn Leftovers.parts(self) -> List<Part> {
  var parts = List<Part>()
  for shard, entries in @arenas {
    for index in 0..entries.regions.size { parts.push(:region(shard, index)) }
  }

  parts
}

// Each leftover's key is in the cache, or on its way, when its place is passed to `visit`.
pub inline fn Leftovers.each_in(self, part: Part, visit: fn(Place)) {
  match part {
    :region(shard, index) =>
      @arenas[shard].each_in_region(index, (at, entry) => visit(place_of(shard, at, entry.count)))
    :listed(places) => for index, place in places {
      @prefetch_after(places, index, padded.padding)
      visit(place)
    }
  }
}

// New numbers of copies for some leftovers, in a list for each shard.
pub type Changes { by_shard: List<List<Change>> }
data Change { at: Address, count: Int }

pub fn Leftovers.no_changes(self) -> Changes { Changes { by_shard: List.filled(@arenas.size, []) } }

pub inline fn Changes.set_copies(edit self, place: Place, copies: Size) {
  count = if is_new(place) { -copies } else { copies }
  @by_shard[shard_of(place)].push(Change { at: address_of(place), count })
}

// Numbers of copies may only go down.
pub fn Leftovers.apply(edit self, all: [Changes]) {
  @arenas.parallel_each((shard, edit entries) => {
    for changes in all {
      own = changes.by_shard[shard]
      for index, change in own {
        if own.get(index + lookahead) is some(later) { entries.prefetch(later.at, 0) }
        if not entries.set_count(change.at, change.count) { panic("a smaller count always fits") }
      }
    }
  })
}

// Returns the first so many of a side's leftovers that still have copies, in the order of their
// lines.
pub fn Leftovers.earliest(self, side: Side, count: Size) -> List<Place> {
  var found = Shortlist<Place>.new(count)
  for part in take parallel.filled_by(@arenas.size, shard => @earliest_in(shard, side, count)) {
    found.merge(part)
  }

  found.items()
}

fn Leftovers.earliest_in(self, shard: Size, side: Side, count: Size) -> Shortlist<Place> {
  var found = Shortlist<Place>.new(count)
  for index, region in @arenas[shard].regions {
    if not found.wants(region.earliest_line) { continue }
    @arenas[shard].each_in_region(index, (at, entry) => {
      if found.wants(entry.line) & (entry.count.sign() == side.sign) {
        found.add(entry.line, place_of(shard, at, entry.count))
      }
    })
  }

  found
}
