// Counts a place's marks, to show that dealing, sieving and sorting never repeat a leftover.
part of rehash

spec fn place_in(mark: u64, place_mask: u64) -> Int { Int(mark & place_mask) }

spec fn marked(marks: [u64], place_mask: u64, place: Int) -> Int {
  marks.count(mark => place_in(mark, place_mask) == place)
}

spec fn Dealt.before(self, half: Int) -> [u64] {
  @marks[..min(@starts.get(half) else 0, @marks.size)]
}

spec fn Rehashed.is_from(self, leftovers: Leftovers, parts: [Part], place_mask: u64) -> Bool {
  @place_mask == place_mask and every place: Place {
    @count_of(place) <= parts.sum(part => leftovers.count_in(part, place))
  }
}

proof fn order_is_ignored(first: [u64], second: [u64], place_mask: u64) {
  require is_permutation(first, second)
  claim every place: Place {
    marked(first, place_mask, place) == marked(second, place_mask, place)
  }
}

proof fn fewer_marks(kept: [u64], all: [u64], place_mask: u64) {
  require every mark: u64 { kept.count_of(mark) <= all.count_of(mark) }
  decreases kept.size
  claim every place: Place {
    marked(kept, place_mask, place) <= marked(all, place_mask, place)
  }

  if kept.last() is some(mark) {
    spec rest = kept[..kept.size - 1]
    if all.find_where(other => other == mark) is some(at) {
      fewer_marks(rest, all[..at] + all[at + 1..], place_mask)
    }
  }
}

proof fn parts_have_leftovers(leftovers: Leftovers, parts: [Part]) {
  require every place: Place {
    parts.sum(part => leftovers.count_in(part, place)) <= Int(leftovers.copies(place) > 0)
  }

  claim every part in parts {
    every place: Place {
      leftovers.count_in(part, place) <= Int(leftovers.copies(place) > 0)
    }
  }
}

proof fn bins_add_up(hashes: Rehashed, bins: [List<Place>], place: Place) {
  require every bin, places in bins { hashes.has_in_bin(bin, places) }
  decreases bins.size
  claim bins.sum(places => places.count_of(place)) <= hashes.count_before(2 * bins.size, place)

  if bins.size > 0 { bins_add_up(hashes, bins[..bins.size - 1], place) }
}
