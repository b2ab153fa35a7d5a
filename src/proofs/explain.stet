// Why the bins of a turn, and then the turns, never take the same copy twice.
part of explain

spec fn count_in(bins: [Groups], place: Place) -> Int {
  bins.sum(bin => bin.members.count_of(place))
}

// Each leftover is in at most one bin, and only once.
spec fn bins_fit_in(bins: [Groups], leftovers: Leftovers, fields: [Size]) -> Bool {
  (every place: Place { count_in(bins, place) <= Int(leftovers.has(place)) })
    and every bin in bins { are_grouped(leftovers, bin.members, fields) }
}

spec fn Turn.fits(self, leftovers: Leftovers) -> Bool { bins_fit_in(@bins, leftovers, @fields) }

proof fn joining_adds_counts(bins: [List<Place>]) {
  claim every place: Place {
    bins.flat_map(places => places).count_of(place) == bins.sum(places => places.count_of(place))
  }
}

proof fn bins_fit(leftovers: Leftovers, hashes: Rehashed, bins: [Groups]) {
  require every place: Place { hashes.count_of(place) <= Int(leftovers.copies(place) > 0) }
  require every index, bin in bins { hashes.has_in_bin(index, bin.members) }
  claim every place: Place { count_in(bins, place) <= Int(leftovers.has(place)) } by {
    rehash.bins_share_no_mark(hashes, bins.map(bin => bin.members))
  }
}

proof fn fields_are_kept(before: Leftovers, after: Leftovers, fields: [Size]) {
  require after.come_from(before)
  claim every place: Place {
    other_fields(after, place, fields) == other_fields(before, place, fields)
  }

  claim every near: Match {
    differ_in_just(after, near, fields) == differ_in_just(before, near, fields)
  }
}

proof fn unequal_keys_differ(leftovers: Leftovers, near: Match, fields: [Size]) {
  spec from = leftovers.key(near.old_place)
  spec to = leftovers.key(near.new_place)

  require is_near(leftovers, near, fields), from != to

  claim differ_in_just(leftovers, near, fields)

  if fields.size < 2 { key.only_field_differs(from, to, fields) }
}

proof fn no_pairs_use_nothing(matches: [Match]) {
  claim if pairs_in(matches) == 0 {
    every place: Place { used(matches, place) == 0 }
  }
}

proof fn turn_still_fits(turn: Turn, before: Leftovers, after: Leftovers) {
  require turn.fits(before), after.come_from(before)
  claim turn.fits(after)
}

proof fn wave_fits(turn: Turn, before: Leftovers, after: Leftovers, first: Int, end: Int) {
  require turn.fits(before), after.come_from(before), 0 <= first <= end <= turn.bins.size
  claim bins_fit_in(turn.bins[first..end], after, turn.fields)
  claim every bin in turn.bins[first..end] {
    every place: Place { bin.members.count_of(place) <= Int(after.has(place)) }
  }
}

// The matches are among these members, and take no more copies than those have.
spec fn Paired.is_from(self, leftovers: Leftovers, members: [Place], fields: [Size]) -> Bool {
  @pairs == pairs_in(@changes.matches)
    and are_among(@examples.kept(), @changes.matches)
    and @changes.shard_count() == leftovers.shard_count()
    and (every near in @changes.matches { is_near(leftovers, near, fields) })
    and every place: Place {
      used(@changes.matches, place)
        <= if members.count_of(place) > 0 { leftovers.copies(place) } else { 0 }
    }
}

proof fn bin_is_added(
  leftovers: Leftovers,
  wave: [Groups],
  done: Int,
  changes: [Changes],
  paired: Paired,
  fields: [Size],
) {
  require 0 <= done < wave.size,
    bins_fit_in(wave, leftovers, fields),
    paired.is_from(leftovers, wave[done].members, fields)
  require every place: Place {
    used(matches_in(changes), place)
      <= if count_in(wave[..done], place) > 0 { leftovers.copies(place) } else { 0 }
  }

  claim matches_in(changes + [paired.changes]) == matches_in(changes) + paired.changes.matches
  claim every place: Place {
    used(matches_in(changes + [paired.changes]), place)
      <= if count_in(wave[..done + 1], place) > 0 { leftovers.copies(place) } else { 0 }
  }

  prove every place: Place {
    count_in(wave[..done], place) + wave[done].members.count_of(place) <= 1
  }
}

// Each member has its leftover's copies, and the number of a group whose other fields it has.
spec fn Members.are_numbered(
  self,
  leftovers: Leftovers,
  fields: [Size],
  shared: [List<List<u8>>],
  are_new: Bool,
) -> Bool {
  @numbered.size == @places.size and every index in 0..@places.size {
    is_new(@places[index]) == are_new
      and @numbered[index].copies == leftovers.copies(@places[index])
      and shared.get(@numbered[index].group) == other_fields(leftovers, @places[index], fields)
  }
}

spec fn placed(matches: [NearMatch], olds: [Place], news: [Place]) -> List<Match> {
  matches.map(found => Match {
    old_place: olds.get(found.old_index) else 0,
    new_place: news.get(found.new_index) else 0,
    pairs: found.pairs,
  })
}

// A place is used only by the matches of its own index on its own side, or by none if it has none.
proof fn place_is_used(
  matches: [NearMatch],
  olds: [Place],
  news: [Place],
  place: Place,
  old_at: Int,
  new_at: Int,
) {
  require every found in matches { found.old_index < olds.size and found.new_index < news.size }
  require every index in 0..olds.size { (olds[index] == place) == (index == old_at) }
  require every index in 0..news.size { (news[index] == place) == (index == new_at) }
  claim used(placed(matches, olds, news), place)
    == matches.sum(near => if near.old_index == old_at { near.pairs } else { 0 })
      + matches.sum(near => if near.new_index == new_at { near.pairs } else { 0 })
}

spec fn index_in(places: [Place], place: Place) -> Int {
  places.find_where(other => other == place) else -1
}

proof fn bin_is_paired(
  leftovers: Leftovers,
  fields: [Size],
  shared: [List<List<u8>>],
  olds: Members,
  news: Members,
  assigned: Pairing,
) {
  require olds.are_numbered(leftovers, fields, shared, false),
    news.are_numbered(leftovers, fields, shared, true)
  require every place: Place {
    olds.places.count_of(place) + news.places.count_of(place) <= 1
  }

  require every index, member in olds.numbered { assigned.old_used(index) <= member.copies }
  require every index, member in news.numbered { assigned.new_used(index) <= member.copies }
  require every found in assigned.matches {
    found.pairs > 0
      and found.old_index < olds.places.size
      and found.new_index < news.places.size
      and olds.numbered[found.old_index].group == news.numbered[found.new_index].group
  }

  spec matches = placed(assigned.matches, olds.places, news.places)
  claim every near in matches { agree_elsewhere(leftovers, near, fields) }
  claim every place: Place {
    used(matches, place)
      <= if olds.places.count_of(place) + news.places.count_of(place) > 0 {
        leftovers.copies(place)
      } else {
        0
      }
  } by {
    prove assigned.old_used(-1) == 0 and assigned.new_used(-1) == 0
    place_is_used(
      assigned.matches,
      olds.places,
      news.places,
      place,
      index_in(olds.places, place),
      index_in(news.places, place),
    )
  }
}
